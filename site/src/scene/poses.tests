import ../rules/pattern { Sign }
import ./boasts { advance_ribbons }

test "the baker counts to three, and the brush lands as the third sheep turns red" {
  var night = Night(Sign(3, 4, 9))
  night.advance(500, :amble)
  for (number, tally) in [(5, 2), (6, 3), (7, 1), (8, 2), (9, 3)] {
    pose = pose_of(night, [], :baker)
    expect pose.tally == tally
    expect (pose.swing == 1.0) == (tally == 3)
    expect (night.coat_of(number) == :red) == (tally == 3)
    night.advance(1000, :amble)
  }
}

test "a gloater is aghast when spoiled, and then sulks at the rival" {
  var night = Night(Sign(3, 4, 9), head_start: 36), ribbons = List<Ribbon>()
  advance_ribbons(edit ribbons, night, 16)
  expect attitude_of(night, ribbons, :baker) == :gloating
  night.hold_fence(8.0)
  expect attitude_of(night, ribbons, :baker) == :aghast
  advance_ribbons(edit ribbons, night, 1000)
  expect attitude_of(night, ribbons, :baker) == :sulking
  night.hold_fence(7.0)
  expect attitude_of(night, ribbons, :baker) == :counting
}

test "after the last sheep, both sleep with their brushes at rest" (sign: Sign, keeper: Keeper) {
  pose = pose_of(Night(sign, head_start: 1000), [], keeper)
  expect pose.attitude == :asleep and pose.swing == 0.0 and pose.splash is none
}

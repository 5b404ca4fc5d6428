import ../rules/pattern { Sign }
import ../rules/pen { flock_size, narrowest, widest }
import ../testing/whole_sign { expect_a_whole_sign, is_within, read_boards }

test "for every width and tally, the sheep are 48 to 120 pixels wide, on a poster within 4096" {
  set_time_limit(120s)
  width = each(narrowest..=widest)
  for count in 1..=flock_size {
    // A boast makes it taller, so this has one wherever a count can earn it.
    baker = [2, 3, 5, 7, 11].first_where(it => width % it == 0) else 2
    poster = Poster(Night(Sign(baker, 4, width), head_start: count))
    (across, down) = (poster.paper.width, poster.paper.height)
    expect 48.0 <= poster.hanging.sheep_width() * poster.scale < 120.001
    expect max(across, down) * poster.scale <= 4096.0
    paper = Area { left: 0.0, top: 0.0, width: across, height: down }
    expect poster.hanging.frames().all(frame => is_within(frame, paper))
  }
}

test "a poster has the landed sheep in counting order, and no empty board or row" (
  sign: Sign,
  count: Number,
) {
  var running = Night(sign, head_start: count)
  running.advance(900, :stampede)
  poster = Poster(running)
  (frames, sheep) = (poster.hanging.frames(), poster.figures())
  expect_a_whole_sign(frames, sheep, sign.width, count)
  for i, rows in read_boards(frames, sheep) {
    expect (frames[i].height / (0.78 * sheep[0].width)).floor() == F64(rows.size)
  }
}

test "36 sheep that are scrambling into a pen of 10 are saved on one board" {
  var running = Night(Sign(3, 4, 9), head_start: 36)
  running.set_sign(Sign(3, 4, 10))
  running.advance(300, none)
  poster = Poster(running)
  expect poster.file_name() == "sheep-3-4-10.png"
  cut = read_boards(poster.hanging.frames(), poster.figures())
  expect cut.size == 1
  expect cut[0].map(row => (row[0], row[row.size - 1])) == [(1, 10), (11, 20), (21, 30), (31, 36)]
}

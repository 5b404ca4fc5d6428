// Listens to the notes that the page plays.
import test_tabs { BrowserTab, css, wait }
import ./looking { open_street, wait_for_tally }

type SilentSpeaker {}

SilentSpeaker is Speaker {
  fn pluck(self, _frequency: F64, _loudness: F64) {}
}

with test_tabs, Speaker = SilentSpeaker {}

const white_note: List<F64> = [130.8]
const red_note: List<F64> = [261.6]
const blue_note: List<F64> = [392.0]
const gold_chord: List<F64> = [261.6, 392.0, 659.3, 1046.5]

fn heard_during(steps: fn()) -> List<F64> {
  earlier = Speaker.pluck.calls.size
  steps()
  Speaker.pluck.calls[earlier..].map(call => call.args.frequency)
}

test "sheep 8 to 12 land to blue's note, red's, white's, white's and gold's chord" {
  tab = open_street()
  tab.click("Sound")
  tab.click("Start over")
  wait_for_tally(tab, 7)
  expect List.filled_by(5, i => heard_during(() => wait_for_tally(tab, 8 + i)))
    == [blue_note, red_note, white_note, white_note, gold_chord]
}

test "sheep that land in the same frame each play their notes" {
  tab = open_street()
  tab.click("Sound")
  tab.click("Stampede")
  tab.click("Start over")
  expect heard_during(() => wait_for_tally(tab, 5))
    == white_note + white_note + red_note + blue_note + white_note
}

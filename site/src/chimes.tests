// Listens to the notes that the page plays.
import test_tabs { BrowserTab, wait }
import ./testing/boasting { announced }
import ./testing/driving { open_page, open_paused, stampede_for, tally_of, wait_for_tally }

// Unless it's stopped, its clock has moved on by a second whenever it's read.
shared type SilentSpeaker { seconds: F64 = 0.0, is_stopped: Bool = false }

SilentSpeaker is Speaker {
  fn now(edit self) -> F64 {
    if not @is_stopped { @seconds += 1.0 }
    @seconds
  }

  fn pluck(self, _frequency: F64, _loudness: F64) {}
}

with test_tabs, Speaker = SilentSpeaker {}

const white_note: List<F64> = [130.8]
const red_note: List<F64> = [261.6]
const blue_note: List<F64> = [392.0]
const gold_chord: List<F64> = [261.6, 392.0, 659.3, 1046.5]

fn heard_during(steps: fn()) -> List<F64> {
  earlier = Speaker.pluck.calls.size
  steps()
  Speaker.pluck.calls[earlier..].map(call => call.args.frequency)
}

test "sheep 8 to 12 land to blue's note, red's, white's, white's and gold's chord" {
  tab = open_page()
  tab.click("Sound")
  tab.click("Start over")
  wait_for_tally(tab, 7)
  expect List.filled_by(5, i => heard_during(() => wait_for_tally(tab, 8 + i)))
    == [blue_note, red_note, white_note, white_note, gold_chord]
}

test "sheep that land in the same frame each play their notes" {
  tab = open_page()
  tab.click("Sound")
  tab.click("Stampede")
  tab.click("Start over")
  expect heard_during(() => wait_for_tally(tab, 5))
    == white_note + white_note + red_note + blue_note + white_note
}

test "at any pace and frame rate, the page plays each landing's coat once, while the sound is on" {
  set_time_limit(240s)
  (pace, frames_a_second) = (each("Amble", "Trot", "Stampede"), each(2, 5, 20))
  tab = open_page("/?baker=2&barber=3")
  tab.resize(375, 600)
  tab.set_frame_rate(frames_a_second)
  tab.click("Sound")
  tab.click(pace)
  heard = heard_during(() => {
    tab.click("Start over")
    wait(4s)
  })

  // With counts of 2 and 3, the coats repeat after six sheep.
  bar = [white_note, red_note, blue_note, red_note, white_note, gold_chord]
  expect tally_of(tab) > 0
  expect heard == List.filled_by(tally_of(tab), i => i % 6).flat_map(beat => bar[beat])
  tab.click("Sound")
  expect heard_during(() => wait(2s)).is_empty()
}

// The tally, the boasts and the notes, five times a second, with one of these presses before each.
fn night_with(presses: [Str]) -> List<(Int, List<Text>, List<F64>)> {
  tab = open_page()
  tab.resize(375, 600)
  for button in ["Sound", "Stampede", "Start over"] { tab.click(button) }
  moments = List.filled_by(20, i => {
    if not presses.is_empty() { tab.press_in(presses[i % presses.size], "space") }
    if i == 12 { tab.click("Decrease the pen's width") }
    heard = heard_during(() => wait(200ms))
    (tally_of(tab), announced(tab), heard)
  })

  expect tab.downloads().is_empty() == presses.is_empty()
  tab.close()
  moments
}

test "stepping back, returning and saving change no landing, boast or note" {
  set_time_limit(120s)
  expect night_with([]) == night_with(["Step back", "Save"])
}

fn heard_on_skipping(tab: BrowserTab) -> List<F64> {
  heard_during(() => {
    tab.click("To dawn")
    wait(200ms)
  })
}

test "skipping a stampede plays just sheep 1000's notes, once, and the next night plays as usual" {
  set_time_limit(120s)
  (baker, notes, third) = each((3, blue_note, red_note), (5, gold_chord, white_note))
  tab = open_page("/?baker={baker}")
  tab.resize(375, 600)
  for button in ["Sound", "Stampede"] { tab.click(button) }
  wait(2s)
  expect heard_on_skipping(tab) == notes
  expect heard_during(() => wait(5s)) == [] and heard_on_skipping(tab) == []

  heard = heard_during(() => {
    for button in ["Trot", "Start over"] { tab.click(button) }
    wait_for_tally(tab, 4)
  })

  expect heard == white_note + white_note + third + blue_note
}

test "skipping plays sheep 1000 alone from an empty pen too, and nothing if the sound is off" {
  set_time_limit(120s)
  tab = open_page()
  expect heard_on_skipping(tab) == []
  for button in ["Start over", "Sound"] { tab.click(button) }
  expect tally_of(tab) == 0 and heard_on_skipping(tab) == blue_note
}

// So few could also land in one ordinary frame, and then each would be heard.
test "skipping just the last two sheep doesn't play sheep 999" {
  set_time_limit(240s)
  tab = open_paused("/?pen=13")
  stampede_for(tab, 67_600ms)
  tab.click("Sound")
  expect tally_of(tab) == 998 and heard_on_skipping(tab) == blue_note
}

fn loudness_during(steps: fn()) -> List<F64> {
  earlier = Speaker.pluck.calls.size
  steps()
  Speaker.pluck.calls[earlier..].map(call => call.args.loudness)
}

test "at Amble, a white sheep and a gold one each have their full loudness" {
  tab = open_page("/?baker=2&barber=2")
  for button in ["Amble", "Start over", "Sound"] { tab.click(button) }
  expect loudness_during(() => wait_for_tally(tab, 2)) == [0.05, 0.1, 0.09, 0.08, 0.05]
}

// Each of these presses would play a gold sheep.
test "quick presses don't start two chords together, and the last is still heard" {
  tab = open_paused("/?baker=2&barber=2")
  presses = each<List<Text>>(["Sound", "Sound", "Sound"], ["Sound", "To dawn"])
  Speaker.is_stopped = true
  heard = heard_during(() => {
    for button in presses { tab.click(button) }
  })

  expect heard == gold_chord
  Speaker.is_stopped = false
  expect heard_during(() => wait(200ms)) == gold_chord
}

test "sheep that land while the speaker's clock stands still share one gold chord's loudness" {
  tab = open_page("/?baker=2&barber=2")
  tab.resize(375, 600)
  for button in ["Stampede", "Start over", "Sound"] { tab.click(button) }
  wait(2s)
  Speaker.is_stopped = true
  expect heard_during(() => wait(3s)) == []
  Speaker.is_stopped = false

  // That's 21 white sheep and 21 gold ones.
  loudness = loudness_during(() => wait(least_gap))
  expect loudness.size == 21 + 4 * 21 and 0.319 < loudness.sum() <= 0.32
}

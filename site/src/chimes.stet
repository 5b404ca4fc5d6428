// A music box, which plays as the sheep land.
import browser
import ./rules/counts { Coat }
import ./rules/music { chord_for, coats_to_ring, full_volume }
import ./state

pub var is_on = false

// A browser allows sound only after a click, so this is made when the sound is first turned on.
var audio: AudioContext? = none

// Notes that start less than this far apart are heard as one chord. A stampede's are 71ms apart.
const least_gap = 30ms

// By the speaker's clock, when the next chord may start.
var free_at = 0.0

pub fn toggle() {
  if @audio is none and window.supports("AudioContext") { @audio = AudioContext() }
  @is_on = not @is_on
}

task ring_for_landings {
  run while @is_on

  // Turning the sound on plays the last sheep that landed.
  var rung = max(state.landed_count - 1, 0)
  loop {
    await wait_for_the_speaker()
    play(coats_to_ring(state.night, rung))
    rung = state.landed_count
    await until state.landed_count != rung
  }
}

// The speaker's clock can stand still, as when its device is waking up. Sheep that land meanwhile
// join the next chord, or they'd all start on top of the last one.
fn wait_for_the_speaker() {
  while Speaker.now() < @free_at { await sleep(least_gap) }
}

fn play(coats: [Coat]) {
  if coats.is_empty() { return }
  for note in chord_for(coats) {
    Speaker.pluck(note.frequency, F64(note.loudness) / F64(full_volume))
  }

  @free_at = Speaker.now() + F64(least_gap.ms()) / 1000.0
}

// This is a port so that a test can hear what the page plays.
pub port Speaker {
  now() -> F64  // In seconds.
  pluck(frequency: F64, loudness: F64)
}

pub data BrowserSpeaker {}

pub BrowserSpeaker is Speaker {
  fn now(self) -> F64 { chimes.audio?.current_time else 0.0 }

  fn pluck(self, frequency: F64, loudness: F64) {
    context = chimes.audio else return
    now = context.current_time
    tone = OscillatorNode(context, frequency: frequency, type: :triangle)
    volume = GainNode(context)
    volume.gain.set_value_at_time(0.0, now)
    volume.gain.linear_ramp_to_value_at_time(loudness, now + 0.008)

    // A note in a crowd can start below the usual end, and still has to die away.
    volume.gain.exponential_ramp_to_value_at_time(min(0.0005, loudness / 100.0), now + 0.8)
    tone.connect(volume)
    volume.connect(context.destination)
    tone.start(now)
    tone.stop(now + 0.8)
  }
}

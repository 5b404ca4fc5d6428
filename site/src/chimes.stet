// A music box, which plays as the sheep land.
import browser
import ./rules/music { chord_for, full_volume }
import ./rules/pen { flock_size }
import ./state

pub var is_on = false

// A browser allows sound only after a click, so this is made when the sound is first turned on.
var audio: AudioContext? = none

pub fn toggle() {
  if @audio is none and window.supports("AudioContext") { @audio = AudioContext() }
  @is_on = not @is_on
}

task ring_for_landings {
  run while @is_on

  // Turning the sound on plays the last sheep that landed.
  var rung = max(state.landed_count - 1, 0)
  loop {
    // Several can land in one frame. Of those that skip to dawn, only the last is heard.
    first = if state.night.was_skipped { flock_size } else { rung + 1 }
    count = max(state.landed_count + 1 - first, 0)
    for note in chord_for(List.filled_by(count, i => state.sign.counts.coat_of(first + i))) {
      Speaker.pluck(note.frequency, F64(note.loudness) / F64(full_volume))
    }

    rung = state.landed_count
    await until state.landed_count != rung
  }
}

// This is a port so that a test can hear what the page plays.
pub port Speaker {
  pluck(frequency: F64, loudness: F64)
}

pub data BrowserSpeaker {}

pub BrowserSpeaker is Speaker {
  fn pluck(self, frequency: F64, loudness: F64) {
    context = chimes.audio else return
    now = context.current_time
    tone = OscillatorNode(context, frequency: frequency, type: :triangle)
    volume = GainNode(context)
    volume.gain.set_value_at_time(0.0, now)
    volume.gain.linear_ramp_to_value_at_time(loudness, now + 0.008)
    volume.gain.exponential_ramp_to_value_at_time(0.0005, now + 0.8)
    tone.connect(volume)
    volume.connect(context.destination)
    tone.start(now)
    tone.stop(now + 0.8)
  }
}

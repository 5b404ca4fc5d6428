// What's heard when sheep land. Each coat has its note, so the two counts play against each other.
import ./counts { Coat }
import ./night { Night }
import ./pen { flock_size }

// Loudness is in parts of this, so that it adds up exactly.
pub const full_volume = 1_000_000

const loudest = 320_000  // A gold sheep's chord.

pub data Note { frequency: F64, loudness: Size }

fn Note.new(frequency: F64, loudness: Size) -> Note { Note { frequency, loudness } }

// Gold has both keepers' notes, and two above them.
table notes_of(coat: Coat) -> List<Note> {
  :white => [Note(130.8, 50_000)]
  :red   => [Note(261.6, 160_000)]
  :blue  => [Note(392.0, 130_000)]
  :gold  => [Note(261.6, 100_000), Note(392.0, 90_000), Note(659.3, 80_000), Note(1046.5, 50_000)]
}

// The sheep to be heard next, once those up to `rung` have been. Several can land in one frame, but
// of those that skip to dawn, only the last is heard.
pub fn coats_to_ring(night: Night, rung: Int) -> List<Coat> {
  if night.was_skipped { return [night.counts.coat_of(flock_size)] }

  // After "Start over", fewer have landed than were rung.
  count = max(night.landed_count() - rung, 0)
  List.filled_by(count, i => night.counts.coat_of(rung + 1 + i))
}

spec fn loudness_of(notes: [Note]) -> Int { notes.sum(note => Int(note.loudness)) }

// The notes for sheep that are heard at the same moment.
pub fn chord_for(coats: [Coat]) -> List<Note> {
  // Together they're no louder than one gold sheep, and a sheep that's alone is left as it is.
  claim loudness_of(result) <= loudness_of(notes_of(:gold))
  claim if coats.size == 1 { identical(result, notes_of(coats[0])) }

  // Each note still plays, even if the whole flock is heard at once.
  spec wanted = coats.flat_map(coat => notes_of(coat))
  claim result.size == wanted.size
  claim every i in 0..result.size { identical(result[i].frequency, wanted[i].frequency) }
  claim every note in result {
    if coats.size <= flock_size { note.loudness > 0 }
  }

  notes = coats.flat_map(coat => notes_of(coat))
  total = notes.sum(note => Int(note.loudness))
  if total <= loudest { return notes }
  prove every note in notes { 50_000 <= note.loudness <= 160_000 }
  prove notes.size <= 4 * coats.size

  var softened = List<Note>()
  for i, note in notes {
    invariant loudness_of(softened) * total <= loudness_of(notes[..i]) * loudest

    softened.push(Note { ..note, loudness: note.loudness * loudest / total })
  }

  softened
}

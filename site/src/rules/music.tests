import ./pattern { Sign }

fn volumes_of(coats: [Coat]) -> List<Text> {
  chord_for(coats).map(note => (F64(note.loudness) / F64(full_volume)).to_fixed(3))
}

test "a red sheep and a blue one that are heard together aren't softened" {
  expect volumes_of([:red, :blue]) == ["0.160", "0.130"]
}

test "a white sheep and a gold one that are heard together each have 32/37 of their loudness" {
  expect volumes_of([:white, :gold]) == ["0.043", "0.086", "0.078", "0.069", "0.043"]
}

test "the sheep that have landed since the last chord are heard, but a skip has just sheep 1000" {
  var night = Night(Sign(3, 4, 9), head_start: 12)
  expect coats_to_ring(night, 8) == [:red, :white, :white, :gold]
  expect coats_to_ring(night, 12) == [] and coats_to_ring(night, 40) == []
  night.skip_to_dawn()
  expect coats_to_ring(night, 12) == [:blue]
}

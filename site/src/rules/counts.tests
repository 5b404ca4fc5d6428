test "threes are red, fours are blue and twelves are gold" {
  counts = Counts { baker: 3, barber: 4 }
  coats = List.filled_by(12, i => counts.coat_of(i + 1).name).join(" ")
  expect coats == "white white red blue white red white blue red white white gold"
}

test "the gold sheep are just the multiples of the gold count" {
  for baker in lowest_count..=highest_count {
    for barber in lowest_count..=highest_count {
      counts = Counts { baker, barber }
      for number in 1..=300 {
        expect (counts.coat_of(number) == :gold) == (number % counts.gold_count() == 0)
      }
    }
  }
}

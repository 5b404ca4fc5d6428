// Who claims which sheep, and what color that leaves it.

pub const lowest_count = 2
pub const highest_count = 12

pub type Keeper = baker | barber
pub type Coat = white | red | blue | gold

// A keeper whose count is 3 claims every third sheep.
pub type Count = Int where lowest_count <= it <= highest_count

pub data Counts { baker: Count, barber: Count }

pub fn Counts.by(self, keeper: Keeper) -> Count {
  match keeper {
    :baker => @baker
    :barber => @barber
  }
}

pub fn Counts.is_claimed(self, number: Int, keeper: Keeper) -> Bool { number % @by(keeper) == 0 }

pub table coat_from(has_red: Bool, has_blue: Bool) -> Coat {
  false | false => :white
  true  | false => :red
  false | true  => :blue
  true  | true  => :gold
}

// The color of a sheep that has passed both keepers.
pub fn Counts.coat_of(self, number: Int) -> Coat {
  claim (result is :red | :gold) == (number % @baker == 0)
  claim (result is :blue | :gold) == (number % @barber == 0)

  coat_from(@is_claimed(number, :baker), @is_claimed(number, :barber))
}

// The number of the first gold sheep, which is also the gap from each one to the next.
pub fn Counts.gold_count(self) -> Int { @baker / @baker.gcd(@barber) * @barber }

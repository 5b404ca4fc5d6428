// One night's counting: the line of sheep that trots past the two bedrooms, the fence that can be
// dragged, and the heap.
import ./counts { Coat, Counts, Keeper, coat_from }
import ./heap { Heap, leap_ms }
import ./motion { mix }
import ./pattern { Sign }
import ./pen { flock_size, lies_on, narrowest, widest }
import ./trail { Trail }

// The distance from one sheep in the line to the next, in the small steps that the line moves by.
pub const gap = 1000

pub table Pace | label: Str | sheep_a_second: Size {
  amble        | "Amble"    | 1
  trot         | "Trot"     | 3
  stampede     | "Stampede" | 14
}

// How far before the jump each keeper's brush comes down.
pub table station_of(keeper: Keeper) -> Int {
  :baker  => 4500
  :barber => 1500
}

// When the counts last changed, and what they had been.
type Repaint { at: Int, before: Counts }

pub type Night {
  pub readonly counts: Counts,
  pub readonly heap: Heap,
  pub readonly stride: Size = 0,  // How far the line has moved since the last sheep jumped.
  trail: Trail,

  // Where the fence stands, in sheep from the left. It glides, so it's often between two widths.
  pub readonly fence: F64,
  held_at: F64? = none,
  last_repaint: Repaint? = none,
  pub readonly was_skipped: Bool = false,
}
  claim @stride < gap

// Begins with `head_start` sheep already lying in the pen.
pub fn Night.new(sign: Sign, head_start: Int = 0) -> Night {
  claim result.sign() == sign and result.stride == 0 and not result.was_skipped
  claim result.heap.sheep.size == head_start.clamp(0, flock_size)
  claim result.landed_count() == result.heap.sheep.size

  var pile = Heap(sign.width)
  for _ in 0..head_start { pile.admit() }
  pile.pass_time(10 * leap_ms)
  Night {
    counts: sign.counts,
    heap: pile,
    trail: Trail(pile.sheep.size * gap),
    fence: F64(sign.width),
  }
}

pub fn Night.sign(self) -> Sign { Sign { counts: @counts, width: @heap.width } }

// Whether no sheep has come or gone since `earlier`, or got any further in the line or its leap.
spec fn Night.has_the_flock_of(self, earlier: Night) -> Bool {
  @heap.carries_on(earlier.heap)
    and @heap.sheep.size == earlier.heap.sheep.size
    and @heap.clock == earlier.heap.clock
    and @stride == earlier.stride
    and @was_skipped == earlier.was_skipped
}

pub fn Night.set_sign(edit self, sign: Sign) {
  claim @sign() == sign and @has_the_flock_of(old self)

  if sign.counts != @counts { @last_repaint = Repaint { at: @heap.clock, before: @counts } }
  @counts = sign.counts
  @heap.set_width(sign.width)
  @held_at = none
}

// The fence follows the hand, and the rows take the nearest whole number of sheep.
pub fn Night.hold_fence(edit self, span: F64) {
  claim @counts == old @counts and @has_the_flock_of(old self)
  claim if 2.0 <= span <= 20.0 { @held_at == span and F64(@heap.width) == span.round() }
  claim if span < 2.0 { @held_at == 2.0 and @heap.width == 2 }
  claim if span > 20.0 { @held_at == 20.0 and @heap.width == 20 }

  @held_at = span.clamp(F64(narrowest), F64(widest))
  @heap.set_width(nearest_width(span))
}

fn nearest_width(span: F64) -> pen.Width {
  claim if 2.0 <= span <= 20.0 { F64(result) == span.round() }

  span.round().to_int_clamped(narrowest, widest)
}

pub fn Night.release_fence(edit self) {
  claim identical(self, Night { ..old self, held_at: none })

  @held_at = none
}

// With no pace the line waits, but those who have jumped still land and clamber.
pub fn Night.advance(edit self, ms: u16, pace: Pace?) {
  claim @sign() == old @sign() and @was_skipped == old @was_skipped
  claim @heap.clock == old @heap.clock + ms and @heap.carries_on(old @heap)
  claim @heap.scramble_left() == max(old @heap.scramble_left() - ms, 0)

  // A sheep jumps for each whole one that's due at this pace, and the fraction is carried over.
  spec thousandths_due = old @stride + Int(ms) * (pace?.sheep_a_second else 0)
  claim @heap.sheep.size == min(old @heap.sheep.size + thousandths_due / 1000, flock_size)
  claim if not @heap.is_full() { @stride == thousandths_due % 1000 }
  claim every i in old @heap.sheep.size..@heap.sheep.size {
    @heap.sheep[i].jumped_at > old @heap.clock
  }

  @fence = mix(@held_at else F64(@heap.width), @fence, (F64(ms) / -90.0).exp())

  // Going by milliseconds keeps two sheep from jumping together in a long frame.
  var distances = List<Int>()
  for _ in 0..ms {
    @heap.pass_time(1)
    if not @heap.is_full() { @stride += pace?.sheep_a_second else 0 }
    if @stride >= gap {
      @stride = @stride % gap
      @heap.admit()
    }

    distances.push(@heap.sheep.size * gap + @stride)
  }

  @trail.extend(distances)
}

// Every sheep that hasn't landed joins the heap at once.
pub fn Night.skip_to_dawn(edit self) {
  claim @is_over() and @was_skipped
  claim @sign() == old @sign() and @heap.carries_on(old @heap)
  claim @heap.scramble_left() == old @heap.scramble_left()
  claim identical(@fence, old @fence) and identical(@held_at, old @held_at)

  @heap.land_all()
  @stride = 0
  @trail = Trail(flock_size * gap)
  @was_skipped = true
}

// How far a sheep that's still in the line has to go before it jumps.
pub fn Night.distance_to_jump(self, number: Int) -> Int {
  (number - @heap.sheep.size) * gap - @stride
}

// A sheep only has a keeper's paint once it has passed their brush.
pub fn Night.coat_of(self, number: pen.Number) -> Coat {
  claim if number <= @heap.sheep.size { result == @counts.coat_of(number) }

  spec to_go = (number - @heap.sheep.size) * gap - @stride
  claim (result is :red | :gold) == (number % @counts.baker == 0 and to_go <= station_of(:baker))
  claim (result is :blue | :gold) == (number % @counts.barber == 0 and to_go <= station_of(:barber))

  coat_from(@has_paint(number, :baker), @has_paint(number, :barber))
}

fn Night.has_paint(self, number: pen.Number, keeper: Keeper) -> Bool {
  @counts.is_claimed(number, keeper) and @distance_to_jump(number) <= station_of(keeper)
}

// How many milliseconds ago the latest change of count gave this sheep a new color, if it did.
pub fn Night.since_repainted(self, number: pen.Number) -> Int? {
  repaint = try @last_repaint
  if repaint.before.coat_of(number) == @counts.coat_of(number) { return none }
  @heap.clock - repaint.at
}

// How many sheep have come down in the pen.
pub fn Night.landed_count(self) -> Int {
  // They land in the order that they jumped: this many have finished their leap, and no others.
  claim 0 <= result <= @heap.sheep.size
  claim every i in 0..@heap.sheep.size {
    (i < result) == (@heap.sheep[i].jumped_at + leap_ms <= @heap.clock)
  }

  @heap.sheep.partition_point(sheep => @heap.clock - sheep.jumped_at >= leap_ms)
}

pub proof fn the_tally_never_falls(earlier: Night, later: Night) {
  require later.heap.carries_on(earlier.heap)
  claim later.landed_count() >= earlier.landed_count()
}

// Whether one of a keeper's landed sheep has its place directly on another of theirs.
spec fn Night.has_a_column(self, keeper: Keeper) -> Bool {
  any lower: pen.Number {
    any upper: pen.Number {
      lies_on(upper, lower, @heap.width)
        and max(lower, upper) <= @landed_count()
        and @counts.is_claimed(lower, keeper)
        and @counts.is_claimed(upper, keeper)
    }
  }
}

pub fn Night.is_gloating(self, keeper: Keeper) -> Bool {
  claim result == (@heap.width % @counts.by(keeper) == 0 and @has_a_column(keeper))

  // Nobody gloats over an empty pen or a single row, and nobody has to wait for a third.
  claim if @landed_count() <= @heap.width { not result }
  claim if @landed_count() >= 2 * @heap.width { result == @sign().has_stripes(keeper) }

  // In stripes, the first of theirs to lie on another is one row above their very first.
  first: pen.Number = @counts.by(keeper)
  above: pen.Number = first + @heap.width
  prove lies_on(above, first, @heap.width)
  @sign().has_stripes(keeper) and above <= @landed_count()
}

pub fn Night.seconds(self) -> F64 { F64(@heap.clock) / 1000.0 }

pub fn Night.is_over(self) -> Bool {
  claim result
    == (@heap.sheep.size == 1000
      and every sheep in @heap.sheep { sheep.jumped_at + leap_ms <= @heap.clock })

  @landed_count() == flock_size
}

// How many rows the landed sheep fill. It counts part of the next to land, to grow without jerks.
pub fn Night.landed_height(self) -> F64 { @trail.a_leap_ago() / F64(gap) * @heap.rows_per_sheep() }

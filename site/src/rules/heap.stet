// The sheep that have jumped the fence, and how they clamber when the pen changes width.
// Distances here are in sheep, across from the left fence and up from the ground.
import ./motion { Point, ease_out, hops, mix, progress, quirk }
import ./pen { Number, Place, Width, flock_size, place_of, widest }

pub const leap_ms = 1000
pub const scramble_ms = 1300
const drop_ms = 150  // How long a sheep takes to come down from a hop that's interrupted.

pub data Sheep {
  number: Number,
  jumped_at: Int,
  stray: Point = Point {},  // How far from its place it was when the fence last moved.
  last_bounce: F64 = 0.0,   // How high it was in its hop then, which `stray` leaves out.
}

pub type Heap {
  pub readonly width: Width,
  pub readonly sheep: List<Sheep> = [],
  pub readonly clock: Int = 0,  // In milliseconds, as the other times are.
  scrambled_at: Int = -scramble_ms,
  stray_rows_per_sheep: F64 = 0.0,  // How far off `rows_per_sheep` was when the fence last moved.
  former_shares: List<F64> = List.filled(widest + 1, 0.0),  // Each width's `share_of` then.
}
  // The sheep are numbered 1, 2, 3 and so on, with none skipped or doubled.
  claim every i in 0..@sheep.size { @sheep[i].number == i + 1 }
  claim @sheep.size <= flock_size
  // They jumped in that order, and so they land in it.
  claim every later in 0..@sheep.size {
    every earlier in 0..later { @sheep[earlier].jumped_at <= @sheep[later].jumped_at }
  }
  claim @clock >= 0 and every i in 0..@sheep.size { 0 <= @sheep[i].jumped_at <= @clock }
  claim -scramble_ms <= @scrambled_at <= @clock

pub fn Heap.new(width: Width) -> Heap { Heap { width } }

pub fn Heap.is_full(self) -> Bool { @sheep.size == flock_size }

// How many more milliseconds the sheep will scramble for, if the fence is left alone.
pub spec fn Heap.scramble_left(self) -> Int { max(@scrambled_at + scramble_ms - @clock, 0) }

pub fn Heap.is_settled(self) -> Bool {
  claim result == (@scramble_left() == 0) and @scramble_left() <= scramble_ms

  @clock - @scrambled_at >= scramble_ms
}

// Whether each sheep of the `earlier` heap is still here, and still jumped when it did.
pub spec fn Heap.carries_on(self, earlier: Heap) -> Bool {
  @clock >= earlier.clock
    and @sheep.size >= earlier.sheep.size
    and every i in 0..earlier.sheep.size { @sheep[i].jumped_at == earlier.sheep[i].jumped_at }
}

pub fn Heap.pass_time(edit self, ms: Size) { @clock += ms }

// Lets the next sheep jump, if there's one left.
pub fn Heap.admit(edit self) {
  claim @sheep.size == min(old @sheep.size + 1, flock_size) and @carries_on(old self)

  number = Number.of(@sheep.size + 1) else return

  // In a scramble, it has to land on the heap as it is now, and then sink or rise with the rest.
  stray = Point { y: F64(number) * @stray_rows_per_sheep }
  @sheep.push(Sheep { number, jumped_at: @clock, stray })
}

// Lets all the rest jump, and moves the clock on to when they've landed.
pub fn Heap.land_all(edit self) {
  claim @is_full() and every sheep in @sheep { sheep.jumped_at + leap_ms <= @clock }
  claim @width == old @width and @carries_on(old self)
  claim @scramble_left() == old @scramble_left()

  while not @is_full() { @admit() }

  // A scramble doesn't skip ahead with the clock, or its sheep would teleport.
  @clock += leap_ms
  @scrambled_at += leap_ms
}

// Each sheep sets off from wherever it is now, even if that's partway through the last scramble.
pub fn Heap.set_width(edit self, width: Width) {
  claim @width == width and @sheep.size == old @sheep.size
  claim @carries_on(old self) and @clock == old @clock

  // A new width starts a scramble, but a hand that only trembles doesn't.
  claim if width == old @width { identical(self, old self) } else { not @is_settled() }

  if width == @width { return }
  self = Heap {
    width,
    sheep: @sheep.map(sheep => @sent_off(sheep, width)),
    clock: @clock,
    scrambled_at: @clock,
    stray_rows_per_sheep: @rows_per_sheep() - 1.0 / F64(width),
    former_shares: List.filled_by(widest + 1, other => @share_of(other)),
  }
}

fn Heap.sent_off(self, sheep: Sheep, width: Width) -> Sheep {
  now = @footing_of(sheep)
  goal = middle_of(place_of(sheep.number, width))
  stray = Point { x: now.x - goal.x, y: now.y - goal.y }
  Sheep { ..sheep, stray, last_bounce: @bounce_of(sheep) }
}

pub fn middle_of(place: Place) -> Point {
  Point { x: F64(place.column) + 0.5, y: F64(place.row) + 0.5 }
}

// Where a sheep is now, or where it's heading if it's still in the air.
pub fn Heap.spot_of(self, sheep: Sheep) -> Point {
  claim if @is_settled() { identical(result, middle_of(place_of(sheep.number, @width))) }

  if not @is_clambering(sheep) { return middle_of(place_of(sheep.number, @width)) }
  footing = @footing_of(sheep)
  Point { ..footing, y: footing.y + 0.4 * @bounce_of(sheep) }
}

// Where a sheep would be if it didn't hop.
fn Heap.footing_of(self, sheep: Sheep) -> Point {
  goal = middle_of(place_of(sheep.number, @width))
  Point {
    x: goal.x + sheep.stray.x * (1.0 - ease_out(@crossing(sheep))),
    y: goal.y + sheep.stray.y * @climb_left(),
  }
}

// Whether a sheep is still on its way to its place, across the heap or up or down it.
pub fn Heap.is_clambering(self, sheep: Sheep) -> Bool {
  not @is_settled() and (sheep.stray != Point {} or sheep.last_bounce > 0.0)
}

// How high a sheep is in its hop over its neighbors, from 0 to 1. A new hop doesn't add to one
// that was interrupted, or dragging the fence would lift the heap into the line.
pub fn Heap.bounce_of(self, sheep: Sheep) -> F64 {
  distance = max(sheep.stray.x.abs(), min(sheep.stray.y.abs(), 1.0))
  hop = hops(@crossing(sheep), count: min(distance.ceil() + 1.0, 4.0)) * min(distance, 1.0)
  max(hop, sheep.last_bounce * (1.0 - progress(@clock - @scrambled_at, drop_ms)))
}

// This is one over the width, except that it changes smoothly in a scramble.
pub fn Heap.rows_per_sheep(self) -> F64 {
  1.0 / F64(@width) + @stray_rows_per_sheep * @climb_left()
}

// How much of the heap's shape is that of a pen this wide. The shares of all widths add up to 1,
// and pass smoothly to the new width in a scramble.
pub fn Heap.share_of(self, width: Int) -> F64 {
  mix(if width == @width { 1.0 } else { 0.0 }, @former_shares[width], @climb_left())
}

// Each sheep crosses the pen at its own speed.
fn Heap.crossing(self, sheep: Sheep) -> F64 {
  haste = mix(1.0, 1.6, quirk(sheep.number, 1))
  min(progress(@clock - @scrambled_at, scramble_ms) * haste, 1.0)
}

// But they all climb in step. A tall heap can lose a hundred rows at one nudge, and the view, which
// follows its top, would otherwise lose sight of them.
fn Heap.climb_left(self) -> F64 {
  1.0 - ease_out(progress(@clock - @scrambled_at, scramble_ms))
}

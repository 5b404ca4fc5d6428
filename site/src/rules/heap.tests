type Step = admit | move_fence(Width) | wait(u8)

fn heap_of(count: Int, width: Width) -> Heap {
  var heap = Heap(width)
  for _ in 0..count { heap.admit() }
  heap
}

fn spots(heap: Heap) -> List<Point> { heap.sheep.map(sheep => heap.spot_of(sheep)) }

test "the flock runs out at a thousand" { expect heap_of(1005, 9).sheep.size == 1000 }

test "whatever happens, nobody teleports and everybody ends up in order" (steps: List<Step>) {
  var heap = heap_of(30, 9)
  for step in steps {
    match step {
      :admit => heap.admit()
      :wait(ms) => heap.pass_time(ms)
      :move_fence(width) => {
        before = spots(heap)
        heap.set_width(width)
        for i, spot in spots(heap) { expect spot.distance_to(before[i]) < 0.000001 }
      }
    }
  }

  heap.pass_time(scramble_ms)
  var expected = Point { x: 0.5, y: 0.5 }
  for spot in spots(heap) {
    expect spot == expected
    expected.x += 1.0
    if expected.x > F64(heap.width) { expected = Point { x: 0.5, y: expected.y + 1.0 } }
  }
}

test "after a nudge, each sheep gets to its new place in small steps" {
  var heap = heap_of(100, 9)
  heap.set_width(10)
  while not heap.is_settled() {
    before = spots(heap)
    heap.pass_time(16)
    for i, spot in spots(heap) { expect spot.distance_to(before[i]) < 0.5 }
  }
}

test "the bottom row has no reason to move when the pen widens" {
  var heap = heap_of(20, 9)
  heap.set_width(10)
  heap.pass_time(300)
  expect heap.sheep.map(sheep => heap.is_clambering(sheep)) == List.filled_by(20, i => i >= 9)
  expect spots(heap)[8] == Point { x: 8.5, y: 0.5 }
}

test "the last sheep stays on top while a tall heap collapses, even if it jumps meanwhile" {
  var heap = heap_of(900, 2)
  heap.set_width(20)
  while not heap.is_settled() {
    heap.pass_time(100)
    heap.admit()
    height = F64(heap.sheep.size) * heap.rows_per_sheep()
    expect (spots(heap)[heap.sheep.size - 1].y - height).abs() < 1.0
  }
}

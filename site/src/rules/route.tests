import random

const room = Rect { left: 0, top: 0, right: 1000, bottom: 1000 }

fn at(x: Int, y: Int) -> Point { Point { x, y } }

test "an open floor is crossed in a straight line" {
  route = Space { bounds: room, blocks: [] }.shortest_route(at(0, 0), at(300, 400))
  expect route == Route { points: [at(0, 0), at(300, 400)], length: 500.0 }
}

test "a route goes round the nearer end of a block" {
  space = Space { bounds: room, blocks: [Rect { left: 400, top: 100, right: 600, bottom: 900 }] }
  expect space.shortest_route(at(0, 400), at(1000, 400))
    == Route { points: [at(0, 400), at(400, 100), at(600, 100), at(1000, 400)], length: 1200.0 }
}

test "a route doesn't leave the floor to get round a wall" {
  space = Space { bounds: room, blocks: [Rect { left: 400, top: -1, right: 600, bottom: 1001 }] }
  expect space.shortest_route(at(0, 400), at(1000, 400)) is none
}

test "staying put is a route only where there's room to stand" {
  space = Space { bounds: room, blocks: [Rect { left: 400, top: 100, right: 600, bottom: 900 }] }
  expect space.shortest_route(at(400, 500), at(400, 500))
    == Route { points: [at(400, 500)], length: 0.0 }
  expect space.shortest_route(at(401, 500), at(401, 500)) is none
  expect space.shortest_route(at(1001, 500), at(1001, 500)) is none
}

type Place = Int where 0 <= it <= 10
type Extent = Int where 1 <= it <= 7

// Clips the line to the block one axis at a time, which is not how the page's code does it.
fn is_cut(block: Rect, a: Point, b: Point) -> Bool {
  var first = 0.0, last = 1.0
  for (from, to, low, high) in [
    (a.x, b.x, block.left, block.right),
    (a.y, b.y, block.top, block.bottom),
  ] {
    if from == to {
      if from <= low or from >= high { return false }
      continue
    }

    (one, other) = (F64(low - from) / F64(to - from), F64(high - from) / F64(to - from))
    first = max(first, min(one, other))
    last = min(last, max(one, other))
  }

  first < last
}

// Spreads out over the points until the way to none of them can be shortened.
fn slow_shortest(blocks: [Rect], points: [Point], from: Point, to: Point) -> F64? {
  if blocks.any(block => is_cut(block, from, from)) { return none }
  var lengths = Map<Point, F64>(), waiting = Deque<Point>()
  lengths[from] = 0.0
  waiting.push_back(from)
  while waiting.pop_front() is some(here) {
    for next in points {
      length = lengths[here] + here.distance_to(next)
      if lengths.get(next) is some(known) and known <= length + 1e-9 { continue }
      if blocks.any(block => is_cut(block, here, next)) { continue }
      lengths[next] = length
      waiting.push_back(next)
    }
  }

  lengths.get(to)
}

test "a route is found whenever there is one, and none is shorter" (
  shapes: List<(Place, Place, Extent, Extent)>,
  from: (Place, Place),
  to: (Place, Place),
) {
  set_time_limit(120s)
  blocks = shapes[..min(shapes.size, 6)].map(((x, y, width, depth)) => Rect {
    left: x - 1,
    top: y - 1,
    right: x + width,
    bottom: y + depth,
  })

  space = Space { bounds: Rect { left: 0, top: 0, right: 10, bottom: 10 }, blocks }
  (start, goal) = (at(from.0, from.1), at(10 - to.0, 10 - to.1))
  found = space.shortest_route(start, goal)

  // The slow search may bend at any whole point of the floor, and knows nothing of corners.
  everywhere = List.filled_by(121, square => at(square % 11, square / 11))
  expect found.map(route => route.length.to_fixed(5))
    == slow_shortest(blocks, everywhere, start, goal).map(length => length.to_fixed(5))
}

// Those floors are too small for a near miss to show, such as going round the wrong side of a
// block.
test "on a crowded floor of real size, no way by the corners is shorter" (seed: u32) {
  set_time_limit(120s)
  var rng = random.new(seed)
  blocks = List.filled_by(12, _ => {
    (left, top) = (1 + rng.below(780), rng.below(1000) - 50)
    Rect { left, top, right: left + 70 + rng.below(150), bottom: top + 70 + rng.below(150) }
  })

  (start, goal) = (at(0, rng.below(1001)), at(1000, rng.below(1001)))
  corners = blocks.flat_map(it => it.corners()).filter(it => 0 <= it.y <= 1000)
  found = Space { bounds: room, blocks }.shortest_route(start, goal)
  expect found.map(route => route.length.to_fixed(5))
    == slow_shortest(blocks, corners + [goal], start, goal).map(length => length.to_fixed(5))
}

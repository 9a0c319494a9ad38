import random { Rng }
import ./fixtures { triangle, wall }
import ./piece { Side, Stand }

test "the loop goes round the stations and back to the first" {
  plan = Plan.of(triangle(), Gait {})
  expect plan.ordinary.legs.map(leg => leg.length) == [400, 300, 500]
  expect (plan.ordinary.distance, plan.steps, plan.ordinary.cycle.time) == (1200, 17, 270)
}

test "a brisker operator ends up waiting for the grinder" {
  plan = Plan.of(triangle(), Gait { speed: 150, step_length: 80 })
  expect (plan.ordinary.cycle.walking, plan.ordinary.cycle.waiting, plan.steps)
    == (27 + 20 + 33, 20, 15)
  expect plan.ordinary.cycle.pace == :machine and plan.ordinary.cycle.slowest == 0
}

test "rounding doesn't add up along the loop" {
  // The walks take 5, 3.75 and 6.25 s.
  expect Plan.of(triangle(), Gait { speed: 80 }).ordinary.cycle.walking == 150
}

test "an obstacle lengthens only the walk that it's across" {
  var floor = triangle()
  floor.put(wall(390, 0, 20, 220))

  // The first walk is now 80 cm along the wall's end, and twice the diagonal of 160 by 50.
  expect Plan.of(floor, Gait {}).ordinary.legs.map(leg => leg.length) == [415, 300, 500]
}

test "an aisle of 60 cm can be walked, and one of 50 can't" {
  var floor = triangle()
  floor.put(wall(390, 0, 20, 640))
  expect Plan.of(floor, Gait {}).ordinary.legs.size == 3
  floor.put(wall(390, 0, 20, 650))
  expect Plan.of(floor, Gait {}) fails Problem.no_way(_, _)
}

test "there's no plan without stations, or without room to stand" {
  expect Plan.of(Layout(500, 500), Gait {}) fails Problem.no_stations
  var floor = triangle()
  floor.put(wall(150, 220, 100, 20))
  expect Plan.of(floor, Gait {}) fails Problem.cramped(_)
}

test "with one station, the operator stands and waits" {
  var floor = triangle()
  floor.remove(2)
  floor.remove(3)
  plan = Plan.of(floor, Gait {})
  expect (plan.steps, plan.ordinary.cycle.waiting, plan.ordinary.cycle.time) == (0, 200, 250)
}

test "a lone station needs room to stand too" {
  var floor = triangle()
  floor.remove(2)
  floor.remove(3)
  floor.put(wall(150, 230, 100, 20))
  expect Plan.of(floor, Gait {}).ordinary.distance == 0
  floor.put(wall(150, 229, 100, 20))
  expect Outcome.of(floor, Gait {}) == :stuck(:cramped(stations_of(floor)[0]))
}

test "two stations across an aisle can share a spot" {
  var floor = triangle()
  floor.put(Piece { ..floor.pieces[2], y: 230 })
  plan = Plan.of(floor, Gait {})
  expect plan.ordinary.legs[1].route == [Point { x: 600, y: 200 }]
  expect plan.ordinary.cycle.visits.map(it => it.ends - it.leaves) == [40, 0, 40]
}

test "the walk that's cut is the one that's blamed" {
  var floor = triangle()
  floor.put(wall(0, 340, 1000, 20))
  stations = stations_of(floor)
  problem = Problem.no_way(stations[1], stations[2])
  expect Outcome.of(floor, Gait {}) == :stuck(problem)
  expect stations.map(it => problem.is_about(it)) == [false, true, true]
}

// Three small stations among long walls, all on the 10 cm grid.
fn any_maze(edit rng: Rng) -> Layout {
  var floor = Layout(500, 400)
  for id in 0..12 {
    long = 100 + rng.below(25) * 10
    (width, depth) = if id < 3 { (20, 20) } else if id % 2 == 0 { (long, 10) } else { (10, long) }
    (x, y) = (rng.below((500 - width) / 10) * 10, rng.below((400 - depth) / 10) * 10)
    new = Piece {
      ..Piece(id, if id < 3 { :rack } else { :obstacle }, "No. {id}"),
      x,
      y,
      width,
      depth,
    }

    floor.put(new.with_stand(Stand { side: Side.all[rng.below(4)], along: 10 })) catch _ {
      continue
    }
  }

  floor
}

// Spreads along the grid's lines, and knows nothing of corners or of slanted walks.
fn flood(floor: Layout, from: Point) -> Set<Point> {
  var reached = Set<Point>(), waiting: List<Point> = [from]
  while waiting.pop() is some(point) {
    Point { x, y } = point
    if reached.has(point) or not (30 <= x <= floor.width - 30 and 30 <= y <= floor.depth - 30) {
      continue
    }

    is_crowded = floor.pieces.any(
      it => it.x - 30 < x < it.x + it.width + 30 and it.y - 30 < y < it.y + it.depth + 30
    )
    if is_crowded { continue }
    reached.add(point)
    for (dx, dy) in [(10, 0), (-10, 0), (0, 10), (0, -10)] {
      waiting.push(Point { x: x + dx, y: y + dy })
    }
  }

  reached
}

test "a layout is refused just where a flood of its floor stops" (seed: u32) {
  set_time_limit(120s)
  var rng = random.new(seed)
  floor = any_maze(edit rng)
  (stations, outcome) = (stations_of(floor), Outcome.of(floor, Gait {}))
  floods = stations.map(it => flood(floor, it.spot()))
  if floods.find_where(it => it.is_empty()) is some(at) {
    expect outcome == :stuck(:cramped(stations[at]))
  } else if stations.find_where(it => not floods[0].has(it.spot())) is some(at) {
    expect outcome == :stuck(:no_way(stations[at - 1], stations[at]))
  } else {
    expect outcome is :planned(_)
  }
}

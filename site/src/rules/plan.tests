import ./fixtures { triangle, wall }

test "the loop goes round the stations and back to the first" {
  plan = Plan.of(triangle(), Gait {})
  expect plan.legs.map(leg => leg.length) == [400, 300, 500]
  expect (plan.distance, plan.steps, plan.cycle.time) == (1200, 17, 270)
}

test "a brisker operator ends up waiting for the grinder" {
  plan = Plan.of(triangle(), Gait { speed: 150, step_length: 80 })
  expect (plan.cycle.walking, plan.cycle.waiting, plan.steps) == (27 + 20 + 33, 20, 15)
  expect plan.cycle.pace == :machine and plan.cycle.slowest == 0
}

test "rounding doesn't add up along the loop" {
  // The walks take 5, 3.75 and 6.25 s.
  expect Plan.of(triangle(), Gait { speed: 80 }).cycle.walking == 150
}

test "an obstacle lengthens only the walk that it's across" {
  var floor = triangle()
  floor.put(wall(390, 0, 20, 220))

  // The first walk is now 80 cm along the wall's end, and twice the diagonal of 160 by 50.
  expect Plan.of(floor, Gait {}).legs.map(leg => leg.length) == [415, 300, 500]
}

test "an aisle of 60 cm can be walked, and one of 50 can't" {
  var floor = triangle()
  floor.put(wall(390, 0, 20, 640))
  expect Plan.of(floor, Gait {}).legs.size == 3
  floor.put(wall(390, 0, 20, 650))
  expect Plan.of(floor, Gait {}) fails Problem.no_way(_, _)
}

test "there's no plan without stations, or without room to stand" {
  expect Plan.of(Layout(500, 500), Gait {}) fails Problem.no_stations
  var floor = triangle()
  floor.put(wall(150, 220, 100, 20))
  expect Plan.of(floor, Gait {}) fails Problem.cramped(_)
}

test "with one station, the operator stands and waits" {
  var floor = triangle()
  floor.remove(2)
  floor.remove(3)
  plan = Plan.of(floor, Gait {})
  expect (plan.steps, plan.cycle.waiting, plan.cycle.time) == (0, 200, 250)
}

test "a lone station needs room to stand too" {
  var floor = triangle()
  floor.remove(2)
  floor.remove(3)
  floor.put(wall(150, 230, 100, 20))
  expect Plan.of(floor, Gait {}).distance == 0
  floor.put(wall(150, 229, 100, 20))
  expect Outcome.of(floor, Gait {}) == :stuck(:cramped(stations_of(floor)[0]))
}

test "two stations across an aisle can share a spot" {
  var floor = triangle()
  floor.put(Piece { ..floor.pieces[2], y: 230 })
  plan = Plan.of(floor, Gait {})
  expect plan.legs[1].route == [Point { x: 600, y: 200 }]
  expect plan.cycle.visits.map(it => it.ends - it.leaves) == [40, 0, 40]
}

test "the walk that's cut is the one that's blamed" {
  var floor = triangle()
  floor.put(wall(0, 340, 1000, 20))
  stations = stations_of(floor)
  problem = Problem.no_way(stations[1], stations[2])
  expect Outcome.of(floor, Gait {}) == :stuck(problem)
  expect stations.map(it => problem.is_about(it)) == [false, true, true]
}

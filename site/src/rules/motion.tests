import random
import ./fixtures { triangle, wall }
import ./random_cells { any_cell, any_gait }

fn gap(a: Pose, b: Pose) -> F64 { (a.x - b.x).hypot(a.y - b.y) }

fn is_clear(floor: Layout, pose: Pose) -> Bool {
  floor.pieces.all(it => {
    across = max(F64(it.x) - pose.x, pose.x - F64(it.x + it.width))
    down = max(F64(it.y) - pose.y, pose.y - F64(it.y + it.depth))
    max(across, down) > 29.999
  })
}

test "the footprints are evenly spaced round an obstacle, and point the way" {
  // Each way is 2 m on a slope of 3 in 4, 80 cm along the wall's end, and 2 m back up.
  var floor = triangle()
  floor.remove(3)
  floor.put(wall(390, 0, 20, 290))
  prints = footprints(Plan.of(floor, Gait { step_length: 96 }))
  expect prints.map(it => "{it.x.round()},{it.y.round()} at {it.heading.round()}") == [
    "238,229 at 37", "315,286 at 37", "400,320 at 0", "485,286 at -37", "562,229 at -37",
    "562,229 at 143", "485,286 at 143", "400,320 at 180", "315,286 at -143", "238,229 at -143",
  ]
}

test "no footprint comes near a piece" (seed: u32) {
  var rng = random.new(seed)
  (gait, floor) = (any_gait(edit rng), any_cell(edit rng))
  expect footprints(Plan.of(floor, gait)).all(it => is_clear(floor, it))
}

test "the operator walks from spot to spot without a jump, and clear of every piece" (seed: u32) {
  var rng = random.new(seed)
  (gait, floor) = (any_gait(edit rng), any_cell(edit rng))
  lap = Plan.of(floor, gait).ordinary
  for i, visit in lap.cycle.visits {
    var last = operator_at(lap, F64(visit.starts))
    expect last.activity == :work and last.station == lap.legs[i].station.piece.name
    if visit.ends == visit.leaves { continue }

    // A leg's length is rounded to the centimetre.
    stride = F64(lap.legs[i].length) / 16.0 + 0.5
    for part in 0..16 {
      now = operator_at(lap, F64(visit.leaves) + F64((visit.ends - visit.leaves) * part) / 16.0)
      expect now.activity == :walk and is_clear(floor, now.pose)
      expect gap(last.pose, now.pose) <= stride
      last = now
    }

    arrived = operator_at(lap, F64(visit.ends % lap.cycle.time))
    expect gap(last.pose, arrived.pose) <= stride and arrived.station == last.station
  }
}

test "the operator waits only for a running machine, and works only at a stopped one" (seed: u32) {
  var rng = random.new(seed)
  (gait, floor) = (any_gait(edit rng), any_cell(edit rng))
  lap = Plan.of(floor, gait).ordinary
  for i, visit in lap.cycle.visits {
    for time in [F64(visit.starts), F64(visit.leaves) - 0.5] {
      expect operator_at(lap, time).activity == :work and progress_at(lap, i, time) is none
    }

    if visit.arrives == visit.starts { continue }
    for time in [F64(visit.arrives), F64(visit.starts) - 0.5] {
      expect operator_at(lap, time).activity == :wait and progress_at(lap, i, time) is not none
    }
  }
}

import random
import ./comparison { Comparison }
import ./fixtures { sampled_cell, triangle }
import ./random_cells { any_cell, any_gait, with_any_jobs }

test "the places cover the floor, and are farther apart on a large one" {
  grinder = triangle().pieces[0]
  expect places(Layout(200, 200), grinder).map(it => Point { x: it.x, y: it.y })
    == [0, 30, 60, 90].flat_map(y => [0, 30, 60, 90].map(x => Point { x, y }))
  spread = places(Layout(3000, 1500), grinder).map(it => (it.x, it.y))
  expect spread.size == 37 * 18 and spread[1] == (80, 0) and spread.last() == (2880, 1360)
}

test "the sheet bears out each dot, once the piece has been moved there" (seed: u32) {
  set_time_limit(120s)
  var rng = random.new(seed)
  (gait, floor) = (any_gait(edit rng), any_cell(edit rng))
  before = Plan.of(floor, gait)
  var tried = places(floor, floor.pieces[rng.below(floor.pieces.size)])
  rng.shuffle(edit tried)
  dots = better_than(before, tried[..12].filter_map(it => try_place(floor, gait, it)))
  for dot in dots {
    var moved = copy floor
    moved.put(dot.placed)
    after = Plan.of(moved, gait)
    finding = Comparison { before, after }.output_finding()
    expect after.ordinary.distance < before.ordinary.distance
    expect dots[0].time <= after.ordinary.cycle.time
    if dot.raises_output(before) {
      expect finding.starts_with("Output rises") and before.ordinary.cycle.pace == :operator
    } else {
      expect finding == "No more output, only more waiting"
        and before.ordinary.cycle.pace != :operator
    }
  }
}

test "with jobs, a place gets a dot just if the sheet would show a gain and no fall in output" (
  seed: u32,
) {
  set_time_limit(120s)
  var rng = random.new(seed)
  (gait, cell) = (any_gait(edit rng), any_cell(edit rng))
  floor = with_any_jobs(edit rng, cell, 3)
  before = Plan.of(floor, gait)
  var tried = places(floor, floor.pieces[rng.below(floor.pieces.size)])
  rng.shuffle(edit tried)
  trials = tried[..12].filter_map(it => try_place(floor, gait, it))
  dots = better_than(before, trials)
  for trial in trials {
    var moved = copy floor
    moved.put(trial.placed)
    after = Plan.of(moved, gait)
    finding = Comparison { before, after }.output_finding()
    if finding.starts_with("Output rises") {
      expect dots.has(trial) and trial.raises_output(before)
    } else if finding.starts_with("Output falls") {
      expect not dots.has(trial)
    } else {
      expect dots.has(trial) == (after.average.walking < before.average.walking)
      expect not trial.raises_output(before)
    }
  }
}

test "a longer loop gets a dot if it raises output, and a shorter one doesn't if it lowers it" {
  // The ordinary cycle has time to spare for walking, but the sample's long cycle has none.
  var floor = sampled_cell()
  floor.put(Piece { ..floor.pieces[0], y: 240 })
  current = Plan.of(floor, Gait {})
  trials = [(400, 400), (80, 0)].filter_map(
    ((x, y)) => try_place(floor, Gait {}, Piece { ..floor.pieces[0], x, y })
  )
  expect (current.average.time, current.average.walking) == (495, 85)
  expect trials.map(it => (it.time, it.walking)) == [(494, 105), (497, 77)]
  expect better_than(current, trials) == [trials[0]]
}

import random
import ./example
import ./fixtures {
  dressing, job_only, nearer_gauge, sampled_cell, sampling, small_cell, three_jobs, wall, with_job,
}
import ./layout { Layout }
import ./piece { Piece }
import ./plan { Average, Gait, Outcome, Plan, stations_of }
import ./random_cells { any_cell, any_gait, with_any_jobs }
import ./wording

// The first job's long cycle and loss, and the average cycle.
fn cost(floor: Layout) -> (Int, Int, Int) {
  plan = Plan.of(floor, Gait {})
  (plan.long_cycles[0].lap.cycle.time, plan.long_cycles[0].loss, plan.average.time)
}

test "nothing is caught up at the machine that sets the pace" {
  floor = with_job(small_cell(), 2, dressing(250, 20))
  expect cost(floor) == (710, 250, 473)
  expect Plan.of(floor, Gait {}).ordinary.cycle == Plan.of(small_cell(), Gait {}).ordinary.cycle
}

test "what's caught up is the least of the two waits and the spare time" {
  expect cost(with_job(small_cell(), 1, dressing(300, 10))) == (660, 50, 465)
  expect cost(with_job(small_cell(), 1, dressing(300, 2))) == (660, 100, 510)
  expect cost(with_job(small_cell(), 1, sampling(200, 8))) == (560, 50, 466)
  expect cost(with_job(small_cell(), 1, sampling(100, 8))) == (460, 0, 460)
  expect cost(with_job(small_cell(), 3, sampling(400, 5))) == (710, 250, 510)
}

test "dressing the example's bore grinder makes the same long cycle in both layouts" {
  study = example.begun()
  expect cost(with_job(study.before, 3, dressing(300, 10))) == (760, 190, 589)
  expect cost(with_job(study.layout(:after), 3, dressing(300, 10))) == (760, 220, 562)
}

test "the longest times can be added to each other" {
  longest = Job { name: "Overhaul", hand: 36_000, run: 36_000, once_in: 1000 }
  floor = with_job(fixtures.with_times(small_cell(), 2, 36_000, 36_000), 2, longest)
  expect cost(floor) == (144_000, 72_000, 72_072)
}

test "jobs may take up every cycle, and no more" {
  floor = with_job(with_job(small_cell(), 1, dressing(0, 2)), 2, dressing(0, 3))
  expect Outcome.of(with_job(floor, 3, dressing(0, 6)), Gait {}) is :planned(_)
  expect Outcome.of(with_job(floor, 3, dressing(0, 5)), Gait {}) == :stuck(:too_often)
}

test "a job-only station is visited only in its own long cycle" {
  plan = Plan.of(sampled_cell(), Gait {})
  expect plan.ordinary.legs.map(it => it.station.piece.name) == ["A", "B"]
  expect (
    plan.ordinary.distance,
    plan.ordinary.cycle.work,
    plan.ordinary.cycle.waiting,
    plan.ordinary.cycle.time,
  ) == (600, 120, 280, 460)
  expect cost(sampled_cell()) == (640, 180, 496)
  expect plan.average == Average { time: 496, distance: 720, walking: 72, steps: 10 }
  expect cost(nearer_gauge()) == (610, 150, 490)
  expect cost(with_job(small_cell(), 3, job_only(sampling(220, 5)))) == (460, 0, 460)
}

test "no time counts at a job-only station but its job's hand time" {
  job = Job { ..job_only(sampling(400, 5)), run: 36_000 }
  floor = with_job(fixtures.with_times(small_cell(), 3, 36_000, 36_000), 3, job)
  expect cost(floor) == cost(sampled_cell())
}

fn side_trips(floor: Layout) -> List<List<(Int, Int)>> {
  trips = Plan.of(floor, Gait {}).long_cycles.filter_map(it => it.side_trip())
  trips.map(trip => trip.route.map(it => (it.x, it.y)))
}

test "a side trip leaves the loop at its place in the order, and passes no other job-only station" {
  a = (190, 200)
  b = (490, 200)
  gauge = (490, 600)
  expect side_trips(three_jobs(8, 20, 5)) == [[b, gauge, a]]
  expect side_trips(with_job(small_cell(), 1, job_only(sampling(0, 5)))) == [[gauge, a, b]]
  expect side_trips(with_job(sampled_cell(), 2, job_only(sampling(0, 5))))
    == [[a, b, a], [a, gauge, a]]
}

test "several jobs are each costed alone, and only their total is rounded" {
  plan = Plan.of(three_jobs(8, 20, 5), Gait {})
  expect plan.long_cycles.map(it => it.loss) == [100, 250, 180] and plan.average.time == 521
  expect Plan.of(three_jobs(2, 3, 6), Gait {}).average.time == 713
}

fn refusal(floor: Layout) -> Text {
  if Outcome.of(floor, Gait {}) is :stuck(problem) { wording.problem_text(problem) } else { "" }
}

test "the reasons for giving no figures are checked in order" {
  // Each change mends only the reason that was given.
  var floor = small_cell()
  for id in 1..=3 { floor = with_job(floor, id, job_only(sampling(10, 2))) }
  floor.put(wall(0, 400, 1000, 20))
  floor.put(Piece { ..wall(480, 590, 20, 20), id: 10 })
  floor.put(Piece { ..wall(330, 0, 20, 400), id: 11 })
  expect refusal(floor) == "At least one station has to be visited every cycle."
  floor = with_job(floor, 1, sampling(10, 2))
  expect refusal(floor) == "The jobs come too often for each to have a cycle to itself."
  floor = with_job(floor, 2, none)
  expect refusal(floor).starts_with("There's no way from A to B. An aisle needs")
  floor.remove(11)
  expect refusal(floor).starts_with("There's no room to stand at Gauge. Its numbered spot")
  floor.remove(10)
  expect refusal(floor).starts_with("There's no way from B to Gauge. An aisle needs")
  floor.remove(9)
  expect refusal(floor) == ""
}

// Acts out the laps of a cell that has one job, from a cold start and with no formula. Once a round
// of N laps begins as an earlier one did, the cell has settled. Returns the average lap's time and
// length. The walks aren't rounded: a time is counted in tenths multiplied by the speed.
fn acted_out(floor: Layout, gait: Gait) -> (F64, F64) {
  stations = stations_of(floor)
  job = stations.filter_map(it => it.tending.job)[0]
  var walks = Map<(Point, Point), Int>(), seen = Map<List<Int>, (Int, Int, Int)>()
  var ready_at = List.filled(stations.size, 0), now = 0, walked = 0, here = stations[0].spot()
  loop {
    state = ready_at.map(time => max(0, time - now)) + [here.x, here.y]
    if seen.get(state) is some((round, time, length)) {
      laps = F64((seen.size - round) * job.once_in)
      return (F64(now - time) / laps / F64(gait.speed), F64(walked - length) / laps)
    }

    seen[state] = (seen.size, now, walked)
    for lap in 0..job.once_in {
      for i, station in stations {
        (hand, run) = match (station.tending.job is not none, job.is_job_only, lap) {
          (true, true, 0) => (Int(job.hand), 0)
          (true, true, _) => continue
          (true, false, 0) =>
            (Int(station.tending.hand) + job.hand, Int(station.tending.run) + job.run)
          else => (Int(station.tending.hand), Int(station.tending.run))
        }

        way = (here, station.spot())
        if not walks.has(way) {
          route = floor.space().shortest_route(way.0, way.1) else panic("the cell has a loop")
          walks[way] = route.length.round().to_int() else panic("it's finite")
        }

        (here, walked) = (way.1, walked + walks[way])
        now = max(now + walks[way] * 10, ready_at[i]) + hand * gait.speed
        ready_at[i] = now + run * gait.speed
      }
    }
  }
}

test "with one job, the average is within a tenth of acting out the laps" (seed: u32) {
  set_time_limit(120s)
  var rng = random.new(seed)
  (gait, cell) = (any_gait(edit rng), any_cell(edit rng))
  for _ in 0..10 {
    floor = with_any_jobs(edit rng, cell, 1)
    if floor == cell { continue }
    (time, length) = acted_out(floor, gait)
    average = Plan.of(floor, gait).average
    expect (F64(average.time) - time).abs() <= 1.0 and (F64(average.distance) - length).abs() <= 0.5
  }
}

test "the graph goes through the present average, and no layout beats its ceiling" (seed: u32) {
  set_time_limit(120s)
  var rng = random.new(seed)
  (gait, cell) = (any_gait(edit rng), any_cell(edit rng))
  var floor = with_any_jobs(edit rng, cell, 4)
  plan = Plan.of(floor, gait)
  expect average_with(plan, plan.ordinary.cycle.walking) == plan.average.time
  for _ in 0..6 {
    moved = floor.pieces[rng.below(floor.pieces.size)]
    floor.put(Piece { ..moved, x: rng.below(900), y: rng.below(600) }) catch _ { continue }
    other = Outcome.of(floor, Gait { speed: 300 }).plan() else continue
    expect other.average.time >= least_average(plan)
  }
}

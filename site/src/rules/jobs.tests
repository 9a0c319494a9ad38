import random
import ./example
import ./fixtures { dressing, sampling, small_cell, with_job }
import ./layout { Layout }
import ./plan { Gait, Outcome, Plan, stations_of }
import ./random_cells { any_cell, any_gait, with_any_jobs }

// The first job's long cycle and loss, and the average cycle.
fn cost(floor: Layout) -> (Int, Int, Int) {
  plan = Plan.of(floor, Gait {})
  (plan.long_cycles[0].cycle.time, plan.long_cycles[0].loss, plan.average.time)
}

test "nothing is caught up at the machine that sets the pace" {
  floor = with_job(small_cell(), 2, dressing(250, 20))
  expect cost(floor) == (710, 250, 473)
  expect Plan.of(floor, Gait {}).cycle == Plan.of(small_cell(), Gait {}).cycle
}

test "what's caught up is the least of the two waits and the spare time" {
  expect cost(with_job(small_cell(), 1, dressing(300, 10))) == (660, 50, 465)
  expect cost(with_job(small_cell(), 1, dressing(300, 2))) == (660, 100, 510)
  expect cost(with_job(small_cell(), 1, sampling(200, 8))) == (560, 50, 466)
  expect cost(with_job(small_cell(), 1, sampling(100, 8))) == (460, 0, 460)
  expect cost(with_job(small_cell(), 3, sampling(400, 5))) == (710, 250, 510)
}

test "dressing the example's bore grinder makes the same long cycle in both layouts" {
  study = example.begun()
  expect cost(with_job(study.before, 3, dressing(300, 10))) == (760, 190, 589)
  expect cost(with_job(study.layout(:after), 3, dressing(300, 10))) == (760, 220, 562)
}

test "the longest times can be added to each other" {
  longest = Occasional { name: "Overhaul", hand: 36_000, run: 36_000, once_in: 1000 }
  floor = with_job(fixtures.with_times(small_cell(), 2, 36_000, 36_000), 2, longest)
  expect cost(floor) == (144_000, 72_000, 72_072)
}

test "jobs may take up every cycle, and no more" {
  floor = with_job(with_job(small_cell(), 1, dressing(0, 2)), 2, dressing(0, 3))
  expect Outcome.of(with_job(floor, 3, dressing(0, 6)), Gait {}) is :planned(_)
  expect Outcome.of(with_job(floor, 3, dressing(0, 5)), Gait {}) == :stuck(:too_often)
}

// Acts out the laps of a cell that has one job, from a cold start and with no formula. Once a round
// of N laps begins as an earlier one did, the cell has settled. The walks aren't rounded: a time
// is counted in tenths multiplied by the speed.
fn acted_out(floor: Layout, gait: Gait) -> F64 {
  stations = stations_of(floor)
  walks = Plan.of(floor, gait).legs.map(it => it.length * 10)
  laps = stations.filter_map(it => it.job.occasional)[0].once_in
  var ready_at = List.filled(stations.size, 0), now = 0
  var seen = Map<List<Int>, (Int, Int)>()
  loop {
    still_running = ready_at.map(time => max(0, time - now))
    if seen.get(still_running) is some((round, time)) {
      return F64(now - time) / F64((seen.size - round) * laps * gait.speed)
    }

    seen[still_running] = (seen.size, now)
    for lap in 0..laps {
      for i, station in stations {
        extra = if lap == 0 { station.job.occasional } else { none }
        now = max(now, ready_at[i]) + (station.job.hand + (extra?.hand else 0)) * gait.speed
        ready_at[i] = now + (station.job.run + (extra?.run else 0)) * gait.speed
        now += walks[i]
      }
    }
  }
}

test "with one job, the average is within a tenth of acting out the laps" (seed: u32) {
  set_time_limit(120s)
  var rng = random.new(seed)
  (gait, cell) = (any_gait(edit rng), any_cell(edit rng))
  for _ in 0..10 {
    floor = with_any_jobs(edit rng, cell, 1)
    if floor == cell { continue }
    expect (F64(Plan.of(floor, gait).average.time) - acted_out(floor, gait)).abs() <= 1.0
  }
}

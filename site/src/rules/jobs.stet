// What the jobs that don't come every cycle cost, and what a cycle comes to on average.
import ./cycle { Cycle }
import ./fractions { Fraction }
import ./geometry { Point }
import ./piece { Job }
import ./plan { Lap, Plan, Station }

// The cycle in which `station` has its job done. No other job is done in it.
pub data LongCycle { station: Station, job: Job, lap: Lap, loss: Int }

// A cycle's length, and how much of that is waiting, which is all that a loss needs to know of it.
pub data Timing { time: Int, waiting: Int }

pub fn timing_of(cycle: Cycle) -> Timing { Timing { time: cycle.time, waiting: cycle.waiting } }

// What it would be with this much walking.
fn timing_with(cycle: Cycle, walking: Int) -> Timing {
  time = cycle.time_with(walking)
  Timing { time, waiting: time - cycle.work - walking }
}

// A machine that falls behind can catch up in later cycles, while the operator would have waited.
pub fn loss_at(station: Station, job: Job, ordinary: Timing, long: Timing) -> Int {
  own = station.tending
  spare = if job.is_job_only { 0 } else { ordinary.time - own.hand - own.run }
  caught_up = min(min(ordinary.waiting, long.waiting), (job.once_in - 1) * spare)
  max(0, long.time - ordinary.time - caught_up)
}

pub fn average_time(ordinary: Cycle, long_cycles: [LongCycle]) -> Int {
  claim if every it in long_cycles { it.loss >= 0 } { result >= ordinary.time }

  ordinary.time + share_per_cycle(long_cycles, it => it.loss)
}

// Each job's amount is spread over its N cycles, and only the total is rounded.
fn share_per_cycle(long_cycles: [LongCycle], amount: fn(LongCycle) -> Int) -> Int {
  fractions.rounded_total(long_cycles.map(it => Fraction {
    top: amount(it),
    bottom: it.job.once_in,
  }))
}

// What the average would be with this much walking in the ordinary cycle, and the same extra walk
// for each side trip.
pub fn average_with(plan: Plan, walking: Int) -> Int {
  average_if(plan, walking, long => walking + long.lap.cycle.walking - plan.ordinary.cycle.walking)
}

// The average with no walking in any cycle.
pub fn least_average(plan: Plan) -> Int { average_if(plan, 0, _ => 0) }

fn average_if(plan: Plan, walking: Int, long_walking: fn(LongCycle) -> Int) -> Int {
  ordinary = timing_with(plan.ordinary.cycle, walking)
  ordinary.time + share_per_cycle(plan.long_cycles, it => {
    loss_at(it.station, it.job, ordinary, timing_with(it.lap.cycle, long_walking(it)))
  })
}

// A long cycle that has no side trip is no longer a walk than the ordinary one.
pub fn average_loop(ordinary: Size, long_cycles: [LongCycle]) -> Size {
  ordinary + share_per_cycle(long_cycles, it => it.lap.distance - ordinary)
}

// The way to a job-only station from the one before it, and on to the one after. The station is
// `way_out` centimetres along the route.
pub data SideTrip { route: List<Point>, way_out: Size }

pub fn LongCycle.side_trip(self) -> SideTrip? {
  if not @job.is_job_only { return none }
  legs = @lap.legs
  at = legs.find_where(it => it.station.is_due) else panic("a long cycle visits its own station")
  out = legs[(at + legs.size - 1) % legs.size]
  SideTrip { route: out.route + legs[at].route[1..], way_out: out.length }
}

pub fn come_too_often(stations: [Station]) -> Bool {
  fractions.exceed_one(stations
    .filter_map(it => it.tending.job)
    .map(it => Fraction { top: 1, bottom: it.once_in }))
}

// What the jobs that don't come every cycle cost, and what a cycle comes to on average.
import ./cycle { Cycle }
import ./fractions { Fraction }
import ./geometry { Point }
import ./piece { Job }
import ./plan { Leg, Plan, Station }

// The cycle in which `station` has its job done. No other job is done in it.
pub data LongCycle {
  station: Station,
  job: Job,
  legs: List<Leg>,
  cycle: Cycle,
  distance: Size,
  loss: Int,
}

// A cycle's length, and how much of that is waiting.
pub data Span { time: Int, waiting: Int }

pub fn span_of(cycle: Cycle) -> Span { Span { time: cycle.time, waiting: cycle.waiting } }

fn span_with(cycle: Cycle, walking: Int) -> Span {
  time = cycle.time_with(walking)
  Span { time, waiting: time - cycle.work - walking }
}

// A machine that falls behind can catch up in later cycles, while the operator would have waited.
pub fn loss_at(station: Station, job: Job, ordinary: Span, long: Span) -> Int {
  own = station.tending
  spare = if job.is_job_only { 0 } else { ordinary.time - own.hand - own.run }
  caught_up = min(min(ordinary.waiting, long.waiting), (job.once_in - 1) * spare)
  max(0, long.time - ordinary.time - caught_up)
}

pub fn average_time(ordinary: Cycle, long_cycles: [LongCycle]) -> Int {
  claim if every it in long_cycles { it.loss >= 0 } { result >= ordinary.time }

  ordinary.time + fractions.rounded_total(long_cycles.map(it => Fraction {
    top: it.loss,
    bottom: it.job.once_in,
  }))
}

// What the average would be with this much walking in the ordinary cycle, and the same extra walk
// for each side trip.
pub fn average_with(plan: Plan, walking: Int) -> Int {
  average_if(plan, walking, long => walking + long.cycle.walking - plan.cycle.walking)
}

// The average with no walking in any cycle.
pub fn least_average(plan: Plan) -> Int { average_if(plan, 0, _ => 0) }

fn average_if(plan: Plan, walking: Int, long_walking: fn(LongCycle) -> Int) -> Int {
  ordinary = span_with(plan.cycle, walking)
  losses = plan.long_cycles.map(it => Fraction {
    top: loss_at(it.station, it.job, ordinary, span_with(it.cycle, long_walking(it))),
    bottom: it.job.once_in,
  })

  ordinary.time + fractions.rounded_total(losses)
}

// A long cycle that has no side trip is no longer a walk than the ordinary one.
pub fn average_loop(ordinary: Size, long_cycles: [LongCycle]) -> Size {
  extras = long_cycles.map(it => Fraction { top: it.distance - ordinary, bottom: it.job.once_in })
  ordinary + fractions.rounded_total(extras)
}

// The way to a job-only station from the one before it, and on to the one after. The station is
// `way_out` centimetres along the route.
pub data SideTrip { route: List<Point>, way_out: Size }

pub fn LongCycle.side_trip(self) -> SideTrip? {
  if not @job.is_job_only { return none }
  at = @legs.find_where(it => it.station.is_due) else panic("a long cycle visits its own station")
  out = @legs[(at + @legs.size - 1) % @legs.size]
  SideTrip { route: out.route + @legs[at].route[1..], way_out: out.length }
}

pub fn come_too_often(stations: [Station]) -> Bool {
  fractions.exceed_one(stations
    .filter_map(it => it.tending.job)
    .map(it => Fraction { top: 1, bottom: it.once_in }))
}

// What the jobs that don't come every cycle cost, and what a cycle comes to on average.
import ./cycle { Cycle }
import ./fractions { Fraction }
import ./piece { Occasional }
import ./plan { Leg, Station }

// The cycle in which `station` has its job done. No other job is done in it.
pub data LongCycle {
  station: Station,
  job: Occasional,
  legs: List<Leg>,
  cycle: Cycle,
  distance: Size,
  loss: Int,
}

// A cycle's length, and how much of that is waiting.
pub data Span { time: Int, waiting: Int }

pub fn span_with(cycle: Cycle, walking: Int) -> Span {
  time = cycle.time_with(walking)
  Span { time, waiting: time - cycle.work - walking }
}

// A machine that falls behind can catch up in later cycles, while the operator would have waited.
pub fn loss_at(station: Station, job: Occasional, ordinary: Span, long: Span) -> Int {
  spare = ordinary.time - station.job.hand - station.job.run
  caught_up = min(min(ordinary.waiting, long.waiting), (job.once_in - 1) * spare)
  max(0, long.time - ordinary.time - caught_up)
}

pub fn average_time(ordinary: Cycle, long_cycles: [LongCycle]) -> Int {
  ordinary.time + fractions.rounded_total(long_cycles.map(it => Fraction {
    top: it.loss,
    bottom: it.job.once_in,
  }))
}

pub fn come_too_often(stations: [Station]) -> Bool {
  fractions.exceed_one(stations
    .filter_map(it => it.job.occasional)
    .map(it => Fraction { top: 1, bottom: it.once_in }))
}

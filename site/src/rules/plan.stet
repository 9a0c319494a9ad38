// Works out a layout's walking loop and its cycle. The rules in promises.stet are claimed here, of
// the plan that every figure and drawing comes from.
import json { Json }
import ./cycle { Cycle, Stop, Tenths }
import ./geometry { Point }
import ./jobs { LongCycle, timing_of }
import ./layout { Layout }
import ./piece { Piece, Tending, is_spot }
import ./promises {
  are_measured, blocks_a_long_cycle, can_be_reused, hand_at, is_at_fault, is_blocked,
  is_long_cycle_for, is_loop, is_nearest, is_plan_for, is_within_a_tenth, keeps_the_rules,
  long_stations, machines_needing, needs,
}
import ./route { Space }
import ./within { Within }

// In centimetres a second, and centimetres.
pub type Speed = Within<10, 300>
pub type StepLength = Within<20, 150>

pub data Gait { speed: Speed = 100, step_length: StepLength = 70 }
pub Gait is Json

// `number` is its place in the order of work, from 1. It `is_due` in its own job's long cycle.
pub data Station { piece: Piece, tending: Tending, number: Int, is_due: Bool = false }

// A station, and the walk from it to the next. `length` is in centimetres.
pub data Leg { station: Station, route: List<Point>, length: Size }

// One time round some stations. `legs` and `cycle.visits` are in the same order, and `distance` is
// in centimetres.
pub data Lap { legs: List<Leg>, cycle: Cycle, distance: Size }

// A cycle with its share of each job's loss, and of each side trip. `walking` is the time that
// `distance` takes.
pub data Average { time: Int, distance: Size, walking: Int, steps: Int }

// The `ordinary` lap has no jobs, and `steps` are the steps in it.
pub data Plan { ordinary: Lap, steps: Int, long_cycles: List<LongCycle>, average: Average }

pub type Problem =
  | no_stations
  | all_job_only
  | too_often
  | cramped(Station)
  | no_way(from: Station, to: Station)

pub fn Problem.is_about(self, station: Station) -> Bool {
  match self {
    :no_stations | :all_job_only | :too_often => false
    :cramped(at) => station.number == at.number
    :no_way(from, to) => station.number == from.number or station.number == to.number
  }
}

pub fn Station.spot(self) -> Point {
  claim is_spot(result, @piece, @tending.stand)

  @piece.spot(@tending.stand)
}

pub fn Station.is_job_only(self) -> Bool { @tending.job?.is_job_only else false }

// The hand and running times in this cycle.
fn Station.times(self) -> (Tenths, Tenths) {
  claim result.0 == hand_at(self) and result.0 + result.1 == needs(self)

  match @tending.job {
    some(job) if job.is_job_only => (job.hand, 0)
    some(job) if @is_due => (@tending.hand + job.hand, @tending.run + job.run)
    else => (@tending.hand, @tending.run)
  }
}

pub fn stations_of(layout: Layout) -> List<Station> {
  claim result.map(it => it.piece) == layout.pieces.filter(it => it.tending is not none)
  claim every i, it in result {
    it.piece.tending == it.tending and it.number == i + 1 and not it.is_due
  }

  var stations = List<Station>()
  for it in layout.pieces {
    if it.tending is some(tending) {
      stations.push(Station { piece: it, tending, number: stations.size + 1 })
    }
  }

  stations
}

pub fn Plan.of(layout: Layout, gait: Gait) -> Plan fails Problem {
  claim if succeeds { is_plan_for(result, layout, gait) }
  claim if fails Problem(problem) { is_at_fault(problem, layout.space(), stations_of(layout)) }

  (space, stations) = (layout.space(), stations_of(layout))
  if stations.is_empty() { fail Problem.no_stations }
  regular = stations.filter(it => not it.is_job_only())
  if regular.is_empty() { fail Problem.all_job_only }
  if jobs.come_too_often(stations) { fail Problem.too_often }
  ordinary = Lap.of(space, regular, gait, [])
  long_cycles = long_cycles_of(space, stations, gait, ordinary)
  walked = jobs.average_loop(ordinary.distance, long_cycles)
  average = Average {
    time: jobs.average_time(ordinary.cycle, long_cycles),
    distance: walked,
    walking: gait.time_for(walked),
    steps: gait.steps_in(walked),
  }

  steps = gait.steps_in(ordinary.distance)
  Plan { ordinary, steps, long_cycles, average }
}

fn Lap.of(space: Space, stations: [Station], gait: Gait, known: [Leg]) -> Lap fails Problem {
  proved require not stations.is_empty() and can_be_reused(space, known)
  claim if succeeds { keeps_the_rules(result, space, stations, gait) }
  claim if succeeds { can_be_reused(space, result.legs) }
  claim if fails Problem(problem) { is_blocked(problem, space, stations) }

  legs = walk_round(space, stations, known)
  Lap { legs, cycle: Cycle.of(stops_along(legs, gait)), distance: legs.sum(leg => leg.length) }
}

fn long_cycles_of(space: Space, stations: [Station], gait: Gait, ordinary: Lap) -> List<LongCycle>
    fails Problem {
  proved require can_be_reused(space, ordinary.legs)
  claim if succeeds {
    result.map(it => it.station) == stations.filter(it => it.tending.job is not none)
  }

  claim if succeeds {
    every long in result {
      is_long_cycle_for(long, ordinary.cycle, space, stations, gait)
    }
  }

  claim if fails Problem(problem) { blocks_a_long_cycle(problem, space, stations) }

  var found = List<LongCycle>()
  for station in stations {
    job = station.tending.job else continue
    lap = Lap.of(space, visited_for(stations, station), gait, ordinary.legs)
    loss = jobs.loss_at(station, job, timing_of(ordinary.cycle), timing_of(lap.cycle))
    found.push(LongCycle { station, job, lap, loss })
  }

  found
}

fn visited_for(stations: [Station], due: Station) -> List<Station> {
  claim result == long_stations(stations, due)
  claim if stations.has(due) { result.has(Station { ..due, is_due: true }) }

  stations
    .filter(it => it.number == due.number or not it.is_job_only())
    .map(it => Station { ..it, is_due: it.number == due.number })
}

// The running total is what's rounded. If each walk were, the errors could add up, and a longer
// loop could seem to be the quicker one.
fn stops_along(legs: [Leg], gait: Gait) -> List<Stop> {
  claim result.size == legs.size
  claim every i, leg in legs {
    result[i].hand == hand_at(leg.station) and result[i].hand + result[i].run == needs(leg.station)
  }

  claim every i, leg in legs { is_within_a_tenth(result[i].walk, leg, gait) }
  claim result.sum(it => it.hand) == legs.sum(it => hand_at(it.station))
  claim result.sum(it => it.walk) == gait.time_for(legs.sum(it => it.length))

  var stops = List<Stop>(), walked: Size = 0
  for i, leg in legs {
    invariant walked == legs[..i].sum(it => it.length)

    // The walks so far add up to their whole length's time, rounded once.
    invariant stops.sum(it => it.walk) == gait.time_for(walked)

    walk = gait.time_for(walked + leg.length) - gait.time_for(walked)
    (hand, run) = leg.station.times()
    stops.push(Stop { hand, run, walk })
    walked += leg.length
  }

  stops
}

pub fn Plan.has_jobs(self) -> Bool { not @long_cycles.is_empty() }

pub fn Plan.has_side_trips(self) -> Bool { @long_cycles.any(it => it.job.is_job_only) }

// They're in the order of work.
pub fn Lap.machines_that_need(self, time: Int) -> List<Piece> {
  claim result == machines_needing(self, time)

  @legs
    .filter(leg => leg.station.times().0 + leg.station.times().1 == time)
    .map(leg => leg.station.piece)
}

// Every machine that needs the whole cycle. There are none if the operator alone sets the pace.
pub fn Lap.pace_setters(self) -> List<Piece> {
  claim every leg in @legs {
    if needs(leg.station) == @cycle.time { result.has(leg.station.piece) }
  }

  claim every machine in result {
    any leg in @legs {
      leg.station.piece == machine and needs(leg.station) == @cycle.time
    }
  }

  @machines_that_need(@cycle.time)
}

// In tenths of a part. Each cycle finishes one part.
pub fn hourly_output(cycle_time: Int) -> Int {
  claim if cycle_time > 0 { is_nearest(result, 10 * 36_000, cycle_time) }

  (360_000 + cycle_time / 2) / cycle_time
}

// A walk that's among the `known` legs isn't searched for again.
fn walk_round(space: Space, stations: [Station], known: [Leg]) -> List<Leg> fails Problem {
  proved require can_be_reused(space, known)
  claim if succeeds { is_loop(space, result, stations) and are_measured(result) }
  claim if fails Problem(problem) { is_blocked(problem, space, stations) }

  if stations.first_where(it => not space.can_stand_at(it.spot())) is some(station) {
    fail Problem.cramped(station)
  }

  var legs = List<Leg>()
  for i, station in stations {
    next = stations.get(i + 1) else stations[0]
    (from, to) = (station.spot(), next.spot())
    if known.first_where(it => it.route.first() == from and it.route.last() == to) is some(leg) {
      legs.push(Leg { ..leg, station })
      continue
    }

    found = space.shortest_route(from, to) else fail Problem.no_way(station, next)
    length = found.length.round().to_int() else panic("a route's length is finite")
    legs.push(Leg { station, route: found.points, length })
  }

  legs
}

fn Gait.time_for(self, length: Size) -> Tenths {
  claim is_nearest(result, length * 10, @speed)

  (length * 10 + @speed / 2) / @speed
}

fn Gait.steps_in(self, length: Size) -> Int {
  claim is_nearest(result, length, @step_length)

  (length + @step_length / 2) / @step_length
}

// A plan or the reason that there's none, as a value that a page can keep.
pub type Outcome = planned(Plan) | stuck(Problem)

pub fn Outcome.of(layout: Layout, gait: Gait) -> Outcome {
  claim if result is :planned(plan) { is_plan_for(plan, layout, gait) }
  claim if result is :stuck(problem) { is_at_fault(problem, layout.space(), stations_of(layout)) }

  :planned(Plan.of(layout, gait) catch problem { return :stuck(problem) })
}

pub fn Outcome.plan(self) -> Plan? {
  if self is :planned(found) { found } else { none }
}

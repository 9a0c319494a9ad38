// Works out a layout's walking loop and its cycle. The rules in promises.stet are claimed here, of
// the plan that every figure and drawing comes from.
import json { Json }
import ./cycle { Cycle, Stop, Tenths }
import ./geometry { Point }
import ./layout { Layout }
import ./piece { Job, Piece, is_spot }
import ./promises {
  are_measured, is_at_fault, is_loop, is_nearest, is_plan_for, is_within_a_tenth, machines_needing,
  needs,
}
import ./route { Space }

// In centimetres a second, and centimetres.
pub type Speed = Int where 10 <= it <= 300
pub type StepLength = Int where 20 <= it <= 150

pub data Gait { speed: Speed = 100, step_length: StepLength = 70 }
pub Gait is Json

pub data Station { piece: Piece, job: Job }

// A station, and the walk from it to the next. `length` is in centimetres.
pub data Leg { station: Station, route: List<Point>, length: Size }

// `legs` and `cycle.visits` are in the same order. `distance` is in centimetres.
pub data Plan { legs: List<Leg>, cycle: Cycle, distance: Size, steps: Int }

pub type Problem = no_stations | cramped(Station) | no_way(from: Station, to: Station)

pub fn Problem.is_about(self, station: Station) -> Bool {
  match self {
    :no_stations => false
    :cramped(at) => station == at
    :no_way(from, to) => station == from or station == to
  }
}

pub fn Station.spot(self) -> Point {
  claim is_spot(result, @piece, @job.stand)

  @piece.spot(@job.stand)
}

pub fn stations_of(layout: Layout) -> List<Station> {
  claim result.map(it => it.piece) == layout.pieces.filter(it => it.job is not none)
  claim every station in result { station.piece.job == station.job }

  var stations = List<Station>()
  for it in layout.pieces {
    if it.job is some(job) { stations.push(Station { piece: it, job }) }
  }

  stations
}

pub fn Plan.of(layout: Layout, gait: Gait) -> Plan fails Problem {
  claim if succeeds { is_plan_for(result, layout, gait) }
  claim if fails Problem(problem) { is_at_fault(problem, layout.space(), stations_of(layout)) }

  stations = stations_of(layout)
  if stations.is_empty() { fail Problem.no_stations }
  legs = walk_round(layout.space(), stations)
  distance = legs.sum(leg => leg.length)
  Plan { legs, cycle: Cycle.of(stops_along(legs, gait)), distance, steps: gait.steps_in(distance) }
}

// The running total is what's rounded. If each walk were, the errors could add up, and a longer
// loop could seem to be the quicker one.
fn stops_along(legs: [Leg], gait: Gait) -> List<Stop> {
  claim result.size == legs.size
  claim every i, leg in legs {
    result[i].hand == leg.station.job.hand and result[i].run == leg.station.job.run
  }

  claim every i, leg in legs { is_within_a_tenth(result[i].walk, leg, gait) }
  claim result.sum(it => it.hand) == legs.sum(it => it.station.job.hand)
  claim result.sum(it => it.walk) == gait.time_for(legs.sum(it => it.length))

  var stops = List<Stop>(), walked: Size = 0
  for i, leg in legs {
    invariant walked == legs[..i].sum(it => it.length)
    invariant stops.sum(it => it.walk) == gait.time_for(walked)

    walk = gait.time_for(walked + leg.length) - gait.time_for(walked)
    stops.push(Stop { hand: leg.station.job.hand, run: leg.station.job.run, walk })
    walked += leg.length
  }

  stops
}

// They're in the order of work.
pub fn Plan.machines_that_need(self, time: Int) -> List<Piece> {
  claim result == machines_needing(self, time)

  @legs
    .filter(leg => leg.station.job.hand + leg.station.job.run == time)
    .map(leg => leg.station.piece)
}

// Every machine that needs the whole cycle. There are none if the operator alone sets the pace.
pub fn Plan.pace_setters(self) -> List<Piece> {
  claim every leg in @legs {
    if needs(leg.station) == @cycle.time { result.has(leg.station.piece) }
  }

  claim every machine in result {
    any leg in @legs {
      leg.station.piece == machine and needs(leg.station) == @cycle.time
    }
  }

  @machines_that_need(@cycle.time)
}

// In tenths of a part. Each cycle finishes one part.
pub fn hourly_output(cycle_time: Int) -> Int {
  claim if cycle_time > 0 { is_nearest(result, 10 * 36_000, cycle_time) }

  (360_000 + cycle_time / 2) / cycle_time
}

fn walk_round(space: Space, stations: [Station]) -> List<Leg> fails Problem {
  claim if succeeds { is_loop(space, result, stations) and are_measured(result) }
  claim if fails Problem(problem) { is_at_fault(problem, space, stations) }

  if stations.first_where(it => not space.can_stand_at(it.spot())) is some(station) {
    fail Problem.cramped(station)
  }

  var legs = List<Leg>()
  for i, station in stations {
    next = stations.get(i + 1) else stations[0]
    found =
      space.shortest_route(station.spot(), next.spot()) else fail Problem.no_way(station, next)
    length = found.length.round().to_int() else panic("a route's length is finite")
    legs.push(Leg { station, route: found.points, length })
  }

  legs
}

fn Gait.time_for(self, length: Size) -> Tenths {
  claim is_nearest(result, length * 10, @speed)

  (length * 10 + @speed / 2) / @speed
}

fn Gait.steps_in(self, length: Size) -> Int {
  claim is_nearest(result, length, @step_length)

  (length + @step_length / 2) / @step_length
}

// A plan or the reason that there's none, as a value that a page can keep.
pub type Outcome = planned(Plan) | stuck(Problem)

pub fn Outcome.of(layout: Layout, gait: Gait) -> Outcome {
  claim if result is :planned(plan) { is_plan_for(plan, layout, gait) }
  claim if result is :stuck(problem) { is_at_fault(problem, layout.space(), stations_of(layout)) }

  :planned(Plan.of(layout, gait) catch problem { return :stuck(problem) })
}

pub fn Outcome.plan(self) -> Plan? {
  if self is :planned(found) { found } else { none }
}

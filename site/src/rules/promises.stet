// The brief's rules, in terms of a layout's own stations. plan.stet claims them of every plan.
import ./cycle { Cycle, waits_only_at }
import ./fractions { Fraction, bottom_of, top_of }
import ./geometry { Rect, crosses }
import ./jobs { LongCycle }
import ./layout { Layout }
import ./piece { Piece }
import ./plan { Gait, Lap, Leg, Plan, Problem, Station, stations_of }
import ./route { Space, is_cut_off, is_free, is_route, length_of }

// All that's promised of a layout's plan.
pub spec fn is_plan_for(plan: Plan, layout: Layout, gait: Gait) -> Bool {
  stations = stations_of(layout)
  regular = ordinary_stations(stations)
  keeps_the_rules(plan.ordinary, layout.space(), regular, gait)
    and is_nearest(plan.steps, plan.ordinary.distance, gait.step_length)
    and not come_too_often(stations)
    and plan.long_cycles.map(it => it.station) == stations.filter(it => it.tending.job is not none)
    and (every long in plan.long_cycles {
      is_long_cycle_for(long, plan.ordinary.cycle, layout.space(), stations, gait)
    })
    and is_averaged(plan, gait)
    and plan.average.time >= plan.ordinary.cycle.time
}

// The rules of any one cycle, ordinary or long, which visits these stations.
pub spec fn keeps_the_rules(lap: Lap, space: Space, stations: [Station], gait: Gait) -> Bool {
  is_loop(space, lap.legs, stations)
    and counts_its_loop(lap, gait)
    and outlasts_every_machine(lap.cycle, stations)
    and adds_up(lap.cycle, stations)
    and names_the_pace(lap.cycle, stations)
    and is_charted(lap.cycle, stations)
}

spec fn is_passed_by(station: Station) -> Bool {
  station.tending.job is some(job) and job.is_job_only
}

pub spec fn ordinary_stations(stations: [Station]) -> [Station] {
  stations.filter(it => not is_passed_by(it))
}

// Those that are visited in the cycle when this one has its job done.
pub spec fn long_stations(stations: [Station], due: Station) -> [Station] {
  stations
    .filter(it => it.number == due.number or not is_passed_by(it))
    .map(it => Station { ..it, is_due: it.number == due.number })
}

pub spec fn is_long_cycle_for(
  long: LongCycle,
  ordinary: Cycle,
  space: Space,
  stations: [Station],
  gait: Gait,
) -> Bool {
  visited = long_stations(stations, long.station)
  long.station.tending.job == long.job
    and visited.has(Station { ..long.station, is_due: true })
    and keeps_the_rules(long.lap, space, visited, gait)
    and long.loss == max(0, long.lap.cycle.time - ordinary.time - caught_up(long, ordinary))
}

spec fn caught_up(long: LongCycle, ordinary: Cycle) -> Int {
  own = long.station.tending
  spare = if is_passed_by(long.station) { 0 } else { ordinary.time - (own.hand + own.run) }
  min(ordinary.waiting, min(long.lap.cycle.waiting, (long.job.once_in - 1) * spare))
}

// Each loss, and each side trip's extra length, is divided by its N. Only the totals are rounded.
spec fn is_averaged(plan: Plan, gait: Gait) -> Bool {
  Lap { cycle, distance, .. } = plan.ordinary
  losses = plan.long_cycles.map(it => Fraction { top: it.loss, bottom: it.job.once_in })
  extras =
    plan.long_cycles.map(it => Fraction { top: it.lap.distance - distance, bottom: it.job.once_in })

  is_nearest(plan.average.time - cycle.time, top_of(losses), bottom_of(losses))
    and is_nearest(plan.average.distance - distance, top_of(extras), bottom_of(extras))
    and is_nearest(plan.average.walking, plan.average.distance * 10, gait.speed)
    and is_nearest(plan.average.steps, plan.average.distance, gait.step_length)
}

// The jobs' 1/N add up to more than 1.
pub spec fn come_too_often(stations: [Station]) -> Bool {
  shares =
    stations.filter_map(it => it.tending.job).map(it => Fraction { top: 1, bottom: it.once_in })
  top_of(shares) > bottom_of(shares)
}

// A layout is refused only for a reason that's true of it.
pub spec fn is_at_fault(problem: Problem, space: Space, stations: [Station]) -> Bool {
  regular = ordinary_stations(stations)
  match problem {
    :no_stations => stations.is_empty()
    :all_job_only => regular.is_empty() and not stations.is_empty()
    :too_often => not regular.is_empty() and come_too_often(stations)
    :cramped(_) | :no_way(_, _) => not regular.is_empty()
      and not come_too_often(stations)
      and (is_blocked(problem, space, regular) or blocks_a_long_cycle(problem, space, stations))
  }
}

pub spec fn blocks_a_long_cycle(problem: Problem, space: Space, stations: [Station]) -> Bool {
  any due in stations {
    due.tending.job is not none and is_blocked(problem, space, long_stations(stations, due))
  }
}

// The problem is true of a cycle that visits these stations.
pub spec fn is_blocked(problem: Problem, space: Space, stations: [Station]) -> Bool {
  match problem {
    :no_stations | :all_job_only | :too_often => false
    :cramped(station) => stations.has(station) and not is_free(space, station.spot())
    :no_way(from, to) => (every it in stations { is_free(space, it.spot()) })
      and (any i, it in stations { it == from and stations[after(i, stations.size)] == to })
      and is_cut_off(space, from.spot(), to.spot())
  }
}

// The place in the order that follows this one. The first follows the last.
spec fn after(index: Size, count: Size) -> Int {
  if index + 1 == count { 0 } else { index + 1 }
}

// Each leg goes from its own station's spot to the next one's, and the last goes back to the first.
pub spec fn is_loop(space: Space, legs: [Leg], stations: [Station]) -> Bool {
  legs.size == stations.size and every i, leg in legs {
    leg.station == stations[i]
      and is_route(space, leg.route, stations[i].spot(), stations[after(i, stations.size)].spot())
  }
}

// `rounded` is the whole number that's nearest to `amount / unit`, and a half goes up.
pub spec fn is_nearest(rounded: Int, amount: Int, unit: Int) -> Bool {
  -unit <= 2 * (amount - rounded * unit) < unit
}

// Each leg is as long as its route, to the nearest centimetre.
pub spec fn are_measured(legs: [Leg]) -> Bool {
  every leg in legs { length_of(leg.route).round().to_int() == leg.length }
}

// Each leg is a safe way between its own two ends, so another cycle may use it.
pub spec fn can_be_reused(space: Space, legs: [Leg]) -> Bool {
  are_measured(legs) and every leg in legs {
    leg.route.size > 0 and is_route(space, leg.route, leg.route[0], leg.route[leg.route.size - 1])
  }
}

// The distance and the walking are those of the loop that's drawn.
spec fn counts_its_loop(lap: Lap, gait: Gait) -> Bool {
  Lap { legs, cycle, distance } = lap
  are_measured(legs)
    and distance == legs.sum(leg => leg.length)
    and is_nearest(cycle.walking, distance * 10, gait.speed)
    and cycle.visits.size == legs.size
    and every i, visit in cycle.visits {
      is_within_a_tenth(visit.ends - visit.leaves, legs[i], gait)
    }
}

pub spec fn is_within_a_tenth(walk: Int, leg: Leg, gait: Gait) -> Bool {
  (walk * gait.speed - leg.length * 10).abs() < gait.speed
}

// When its job is due, the job's times are added to a station's own. At a job-only station, only
// the job's hand time counts.
pub spec fn hand_at(station: Station) -> Int {
  if is_passed_by(station) { return station.tending.job?.hand else 0 }
  station.tending.hand + (if station.is_due { station.tending.job?.hand else 0 } else { 0 })
}

spec fn run_at(station: Station) -> Int {
  if is_passed_by(station) { return 0 }
  station.tending.run + (if station.is_due { station.tending.job?.run else 0 } else { 0 })
}

// The least time between two parts from this station.
pub spec fn needs(station: Station) -> Int { hand_at(station) + run_at(station) }

// The operator never has to wait.
pub spec fn is_operator_busy(cycle: Cycle) -> Bool { cycle.work + cycle.walking == cycle.time }

// The machines that need just this long, in the order of work.
pub spec fn machines_needing(lap: Lap, time: Int) -> [Piece] {
  lap.legs.filter(leg => needs(leg.station) == time).map(leg => leg.station.piece)
}

// The cycle is never shorter than any machine's hand time plus its running time.
spec fn outlasts_every_machine(cycle: Cycle, stations: [Station]) -> Bool {
  every station in stations { cycle.time >= needs(station) }
}

// Work, walking and waiting add up exactly to the cycle.
spec fn adds_up(cycle: Cycle, stations: [Station]) -> Bool {
  cycle.work == stations.sum(it => hand_at(it))
    and cycle.waiting >= 0
    and cycle.work + cycle.walking + cycle.waiting == cycle.time
}

// There's waiting only if some machine needs the whole cycle, and nobody is blamed for a pace that
// they don't set. Of machines that tie for slowest, the first is named.
spec fn names_the_pace(cycle: Cycle, stations: [Station]) -> Bool {
  cycle.slowest < stations.size
    and cycle.machine_limit == needs(stations[cycle.slowest])
    and (every station in stations { needs(station) <= cycle.machine_limit })
    and (every i in 0..cycle.slowest { needs(stations[i]) < cycle.machine_limit })
    and match cycle.pace {
      :operator => cycle.waiting == 0 and cycle.machine_limit < cycle.time
      :machine => cycle.waiting > 0 and cycle.machine_limit == cycle.time
      :both => cycle.waiting == 0 and cycle.machine_limit == cycle.time
    }
}

// The chart's visits fill the cycle with no gap. Each has its own station's hand time, and all the
// waiting is at the slowest machine.
spec fn is_charted(cycle: Cycle, stations: [Station]) -> Bool {
  visits = cycle.visits
  visits.size == stations.size
    and visits.last()?.ends == cycle.time
    and waits_only_at(visits, cycle.slowest, cycle.waiting)
    and every i, visit in visits {
      visit.arrives == (if i == 0 { 0 } else { visits[i - 1].ends })
        and visit.leaves - visit.starts == hand_at(stations[i])
    }
}

// Without jobs, the averages are just the ordinary cycle's figures.
pub proof fn no_jobs_change_nothing(plan: Plan, layout: Layout, gait: Gait) {
  require is_plan_for(plan, layout, gait)
  require every it in stations_of(layout) { it.tending.job is none }
  claim plan.long_cycles.is_empty()
    and ordinary_stations(stations_of(layout)) == stations_of(layout)
  claim plan.average.time == plan.ordinary.cycle.time
    and plan.average.distance == plan.ordinary.distance
  claim plan.average.walking == plan.ordinary.cycle.walking and plan.average.steps == plan.steps
}

// A loss never promises too much: N ordinary cycles and the loss are time enough for all that the
// operator has to do in them, and for all that the job's own machine has to.
pub proof fn a_loss_leaves_time_enough(plan: Plan, layout: Layout, gait: Gait, index: Size) {
  require is_plan_for(plan, layout, gait) and index < plan.long_cycles.size

  spec long = plan.long_cycles[index]
  spec own = long.station.tending
  spec usual = plan.ordinary.cycle
  spec laps = long.job.once_in
  spec allowed = laps * usual.time + long.loss
  claim allowed
    >= (laps - 1) * (usual.work + usual.walking) + long.lap.cycle.work + long.lap.cycle.walking
  claim long.job.is_job_only
    or allowed >= laps * (own.hand + own.run) + long.job.hand + long.job.run
}

// No route crosses a machine: no point of any leg, of the ordinary cycle or of a long one, is
// within 30 cm of a piece, or of the floor's edge.
pub proof fn routes_keep_clear(plan: Plan, layout: Layout, gait: Gait, leg: Leg, index: Size) {
  require is_plan_for(plan, layout, gait) and index < layout.pieces.size
  require plan.ordinary.legs.has(leg) or any long in plan.long_cycles { long.lap.legs.has(leg) }

  spec points = leg.route
  spec it = layout.pieces[index]
  spec near = Rect {
    left: it.x - 30,
    top: it.y - 30,
    right: it.x + it.width + 30,
    bottom: it.y + it.depth + 30,
  }

  claim every at in points {
    30 <= at.x <= layout.width - 30 and 30 <= at.y <= layout.depth - 30
  }

  claim every at in points {
    not (near.left < at.x < near.right and near.top < at.y < near.bottom)
  }

  claim every i in 1..points.size { not crosses(near, points[i - 1], points[i]) }

  // The piece's margin is one of the blocks that every route keeps out of.
  prove layout.space().blocks[index] == near
  prove is_route(layout.space(), points, points[0], points[points.size - 1])
}

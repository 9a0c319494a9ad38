// Where the operator is along the loop.
import ./geometry { Point }
import ./layout { Layout }
import ./plan { Gait, Lap, Leg, Plan }
import ./promises { is_plan_for }

part proofs/motion

// `heading` is in degrees, clockwise from east.
pub data Pose { x: F64, y: F64, heading: F64 }

spec fn is_at(pose: Pose, point: Point) -> Bool {
  pose.x == F64(point.x) and pose.y == F64(point.y)
}

spec fn is_part_way(pose: Pose, a: Point, b: Point, share: F64) -> Bool {
  0.0 <= share <= 1.0
    and identical(pose.x, F64(a.x) + (F64(b.x) - F64(a.x)) * share)
    and identical(pose.y, F64(a.y) + (F64(b.y) - F64(a.y)) * share)
}

spec fn is_between(pose: Pose, a: Point, b: Point) -> Bool {
  opaque

  any share: F64 { is_part_way(pose, a, b, share) }
}

spec fn is_on(pose: Pose, route: [Point]) -> Bool {
  opaque

  (any point in route { is_at(pose, point) }) or any i in 1..route.size {
    route[i - 1] != route[i] and is_between(pose, route[i - 1], route[i])
  }
}

fn heading(from: Point, to: Point) -> F64 {
  F64(to.y - from.y).atan2(F64(to.x - from.x)).to_degrees()
}

fn pose_at(point: Point, facing: Point) -> Pose {
  Pose { x: F64(point.x), y: F64(point.y), heading: heading(point, facing) }
}

fn pose_between(from: Point, to: Point, share: F64) -> Pose {
  claim if 0.0 <= share <= 1.0 {
    is_part_way(result, from, to, share) and is_between(result, from, to)
  }

  Pose {
    x: F64(from.x) + (F64(to.x) - F64(from.x)) * share,
    y: F64(from.y) + (F64(to.y) - F64(from.y)) * share,
    heading: heading(from, to),
  }
}

fn pose_along(route: [Point], distance: F64) -> Pose {
  proved require not (distance < 0.0)
  claim is_on(result, route)

  var left = distance
  for i in 1..route.size {
    invariant not (left < 0.0)

    stretch = route[i - 1].distance_to(route[i])
    if left < stretch { return pose_between(route[i - 1], route[i], left / stretch) }
    left -= stretch
  }

  end = route[route.size - 1]
  pose_at(end, end)
}

// Each leg starts where the one before it ends.
spec fn join_up(legs: [Leg]) -> Bool {
  (every leg in legs { leg.route.size > 0 })
    and every i in 1..legs.size { legs[i].route.first() == legs[i - 1].route.last() }
}

pub proof fn a_plans_legs_join_up(plan: Plan, layout: Layout, gait: Gait) {
  require is_plan_for(plan, layout, gait)
  claim join_up(plan.ordinary.legs)
}

// One for each step that's counted, spread evenly round the loop.
pub fn footprints(plan: Plan) -> List<Pose> {
  claim result.size == plan.steps
  claim every pose in result {
    if join_up(plan.ordinary.legs) {
      any leg in plan.ordinary.legs { is_on(pose, leg.route) }
    }
  } by {
    is_on_some_leg(pose, plan.ordinary.legs)
  }

  route = plan.ordinary.legs.flat_map(leg => leg.route)
  List.filled_by(
    plan.steps,
    i => pose_along(route, (F64(i) + 0.5) * F64(plan.ordinary.distance) / F64(plan.steps)),
  )
}

pub type Activity = wait | work | walk

// `station` is the name of the one that the operator is at, or is walking to.
pub data Operator { pose: Pose, activity: Activity, station: Text }

spec fn is_during(lap: Lap, index: Int, time: F64) -> Bool {
  visit = lap.cycle.visits.get(index) else return false
  (index == 0 or F64(lap.cycle.visits[index - 1].ends) <= time) and time < F64(visit.ends)
}

// The operator is where the chart says: at that station's spot, or on the route from it.
spec fn is_as_charted(operator: Operator, lap: Lap, index: Int, time: F64) -> Bool {
  opaque

  visit = lap.cycle.visits.get(index) else return false
  leg = lap.legs.get(index) else return false
  is_at_spot = is_at(operator.pose, leg.station.spot())
  is_during(lap, index, time) and match operator.activity {
    :wait => time < F64(visit.starts) and is_at_spot
    :work => F64(visit.starts) <= time < F64(visit.leaves) and is_at_spot
    :walk => F64(visit.leaves) <= time and is_on(operator.pose, leg.route)
  }
}

// `time` is in tenths of a second from the start of the cycle.
pub fn operator_at(lap: Lap, time: F64) -> Operator {
  require 0.0 <= time < F64(lap.cycle.time)

  claim any i in 0..lap.legs.size { is_as_charted(result, lap, i, time) }

  index =
    lap.cycle.visits.find_where(it => time < F64(it.ends)) else panic("the visits fill the cycle")
  operator_during(lap, index, time)
}

fn operator_during(lap: Lap, index: Size, time: F64) -> Operator {
  proved require is_during(lap, index, time)
  claim index < lap.legs.size and is_as_charted(result, lap, index, time)

  (visit, leg) = (lap.cycle.visits[index], lap.legs[index])
  if time < F64(visit.leaves) {
    return Operator {
      pose: pose_at(leg.station.spot(), leg.station.piece.center()),
      activity: if time < F64(visit.starts) { :wait } else { :work },
      station: leg.station.piece.name,
    }
  }

  share = (time - F64(visit.leaves)) / (F64(visit.ends) - F64(visit.leaves))
  next = lap.legs[(index + 1) % lap.legs.size].station
  Operator {
    pose: pose_along(leg.route, share * F64(leg.length)),
    activity: :walk,
    station: next.piece.name,
  }
}

// How much of its run a station's machine has done, from 0 to 1, or none if it has stopped.
pub fn progress_at(lap: Lap, index: Size, time: F64) -> F64? {
  since = time - F64(lap.cycle.visits[index].leaves)
  elapsed = if since < 0.0 { since + F64(lap.cycle.time) } else { since }
  run = F64(lap.legs[index].station.tending.run)
  if elapsed < run { elapsed / run } else { none }
}

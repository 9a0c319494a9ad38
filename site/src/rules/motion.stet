// Where the operator is along the loop.
import ./geometry { Point }
import ./plan { Plan }

// `heading` is in degrees, clockwise from east.
pub data Pose { x: F64, y: F64, heading: F64 }

fn pose_between(from: Point, to: Point, share: F64) -> Pose {
  (dx, dy) = (F64(to.x - from.x), F64(to.y - from.y))
  Pose {
    x: F64(from.x) + dx * share,
    y: F64(from.y) + dy * share,
    heading: dy.atan2(dx).to_degrees(),
  }
}

fn pose_along(route: [Point], distance: F64) -> Pose {
  var left = distance
  for i in 1..route.size {
    stretch = route[i - 1].distance_to(route[i])
    if left < stretch { return pose_between(route[i - 1], route[i], left / stretch) }
    left -= stretch
  }

  end = route[route.size - 1]
  pose_between(end, end, 0.0)
}

// One for each step that's counted, spread evenly round the loop.
pub fn footprints(plan: Plan) -> List<Pose> {
  route = plan.legs.flat_map(leg => leg.route)
  List.filled_by(
    plan.steps,
    i => pose_along(route, (F64(i) + 0.5) * F64(plan.distance) / F64(plan.steps)),
  )
}

pub type Activity = wait | work | walk

// `station` is the name of the one that the operator is at, or is walking to.
pub data Operator { pose: Pose, activity: Activity, station: Text }

// `time` is in tenths of a second from the start of the cycle.
pub fn operator_at(plan: Plan, time: F64) -> Operator {
  require 0.0 <= time < F64(plan.cycle.time)

  index = plan.cycle.visits.count(it => F64(it.ends) <= time)
  (visit, leg) = (plan.cycle.visits[index], plan.legs[index])
  if time < F64(visit.leaves) {
    return Operator {
      pose: pose_between(leg.station.spot(), leg.station.piece.center(), 0.0),
      activity: if time < F64(visit.starts) { :wait } else { :work },
      station: leg.station.piece.name,
    }
  }

  share = (time - F64(visit.leaves)) / F64(visit.ends - visit.leaves)
  next = plan.legs[(index + 1) % plan.legs.size].station
  Operator {
    pose: pose_along(leg.route, share * F64(leg.length)),
    activity: :walk,
    station: next.piece.name,
  }
}

// How much of its run a station's machine has done, from 0 to 1, or none if it has stopped.
pub fn progress_at(plan: Plan, index: Size, time: F64) -> F64? {
  since = time - F64(plan.cycle.visits[index].leaves)
  elapsed = if since < 0.0 { since + F64(plan.cycle.time) } else { since }
  run = F64(plan.legs[index].station.job.run)
  if elapsed < run { elapsed / run } else { none }
}

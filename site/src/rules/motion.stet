// Where the operator is along the loop.
import ./geometry { Point }
import ./plan { Plan }

// `heading` is in degrees, clockwise from east.
pub data Pose { x: F64, y: F64, heading: F64 }

fn pose_between(from: Point, to: Point, share: F64) -> Pose {
  (dx, dy) = (F64(to.x - from.x), F64(to.y - from.y))
  Pose {
    x: F64(from.x) + dx * share,
    y: F64(from.y) + dy * share,
    heading: dy.atan2(dx).to_degrees(),
  }
}

fn pose_along(route: [Point], distance: F64) -> Pose {
  var left = distance
  for i in 1..route.size {
    stretch = route[i - 1].distance_to(route[i])
    if left < stretch { return pose_between(route[i - 1], route[i], left / stretch) }
    left -= stretch
  }

  end = route[route.size - 1]
  pose_between(end, end, 0.0)
}

// One for each step that's counted, spread evenly round the loop.
pub fn footprints(plan: Plan) -> List<Pose> {
  route = plan.legs.flat_map(leg => leg.route)
  List.filled_by(
    plan.steps,
    i => pose_along(route, (F64(i) + 0.5) * F64(plan.distance) / F64(plan.steps)),
  )
}

// Finds the shortest walk between two points. Such a walk is a taut string: it's straight, and
// bends only at the corners of what's in its way. So the search is A* over those corners.
import ./geometry { Point, Rect }

// Where the middle of the operator's body may be: within `bounds`, and in none of the `blocks`.
pub data Space { bounds: Rect, blocks: List<Rect> }

pub fn Space.can_stand_at(self, point: Point) -> Bool {
  @bounds.holds(point) and not @blocks.any(block => block.surrounds(point))
}

pub fn Space.can_walk(self, from: Point, to: Point) -> Bool {
  @bounds.holds(from) and @bounds.holds(to) and @blocks.all(block => block.is_missed_by(from, to))
}

pub spec fn is_route(space: Space, points: [Point], from: Point, to: Point) -> Bool {
  points.size > 0
    and points[0] == from
    and points[points.size - 1] == to
    and every i in 1..points.size { space.can_walk(points[i - 1], points[i]) }
}

// `length` is in centimetres.
pub data Route { points: List<Point>, length: F64 }

// A place where a route may bend or end, with the shortest route to it that's known so far.
data Waypoint { point: Point, best: Route? = none }

spec fn is_reached_safely(space: Space, waypoint: Waypoint, from: Point) -> Bool {
  if waypoint.best is some(best) {
    is_route(space, best.points, from, waypoint.point)
  } else {
    true
  }
}

// Returns none if there's no way through.
pub fn Space.shortest_route(self, from: Point, to: Point) -> Route? {
  claim if result is some(route) { is_route(self, route.points, from, to) }

  corners = @blocks.flat_map(block => block.corners()).filter(corner => @can_stand_at(corner))
  var unsettled = ([to] + corners).map(point => Waypoint { point })
  var here = from, route = Route { points: [from], length: 0.0 }
  while here != to {
    invariant is_route(self, route.points, from, here)
    invariant every waypoint in unsettled { is_reached_safely(self, waypoint, from) }

    for edit waypoint in unsettled { @try_shortcut(edit waypoint, route, here) }

    next = unsettled.swap_remove(try most_promising(unsettled, to))
    route = try next.best
    here = next.point
  }

  route
}

// Goes straight on from `here`, where `route` ends, if that's a better way to the waypoint.
fn Space.try_shortcut(self, edit waypoint: Waypoint, route: Route, here: Point) {
  length = route.length + here.distance_to(waypoint.point)
  if waypoint.best is some(best) and best.length <= length { return }
  if @can_walk(here, waypoint.point) {
    waypoint.best = Route { points: route.points + [waypoint.point], length }
  }
}

fn most_promising(waypoints: [Waypoint], goal: Point) -> Size? {
  var found: Size? = none, least = 0.0
  for i, waypoint in waypoints {
    best = waypoint.best else continue
    estimate = best.length + waypoint.point.distance_to(goal)
    if found is none or estimate < least { (found, least) = (i, estimate) }
  }

  found
}

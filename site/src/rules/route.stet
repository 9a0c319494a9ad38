// Finds the shortest walk between two points. Such a walk is a taut string: it's straight, and
// bends only at the corners of what's in its way. So the search is A* over those corners.
import ./geometry { Point, Rect, crosses }

part proofs/route

// Where the middle of the operator's body may be: within `bounds`, and in none of the `blocks`.
pub data Space { bounds: Rect, blocks: List<Rect> }
  where blocks.all(block => block.left < block.right and block.top < block.bottom)

pub fn Space.can_stand_at(self, point: Point) -> Bool {
  claim result == is_free(self, point)

  @bounds.holds(point) and not @blocks.any(block => block.surrounds(point))
}

fn Space.can_walk(self, from: Point, to: Point) -> Bool {
  claim result == is_open(self, from, to)

  @bounds.holds(from) and @bounds.holds(to) and @blocks.all(block => block.is_missed_by(from, to))
}

pub spec fn is_in_bounds(space: Space, point: Point) -> Bool {
  space.bounds.left <= point.x <= space.bounds.right
    and space.bounds.top <= point.y <= space.bounds.bottom
}

pub spec fn is_free(space: Space, point: Point) -> Bool {
  is_in_bounds(space, point) and every block in space.blocks {
    point.x <= block.left
      or point.x >= block.right
      or point.y <= block.top
      or point.y >= block.bottom
  }
}

pub spec fn is_open(space: Space, from: Point, to: Point) -> Bool {
  is_in_bounds(space, from)
    and is_in_bounds(space, to)
    and every block in space.blocks { not crosses(block, from, to) }
}

// The points are checked as well as the stretches, since a route of one point has no stretches.
pub spec fn is_route(space: Space, points: [Point], from: Point, to: Point) -> Bool {
  points.size > 0
    and points[0] == from
    and points[points.size - 1] == to
    and (every point in points { is_free(space, point) })
    and every i in 1..points.size { is_open(space, points[i - 1], points[i]) }
}

spec fn is_corner(space: Space, point: Point) -> Bool {
  any block in space.blocks {
    (point.x == block.left or point.x == block.right)
      and (point.y == block.top or point.y == block.bottom)
  }
}

spec fn is_taut(space: Space, points: [Point]) -> Bool {
  every i in 1..points.size - 1 { is_corner(space, points[i]) }
}

// There's no taut route. That any other route could be pulled taut is tested, and not proved.
pub spec fn is_cut_off(space: Space, from: Point, to: Point) -> Bool {
  opaque

  every points: List<Point> {
    not (is_route(space, points, from, to) and is_taut(space, points))
  }
}

pub spec fn length_of(points: [Point]) -> F64 {
  if points.size < 2 { return 0.0 }
  (a, b) = (points[points.size - 2], points[points.size - 1])
  (across, down) = (F64(b.x) - F64(a.x), F64(b.y) - F64(a.y))
  length_of(points[..points.size - 1]) + (across * across + down * down).sqrt()
}

// `length` is in centimetres.
pub data Route { points: List<Point>, length: F64 }

// A place where a route may bend or end, with the shortest route to it that's known so far.
data Waypoint { point: Point, best: Route? = none }

spec fn is_reached_safely(space: Space, waypoint: Waypoint, from: Point) -> Bool {
  is_free(space, waypoint.point)
    and if waypoint.best is some(best) {
      is_route(space, best.points, from, waypoint.point)
        and identical(best.length, length_of(best.points))
    } else {
      true
    }
}

// Returns none if there's no way through, or no room to stand at either end.
pub fn Space.shortest_route(self, from: Point, to: Point) -> Route? {
  claim if result is some(route) { is_route(self, route.points, from, to) }
  claim if result is some(route) { identical(route.length, length_of(route.points)) }
  claim if result is none { is_cut_off(self, from, to) }
  claim terminates

  if not @can_stand_at(from) or not @can_stand_at(to) { return none }
  var unsettled = ([to] + @free_corners()).map(point => Waypoint { point })
  var here = from, route = Route { points: [from], length: 0.0 }
  spec var settled: [Point] = []
  while here != to {
    invariant not settled.has(to) and (here == from or settled.has(from))

    // No corner is ever dropped, which is why giving up means that there's no way.
    invariant accounts_for_all(self, settled + [here], unsettled, to)
    invariant has_tried(self, settled, unsettled)
    invariant is_route(self, route.points, from, here)
    invariant identical(route.length, length_of(route.points))
    invariant every waypoint in unsettled { is_reached_safely(self, waypoint, from) }

    for edit waypoint in unsettled { @try_shortcut(edit waypoint, route, here) }

    spec settled = settled + [here]

    at = most_promising(unsettled, to) else {
      proof nothing_is_left_to_try(self, settled, unsettled, from, to)
      return none
    }

    next = unsettled.swap_remove(at)
    route = try next.best
    here = next.point
  }

  route
}

fn Space.free_corners(self) -> List<Point> {
  claim every point in result { is_free(self, point) }
  claim every point: Point {
    if is_corner(self, point) and is_free(self, point) { result.has(point) }
  }

  @blocks.flat_map(block => block.corners()).filter(corner => @can_stand_at(corner))
}

// Goes straight on from `here`, where `route` ends, if that's a better way to the waypoint.
fn Space.try_shortcut(self, edit waypoint: Waypoint, route: Route, here: Point) {
  claim waypoint.point == old waypoint.point
  claim (waypoint.best is none)
    == ((old waypoint).best is none and not is_open(self, here, waypoint.point))

  length = route.length + here.distance_to(waypoint.point)
  if waypoint.best is some(best) and best.length <= length { return }
  if @can_walk(here, waypoint.point) {
    waypoint.best = Route { points: route.points + [waypoint.point], length }
  }
}

fn most_promising(waypoints: [Waypoint], goal: Point) -> Size? {
  claim if result is some(at) {
    at < waypoints.size and waypoints[at].best is not none
  } else {
    every it in waypoints { it.best is none }
  }

  var found: Size? = none, least = 0.0
  for i, waypoint in waypoints {
    best = waypoint.best else continue
    estimate = best.length + waypoint.point.distance_to(goal)
    if found is none or estimate < least { (found, least) = (i, estimate) }
  }

  found
}

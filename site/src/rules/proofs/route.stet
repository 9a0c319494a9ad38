// Why a search that gives up has missed no taut route.
part of route

// The goal, and each corner where there's room to stand, is settled or is still waiting.
spec fn accounts_for_all(space: Space, settled: [Point], unsettled: [Waypoint], to: Point) -> Bool {
  every point: Point {
    if point == to or (is_corner(space, point) and is_free(space, point)) {
      settled.has(point) or any it in unsettled { it.point == point }
    }
  }
}

// Each waypoint that's in sight of a settled point has a route.
spec fn has_tried(space: Space, settled: [Point], unsettled: [Waypoint]) -> Bool {
  every it in unsettled {
    it.best is not none or every point in settled { not is_open(space, point, it.point) }
  }
}

// A taut route could never leave the settled points, and the goal isn't one of them.
proof fn nothing_is_left_to_try(
  space: Space,
  settled: [Point],
  unsettled: [Waypoint],
  from: Point,
  to: Point,
) {
  require settled.has(from) and not settled.has(to)
  require accounts_for_all(space, settled, unsettled, to) and has_tried(space, settled, unsettled)
  require every it in unsettled { it.best is none }
  claim is_cut_off(space, from, to)

  prove every points: List<Point> {
    not (is_route(space, points, from, to) and is_taut(space, points))
  } by {
    if is_route(space, points, from, to) and is_taut(space, points) {
      prove every i in 0..points.size { settled.has(points[i]) }
    }
  }
}

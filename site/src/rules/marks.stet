// Keeps the marks on a floor plan readable, however large the floor is.
import ./geometry { Point, Rect }
import ./layout { Layout }
import ./plan { stations_of }

// A larger floor than this is drawn smaller to fit, in the editor and on the sheet.
const plain_width = 1000.0
const plain_depth = 780.0

// How much to enlarge the marks by, so that they look as large as they do on a small floor.
pub fn magnification(width: Int, depth: Int) -> F64 {
  max(1.0, max(F64(width) / plain_width, F64(depth) / plain_depth))
}

expect magnification(600, 600) == 1.0 and magnification(2400, 500) == 2.4

fn are_apart(a: Point, b: Point, gap: Int) -> Bool {
  (a.x - b.x) * (a.x - b.x) + (a.y - b.y) * (a.y - b.y) >= gap * gap
}

expect are_apart(Point { x: 1, y: 1 }, Point { x: 4, y: 5 }, 5)
expect not are_apart(Point { x: 1, y: 1 }, Point { x: 4, y: 5 }, 6)

// Where each station's number goes, in the order of work, if it's a disc of this radius. An
// enlarged one can cover a lot of floor, so it steps aside from its spot if it has to.
pub fn number_places(floor: Layout, radius: Int) -> List<Point> {
  require radius >= 2
  spec stations = stations_of(floor)
  claim result.size == stations.size

  // No number hides another, or the middle of a piece.
  claim every i, place in result {
    every earlier in result[..i] { are_apart(place, earlier, 2 * radius) }
  }

  claim every place in result {
    every it in floor.pieces { are_apart(place, it.center(), radius) }
  }

  // A number that can be at its spot is.
  claim every i, place in result {
    spot = stations[i].spot()
    place == spot
      or (any earlier in result[..i] { not are_apart(spot, earlier, 2 * radius) })
      or (any it in floor.pieces { not are_apart(spot, it.center(), radius) })
  }

  spots = stations_of(floor).map(it => it.spot())
  var places = List<Point>()
  for i, spot in spots {
    place = if is_clear(spot, places, floor, radius) {
      spot
    } else {
      clear_place_near(spot, places, spots[i + 1..], floor, radius)
    }

    places.push(place)
  }

  places
}

fn is_clear(place: Point, numbers: [Point], floor: Layout, radius: Int) -> Bool {
  numbers.all(it => are_apart(place, it, 2 * radius))
    and floor.pieces.all(it => are_apart(place, it.center(), radius))
}

// Searches ever larger squares round the spot, and goes off the floor only if it's full. It leaves
// room at the later stations' spots.
fn clear_place_near(
  spot: Point,
  numbers: [Point],
  later: [Point],
  floor: Layout,
  radius: Int,
) -> Point {
  claim is_clear(result, numbers, floor, radius)

  bounds = Rect { left: 0, top: 0, right: floor.width, bottom: floor.depth }
  step = radius / 2
  var reach = 0
  loop {
    reach += step
    var square = List<Point>()
    for along in -reach..reach by step {
      for (dx, dy) in [(along, reach), (-along, -reach), (reach, -along), (-reach, along)] {
        square.push(Point { x: spot.x + dx, y: spot.y + dy })
      }
    }

    best = square
      .filter(it => bounds.holds(it) or reach > max(floor.width, floor.depth))
      .filter(it => is_clear(it, numbers, floor, radius) and is_clear(it, later, floor, radius))
      .min_by(it => it.distance_to(spot))
    if best is some(place) { return place }
  }
}

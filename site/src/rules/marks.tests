import random
import ./fixtures { grinder, line_of_eight, twins }
import ./geometry { Point }
import ./layout { Layout }
import ./piece { Piece, Stand }
import ./plan { stations_of }
import ./random_cells { any_cell }

test "numbers that have room stay at their spots" {
  floor = line_of_eight(3000, 3000)
  expect number_places(floor, 77) == stations_of(floor).map(it => it.spot())
}

test "of two stations that share a spot, the later one's number steps aside" {
  var floor = twins()
  floor.put(Piece { ..grinder(2, "B", 100), y: 230 }.with_stand(Stand { side: :north, along: 90 }))
  places = number_places(floor, 20)
  expect places[0] == Point { x: 190, y: 200 } and 40.0 <= places[1].distance_to(places[0]) < 45.0
}

test "a number stays near its spot, and the search for a place ends" (seed: u32) {
  var rng = random.new(seed)
  (floor, radius) = (any_cell(edit rng), 20 + rng.below(58))
  places = number_places(floor, radius)
  for i, station in stations_of(floor) {
    expect places[i].distance_to(station.spot()) <= 6.0 * F64(radius)
  }
}

// Forty specks of stations in a corner.
fn crowd(width: Int, depth: Int, gap: Int) -> Layout {
  var floor = Layout(width, depth)
  for i in 0..40 {
    floor.put(Piece { ..grinder(i, "No. {i}", i % 8 * gap), y: i / 8 * gap, width: 10, depth: 10 })
  }

  floor
}

test "a crowd's numbers stay on the floor, unless that's full" {
  expect number_places(crowd(3000, 3000, 80), 77).all(it => it.x >= 0 and it.y >= 0)
  expect number_places(crowd(200, 200, 25), 20).size == 40
}

// Tries one piece at places all over the floor, to find where moving it would help.
import ./geometry { Point }
import ./layout { Layout }
import ./piece { Piece, grid }
import ./plan { Gait, Outcome, Plan }

const least_spacing = 30
const max_places = 800

// The cycle and the walking that there would be with the piece here.
pub data Trial { placed: Piece, time: Int, walking: Int }

// A larger floor is tried at wider intervals.
pub fn places(floor: Layout, moving: Piece) -> List<Piece> {
  var spacing = least_spacing
  while floor.width * floor.depth > max_places * spacing * spacing { spacing += grid }

  (columns, rows) =
    ((floor.width - moving.width) / spacing + 1, (floor.depth - moving.depth) / spacing + 1)
  List.filled_by(columns * rows, i => floor.moved(moving, Point {
    x: i % columns * spacing,
    y: i / columns * spacing,
  }))
}

// Returns none if the piece wouldn't fit there, or would cut the loop.
pub fn try_place(take floor: Layout, gait: Gait, placed: Piece) -> Trial? {
  floor.put(placed) catch _ { return none }
  found = try Outcome.of(floor, gait).plan()
  Trial { placed, time: found.cycle.time, walking: found.cycle.walking }
}

// The trials that save walking, with the best first.
pub fn better_than(current: Plan, trials: [Trial]) -> List<Trial> {
  trials.filter(it => it.walking < current.cycle.walking).sorted_by(it => it.walking)
}

// Tries one piece at places all over the floor, to find where moving it would help.
import ./geometry { Point }
import ./layout { Layout }
import ./piece { Piece, grid }
import ./plan { Gait, Outcome, Plan }

const least_spacing = 30
const max_places = 800

// The average cycle, and the average loop's walking, that there would be with the piece here.
pub data Trial { placed: Piece, time: Int, walking: Int }

// A larger floor is tried at wider intervals.
pub fn places(floor: Layout, moving: Piece) -> List<Piece> {
  claim every it in result { it == Piece { ..moving, x: it.x, y: it.y } }

  var spacing = least_spacing
  while floor.width * floor.depth > max_places * spacing * spacing { spacing += grid }

  (columns, rows) =
    ((floor.width - moving.width) / spacing + 1, (floor.depth - moving.depth) / spacing + 1)
  List.filled_by(columns * rows, i => floor.moved(moving, Point {
    x: i % columns * spacing,
    y: i / columns * spacing,
  }))
}

// Returns none if the piece wouldn't fit there, or would cut the loop.
pub fn try_place(take floor: Layout, gait: Gait, placed: Piece) -> Trial? {
  floor.put(placed) catch _ { return none }
  found = try Outcome.of(floor, gait).plan()
  Trial { placed, time: found.average.time, walking: found.average.walking }
}

// Whether the place gets a "More output" dot.
pub fn Trial.raises_output(self, current: Plan) -> Bool { @time < current.average.time }

// A piece that's put on a dot fits there and leaves a loop, with the walking that was promised. The
// average cycle is then shorter just if the dot said "More output". This is here to be proved, and
// is never run.
pub fn a_dot_keeps_its_promise(
  take floor: Layout,
  gait: Gait,
  placed: Piece,
  current: Plan,
) -> Bool {
  claim result

  dot = try_place(floor, gait, placed) else return true
  floor.put(dot.placed) catch _ { return false }
  :planned(after) = Outcome.of(floor, gait) else return false
  after.average.walking == dot.walking
    and after.average.time == dot.time
    and (after.average.time < current.average.time) == dot.raises_output(current)
}

// The trials that raise output, or save walking at no cost to it, with the best first. With a side
// trip, a place can do one and the opposite of the other.
pub fn better_than(current: Plan, trials: [Trial]) -> List<Trial> {
  claim every it in result { trials.has(it) and it.time <= current.average.time }
  claim every it in result {
    it.time < current.average.time or it.walking < current.average.walking
  }

  claim every it in trials {
    result.has(it)
      or it.time > current.average.time
      or (it.time == current.average.time and it.walking >= current.average.walking)
  }

  claim every it in result {
    result[0].time < it.time or (result[0].time == it.time and result[0].walking <= it.walking)
  }

  trials
    .filter(it => (it.time, it.walking) < (current.average.time, current.average.walking))
    .sorted_by(it => (it.time, it.walking))
}

import random
import ./fixtures { triangle, wall }
import ./piece { Side }
import ./random_cells { any_cell, any_proposal }

test "each kind of change is listed" {
  var after = triangle()
  expect between(triangle(), after).is_empty()
  (grinder, washer) = (after.pieces[0], after.pieces[1])
  after.put(Piece { ..grinder, x: 180, y: 110, name: "Honer" })
  after.put(Piece {
    ..washer,
    width: 120,
    job: washer.job.map(job => Job { ..job, hand: 30, run: 95 }),
  })

  after.put(wall(0, 0, 20, 20))
  after.remove(3)
  after.reorder(2, 1)
  after.resize(900, 700)
  expect between(triangle(), after) == [
    "Washer: resized, hand time 4.0 s → 3.0 s, running time 10.0 s → 9.5 s",
    "Honer: was called Grinder, moved 0.5 m",
    "Wall: added",
    "Gauge: removed",
    "New order: Washer → Honer",
    "The floor is now 9.0 m by 7.0 m",
  ]
}

fn changes_with(new: Piece) -> List<Text> {
  var after = triangle()
  after.put(new)
  between(triangle(), after)
}

test "a move of a few centimetres isn't called 0.0 m" {
  grinder = triangle().pieces[0]
  expect changes_with(Piece { ..grinder, x: 154 }) == ["Grinder: moved 4 cm"]
  expect changes_with(Piece { ..grinder, x: 160 }) == ["Grinder: moved 0.1 m"]
}

test "a piece that's turned about its middle hasn't moved" {
  var before = triangle(), after = triangle()
  before.put(wall(800, 300, 120, 40))
  after.put(wall(840, 260, 40, 120))
  expect between(before, after) == ["Wall: turned"]
}

test "a floor that grows by a centimetre is given its exact size" {
  var after = triangle()
  after.resize(1000, 701)
  expect between(triangle(), after) == ["The floor is now 10.0 m by 7.01 m"]
}

// The page has no control for these, but it opens a file that has them.
test "a piece that changes its kind, or gains or loses its job, is listed" {
  washer = triangle().pieces[1]
  expect changes_with(Piece { ..washer, kind: :rack }) == ["Washer: kind Washer → Rack"]
  var untended = triangle()
  untended.put(Piece { ..washer, job: none })
  expect between(triangle(), untended) == ["Washer: no longer tended"]
  expect between(untended, triangle()) == ["Washer: now tended"]
}

// Whether two stations that are in both layouts have changed places in the order.
fn has_swap(before: Layout, after: Layout) -> Bool {
  ids = stations_of(after).map(it => it.piece.id)
  places = stations_of(before).filter_map(it => ids.find(it.piece.id))
  places != places.sorted()
}

// The side where the operator is drawn, and how far along it.
fn standing(it: Piece) -> (Side, Int)? {
  stand = (try it.job).stand
  spot = it.spot(stand)
  (stand.side, if stand.side is :north | :south { spot.x - it.x } else { spot.y - it.y })
}

test "every change is listed once, and nothing else is" (seed: u32) {
  var rng = random.new(seed)
  before = any_cell(edit rng)
  after = any_proposal(edit rng, before)
  lines = between(before, after)
  for id in 0..14 {
    own = lines.filter(it => it.starts_with("No. {id}: ")).join("\n")
    match (before.find(id), after.find(id)) {
      (none, none) => expect own == ""
      (none, some(_)) => expect own == "No. {id}: added"
      (some(_), none) => expect own == "No. {id}: removed"
      (some(was), some(now)) => {
        is_same = Piece { ..was, job: none } == Piece { ..now, job: none }
          and (was.job?.hand, was.job?.run, standing(was))
            == (now.job?.hand, now.job?.run, standing(now))
        expect own.lines().size == if is_same { 0 } else { 1 }
        expect own.contains("moved")
          == ((was.x, was.y) != (now.x, now.y) and was.center() != now.center())
        expect own.contains("turned")
          == (now.width == was.depth and now.depth == was.width and now.width != now.depth)
        expect own.contains("resized")
          == ([was.width, was.depth].sorted() != [now.width, now.depth].sorted())
        expect own.contains("standing spot") == (standing(was) != standing(now))
        expect own.contains("hand time") == (was.job?.hand != now.job?.hand)
        expect own.contains("running time") == (was.job?.run != now.job?.run)
      }
    }
  }

  expect lines.any(it => it.starts_with("New order")) == has_swap(before, after)
  expect lines.any(it => it.starts_with("The floor"))
    == (before.width != after.width or before.depth != after.depth)
}

import random
import ./fixtures { job_only, sampled_cell, sampling, small_cell, triangle, wall, with_job }
import ./piece { Side }
import ./random_cells { any_cell, any_proposal, with_any_jobs }

test "each kind of change is listed" {
  var after = triangle()
  expect between(triangle(), after).is_empty()
  (grinder, washer) = (after.pieces[0], after.pieces[1])
  after.put(Piece { ..grinder, x: 180, y: 110, name: "Honer" })
  after.put(Piece {
    ..washer,
    width: 120,
    tending: washer.tending.map(own => Tending { ..own, hand: 30, run: 95 }),
  })

  after.put(wall(0, 0, 20, 20))
  after.remove(3)
  after.reorder(2, 1)
  after.resize(900, 700)
  expect between(triangle(), after) == [
    "Washer: resized, hand time 4.0 s → 3.0 s, running time 10.0 s → 9.5 s",
    "Honer: was called Grinder, moved 0.5 m",
    "Wall: added",
    "Gauge: removed",
    "New order: Washer → Honer",
    "The floor is now 9.0 m by 7.0 m",
  ]
}

fn changes_with(new: Piece) -> List<Text> {
  var after = triangle()
  after.put(new)
  between(triangle(), after)
}

test "a move of a few centimetres isn't called 0.0 m" {
  grinder = triangle().pieces[0]
  expect changes_with(Piece { ..grinder, x: 154 }) == ["Grinder: moved 4 cm"]
  expect changes_with(Piece { ..grinder, x: 160 }) == ["Grinder: moved 0.1 m"]
}

test "a piece that's turned about its middle hasn't moved" {
  var before = triangle(), after = triangle()
  before.put(wall(800, 300, 120, 40))
  after.put(wall(840, 260, 40, 120))
  expect between(before, after) == ["Wall: turned"]
}

test "a floor that grows by a centimetre is given its exact size" {
  var after = triangle()
  after.resize(1000, 701)
  expect between(triangle(), after) == ["The floor is now 10.0 m by 7.01 m"]
}

// The page has no control for these, but it opens a file that has them.
test "a piece that changes its kind, or starts or stops being tended, is listed" {
  washer = triangle().pieces[1]
  expect changes_with(Piece { ..washer, kind: :rack }) == ["Washer: kind Washer → Rack"]
  var untended = triangle()
  untended.put(Piece { ..washer, tending: none })
  expect between(triangle(), untended) == ["Washer: no longer tended"]
  expect between(untended, triangle()) == ["Washer: now tended"]
}

test "a job that's added, removed or altered is listed, and so is its mark" {
  expect between(sampled_cell(), sampled_cell()).is_empty()
  expect between(small_cell(), sampled_cell()) == ["Gauge: job “Sample” added, now job only"]
  expect between(sampled_cell(), small_cell())
    == ["Gauge: job “Sample” removed, no longer job only"]
  expect between(sampled_cell(), with_job(small_cell(), 3, sampling(400, 5)))
    == ["Gauge: no longer job only"]
  altered = job_only(Job { name: "Audit", hand: 220, run: 15, once_in: 1000 })
  expect between(sampled_cell(), with_job(small_cell(), 3, altered)) == [
    "Gauge: job “Sample” → “Audit”, job's hand time 40.0 s → 22.0 s, job's running time 0.0 s → 1.5 s, job once in 5 → 1,000",
  ]
}

test "a station's job is listed when the station is added or removed" {
  var without = sampled_cell()
  without.remove(3)
  expect between(without, sampled_cell()) == ["Gauge: added, job “Sample” added, now job only"]
  expect between(sampled_cell(), without) == ["Gauge: removed, with its job “Sample”"]
}

test "each part of a job that differs is listed, and no other" (seed: u32) {
  var rng = random.new(seed)
  cell = any_cell(edit rng)
  before = with_any_jobs(edit rng, cell, 2)
  after = with_any_jobs(edit rng, before, 2)
  for (from, to) in [(before, after), (after, before)] {
    for i, it in to.pieces {
      own = between(from, to).filter(line => line.starts_with("{it.name}: ")).join("")
      (was, now) = (from.pieces[i].tending?.job, it.tending?.job)
      expect own.is_empty() == (was == now)
      expect own.contains("added") == (was is none and now is not none)
      expect own.contains("removed") == (was is not none and now is none)
      expect own.contains("now job only") == (was?.is_job_only != true and now?.is_job_only == true)
      expect own.contains("no longer") == (was?.is_job_only == true and now?.is_job_only != true)
      if was is none or now is none { continue }
      expect own.contains("” → “") == (was?.name != now?.name)
      expect own.contains("hand time") == (was?.hand != now?.hand)
      expect own.contains("running time") == (was?.run != now?.run)
      expect own.contains("once in") == (was?.once_in != now?.once_in)
    }
  }
}

// Whether two stations that are in both layouts have changed places in the order.
fn has_swap(before: Layout, after: Layout) -> Bool {
  ids = stations_of(after).map(it => it.piece.id)
  places = stations_of(before).filter_map(it => ids.find(it.piece.id))
  places != places.sorted()
}

// The side where the operator is drawn, and how far along it.
fn standing(it: Piece) -> (Side, Int)? {
  stand = (try it.tending).stand
  spot = it.spot(stand)
  (stand.side, if stand.side is :north | :south { spot.x - it.x } else { spot.y - it.y })
}

test "every change is listed once, and nothing else is" (seed: u32) {
  var rng = random.new(seed)
  before = any_cell(edit rng)
  after = any_proposal(edit rng, before)
  lines = between(before, after)
  for id in 0..14 {
    own = lines.filter(it => it.starts_with("No. {id}: ")).join("\n")
    match (before.find(id), after.find(id)) {
      (none, none) => expect own == ""
      (none, some(_)) => expect own == "No. {id}: added"
      (some(_), none) => expect own == "No. {id}: removed"
      (some(was), some(now)) => {
        is_same = Piece { ..was, tending: none } == Piece { ..now, tending: none }
          and (was.tending?.hand, was.tending?.run, standing(was))
            == (now.tending?.hand, now.tending?.run, standing(now))
        expect own.lines().size == if is_same { 0 } else { 1 }
        expect own.contains("moved")
          == ((was.x, was.y) != (now.x, now.y) and was.center() != now.center())
        expect own.contains("turned")
          == (now.width == was.depth and now.depth == was.width and now.width != now.depth)
        expect own.contains("resized")
          == ([was.width, was.depth].sorted() != [now.width, now.depth].sorted())
        expect own.contains("standing spot") == (standing(was) != standing(now))
        expect own.contains("hand time") == (was.tending?.hand != now.tending?.hand)
        expect own.contains("running time") == (was.tending?.run != now.tending?.run)
      }
    }
  }

  expect lines.any(it => it.starts_with("New order")) == has_swap(before, after)
  expect lines.any(it => it.starts_with("The floor"))
    == (before.width != after.width or before.depth != after.depth)
}

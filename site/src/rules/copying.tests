import random { Rng }
import ./changes
import ./fixtures { grinder, job_only, sampling, triangle, wall, with_job, with_times }
import ./piece { Side, Stand }
import ./plan { stations_of }
import ./random_cells { any_cell, any_proposal, with_any_jobs }

fn with_piece(take floor: Layout, new: Piece) -> Layout {
  floor.put(new)
  floor
}

// After, once Before's piece with this id has been copied to it.
fn copied(before: Layout, after: Layout, id: Int) -> Layout {
  var study = Study { title: "Any", before, after }
  to_after(edit study, before.find(id) else panic("there's no such piece"))
  study.layout(:after)
}

fn ids(floor: Layout) -> List<Int> { floor.pieces.map(it => it.id) }

fn standing(it: Piece, side: Side, along: Int) -> Piece {
  Piece { ..it, tending: it.tending.map(own => Tending { ..own, stand: Stand { side, along } }) }
}

test "a piece takes the name, size, times and job, and keeps its place, order and spot" {
  measured = with_job(with_times(triangle(), 2, 45, 125), 2, job_only(sampling(400, 5)))
  washer = Piece { ..measured.pieces[1], name: "Rinser", width: 130, depth: 90 }
  var after = with_piece(triangle(), standing(Piece { ..triangle().pieces[1], x: 800 }, :west, 20))
  after.reorder(2, 1)
  wanted = with_piece(after, standing(Piece { ..washer, x: 800 }, :west, 20))
  expect copied(with_piece(measured, washer), after, 2) == wanted
  expect copied(triangle(), wanted, 2) == after
}

test "the width and depth are swapped only if one piece is wide and the other deep" {
  (original, own, wanted) = each(
    ((80, 40), (30, 50), (40, 80)),
    ((40, 80), (50, 30), (80, 40)),
    ((80, 40), (50, 30), (80, 40)),
    ((40, 80), (30, 50), (40, 80)),
    ((80, 40), (50, 50), (80, 40)),
    ((40, 80), (50, 50), (40, 80)),
    ((60, 60), (30, 50), (60, 60)),
  )
  before = with_piece(triangle(), wall(0, 0, original.0, original.1))
  after = with_piece(triangle(), wall(800, 300, own.0, own.1))
  expect copied(before, after, 9).find(9) == wall(800, 300, wanted.0, wanted.1)
}

test "an operator at the end of a side that had shrunk stays put" {
  after = with_piece(triangle(), standing(triangle().pieces[0], :south, 150))
  expect copied(triangle(), after, 1) == after
  wider = Piece { ..triangle().pieces[0], width: 200 }
  expect copied(with_piece(triangle(), wider), after, 1).find(1) == standing(wider, :south, 100)
}

test "of two pieces with one name, each is copied to the one that the sheet pairs it with" {
  second = Piece { ..wall(100, 0, 30, 30), id: 10 }
  before = with_piece(with_piece(triangle(), wall(0, 0, 20, 20)), second)
  own = Piece { ..wall(0, 0, 50, 50), id: 11 }
  after = with_piece(triangle(), own)
  expect copied(before, after, 9) == with_piece(after, Piece { ..own, width: 20, depth: 20 })
  expect copied(before, after, 10) == with_piece(after, second)
}

test "a piece isn't copied while After has a namesake that may or may not be it" {
  (one, two) = (wall(0, 0, 20, 20), Piece { ..wall(100, 0, 30, 30), id: 10 })
  own = Piece { ..wall(800, 300, 50, 50), id: 11 }
  (before, after) = (with_piece(triangle(), one), with_piece(triangle(), own))
  expect copied(with_piece(before, two), after, each(9, 10)) fails UnpairedNamesake {}
  expect copied(before, with_piece(after, Piece { ..two, id: 12 }), 9) fails UnpairedNamesake {}

  // One that came over from Before is in no doubt, and leaves none about the last of its name.
  both = with_piece(after, Piece { ..two, x: 900, width: 40 })
  expect copied(with_piece(before, two), both, 10).find(10) == Piece { ..two, x: 900 }
  expect copied(with_piece(before, two), both, 9).find(11) == Piece { ..own, width: 20, depth: 20 }
}

test "a new station follows the nearest earlier station, and not an obstacle" {
  var before = with_piece(with_piece(triangle(), wall(0, 0, 20, 20)), grinder(4, "New", 750))
  before.reorder(3, none)
  var after = with_piece(triangle(), wall(0, 0, 20, 20))
  expect ids(before) == [1, 2, 9, 4, 3]
  expect ids(copied(before, after, 4)) == [1, 2, 4, 3, 9]

  // The washer is entered again, so only its kind and name pair it.
  after.remove(2)
  expect ids(copied(before, after, 4)) == [1, 4, 3, 9]
  after.put(Piece { ..triangle().pieces[1], id: 20 })
  expect ids(copied(before, after, 4)) == [1, 3, 9, 20, 4]
}

test "a new station goes first if After has none of the earlier ones" {
  var after = triangle()
  for id in [1, 2] { after.remove(id) }
  expect ids(copied(triangle(), after, 2)) == [2, 3]
  expect ids(copied(triangle(), Layout(1000, 700), 2)) == [2]
}

test "a piece that doesn't fit in After is refused, and isn't moved to fit" {
  before = with_piece(triangle(), wall(800, 300, 100, 100))
  expect copied(
    before,
    with_piece(triangle(), wall(950, 0, 50, 50)),
    9,
  ) fails Refusal.off_the_floor("Wall")
  expect copied(before, with_piece(triangle(), wall(500, 70, 50, 50)), 9) fails Refusal.overlaps(
    "Wall",
    "Washer",
  )
  expect copied(
    before,
    with_piece(triangle(), Piece { ..triangle().pieces[2], x: 750, y: 300 }),
    9,
  ) fails Refusal.overlaps("Wall", "Gauge")
  expect copied(before, Layout(850, 700), 9) fails Refusal.off_the_floor("Wall")
  var full = Layout(1000, 700)
  for i in 0..40 {
    full.put(Piece { ..wall(i * 20, 0, 10, 10), id: 100 + i, name: "Post" })
  }

  expect copied(before, full, 9) fails Refusal.too_many
}

// The page has no control for this, but it opens a file that has it.
test "a piece that's tended in only one layout ends up as Before has it" {
  untended = with_piece(triangle(), Piece { ..triangle().pieces[1], tending: none })
  expect changes.between(triangle(), copied(triangle(), untended, 2)).is_empty()
  expect changes.between(untended, copied(untended, triangle(), 2)).is_empty()
}

// The cell after some changes of its own. A few pieces share a name, and a few have been entered
// again, with ids from `new_ids` up.
fn any_version(edit rng: Rng, cell: Layout, new_ids: Int) -> Layout {
  changed = with_any_jobs(edit rng, any_proposal(edit rng, cell), 2)
  var floor = Layout(changed.width, changed.depth)
  for it in changed.pieces {
    id = if rng.below(4) == 0 { new_ids + it.id } else { it.id }
    floor.put(Piece { ..it, id, name: if rng.below(4) == 0 { "Drum" } else { it.name } })
  }

  floor
}

// The line of "What changed" for Before's piece with this id. Both layouts are cut down to that
// piece after they've been paired, since others may have its name.
fn line_about(id: Int, before: Layout, after: Layout) -> Text {
  var was = copy before, now = after.matched_to(before)
  for other in ids(was) + ids(now) {
    if other == id { continue }
    was.remove(other)
    now.remove(other)
  }

  changes.between(was, now).filter(it => not it.starts_with("The floor")).join("")
}

fn station_ids(floor: Layout) -> List<Int> { stations_of(floor).map(it => it.piece.id) }

test "a copy leaves nothing to list but where the piece is, and changes nothing else" (seed: u32) {
  set_time_limit(120s)
  var rng = random.new(seed)
  cell = any_cell(edit rng)
  (before, after) = (any_version(edit rng, cell, 100), any_version(edit rng, cell, 200))
  for original in before.pieces {
    var study = Study { title: "Any", before, after }
    to_after(edit study, original) catch _ {
      expect study == Study { title: "Any", before, after }
      continue
    }

    once = study.layout(:after)
    expect study.before == before and copied(before, once, original.id) == once
    line = line_about(original.id, before, once)
    for word in ["called", "resized", "time", "job", "tended", "added", "removed"] {
      expect not line.contains(word)
    }

    // The others are as they were, and the sheet pairs them as it did.
    var others = once.matched_to(before), others_were = after.matched_to(before)
    others.remove(original.id)
    others_were.remove(original.id)
    expect others == others_were
    if after.matched_to(before).find(original.id) is not none {
      expect once.pieces.map(it => (it.id, it.x, it.y))
        == after.pieces.map(it => (it.id, it.x, it.y))
      continue
    }

    expect line == ""
    order = station_ids(once.matched_to(before))
    place = station_ids(before).find(original.id) else continue
    nearest = station_ids(before)[..place].last_where(id => order.has(id))
    expect order[..order.find(original.id) else panic("it was added")].last() == nearest
  }
}

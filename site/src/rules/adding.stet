// Chooses an id, a name and a place for a new piece.
import ./geometry { Point }
import ./layout { Layout, Refusal }
import ./piece { Kind, Name, Piece, clearance, grid }
import ./study { Study }

// The layouts are compared by id, so a new piece mustn't take one from either.
pub fn unused_id(study: Study) -> Int {
  claim every it in study.before.pieces { it.id != result }
  claim if study.after is some(after) {
    every it in after.pieces { it.id != result }
  }

  var id = 0
  while study.before.find(id) is not none or study.layout(:after).find(id) is not none { id += 1 }
  id
}

fn unused_name(floor: Layout, kind: Kind) -> Name {
  var name: Text = kind.label, number = 1
  while floor.pieces.any(it => it.name == name) {
    number += 1
    name = "{kind.label} {number}"
  }

  name
}

// The piece goes near the middle, with an aisle all round it if there's room for one.
pub fn add(edit floor: Layout, id: Int, kind: Kind) fails Refusal {
  claim if succeeds and (old floor).find(id) is none {
    floor.pieces.last()?.id == id and floor.pieces[..floor.pieces.size - 1] == old floor.pieces
  }

  new = Piece(id, kind, unused_name(floor, kind))
  placed = nearest_the_middle(floor, new, 2 * clearance)
    else nearest_the_middle(floor, new, 0)
    else fail Refusal.no_room
  floor.put(placed)
}

fn nearest_the_middle(floor: Layout, new: Piece, gap: Size) -> Piece? {
  claim if result is some(it) { it.id == new.id }

  middle = Point { x: (floor.width - new.width) / 2, y: (floor.depth - new.depth) / 2 }
  taken = floor.pieces.map(it => it.footprint().grown(gap))
  var best: Piece? = none, least = 0.0
  for y in gap..=floor.depth - new.depth - gap by grid {
    for x in gap..=floor.width - new.width - gap by grid {
      distance = middle.distance_to(Point { x, y })
      if best is not none and distance >= least { continue }
      tried = Piece { ..new, x, y }
      if taken.all(it => it.is_apart_from(tried.footprint())) { (best, least) = (tried, distance) }
    }
  }

  best
}

// A floor and what stands on it. The operator tends the stations in the order of `pieces`.
import json { Json }
import ./geometry { Point, Rect }
import ./pairing { are_paired }
import ./piece { Piece, clearance, max_length }
import ./route { Space }
import ./within { Within }

part proofs/layout

// With many more, routing would no longer keep up with a drag.
pub const max_pieces = 40

pub type FloorLength = Within<200, max_length>

pub type Refusal =
  | off_the_floor(name: Text)
  | overlaps(name: Text, other: Text)
  | too_many
  | no_room

pub type Layout {
  pub readonly width: FloorLength,
  pub readonly depth: FloorLength,
  pub readonly pieces: List<Piece>,
}
  claim @pieces.size <= max_pieces
  claim every it in @pieces { it.x + it.width <= @width and it.y + it.depth <= @depth }
  // allow(slow-guard): The first claim keeps the list short.
  claim every i in 0..@pieces.size {
    every j in 0..@pieces.size { i == j or are_separate(@pieces[i], @pieces[j]) }
  }

pub Layout is Json

fn are_separate(a: Piece, b: Piece) -> Bool {
  a.id != b.id
    and (a.x + a.width <= b.x
      or b.x + b.width <= a.x
      or a.y + a.depth <= b.y
      or b.y + b.depth <= a.y)
}

pub fn Layout.new(width: FloorLength, depth: FloorLength) -> Layout {
  Layout { width, depth, pieces: [] }
}

pub fn Layout.find(self, id: Int) -> Piece? { @pieces.first_where(it => it.id == id) }

pub fn Layout.space(self) -> Space {
  // The margin is 30 cm and no more, or a layout with room to walk would be refused.
  claim result.bounds == Rect { left: 30, top: 30, right: @width - 30, bottom: @depth - 30 }
  claim result.blocks.size == @pieces.size
  claim every i, it in @pieces {
    result.blocks[i] == Rect {
      left: it.x - 30,
      top: it.y - 30,
      right: it.x + it.width + 30,
      bottom: it.y + it.depth + 30,
    }
  }

  floor = Rect { left: 0, top: 0, right: @width, bottom: @depth }
  Space {
    bounds: floor.grown(-clearance),
    blocks: @pieces.map(it => it.footprint().grown(clearance)),
  }
}

// Replaces the piece that has this one's id, or else adds it at the end of the order.
pub fn Layout.put(edit self, new: Piece) fails Refusal {
  claim if fails { identical(self, old self) } else { @pieces.has(new) }
  claim every i, other in old @pieces { @pieces[i] == other or other.id == new.id }
  claim (@width, @depth) == old (@width, @depth)
  spec is_added = every it in old @pieces { it.id != new.id }
  claim if succeeds {
    @pieces.size == old @pieces.size + (if is_added { 1 } else { 0 })
  }

  // A piece that fits is never refused.
  claim succeeds
    == (new.x + new.width <= @width
      and new.y + new.depth <= @depth
      and (every it in old @pieces { it.id == new.id or are_separate(it, new) })
      and not (is_added and old @pieces.size == max_pieces))

  if new.x + new.width > @width or new.y + new.depth > @depth {
    fail Refusal.off_the_floor(new.name)
  }

  in_the_way =
    @pieces.first_where(it => it.id != new.id and not it.footprint().is_apart_from(new.footprint()))
  if in_the_way is some(other) { fail Refusal.overlaps(new.name, other.name) }
  if @pieces.find_where(it => it.id == new.id) is some(at) {
    @pieces[at] = new
  } else {
    if @pieces.size == max_pieces { fail Refusal.too_many }
    @pieces.push(new)
  }
}

spec fn all_but(pieces: [Piece], id: Int) -> [Piece] { pieces.filter(it => it.id != id) }

pub fn Layout.remove(edit self, id: Int) {
  // The other pieces keep their order, places and times.
  claim @pieces == all_but(old @pieces, id)
  claim (@width, @depth) == old (@width, @depth)

  if @pieces.find_where(it => it.id == id) is some(at) { _ = @pieces.remove(at) }
}

// Moves a piece to just before another in the order, or to the end.
pub fn Layout.reorder(edit self, id: Int, before: Int?) {
  // No piece is changed or lost, and the others keep their order.
  claim is_permutation(@pieces, old @pieces)
  claim all_but(@pieces, id) == all_but(old @pieces, id)
  claim (@width, @depth) == old (@width, @depth)

  // The piece lands where it was asked to.
  claim if before == id { @pieces == old @pieces }
  claim every i, it in @pieces {
    if it.id == id and before != id {
      if @pieces.any(other => other.id == before) {
        @pieces.get(i + 1)?.id == before
      } else {
        i + 1 == @pieces.size
      }
    }
  }

  if before == id { return }
  from = @pieces.find_where(it => it.id == id) else return
  moved = @pieces.remove(from)
  prove all_but(@pieces, id) == all_but(old @pieces, id)
  @pieces.insert(@pieces.find_where(it => it.id == before) else @pieces.size, moved)
}

pub fn Layout.resize(edit self, width: FloorLength, depth: FloorLength) fails Refusal {
  claim @pieces == old @pieces
  claim (@width, @depth) == if succeeds { (width, depth) } else { old (@width, @depth) }
  claim succeeds == every it in @pieces { it.x + it.width <= width and it.y + it.depth <= depth }

  outside = @pieces.first_where(it => it.x + it.width > width or it.y + it.depth > depth)
  if outside is some(it) { fail Refusal.off_the_floor(it.name) }
  (@width, @depth) = (width, depth)
}

// The piece with its north west corner as near to `corner` as the floor allows.
pub fn Layout.moved(self, moving: Piece, corner: Point) -> Piece {
  claim result == Piece { ..moving, x: result.x, y: result.y }
  claim every x in 0..=@width - moving.width {
    result.x + moving.width <= @width and (result.x - corner.x).abs() <= (x - corner.x).abs()
  }

  claim every y in 0..=@depth - moving.depth {
    result.y + moving.depth <= @depth and (result.y - corner.y).abs() <= (y - corner.y).abs()
  }

  x = max(0, min(corner.x, @width - moving.width))
  y = max(0, min(corner.y, @depth - moving.depth))
  Piece { ..moving, x, y }
}

// Gives a piece a quarter turn. One by a wall may have to slide back from it, and this returns how
// far it has slid.
pub fn Layout.turn(edit self, turning: Piece) -> Int fails Refusal {
  turned = @moved(turning.turned(), Point { x: turning.x, y: turning.y })
  @put(turned)

  // A turn lengthens it in just one direction.
  (turning.x - turned.x) + (turning.y - turned.y)
}

// Gives each piece that's paired with one in `other` the id that it has there, so that the two
// layouts can be compared.
pub fn Layout.matched_to(self, other: Layout) -> Layout {
  claim (result.width, result.depth, result.pieces.size) == (@width, @depth, @pieces.size)
  claim every i, it in @pieces { result.pieces[i] == Piece { ..it, id: result.pieces[i].id } }

  // Pieces that already share an id stay paired, even if they've swapped names.
  claim every i, it in @pieces {
    result.pieces[i].id == it.id
      or ((every twin in other.pieces { twin.id != it.id }) and any twin in other.pieces {
        (twin.id, twin.kind, twin.name) == (result.pieces[i].id, it.kind, it.name)
      })
  }

  // One that was added to both layouts at the same place is never taken for another of its name.
  claim every i, it in @pieces {
    every twin in other.pieces {
      if (it.kind, it.name, it.x, it.y) == (twin.kind, twin.name, twin.x, twin.y)
          and other.find(it.id) is none
          and @find(twin.id) is none {
        result.pieces[i].id == twin.id
      }
    }
  }

  claim every i, it in @pieces {
    every twin in other.pieces {
      (result.pieces[i].id == twin.id) == are_paired(it, @pieces, twin, other.pieces)
    }
  }

  pieces = @pieces.map(it => {
    twin = other.pieces.first_where(twin => are_paired(it, @pieces, twin, other.pieces))
    Piece { ..it, id: twin?.id else it.id }
  })

  Layout { ..self, pieces }
}

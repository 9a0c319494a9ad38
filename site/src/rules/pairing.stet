// Which piece of one layout is which of the other. `ours` and `theirs` are the layouts' pieces, and
// nothing here depends on their order.
import ./piece { Piece }

part proofs/pairing

// A piece that came over from Before has one id in both layouts. One that's added to each by hand
// has two, so it's known by its kind and name, and then by its place. Otherwise there's no
// guessing.
pub fn are_paired(it: Piece, ours: [Piece], twin: Piece, theirs: [Piece]) -> Bool {
  it.id == twin.id
    or (are_namesakes(it, twin)
      and is_added(it, theirs)
      and is_added(twin, ours)
      and (share_a_corner(it, twin)
        or (is_last_left(it, ours, theirs) and is_last_left(twin, theirs, ours))))
}

pub fn are_namesakes(a: Piece, b: Piece) -> Bool { a.kind == b.kind and a.name == b.name }

fn share_a_corner(a: Piece, b: Piece) -> Bool { a.x == b.x and a.y == b.y }

fn is_added(it: Piece, theirs: [Piece]) -> Bool { theirs.all(twin => twin.id != it.id) }

// Neither its id nor its place pairs it.
fn is_left(it: Piece, ours: [Piece], theirs: [Piece]) -> Bool {
  is_added(it, theirs)
    and not theirs.any(
      twin => share_a_corner(it, twin) and are_namesakes(it, twin) and is_added(twin, ours)
    )
}

fn is_last_left(it: Piece, ours: [Piece], theirs: [Piece]) -> Bool {
  is_left(it, ours, theirs)
    and not ours.any(
      other => other.id != it.id and are_namesakes(it, other) and is_left(other, ours, theirs)
    )
}

// What pairing doesn't depend on.
part of pairing

pub proof fn order_is_ignored(ours: [Piece], theirs: [Piece], mixed: [Piece], others: [Piece]) {
  require is_permutation(ours, mixed) and is_permutation(theirs, others)
  claim every it in ours {
    every twin in theirs {
      are_paired(it, ours, twin, theirs) == are_paired(it, mixed, twin, others)
    }
  }

  prove every it in ours { is_added(it, theirs) == is_added(it, others) }
  prove every it in theirs { is_added(it, ours) == is_added(it, mixed) }
  prove every it in ours { is_left(it, ours, theirs) == is_left(it, mixed, others) }
}

// A name only counts in a piece that isn't paired by its id, and a size or a time never does.
pub proof fn measurements_are_ignored(was: [Piece], now: [Piece], theirs: [Piece]) {
  require was.size == now.size
  require every i, it in was {
    (it.id, it.kind, it.x, it.y) == (now[i].id, now[i].kind, now[i].x, now[i].y)
      and (it.name == now[i].name or theirs.any(twin => twin.id == it.id))
  }

  claim every i, it in was {
    every twin in theirs {
      are_paired(it, was, twin, theirs) == are_paired(now[i], now, twin, theirs)
    }
  }
}

// Why the sheet still pairs a piece once it's been copied, and so why a second copy does nothing.
part of copying

// The study after a press of the button, or none if the copy doesn't fit.
fn study_after_copy(take study: Study, original: Piece) -> Study? {
  to_after(edit study, original) catch _ { return none }
  study
}

// A name only counts in a piece that isn't paired by its id, and a size or a time never does.
proof fn are_paired_alike(a: [Piece], b: [Piece], others: [Piece], count: Int) {
  require a.size == b.size and 0 <= count <= a.size
  require every i, it in a {
    (it.id, it.kind) == (b[i].id, b[i].kind)
      and (it.name == b[i].name or others.any(twin => twin.id == it.id))
  }

  claim paired_ids(a, others, count) == paired_ids(b, others, count)

  if count > 0 { are_paired_alike(a, b, others, count - 1) }
}

pub proof fn a_copy_leaves_no_difference(study: Study, original: Piece) {
  require study.before.pieces.has(original)
  claim if study_after_copy(study, original) is some(once) {
    any it in once.layout(:after).matched_to(once.before).pieces {
      it.id == original.id and measure_the_same(it, original)
    }
  }

  once = study_after_copy(study, original) else return
  (was, now) = (study.layout(:after), once.layout(:after))
  twins = was.matched_to(study.before).pieces
  if twins.find_where(it => it.id == original.id) is some(at) {
    are_paired_alike(was.pieces, now.pieces, study.before.pieces, was.pieces.size)
    prove now.matched_to(study.before).pieces[at].id == original.id
  } else {
    prove now.pieces.has(original)
  }
}

pub proof fn copying_twice_is_copying_once(study: Study, original: Piece) {
  require study.before.pieces.has(original)
  claim if study_after_copy(study, original) is some(once) {
    study_after_copy(once, original) == once
  }

  a_copy_leaves_no_difference(study, original)
  once = study_after_copy(study, original) else return
  now = once.layout(:after)
  twins = now.matched_to(once.before).pieces
  at = twins.find_where(it => it.id == original.id) else return

  // The paired piece has nothing left to correct, and it already stands there.
  prove corrected(now.pieces[at], original) == now.pieces[at]
  prove fits(now, now.pieces[at])
}

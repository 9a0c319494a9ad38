// Why the sheet still pairs a piece once it's been copied, and so why a second copy does nothing.
part of copying

// The study after a press of the button, or none if the copy is refused.
fn study_after_copy(take study: Study, original: Piece) -> Study? {
  to_after(edit study, original) catch _ { return none }
  study
}

pub proof fn a_copy_leaves_no_difference(study: Study, original: Piece) {
  require study.before.pieces.has(original)
  claim if study_after_copy(study, original) is some(once) {
    any it in once.layout(:after).matched_to(once.before).pieces {
      it.id == original.id and measure_the_same(it, original)
    }
  }

  once = study_after_copy(study, original) else return
  (was, now) = (study.layout(:after), once.layout(:after))
  twins = was.matched_to(study.before).pieces
  if twins.find_where(it => it.id == original.id) is some(at) {
    pairing.measurements_are_ignored(was.pieces, now.pieces, study.before.pieces)
    prove now.matched_to(study.before).pieces[at].id == original.id
  } else {
    prove now.pieces.has(original)
  }
}

pub proof fn copying_twice_is_copying_once(study: Study, original: Piece) {
  require study.before.pieces.has(original)
  claim if study_after_copy(study, original) is some(once) {
    study_after_copy(once, original) == once
  }

  a_copy_leaves_no_difference(study, original)
  once = study_after_copy(study, original) else return
  now = once.layout(:after)
  twins = now.matched_to(once.before).pieces
  at = twins.find_where(it => it.id == original.id) else return

  // The paired piece has nothing left to correct, and it already stands there.
  prove corrected(now.pieces[at], original) == now.pieces[at]
  prove fits(now, now.pieces[at])
}

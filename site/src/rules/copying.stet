// Carries a correction to one piece over from Before to After.
import ./layout { Layout, Refusal, max_pieces }
import ./pairing { are_namesakes }
import ./piece { Piece, Tending }
import ./study { Study }

part proofs/copying

// After has a piece of the same kind and name that may or may not be the one to correct.
pub data UnpairedNamesake {}

// They have one name, size, times, job and mark, though one of them may be turned.
spec fn measure_the_same(a: Piece, b: Piece) -> Bool {
  a.name == b.name
    and ((a.width, a.depth) == (b.width, b.depth) or (a.width, a.depth) == (b.depth, b.width))
    and (a.tending?.hand, a.tending?.run, a.tending?.job)
      == (b.tending?.hand, b.tending?.run, b.tending?.job)
}

// It's on the floor, and off every other piece.
spec fn fits(floor: Layout, new: Piece) -> Bool {
  new.x + new.width <= floor.width
    and new.y + new.depth <= floor.depth
    and every it in floor.pieces {
      it.id == new.id or it.footprint().is_apart_from(new.footprint())
    }
}

// `original` is a piece of Before.
pub fn to_after(edit study: Study, original: Piece) fails Refusal | UnpairedNamesake {
  spec was = (old study).layout(:after)
  spec twins = was.matched_to((old study).before).pieces
  spec is_missing = every it in twins { it.id != original.id }
  spec is_in_doubt = any it in twins {
    (it.kind, it.name) == (original.kind, original.name)
      and every paired in (old study).before.pieces { paired.id != it.id }
  }

  // Only After's pieces change, and a copy that's refused changes nothing.
  claim identical(study, Study { ..old study, after: study.after })
  claim (study.layout(:after).width, study.layout(:after).depth) == (was.width, was.depth)
  claim if fails { identical(study, old study) }

  // The piece that the sheet pairs with it is corrected, at its place in the order, and no other.
  claim every i, it in was.pieces {
    if twins[i].id == original.id {
      succeeds == fits(was, corrected(it, original))
        and if succeeds {
          study.layout(:after).pieces
            == was.pieces[..i] + [corrected(it, original)] + was.pieces[i + 1..]
        }
    }
  }

  // If there's none, it's added as it is, unless After has an unpaired namesake. The others keep
  // their order.
  claim if is_missing and (old study).before.pieces.has(original) {
    succeeds == (not is_in_doubt and fits(was, original) and was.pieces.size < max_pieces)
      and if succeeds {
        study.layout(:after).pieces.has(original)
          and study.layout(:after).pieces.filter(it => it.id != original.id) == was.pieces
      }
  }

  var after = study.layout(:after)
  paired = after.matched_to(study.before)
  if paired.pieces.find_where(it => it.id == original.id) is some(at) {
    after.put(corrected(after.pieces[at], original))
  } else {
    if paired.pieces.any(it => are_namesakes(it, original) and study.before.find(it.id) is none) {
      fail UnpairedNamesake {}
    }

    next = after.pieces.get(place_in_order(study.before, paired, original))?.id
    after.put(original)
    if original.tending is not none { after.reorder(original.id, next) }
  }

  study.set_layout(:after, after)
}

// After's own piece, with what was measured of the original.
fn corrected(own: Piece, original: Piece) -> Piece {
  claim measure_the_same(result, original)
  claim (result.id, result.kind, result.x, result.y) == (own.id, own.kind, own.x, own.y)

  // A wide piece never becomes a deep one, nor the other way round. A square one isn't turned.
  claim if own.width > own.depth { result.width >= result.depth }
  claim if own.width < own.depth { result.width <= result.depth }
  claim if own.width == own.depth { result.width == original.width }

  // The operator is as far along the same side as they were, or at its end if it's now too short.
  claim if own.tending is some(was) and result.tending is some(now) {
    result.within_side(now.stand) == result.within_side(own.within_side(was.stand))
  }

  // With nothing to correct, there's nothing to save or undo.
  claim if measure_the_same(own, original) { result == own }

  is_turned = (own.width > own.depth and original.width < original.depth)
    or (own.width < own.depth and original.width > original.depth)
  (width, depth) = if is_turned {
    (original.depth, original.width)
  } else {
    (original.width, original.depth)
  }

  // A stand that's past the end of its side would slide along it as the piece grew.
  is_resized = (width, depth) != (own.width, own.depth)
  stand = own.tending.map(it => if is_resized { own.within_side(it.stand) } else { it.stand })
  tending = original.tending.map(it => Tending { ..it, stand: stand else it.stand })
  Piece { ..own, name: original.name, width, depth, tending }
}

// The position just past the nearest earlier station that After has. `paired` is After, with
// Before's ids.
fn place_in_order(before: Layout, paired: Layout, original: Piece) -> Int {
  var place = 0
  for earlier in before.pieces {
    if earlier.id == original.id { break }
    if earlier.tending is none { continue }
    at = paired.pieces.find_where(it => it.id == earlier.id and it.tending is not none)
      else continue
    place = at + 1
  }

  place
}

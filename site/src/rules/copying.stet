// Carries a correction to one piece over from Before to After.
import ./layout { Layout, Refusal }
import ./piece { Job, Piece }
import ./study { Study }

// `original` is a piece of Before.
pub fn to_after(edit study: Study, original: Piece) fails Refusal {
  var after = study.layout(:after)
  paired = after.matched_to(study.before)
  if paired.pieces.find_where(it => it.id == original.id) is some(at) {
    after.put(corrected(after.pieces[at], original))
  } else {
    next = after.pieces.get(place_in_order(study.before, paired, original))?.id
    after.put(original)
    if original.job is not none { after.reorder(original.id, next) }
  }

  study.set_layout(:after, after)
}

// After's own piece, with what was measured of the original.
fn corrected(own: Piece, original: Piece) -> Piece {
  is_turned = (own.width > own.depth and original.width < original.depth)
    or (own.width < own.depth and original.width > original.depth)
  (width, depth) = if is_turned {
    (original.depth, original.width)
  } else {
    (original.width, original.depth)
  }

  // A stand that's past the end of its side would slide along it as the piece grew.
  is_resized = (width, depth) != (own.width, own.depth)
  stand = own.job.map(job => if is_resized { own.within_side(job.stand) } else { job.stand })
  job = original.job.map(job => Job { ..job, stand: stand else job.stand })
  Piece { ..own, name: original.name, width, depth, job }
}

// The position just past the nearest earlier station that After has. `paired` is After, with
// Before's ids.
fn place_in_order(before: Layout, paired: Layout, original: Piece) -> Int {
  var place = 0
  for earlier in before.pieces {
    if earlier.id == original.id { break }
    if earlier.job is none { continue }
    at = paired.pieces.find_where(it => it.id == earlier.id and it.job is not none) else continue
    place = at + 1
  }

  place
}

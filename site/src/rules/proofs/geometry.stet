// Why the quick test for a miss is exactly right.
part of geometry

// No corner is on the left hand of someone who walks from `a` to `b`.
spec fn is_on_the_right(rect: Rect, a: Point, b: Point) -> Bool {
  x = if b.y > a.y { rect.right } else { rect.left }
  y = if b.x > a.x { rect.top } else { rect.bottom }
  a != b and (b.x - a.x) * (y - a.y) >= (b.y - a.y) * (x - a.x)
}

// The line is all beyond one side of the rectangle, or the rectangle is all on one side of the
// line.
spec fn is_passed(rect: Rect, a: Point, b: Point) -> Bool {
  max(a.x, b.x) <= rect.left
    or min(a.x, b.x) >= rect.right
    or max(a.y, b.y) <= rect.top
    or min(a.y, b.y) >= rect.bottom
    or is_on_the_right(rect, a, b)
    or is_on_the_right(rect, b, a)
}

proof fn crosses_unless_passed(rect: Rect, a: Point, b: Point) {
  require rect.left < rect.right and rect.top < rect.bottom
  claim crosses(rect, a, b) == not is_passed(rect, a, b)

  if is_passed(rect, a, b) {
    // The prover can find this half alone, but the lemma shows a reader why it's true.
    a_pass_never_crosses(rect, a, b)
  } else {
    anything_else_crosses(rect, a, b)
  }
}

proof fn a_pass_never_crosses(rect: Rect, a: Point, b: Point) {
  require is_passed(rect, a, b)
  claim not crosses(rect, a, b)

  prove every share: Share { not enters(rect, a, b, share) } by {
    if is_on_the_right(rect, a, b) {
      passes_on_the_left(rect, a, b, share)
    } else if is_on_the_right(rect, b, a) {
      passes_on_the_left(rect, b, a, Share { ..share, part: share.whole - share.part })
    }
  }
}

// The line is inside just after it has come between both pairs of sides.
proof fn anything_else_crosses(rect: Rect, a: Point, b: Point) {
  require rect.left < rect.right and rect.top < rect.bottom and not is_passed(rect, a, b)
  claim crosses(rect, a, b)

  (across, down) = (max(1, (b.x - a.x).abs()), max(1, (b.y - a.y).abs()))
  (near_x, far_x) = gaps(a.x, b.x, rect.left, rect.right)
  (near_y, far_y) = gaps(a.y, b.y, rect.top, rect.bottom)
  prove if a.x != b.x { near_y * across < far_x * down }
  prove if a.y != b.y { near_x * down < far_y * across }
  share = Share {
    part: 2 * max(0, max(near_x * down, near_y * across)) + 1,
    whole: 2 * across * down,
  }

  lies_between(a.x, b.x, rect.left, rect.right, 2 * down, share)
  lies_between(a.y, b.y, rect.top, rect.bottom, 2 * across, share)
}

// Along one axis, how far a walker goes to reach the first and the second of two sides.
spec fn gaps(from: Int, to: Int, low: Int, high: Int) -> (Int, Int) {
  if to > from { (low - from, high - from) } else { (from - high, from - low) }
}

// `share` counts in units that are `scale` to the centimetre.
proof fn lies_between(from: Int, to: Int, low: Int, high: Int, scale: Int, share: Share) {
  require scale > 0 and share.whole == max(1, (to - from).abs()) * scale
  require if from == to {
    low < from < high
  } else {
    gaps(from, to, low, high).0 * scale < share.part < gaps(from, to, low, high).1 * scale
  }

  claim low * share.whole < from * share.whole + (to - from) * share.part < high * share.whole
}

// The step from the leftmost corner to a point inside goes to the walker's right, but the step from
// that corner to a point on their line can't.
proof fn passes_on_the_left(rect: Rect, a: Point, b: Point, share: Share) {
  require is_on_the_right(rect, a, b)
  claim not enters(rect, a, b, share)

  Share { part, whole } = share
  (dx, dy) = (b.x - a.x, b.y - a.y)
  corner_x = (if dy > 0 { rect.right } else { rect.left }) - a.x
  corner_y = (if dx > 0 { rect.top } else { rect.bottom }) - a.y
  step_x = dx * part - corner_x * whole
  step_y = dy * part - corner_y * whole

  // How far the step goes to the right is the same for every point on the line.
  prove dx * step_y - dy * step_x == whole * (dy * corner_x - dx * corner_y)
  if enters(rect, a, b, share) {
    prove if dy > 0 { step_x < 0 } else { step_x > 0 }

    // A step into the rectangle would go to the right, which is the contradiction.
    prove dx * step_y - dy * step_x > 0
  }
}

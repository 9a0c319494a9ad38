// Points and rectangles on the floor, in whole centimetres from its top left corner.

pub data Point { x: Int, y: Int }
pub data Rect { left: Int, top: Int, right: Int, bottom: Int }

pub fn Point.distance_to(self, other: Point) -> F64 {
  (dx, dy) = (other.x - @x, other.y - @y)
  F64(dx * dx + dy * dy).sqrt()
}

pub fn Rect.grown(self, margin: Int) -> Rect {
  Rect {
    left: @left - margin,
    top: @top - margin,
    right: @right + margin,
    bottom: @bottom + margin,
  }
}

pub fn Rect.corners(self) -> List<Point> {
  [
    Point { x: @left, y: @top },
    Point { x: @right, y: @top },
    Point { x: @right, y: @bottom },
    Point { x: @left, y: @bottom },
  ]
}

// A point on the edge counts.
pub fn Rect.holds(self, point: Point) -> Bool {
  @left <= point.x <= @right and @top <= point.y <= @bottom
}

// A point on the edge doesn't count.
pub fn Rect.surrounds(self, point: Point) -> Bool {
  @left < point.x < @right and @top < point.y < @bottom
}

// Rectangles that only touch are apart.
pub fn Rect.is_apart_from(self, other: Rect) -> Bool {
  @right <= other.left or other.right <= @left or @bottom <= other.top or other.bottom <= @top
}

// Whether the straight line from `a` to `b` stays out of the rectangle. It may run along an edge.
pub fn Rect.is_missed_by(self, a: Point, b: Point) -> Bool {
  span = Rect {
    left: min(a.x, b.x),
    top: min(a.y, b.y),
    right: max(a.x, b.x),
    bottom: max(a.y, b.y),
  }

  @is_apart_from(span) or @is_to_the_right_of(a, b) or @is_to_the_right_of(b, a)
}

// Whether all of the rectangle is on the right hand of someone who walks from `a` to `b`. It's
// enough to try the corner that's farthest to their left.
fn Rect.is_to_the_right_of(self, a: Point, b: Point) -> Bool {
  x = if b.y > a.y { @right } else { @left }
  y = if b.x > a.x { @top } else { @bottom }
  a != b and (b.x - a.x) * (y - a.y) >= (b.y - a.y) * (x - a.x)
}

// Whether the point that's `part / whole` of the way from `a` to `b` is inside the rectangle. This
// is what crossing means, and it shares nothing with the code above.
pub spec fn enters(rect: Rect, a: Point, b: Point, part: Int, whole: Int) -> Bool {
  rect.left * whole < a.x * whole + (b.x - a.x) * part < rect.right * whole
    and rect.top * whole < a.y * whole + (b.y - a.y) * part < rect.bottom * whole
}

pub proof fn a_miss_never_enters(rect: Rect, a: Point, b: Point, part: Int, whole: Int) {
  require rect.is_missed_by(a, b) and 0 <= part <= whole and whole > 0
  claim not enters(rect, a, b, part, whole)

  if rect.is_to_the_right_of(a, b) {
    passes_on_the_left(rect, a, b, part, whole)
  } else if rect.is_to_the_right_of(b, a) {
    passes_on_the_left(rect, b, a, whole - part, whole)
  }
}

// The step from the leftmost corner to a point inside goes to the walker's right, but the step from
// that corner to a point on their line can't.
proof fn passes_on_the_left(rect: Rect, a: Point, b: Point, part: Int, whole: Int) {
  require rect.is_to_the_right_of(a, b) and whole > 0
  claim not enters(rect, a, b, part, whole)

  (dx, dy) = (b.x - a.x, b.y - a.y)
  corner_x = (if dy > 0 { rect.right } else { rect.left }) - a.x
  corner_y = (if dx > 0 { rect.top } else { rect.bottom }) - a.y
  step_x = dx * part - corner_x * whole
  step_y = dy * part - corner_y * whole

  // How far the step goes to the right is the same for every point on the line.
  prove dx * step_y - dy * step_x == whole * (dy * corner_x - dx * corner_y)
  if enters(rect, a, b, part, whole) {
    prove if dy > 0 { step_x < 0 } else { step_x > 0 }

    // A step into the rectangle would go to the right, which is the contradiction.
    prove dx * step_y - dy * step_x > 0
  }
}

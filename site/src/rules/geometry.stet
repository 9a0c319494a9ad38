// Points and rectangles on the floor, in whole centimetres from its top left corner.
part proofs/geometry

pub data Point { x: Int, y: Int }
pub data Rect { left: Int, top: Int, right: Int, bottom: Int }

pub fn Point.distance_to(self, other: Point) -> F64 {
  (dx, dy) = (F64(other.x) - F64(@x), F64(other.y) - F64(@y))
  (dx * dx + dy * dy).sqrt()
}

pub fn Rect.grown(self, margin: Int) -> Rect {
  Rect {
    left: @left - margin,
    top: @top - margin,
    right: @right + margin,
    bottom: @bottom + margin,
  }
}

pub fn Rect.corners(self) -> List<Point> {
  [
    Point { x: @left, y: @top },
    Point { x: @right, y: @top },
    Point { x: @right, y: @bottom },
    Point { x: @left, y: @bottom },
  ]
}

// A point on the edge counts.
pub fn Rect.holds(self, point: Point) -> Bool {
  @left <= point.x <= @right and @top <= point.y <= @bottom
}

// A point on the edge doesn't count.
pub fn Rect.surrounds(self, point: Point) -> Bool {
  @left < point.x < @right and @top < point.y < @bottom
}

// Rectangles that only touch are apart.
pub fn Rect.is_apart_from(self, other: Rect) -> Bool {
  @right <= other.left or other.right <= @left or @bottom <= other.top or other.bottom <= @top
}

// Whether the straight line from `a` to `b` stays out of the rectangle. It may run along an edge.
pub fn Rect.is_missed_by(self, a: Point, b: Point) -> Bool {
  proved require @left < @right and @top < @bottom
  claim result == not crosses(self, a, b)

  proof crosses_unless_passed(self, a, b)
  span = Rect {
    left: min(a.x, b.x),
    top: min(a.y, b.y),
    right: max(a.x, b.x),
    bottom: max(a.y, b.y),
  }

  @is_apart_from(span) or @is_to_the_right_of(a, b) or @is_to_the_right_of(b, a)
}

// Whether all of the rectangle is on the right hand of someone who walks from `a` to `b`. It's
// enough to try the corner that's farthest to their left.
fn Rect.is_to_the_right_of(self, a: Point, b: Point) -> Bool {
  x = if b.y > a.y { @right } else { @left }
  y = if b.x > a.x { @top } else { @bottom }
  a != b and (b.x - a.x) * (y - a.y) >= (b.y - a.y) * (x - a.x)
}

// How far along a line a point is, as an exact fraction.
pub spec data Share { part: Int, whole: Int }

// Whether the point that's this share of the way from `a` to `b` is inside the rectangle. This is
// what crossing means, and it shares nothing with the code above.
pub spec fn enters(rect: Rect, a: Point, b: Point, share: Share) -> Bool {
  Share { part, whole } = share
  whole > 0
    and 0 <= part <= whole
    and rect.left * whole < a.x * whole + (b.x - a.x) * part < rect.right * whole
    and rect.top * whole < a.y * whole + (b.y - a.y) * part < rect.bottom * whole
}

pub spec fn crosses(rect: Rect, a: Point, b: Point) -> Bool {
  opaque

  any share: Share { enters(rect, a, b, share) }
}

// Keeps the marks on a floor plan readable, however large the floor is.

// A larger floor than this is drawn smaller to fit, in the editor and on the sheet.
const plain_width = 1000.0
const plain_depth = 780.0

// How much to enlarge the marks by, so that they look as large as they do on a small floor.
pub fn magnification(width: Int, depth: Int) -> F64 {
  max(1.0, max(F64(width) / plain_width, F64(depth) / plain_depth))
}

expect magnification(600, 600) == 1.0 and magnification(2400, 500) == 2.4

// Flat shapes, and the score that one earns when it's laid over another. This file knows nothing of
// objects, throws or poses, so none of those can sway a score.

// A silhouette is cut from a square sheet with this many cells along each side.
pub const side = 360
const cell_count = side * side

pub type Percent = Int where 0 <= it <= 100

// The cells go row by row from the top left, and are true where there's paper.
pub data Silhouette { cells: List<Bool> } where cells.size == cell_count

pub fn Silhouette.covers(self, column: Int, row: Int) -> Bool {
  0 <= column < side and 0 <= row < side and @cells[row * side + column]
}

spec fn covered_by_both(a: Silhouette, b: Silhouette, end: Int) -> Int {
  range_list(0, end).count(i => a.cells[i] and b.cells[i])
}

spec fn covered_by_either(a: Silhouette, b: Silhouette, end: Int) -> Int {
  range_list(0, end).count(i => a.cells[i] or b.cells[i])
}

// The area that both cover, as a share of the area that either covers, rounded down.
pub fn likeness(cutout: Silhouette, target: Silhouette) -> Percent {
  spec both = covered_by_both(cutout, target, cell_count)
  spec either = covered_by_either(cutout, target, cell_count)
  claim result == if either == 0 { 0 } else { 100 * both / either }

  // A true match is never marked down, and a shape with one cell wrong never gets full marks.
  spec is_same_shape = every i in 0..cell_count { cutout.cells[i] == target.cells[i] }
  claim (result == 100) == (is_same_shape and any i in 0..cell_count { target.cells[i] })

  var shared = 0, unshared = 0
  for i in 0..cell_count {
    if cutout.cells[i] != target.cells[i] { unshared += 1 } else if cutout.cells[i] { shared += 1 }
  }

  if shared == 0 { 0 } else { 100 * shared / (shared + unshared) }
}

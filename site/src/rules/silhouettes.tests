fn strip(from: Int, to: Int) -> Silhouette {
  Silhouette { cells: List.filled_by(cell_count, i => from <= i < to) }
}

expect likeness(strip(0, 30), strip(0, 30)) == 100
expect likeness(strip(0, 30), strip(10, 40)) == 50
expect likeness(strip(0, 30), strip(30, 60)) == 0
expect likeness(strip(0, 0), strip(0, 0)) == 0

test "smothering the target is no better than falling short of it" {
  expect likeness(strip(0, 90), strip(30, 60)) == 33
  expect likeness(strip(30, 60), strip(0, 90)) == 33
}

test "one wrong cell costs the last point" {
  expect likeness(strip(0, cell_count - 1), strip(0, cell_count)) == 99
}

import ./grids { matrix_of }

fn passes(from: Str, to: Str, rows: [u32], columns: [u32]) -> Bool {
  verify(matrix_of(from), matrix_of(to), rows, columns) is not none
}

test "a true renumbering passes, in its own direction only" {
  expect passes("1 2 0; 0 0 3", "3 0 0; 0 1 2", [1, 0], [1, 2, 0])
  expect not passes("3 0 0; 0 1 2", "1 2 0; 0 0 3", [1, 0], [1, 2, 0])
}

test "a changed, missing or extra entry fails, as does another shape" {
  for other in ["1 0; 0 2.0000000000000004", "1 0; 0 0", "1 5; 0 2", "1 0; 0 2; 0 0"] {
    expect not passes("1 0; 0 2", other, [0, 1], [0, 1])
  }
}

test "rows and columns can't be merged, dropped or made up" {
  expect not passes("1 0; 0 2", "1 2; 0 0", [0, 0], [0, 1])
  expect not passes("1 0; 0 2", "1 0; 2 0", [0, 1], [0, 0])
  expect not passes("1; 0", "1; 0", [0], [0])
  expect not passes("1; 0", "1; 0", [0, 2], [0])
}

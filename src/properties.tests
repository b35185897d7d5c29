import random
import ./grids { Grid, matrix_of, ones_at, random_grid, sparse }
import ./matrix { Matrix, Value }
import ./matrix_market { Field, MatrixFile }

fn analyzed(subject: Matrix, field: Field = :real) -> Analysis {
  analysis.analyze(MatrixFile { field, matrix: subject })
}

fn names(subject: Matrix, field: Field = :real) -> Text {
  of(analyzed(subject, field)).map(property => property.name).join(" ")
}

test "each matrix has exactly its properties" {
  expect names(matrix_of("1 0; 0 2"), :integer)
    == "square symmetric hermitian structurally_symmetric diagonal banded multiple_blocks integer small"
  expect names(matrix_of("0 2; -2 0"))
    == "square skew_symmetric structurally_symmetric unsymmetric tridiagonal zero_on_diagonal "
      + "multiple_blocks real small"
  expect names(matrix_of("1 0; 1 1; 0 0"), :pattern)
    == "tall lower_triangular single_block empty_rows pattern small"
  expect names(matrix_of("1 0 2")) == "wide upper_triangular single_block empty_columns real small"
  expect names(sparse([[Value(1.0), Value(0.0, 1.0)], [Value(0.0, -1.0), Value(1.0)]]), :complex)
    == "square hermitian structurally_symmetric unsymmetric tridiagonal single_block complex small"
}

test "a band may reach a tenth of the way across" {
  expect Property.banded.holds_for(analyzed(ones_at(20, [(2, 0), (0, 2)])))
  expect not Property.banded.holds_for(analyzed(ones_at(20, [each((3, 0), (0, 3))])))
}

test "sizes change at 1,000 and 100,000 nonzeros" {
  var sample = analyzed(matrix_of("1"))
  for (nonzeros, size) in [
    (999, Property.small),
    (1_000, :medium),
    (99_999, :medium),
    (100_000, :large),
  ] {
    sample.structure.nonzeros = nonzeros
    expect of(sample).filter(property => property is :small | :medium | :large) == [size]
  }
}

// README.md's definitions, read straight off the cells. Returns none for the properties that the
// other tests cover.
fn plainly_has(cells: Grid, property: Property) -> Bool? {
  (rows, columns) = (cells.size, cells[0].size)
  var offsets = Set<Int>()
  for i, row in cells {
    for j, value in row {
      if not value.is_zero() { offsets.add(j - i) }
    }
  }

  match property {
    :square => rows == columns
    :tall => rows > columns
    :wide => rows < columns
    :diagonal => offsets.all(offset => offset == 0)
    :tridiagonal => offsets.has(-1) and offsets.has(1) and offsets.all(offset => offset.abs() <= 1)
    :banded => offsets.all(offset => 10 * offset.abs() <= max(rows, columns))
    :lower_triangular => offsets.any(offset => offset < 0) and offsets.all(offset => offset <= 0)
    :upper_triangular => offsets.any(offset => offset > 0) and offsets.all(offset => offset >= 0)
    :zero_on_diagonal => any i in 0..min(rows, columns) { cells[i][i].is_zero() }
    :empty_rows => cells.any(row => row.all(value => value.is_zero()))
    :empty_columns => any j in 0..columns { cells.all(row => row[j].is_zero()) }
    else => none
  }
}

test "the properties agree with their definitions, on a banded grid" (seed: u64) {
  var rng = random.new(seed)
  var cells = random_grid(edit rng, 24)
  (lower, upper) = (rng.below(4), rng.below(4))
  for i, edit row in cells {
    for j, edit value in row {
      if i - j > lower or j - i > upper { value = Value(0.0) }
    }
  }

  found = of(analyzed(sparse(cells)))
  for property in Property.all {
    if plainly_has(cells, property) is some(expected) { expect found.has(property) == expected }
  }
}

test "a matrix with no nonzeros has no blocks" {
  expect names(matrix_of("0 0"))
    == "wide diagonal banded zero_on_diagonal empty_rows empty_columns real small"
}

import ./grids { matrix_of, ones_at, sparse }
import ./matrix { Matrix, Value }
import ./matrix_market { Field, MatrixFile }

fn analyzed(subject: Matrix, field: Field = :real) -> Analysis {
  analysis.analyze(MatrixFile { field, matrix: subject })
}

fn names(subject: Matrix, field: Field = :real) -> Text {
  of(analyzed(subject, field)).map(property => property.name).join(" ")
}

test "each matrix has exactly its properties" {
  expect names(matrix_of("1 0; 0 2"), :integer)
    == "square symmetric hermitian structurally_symmetric diagonal banded multiple_blocks integer small"
  expect names(matrix_of("0 2; -2 0"))
    == "square skew_symmetric structurally_symmetric unsymmetric tridiagonal zero_on_diagonal "
      + "multiple_blocks real small"
  expect names(matrix_of("1 0; 1 1; 0 0"), :pattern)
    == "tall lower_triangular single_block empty_rows pattern small"
  expect names(matrix_of("1 0 2")) == "wide upper_triangular single_block empty_columns real small"
  expect names(sparse([[Value(1.0), Value(0.0, 1.0)], [Value(0.0, -1.0), Value(1.0)]]), :complex)
    == "square hermitian structurally_symmetric unsymmetric tridiagonal single_block complex small"
}

test "a band may reach a tenth of the way across" {
  expect Property.banded.holds_for(analyzed(ones_at(20, [(2, 0), (0, 2)])))
  expect not Property.banded.holds_for(analyzed(ones_at(20, [each((3, 0), (0, 3))])))
}

test "sizes change at 1,000 and 100,000 nonzeros" {
  var sample = analyzed(matrix_of("1"))
  for (nonzeros, size) in [
    (999, Property.small),
    (1_000, :medium),
    (99_999, :medium),
    (100_000, :large),
  ] {
    sample.structure.nonzeros = nonzeros
    expect of(sample).filter(property => property is :small | :medium | :large) == [size]
  }
}

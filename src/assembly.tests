import random
import ./grids { matrix_of, sparse }

test "half a matrix is mirrored" {
  expect read_file("real symmetric", "2 2 2;1 1 5;2 1 3") == matrix_of("5 3; 3 0")
  expect read_file("real symmetric", "2 2 1;1 2 3") == matrix_of("0 3; 3 0")
  expect read_file("real skew-symmetric", "2 2 1;2 1 3") == matrix_of("0 -3; 3 0")
  expect read_file("pattern skew-symmetric", "2 2 1;2 1") == matrix_of("0 -1; 1 0")
  expect read_file("complex hermitian", "2 2 2;1 1 5 0;2 1 3 4")
    == sparse([[Value(5.0), Value(3.0, -4.0)], [Value(3.0, 4.0), Value(0.0)]])
}

test "a file is read as the grid that it was written from, in any order and storage" (
  seed: u64,
  storage: Storage,
) {
  var rng = random.new(seed), lines = List<Text>()
  side = 1 + rng.below(30)
  var cells = List.filled(side, List.filled(side, Value(0.0)))
  for row in 0..side {
    for column in 0..row {
      if rng.below(4) > 0 { continue }
      (i, j) = if rng.below(2) == 0 { (row, column) } else { (column, row) }
      (real, imaginary) = (F64(rng.below(5) - 2) * rng.float(), F64(rng.below(3) - 1) * 1e-300)
      lines.push("{i + 1} {j + 1} {real} {imaginary}")
      cells[i][j] = Value(real, imaginary)
      cells[j][i] = match storage {
        :general => Value(0.0)
        :symmetric => Value(real, imaginary)
        :skew_symmetric => Value(-real, -imaginary)
        :hermitian => Value(real, -imaginary)
      }
    }
  }

  rng.shuffle(edit lines)
  expect read_file("complex {storage.word}", "{side} {side} {lines.size};{lines.join(";")}")
    == sparse(cells)
}

test "a position that's given more than once is one entry" {
  expect read_file("real general", "2 2 3;2 1 1;1 1 1;2 1 0") == matrix_of("1 0; 1 0")
  expect read_file("integer general", "1 2 4;1 2 7;1 1 5;1 2 -3;1 1 -5") == matrix_of("0 4")
  expect read_file("pattern general", "1 2 3;1 2;1 2;1 2") == matrix_of("0 1")
  expect read_file("complex general", "1 1 2;1 1 1 2;1 1 -1 3") == sparse([[Value(0.0, 5.0)]])
}

test "a sum is mirrored" {
  expect read_file("real symmetric", "2 2 4;1 2 1;1 1 2;1 2 2;1 1 3") == matrix_of("5 3; 3 0")
  expect read_file("pattern skew-symmetric", "2 2 2;2 1;2 1") == matrix_of("0 -1; 1 0")
  expect read_file("complex hermitian", "2 2 2;2 1 1 1;2 1 2 3")
    == sparse([[Value(0.0), Value(3.0, -4.0)], [Value(3.0, 4.0), Value(0.0)]])
}

test "a sum of zero doesn't excuse a line that breaks the symmetry" {
  kind = each("real symmetric", "real skew-symmetric", "real hermitian")
  expect read_file(kind, "2 2 3;2 1 1;1 2 5;2 1 -1") fails Invalid.both_sides(1, 2)
  expect read_file(kind, "2 2 2;2 1 0;1 2 0") fails Invalid.both_sides(1, 2)
  expect read_file("complex hermitian", "1 1 2;1 1 1 2;1 1 1 -2") fails Invalid.bad_diagonal(3)
}

// Reads a file that gives its only position each of these values, which commas separate.
fn read_sum(field: Str, values: Str) -> Matrix {
  lines = values.split(',').map(value => "1 1 {value}")
  read_file("{field} general", "1 1 {lines.size};{lines.join(";")}")
}

expect read_sum("real", "1D2, 2d+1") == matrix_of("120")

test "a sum is rounded once, whatever the order of its values" {
  expect read_sum("real", each("0.1, 0.2, 0.3", "0.3, 0.2, 0.1")) == matrix_of("0.6")
  expect read_sum("real", each("1e16, 1, -1e16", "1e16, -1e16, 1")) == matrix_of("1")
  expect read_sum("real", "0.1, 0.2, -0.1, -0.2") == matrix_of("0")
  expect read_sum("real", "5e-324, 5e-324") == matrix_of("1e-323")
}

test "infinities and NaNs add as usual" {
  expect read_sum("real", each("inf, 1", "inf, inf")) == read_sum("real", "inf")
  expect read_sum("real", each("inf, -inf", "nan, 1", "inf, nan")) == read_sum("real", "nan")
  expect read_sum("real", "1e308, 1e308, -inf") == read_sum("real", "-inf")
  expect read_sum("complex", "inf 1, -inf 2") == read_sum("complex", "nan 3")
}

test "a float sum is refused if it's too large in the end" {
  expect read_file("real general", "1 2 2;1 2 -1e308;1 2 -1e308") fails Invalid.bad_sum(1, 2)
  expect read_sum(
    "complex",
    each("1e308 inf, 1e308 0", "nan 1e308, 0 1e308"),
  ) fails Invalid.bad_sum(1, 1)
  expect read_sum("real", "1e308, 1e308, -1e308") == matrix_of("1e308")
  expect read_sum("real", "{F64.max_value()}, 1") == sparse([[Value(F64.max_value())]])
}

test "an integer sum is exact, or it's refused" {
  sign = each(1, -1)
  most = sign * 9_007_199_254_740_992
  expect read_sum("integer", "{most - sign}, {sign}") == matrix_of("{most}")
  expect read_sum("integer", "{most}, {sign}, {-most}") == matrix_of("{sign}")
  expect read_sum("integer", "{most}, {sign}") fails Invalid.bad_sum(1, 1)
  expect read_sum("integer", "{most},".repeat(2_048) + "1") fails Invalid.bad_sum(1, 1)
}

// A whole number that's exactly a float. Unless the file is of integers, two of them may be so far
// apart that adding them as floats would lose the smaller.
fn random_number(edit rng: random.Rng, field: Field) -> Int {
  small = rng.below(5) - 2
  if field is :integer or rng.below(2) == 0 { small } else { small * (1 << rng.below(56)) }
}

test "a file is read as the grid that its lines add up to, in any order, field and storage" (
  seed: u64,
  field: Field,
  storage: Storage,
) {
  var rng = random.new(seed), lines = List<Text>()
  side = 1 + rng.below(6)
  var cells = List.filled(side, List.filled(side, Value(0.0)))
  for row in 0..side {
    for column in 0..=row {
      if row == column and storage is :skew_symmetric { continue }
      (i, j) = if rng.below(2) == 0 { (row, column) } else { (column, row) }
      is_complex = field is :complex and not (i == j and storage is :hermitian)
      var real = 0, imaginary = 0
      for _ in 0..rng.below(8) {
        (a, b) = (
          random_number(edit rng, field),
          if is_complex { random_number(edit rng, field) } else { 0 },
        )
        lines.push([i + 1, j + 1, a, b][..2 + field.numbers].map(number => "{number}").join(" "))
        real = if field is :pattern { 1 } else { real + a }
        imaginary += b
      }

      cells[j][i] = match storage {
        :general => Value(0.0)
        :symmetric => Value(F64(real), F64(imaginary))
        :skew_symmetric => Value(F64(-real), F64(-imaginary))
        :hermitian => Value(F64(real), F64(-imaginary))
      }

      cells[i][j] = Value(F64(real), F64(imaginary))
    }
  }

  rng.shuffle(edit lines)
  expect read_file("{field.name} {storage.word}", "{side} {side} {lines.size};{lines.join(";")}")
    == sparse(cells)
}

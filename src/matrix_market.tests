import random
import ./grids { file_of, matrix_of, sparse }

// Parses a file as `file_of` writes it, but with no final newline.
fn read_file(kind: Str, lines: Str, entry_limit: Size = max_entries) -> Matrix {
  parse(file_of(kind, lines).trim_suffix("\n"), entry_limit).matrix
}

test "order, spelling, comments and explicit zeros don't change the matrix" {
  expected = matrix_of("0 1.5 0; -2 0 0")
  expect read_file("real general", "2 3 2;1 2 1.5;2 1 -2") == expected
  expect read_file("REAL General\r", "% hi\r;;2 3 3\r; 2\t1 -2e0;%;2 3 -0.0;1 2 +.15E1;")
    == expected
}

test "a file in the usual layout is read" {
  text = """
    %%MatrixMarket matrix coordinate real general
    %=================================================================================
    %
    % A sparse 5 x 5 matrix with 8 nonzeros. Indices are 1-based.
    %
    %=================================================================================
      5  5  8
        1     1   1.000e+00
        2     2   1.050e+01
        3     3   1.500e-02
        1     4   6.000e+00
        4     2   2.505e+02
        4     4  -2.800e+02
        4     5   3.332e+01
        5     5   1.200e+01
    """
  expect parse(text).matrix
    == matrix_of("1 0 0 6 0; 0 10.5 0 0 0; 0 0 0.015 0 0; 0 250.5 0 -280 33.32; 0 0 0 0 12")
}

test "each kind of value is read" {
  expect read_file("pattern general", "1 2 1;1 2") == matrix_of("0 1")
  expect read_file("integer general", "1 1 1;1 1 -9007199254740992")
    == matrix_of("-9007199254740992")
  expect read_file("complex general", "1 1 1;1 1 0 -2") == sparse([[Value(0.0, -2.0)]])
  expect read_file("real general", "1 1 1;1 1 -Inf") == sparse([[Value(-F64.infinity())]])
  expect read_file("real general", "1 1 1;1 1 nan") == read_file("real general", "1 1 1;1 1 -NaN")
  expect read_file("real general", "0 0 0").entries.is_empty()
}

test "half a matrix is mirrored" {
  expect read_file("real symmetric", "2 2 2;1 1 5;2 1 3") == matrix_of("5 3; 3 0")
  expect read_file("real symmetric", "2 2 1;1 2 3") == matrix_of("0 3; 3 0")
  expect read_file("real skew-symmetric", "2 2 1;2 1 3") == matrix_of("0 -3; 3 0")
  expect read_file("pattern skew-symmetric", "2 2 1;2 1") == matrix_of("0 -1; 1 0")
  expect read_file("complex hermitian", "2 2 2;1 1 5 0;2 1 3 4")
    == sparse([[Value(5.0), Value(3.0, -4.0)], [Value(3.0, 4.0), Value(0.0)]])
}

test "a file is read as the grid that it was written from, in any order and storage" (
  seed: u64,
  storage: Storage,
) {
  var rng = random.new(seed), lines = List<Text>()
  side = 1 + rng.below(30)
  var cells = List.filled(side, List.filled(side, Value(0.0)))
  for row in 0..side {
    for column in 0..row {
      if rng.below(4) > 0 { continue }
      (i, j) = if rng.below(2) == 0 { (row, column) } else { (column, row) }
      (real, imaginary) = (F64(rng.below(5) - 2) * rng.float(), F64(rng.below(3) - 1) * 1e-300)
      lines.push("{i + 1} {j + 1} {real} {imaginary}")
      cells[i][j] = Value(real, imaginary)
      cells[j][i] = match storage {
        :general => Value(0.0)
        :symmetric => Value(real, imaginary)
        :skew_symmetric => Value(-real, -imaginary)
        :hermitian => Value(real, -imaginary)
      }
    }
  }

  rng.shuffle(edit lines)
  expect read_file("complex {storage.word}", "{side} {side} {lines.size};{lines.join(";")}")
    == sparse(cells)
}

test "the limit on entries counts mirrored ones" {
  kind = each("real symmetric", "real skew-symmetric", "real hermitian")
  expect read_file(kind, "3 3 2;2 1 1;3 1 1", 4).entries.size == 4
  expect read_file(kind, "3 3 2;2 1 1;3 1 1", 3) fails Invalid.too_large
}

test "an entry that has no mirror image counts once" {
  kind = each("real general", "real symmetric")
  expect read_file(kind, "2 2 2;1 1 1;2 2 1", 2).entries.size == 2
  expect read_file(kind, "2 2 2;1 1 1;2 2 1", 1) fails Invalid.too_large
}

test "a bad banner or size line is refused" {
  expect parse("") fails Invalid.bad_banner
  expect parse("%%MatrixMarket matrix array real general\n1 1\n1") fails Invalid.bad_banner
  expect read_file("real general extra", "0 0 0") fails Invalid.bad_banner
  expect parse("%%MatrixMarket matrix coordinate real general") fails Invalid.bad_size_line
  for line in ["", "1 1", "1 1 0 0", "-1 1 0", "1 1 -1", "1 x 0"] {
    expect read_file("real general", line) fails Invalid.bad_size_line
  }

  expect read_file("real symmetric", "1 2 0") fails Invalid.bad_size_line
  expect read_file("real general", "2000000 2000000 0").rows == 2_000_000
  for line in ["2000001 1 0", "1 2000001 0", "1 1 2000001"] {
    expect read_file("real general", line) fails Invalid.too_large
  }
}

test "a bad entry is refused, with its line" {
  for line in ["0 1 1", "3 1 1", "1 4 1", "1.0 1 1"] {
    expect read_file("real general", "%;2 3 1;{line}") fails Invalid.bad_position(4)
  }

  for line in ["1", "1 1", "1 1 2 3", "1 1 x", "1 1 1e999", "1 1 1e-999"] {
    expect read_file("real general", "1 1 1;{line}") fails Invalid.bad_value(3)
  }

  for value in ["1.5", "9007199254740993", "-9007199254740993"] {
    expect read_file("integer general", "1 1 1;1 1 {value}") fails Invalid.bad_value(3)
  }

  expect read_file("real skew-symmetric", "1 1 1;1 1 2") fails Invalid.bad_diagonal(3)
  expect read_file("complex hermitian", "1 1 1;1 1 2 1") fails Invalid.bad_diagonal(3)
}

test "a line on the diagonal is refused exactly if a part that has to be zero isn't" {
  numbers = ["0", "-0.0", "1", "5e-324", "-inf", "nan", "-NaN", "-1.#IND"]
  (storage, real, imaginary) = (each(Storage.all), each(numbers), each(numbers))
  is_allowed = match storage {
    :general | :symmetric => true
    :skew_symmetric => real.to_float() == 0.0 and imaginary.to_float() == 0.0
    :hermitian => imaginary.to_float() == 0.0
  }

  (kind, lines) = ("complex {storage.word}", "2 2 1;2 2 {real} {imaginary}")
  if is_allowed {
    expect read_file(kind, lines) == read_file("complex general", lines)
  } else {
    expect read_file(kind, lines) fails Invalid.bad_diagonal(3)
  }
}

test "a file that's cut short, too long or ambiguous is refused" {
  expect read_file("real general", "2 2 2;1 1 1") fails Invalid.wrong_count(2)
  expect read_file("real general", "2 2 1;1 1 1;2 2 1") fails Invalid.wrong_count(1)
  expect read_file("real symmetric", "2 2 2;2 1 1;1 2 1") fails Invalid.both_sides(1, 2)
}

test "a position that's given more than once is one entry" {
  expect read_file("real general", "2 2 3;2 1 1;1 1 1;2 1 0") == matrix_of("1 0; 1 0")
  expect read_file("integer general", "1 2 4;1 2 7;1 1 5;1 2 -3;1 1 -5") == matrix_of("0 4")
  expect read_file("pattern general", "1 2 3;1 2;1 2;1 2") == matrix_of("0 1")
  expect read_file("complex general", "1 1 2;1 1 1 2;1 1 -1 3") == sparse([[Value(0.0, 5.0)]])
}

test "a sum is mirrored" {
  expect read_file("real symmetric", "2 2 4;1 2 1;1 1 2;1 2 2;1 1 3") == matrix_of("5 3; 3 0")
  expect read_file("pattern skew-symmetric", "2 2 2;2 1;2 1") == matrix_of("0 -1; 1 0")
  expect read_file("complex hermitian", "2 2 2;2 1 1 1;2 1 2 3")
    == sparse([[Value(0.0), Value(3.0, -4.0)], [Value(3.0, 4.0), Value(0.0)]])
}

test "a sum of zero doesn't excuse a line that breaks the symmetry" {
  kind = each("real symmetric", "real skew-symmetric", "real hermitian")
  expect read_file(kind, "2 2 3;2 1 1;1 2 5;2 1 -1") fails Invalid.both_sides(1, 2)
  expect read_file(kind, "2 2 2;2 1 0;1 2 0") fails Invalid.both_sides(1, 2)
  expect read_file("complex hermitian", "1 1 2;1 1 1 2;1 1 1 -2") fails Invalid.bad_diagonal(3)
}

test "the limit on entries counts every line of a position, and its mirror image" {
  expect read_file("real general", "1 1 3;1 1 1;1 1 1;1 1 1", 3).entries.size == 1
  expect read_file("real general", "1 1 3;1 1 1;1 1 1;1 1 1", 2) fails Invalid.too_large
  expect read_file("real symmetric", "2 2 2;2 1 1;2 1 1", 4).entries.size == 2
  expect read_file("real symmetric", "2 2 2;2 1 1;2 1 1", 3) fails Invalid.too_large
}

// Reads a file that gives its only position each of these values, which commas separate.
fn read_sum(field: Str, values: Str) -> Matrix {
  lines = values.split(',').map(value => "1 1 {value}")
  read_file("{field} general", "1 1 {lines.size};{lines.join(";")}")
}

// Writes `digits` times ten to the `power`, with its point anywhere among any number of zeros.
fn random_decimal(edit rng: random.Rng, digits: Int, power: Int) -> Text {
  (leading, trailing) = (rng.below([3, 500][rng.below(2)]), rng.below([3, 500][rng.below(2)]))
  padded = "0".repeat(leading) + "{digits}" + "0".repeat(trailing)
  point = rng.below(padded.size + 1)
  exponent = power - trailing + (padded.size - point)
  sign = ["", "+", "-"][rng.below(3)]
  "{sign}{padded[..point]}.{padded[point..]}{random_exponent(edit rng, exponent)}"
}

fn random_exponent(edit rng: random.Rng, exponent: Int) -> Text {
  letter = ["e", "E", "d", "D", ""][rng.below(if exponent.abs() < 1_000 { 5 } else { 4 })]
  if not letter.is_empty() and rng.below(2) == 0 { return "{letter}{exponent}" }
  "{letter}{if exponent < 0 { "-" } else { "+" }}{exponent.abs().zero_pad(3)}"
}

// Reads a number as a real value, and as each part of a complex one. Each has to be `plain`.
fn expect_same_number(number: Str, plain: Str) {
  expect read_sum("real", number) == read_sum("real", plain)
  expect read_sum("complex", "{number} 7") == read_sum("complex", "{plain} 7")
  expect read_sum("complex", "7 {number}") == read_sum("complex", "7 {plain}")
  expect read_sum("integer", number) fails Invalid.bad_value(3)
}

test "a decimal has the same value however its exponent is written" (seed: u64) {
  var rng = random.new(seed)
  (digits, power) = (rng.below(1_000_000_000_000_000_000), rng.below(613) - 323)
  number = random_decimal(edit rng, digits, power)
  expect_same_number(number, "{if number.starts_with("-") { "-" } else { "" }}{digits}e{power}")
}

expect read_sum("real", "1D2, 2d+1") == matrix_of("120")

test "each way to write an infinity or a NaN is read, in either case and with either sign" {
  var spellings: List<(Text, Str)> = [
    ("nan()", "nan"),
    ("nan(ind)", "nan"),
    ("nan(0x7Ff_d)", "nan"),
  ]
  for (name, plain) in [("Inf", "inf"), ("Ind", "nan"), ("QNaN", "nan"), ("SNaN", "nan")] {
    for ending in ["", "0", "0000000", "e+000", "00e+000"] {
      spellings.push(("1.#{name}{ending}", plain))
    }
  }

  sign = each("", "+", "-")
  for (written, plain) in spellings {
    for cased in [written, written.lower_ascii(), written.upper_ascii()] {
      expect_same_number(sign + cased, sign + plain)
    }
  }
}

test "nothing else is read as a number" {
  near_misses = """
    1.5-10 1.5-1000 15-100 1.5100- 1.5-1e0 1.5e-100-100 1.5d0-100 1.5+-100 1.5-1.0 .-100 -.+100 +-100
    1.0D D1 1.0D+ 1.0DD1 1.0eD1 1D1D1 1.0Q0 1.0D400 1.0+400 1.0D-400 1.0-400 0x1d
    nan( nan) nan(ind nan(ind)) nan(a)(b) nan(a-b) nan(é) nan(ind)0 inf(ind) (ind) nanq --nan(ind)
    2.#INF 1#INF 01.#INF 1.0#INF 1.# 1.#0 1.#NAN 1.#INFINITY 1.#INF1 1.#INF00e+00 1.#INF00e+0000
    1.#INF00e-000 1.#INF00e+001 1.#INF00d+000 1.#INF+000 1.#INFe+000e+000 +-1.#INF + - .
    """
  for word in near_misses.words() { expect read_sum("real", word) fails Invalid.bad_value(3) }
}

test "a number is read as zero only if it's zero as written" (seed: u64) {
  var rng = random.new(seed)
  digits = [0, 2_470, 2_471, 1_000 + rng.below(9_000)][rng.below(4)]
  power = [-327, -330 + rng.below(30), -rng.below(2_000)][rng.below(3)]
  number = random_decimal(edit rng, digits, power)
  (field, value) = each(("real", number), ("complex", "{number} 0"), ("complex", "0 {number}"))

  // Half of the smallest float is 2470.3e-327.
  if digits != 0 and (power, digits) <= (-327, 2_470) {
    expect read_sum(field, value) fails Invalid.bad_value(3)
  } else {
    expect read_sum(field, value).entries.is_empty() == (digits == 0)
  }
}

test "zeros may be written in any way, but a number can't be hidden among them" {
  for zero in ["0", "-0", ".0", "0.", "0e99999999999999999999", "0.0E-123", "0".repeat(999)] {
    expect read_sum("real", zero).entries.is_empty()
  }

  for tiny in ["0." + "0".repeat(400) + "1", "1e-99999999999999999999"] {
    expect read_sum("real", tiny) fails Invalid.bad_value(3)
  }
}

test "a sum is rounded once, whatever the order of its values" {
  expect read_sum("real", each("0.1, 0.2, 0.3", "0.3, 0.2, 0.1")) == matrix_of("0.6")
  expect read_sum("real", each("1e16, 1, -1e16", "1e16, -1e16, 1")) == matrix_of("1")
  expect read_sum("real", "0.1, 0.2, -0.1, -0.2") == matrix_of("0")
  expect read_sum("real", "5e-324, 5e-324") == matrix_of("1e-323")
}

test "infinities and NaNs add as usual" {
  expect read_sum("real", each("inf, 1", "inf, inf")) == read_sum("real", "inf")
  expect read_sum("real", each("inf, -inf", "nan, 1", "inf, nan")) == read_sum("real", "nan")
  expect read_sum("real", "1e308, 1e308, -inf") == read_sum("real", "-inf")
  expect read_sum("complex", "inf 1, -inf 2") == read_sum("complex", "nan 3")
}

test "a float sum is refused if it's too large in the end" {
  expect read_file("real general", "1 2 2;1 2 -1e308;1 2 -1e308") fails Invalid.bad_sum(1, 2)
  expect read_sum(
    "complex",
    each("1e308 inf, 1e308 0", "nan 1e308, 0 1e308"),
  ) fails Invalid.bad_sum(1, 1)
  expect read_sum("real", "1e308, 1e308, -1e308") == matrix_of("1e308")
  expect read_sum("real", "{F64.max_value()}, 1") == sparse([[Value(F64.max_value())]])
}

test "an integer sum is exact, or it's refused" {
  sign = each(1, -1)
  most = sign * 9_007_199_254_740_992
  expect read_sum("integer", "{most - sign}, {sign}") == matrix_of("{most}")
  expect read_sum("integer", "{most}, {sign}, {-most}") == matrix_of("{sign}")
  expect read_sum("integer", "{most}, {sign}") fails Invalid.bad_sum(1, 1)
  expect read_sum("integer", "{most},".repeat(2_048) + "1") fails Invalid.bad_sum(1, 1)
}

// A whole number that's exactly a float. Unless the file is of integers, two of them may be so far
// apart that adding them as floats would lose the smaller.
fn random_number(edit rng: random.Rng, field: Field) -> Int {
  small = rng.below(5) - 2
  if field is :integer or rng.below(2) == 0 { small } else { small * (1 << rng.below(56)) }
}

test "a file is read as the grid that its lines add up to, in any order, field and storage" (
  seed: u64,
  field: Field,
  storage: Storage,
) {
  var rng = random.new(seed), lines = List<Text>()
  side = 1 + rng.below(6)
  var cells = List.filled(side, List.filled(side, Value(0.0)))
  for row in 0..side {
    for column in 0..=row {
      if row == column and storage is :skew_symmetric { continue }
      (i, j) = if rng.below(2) == 0 { (row, column) } else { (column, row) }
      is_complex = field is :complex and not (i == j and storage is :hermitian)
      var real = 0, imaginary = 0
      for _ in 0..rng.below(8) {
        (a, b) = (
          random_number(edit rng, field),
          if is_complex { random_number(edit rng, field) } else { 0 },
        )
        lines.push([i + 1, j + 1, a, b][..2 + field.numbers].map(number => "{number}").join(" "))
        real = if field is :pattern { 1 } else { real + a }
        imaginary += b
      }

      cells[j][i] = match storage {
        :general => Value(0.0)
        :symmetric => Value(F64(real), F64(imaginary))
        :skew_symmetric => Value(F64(-real), F64(-imaginary))
        :hermitian => Value(F64(real), F64(-imaginary))
      }

      cells[i][j] = Value(F64(real), F64(imaginary))
    }
  }

  rng.shuffle(edit lines)
  expect read_file("{field.name} {storage.word}", "{side} {side} {lines.size};{lines.join(";")}")
    == sparse(cells)
}

test "damage to a file never causes a panic" (at: u8, damage: List<u8>) {
  whole = "%%MatrixMarket matrix coordinate complex hermitian\n3 3 2\n1 1 5 0\n3 2 1e3 -4\n".bytes
  cut = Int(at) % whole.size
  file = parse(concat([whole[..cut], damage, whole[cut + 1..]])) catch _ { return }
  expect file.matrix.entries.map(entry => entry.position()).is_sorted()
}

import ./grids { file_of, matrix_of, sparse }

// Parses a file as `file_of` writes it, but with no final newline.
pub fn read_file(kind: Str, lines: Str, entry_limit: Size = max_entries) -> Matrix {
  parse(file_of(kind, lines).trim_suffix("\n"), entry_limit).matrix
}

test "order, spelling, comments and explicit zeros don't change the matrix" {
  expected = matrix_of("0 1.5 0; -2 0 0")
  expect read_file("real general", "2 3 2;1 2 1.5;2 1 -2") == expected
  expect read_file("REAL General\r", "% hi\r;;2 3 3\r; 2\t1 -2e0;%;2 3 -0.0;1 2 +.15E1;")
    == expected
}

test "a file in the usual layout is read" {
  text = """
    %%MatrixMarket matrix coordinate real general
    %=================================================================================
    %
    % A sparse 5 x 5 matrix with 8 nonzeros. Indices are 1-based.
    %
    %=================================================================================
      5  5  8
        1     1   1.000e+00
        2     2   1.050e+01
        3     3   1.500e-02
        1     4   6.000e+00
        4     2   2.505e+02
        4     4  -2.800e+02
        4     5   3.332e+01
        5     5   1.200e+01
    """
  expect parse(text).matrix
    == matrix_of("1 0 0 6 0; 0 10.5 0 0 0; 0 0 0.015 0 0; 0 250.5 0 -280 33.32; 0 0 0 0 12")
}

test "each kind of value is read" {
  expect read_file("pattern general", "1 2 1;1 2") == matrix_of("0 1")
  expect read_file("integer general", "1 1 1;1 1 -9007199254740992")
    == matrix_of("-9007199254740992")
  expect read_file("complex general", "1 1 1;1 1 0 -2") == sparse([[Value(0.0, -2.0)]])
  expect read_file("real general", "1 1 1;1 1 -Inf") == sparse([[Value(-F64.infinity())]])
  expect read_file("real general", "1 1 1;1 1 nan") == read_file("real general", "1 1 1;1 1 -NaN")
  expect read_file("real general", "0 0 0").entries.is_empty()
}

test "the limit on entries counts mirrored ones" {
  kind = each("real symmetric", "real skew-symmetric", "real hermitian")
  expect read_file(kind, "3 3 2;2 1 1;3 1 1", 4).entries.size == 4
  expect read_file(kind, "3 3 2;2 1 1;3 1 1", 3) fails Invalid.too_large
}

test "an entry that has no mirror image counts once" {
  kind = each("real general", "real symmetric")
  expect read_file(kind, "2 2 2;1 1 1;2 2 1", 2).entries.size == 2
  expect read_file(kind, "2 2 2;1 1 1;2 2 1", 1) fails Invalid.too_large
}

test "a bad banner or size line is refused" {
  expect parse("") fails Invalid.bad_banner
  expect parse("%%MatrixMarket matrix array real general\n1 1\n1") fails Invalid.bad_banner
  expect read_file("real general extra", "0 0 0") fails Invalid.bad_banner
  expect parse("%%MatrixMarket matrix coordinate real general") fails Invalid.bad_size_line
  for line in ["", "1 1", "1 1 0 0", "-1 1 0", "1 1 -1", "1 x 0"] {
    expect read_file("real general", line) fails Invalid.bad_size_line
  }

  expect read_file("real symmetric", "1 2 0") fails Invalid.bad_size_line
  expect read_file("real general", "2000000 2000000 0").rows == 2_000_000
  for line in ["2000001 1 0", "1 2000001 0", "1 1 2000001"] {
    expect read_file("real general", line) fails Invalid.too_large
  }
}

test "a bad entry is refused, with its line" {
  for line in ["0 1 1", "3 1 1", "1 4 1", "1.0 1 1"] {
    expect read_file("real general", "%;2 3 1;{line}") fails Invalid.bad_position(4)
  }

  for line in ["1", "1 1", "1 1 2 3", "1 1 x", "1 1 1e999", "1 1 1e-999"] {
    expect read_file("real general", "1 1 1;{line}") fails Invalid.bad_value(3)
  }

  for value in ["1.5", "9007199254740993", "-9007199254740993"] {
    expect read_file("integer general", "1 1 1;1 1 {value}") fails Invalid.bad_value(3)
  }

  expect read_file("real skew-symmetric", "1 1 1;1 1 2") fails Invalid.bad_diagonal(3)
  expect read_file("complex hermitian", "1 1 1;1 1 2 1") fails Invalid.bad_diagonal(3)
}

test "a line on the diagonal is refused exactly if a part that has to be zero isn't" {
  numbers = ["0", "-0.0", "1", "5e-324", "-inf", "nan", "-NaN", "-1.#IND"]
  (storage, real, imaginary) = (each(Storage.all), each(numbers), each(numbers))
  is_allowed = match storage {
    :general | :symmetric => true
    :skew_symmetric => real.to_float() == 0.0 and imaginary.to_float() == 0.0
    :hermitian => imaginary.to_float() == 0.0
  }

  (kind, lines) = ("complex {storage.word}", "2 2 1;2 2 {real} {imaginary}")
  if is_allowed {
    expect read_file(kind, lines) == read_file("complex general", lines)
  } else {
    expect read_file(kind, lines) fails Invalid.bad_diagonal(3)
  }
}

test "a file that's cut short, too long or ambiguous is refused" {
  expect read_file("real general", "2 2 2;1 1 1") fails Invalid.wrong_count(2)
  expect read_file("real general", "2 2 1;1 1 1;2 2 1") fails Invalid.wrong_count(1)
  expect read_file("real symmetric", "2 2 2;2 1 1;1 2 1") fails Invalid.both_sides(1, 2)
}

test "the limit on entries counts every line of a position, and its mirror image" {
  expect read_file("real general", "1 1 3;1 1 1;1 1 1;1 1 1", 3).entries.size == 1
  expect read_file("real general", "1 1 3;1 1 1;1 1 1;1 1 1", 2) fails Invalid.too_large
  expect read_file("real symmetric", "2 2 2;2 1 1;2 1 1", 4).entries.size == 2
  expect read_file("real symmetric", "2 2 2;2 1 1;2 1 1", 3) fails Invalid.too_large
}

test "damage to a file never causes a panic" (at: u8, damage: List<u8>) {
  whole = "%%MatrixMarket matrix coordinate complex hermitian\n3 3 2\n1 1 5 0\n3 2 1e3 -4\n".bytes
  cut = Int(at) % whole.size
  file = parse(concat([whole[..cut], damage, whole[cut + 1..]])) catch _ { return }
  expect file.matrix.entries.map(entry => entry.position()).is_sorted()
}

// How an uploaded file is read and described, or why it's refused.
import server/scenarios { Reply }
import ../grids { file_of }
import ../main { with_server }
import ./calls { add, ann, error_of, expect_duplicates, lower, upload }

with scenarios

fn has_properties(file: Reply, names: [Str]) -> Bool {
  names.all(name => file.json_at("properties").contains("\"{name}\""))
}

fn reason_for_refusing(kind: Str, lines: Str) -> Text {
  refused = upload(file_of(kind, lines))
  expect refused.status() == 400 and refused.text_at("error") == "invalid_matrix"
  expect ann().get("/matrices").int_at("matrices.size") == 0
  refused.text_at("message")
}

const bad_value = "line 3: expected a row, a column and a value that fits line 1's kind"

test "a stored file's structure is described" {
  with_server(() => {
    shown = ann().get("/matrices/{add(lower)}")
    expect shown.text_at("field") == "real" and shown.int_at("structure.nonzeros") == 3
    expect shown.json_at("structure.symmetry.structural") == "false"
    expect shown.json_at("structure.bandwidth") == `{"lower":1,"upper":0}`
    expect shown.json_at("structure.blocks.largest") == `{"rows":2,"columns":2,"nonzeros":3}`
  })
}

test "a file that isn't a matrix is refused with the reason, and isn't stored" {
  with_server(() => {
    refused = upload(file_of("real general", "2 2 1;3 1 1"))
    expect refused.status() == 400 and refused.text_at("error") == "invalid_matrix"
    expect refused.text_at("message") == "line 3: the row or column isn't in the matrix"
    expect upload(file_of("real general", "2000001 1 0")).status() == 413
    expect ann().get("/matrices").int_at("matrices.size") == 0
  })
}

test "a bad first line or size line is refused with what was expected" {
  with_server(() => {
    dense = upload("%%MatrixMarket matrix array real general\n1 1\n1\n")
    expect error_of(dense) == "400 invalid_matrix"
    expect dense.text_at("message")
      == "line 1 must be like: %%MatrixMarket matrix coordinate real general"
    expect reason_for_refusing("real symmetric", "1 2 0")
      == "expected the counts of rows, columns and entries, square unless general"
  })
}

test "a file that's written element by element is kept as it is, and described by its sums" {
  with_server(() => {
    text = file_of("real general", "3 3 8;1 1 1;1 2 -1;2 1 -1;2 2 1;2 2 1;2 3 -1;3 2 -1;3 3 1")
    elements = upload(text)
    expect elements.status() == 201 and elements.int_at("structure.nonzeros") == 7
    expect elements.int_at("structure.diagonal_nonzeros") == 3
    expect has_properties(elements, ["symmetric", "tridiagonal", "single_block"])
    expect ann().get("/matrices/{elements.text_at("id")}/file").body == text
    summed = add(file_of("real symmetric", "3 3 5;1 1 1;2 1 -1;2 2 2;3 2 -1;3 3 1"))
    expect_duplicates(elements.text_at("id"), summed)

    canceled = upload(file_of("real general", "2 2 4;1 2 0.5;1 1 3;2 2 4;1 2 -0.5"))
    expect canceled.status() == 201 and canceled.int_at("structure.nonzeros") == 2
    expect canceled.int_at("structure.blocks.count") == 2
    expect has_properties(canceled, ["diagonal", "symmetric"])
  })
}

test "files of every kind are compared by their sums" {
  with_server(() => {
    complex = add(file_of("complex general", "1 2 3;1 1 1 2;1 2 5 0;1 1 3 -2"))
    integer = add(file_of("integer general", "1 2 3;1 2 7;1 1 5;1 2 -3"))
    expect_duplicates(complex, integer)
    expect ann().get("/matrices/{complex}/renumberings/{integer}").body
      == `{"rows":[1],"columns":[2,1]}`

    pattern = upload(file_of("pattern general", "2 2 3;1 1;2 2;1 1"))
    expect pattern.status() == 201 and pattern.int_at("structure.nonzeros") == 2
    expect_duplicates(pattern.text_at("id"), add(file_of("real general", "2 2 2;1 1 1;2 2 1")))

    skew = upload(file_of("real skew-symmetric", "2 2 2;2 1 1;2 1 2"))
    expect skew.status() == 201 and skew.int_at("structure.nonzeros") == 2
    expect has_properties(skew, ["skew_symmetric"])
    expect_duplicates(skew.text_at("id"), add(file_of("real general", "2 2 2;1 2 -3;2 1 3")))

    infinities = upload(file_of("real general", "1 1 2;1 1 inf;1 1 -inf"))
    expect infinities.status() == 201 and infinities.int_at("structure.nonzeros") == 1
    expect_duplicates(infinities.text_at("id"), add(file_of("real general", "1 1 1;1 1 nan")))
  })
}

test "a file whose lines can't be added up is refused, and isn't stored" {
  with_server(() => {
    expect reason_for_refusing("real symmetric", "2 2 2;2 1 1;1 2 1")
      == "row 1, column 2 and its mirror image are both given, so line 1 must say general"
    expect reason_for_refusing("real skew-symmetric", "1 1 2;1 1 1;1 1 -1")
      == "line 3: line 1's symmetry rules out this value on the diagonal"
    expect reason_for_refusing("real general", "1 1 1;1 1 1;1 1 2")
      == "the file doesn't list exactly the 1 entries that it declares"
    expect reason_for_refusing("real general", "1 1 2;1 1 1e308;1 1 1e308")
      == "row 1, column 1: the sum of its values is too large"
  })
}

test "a number that would be rounded to zero is refused, and the smallest that isn't is kept" {
  with_server(() => {
    for lines in ["1 1 1;1 1 1e-999", "1 1 1;1 1 -2.4e-324", "1 1 2;1 1 1.0D-400;1 1 1"] {
      expect reason_for_refusing("real general", lines) == bad_value
    }

    expect reason_for_refusing("complex general", "1 1 1;1 1 1 1e-400") == bad_value

    smallest = upload(file_of("real general", "1 3 3;1 1 2.5e-324;1 2 0e-999;1 3 -0.000"))
    expect smallest.status() == 201 and smallest.int_at("structure.nonzeros") == 1
    canceled = upload(file_of("real general", "1 1 2;1 1 5e-324;1 1 -5e-324"))
    expect canceled.status() == 201 and canceled.int_at("structure.nonzeros") == 0
  })
}

test "a NaN isn't a zero on the diagonal, but otherwise equals a NaN" {
  with_server(() => {
    bad_diagonal = "line 3: line 1's symmetry rules out this value on the diagonal"
    expect reason_for_refusing("real skew-symmetric", "2 2 2;1 1 nan;2 1 1") == bad_diagonal
    expect reason_for_refusing("complex hermitian", "1 1 1;1 1 1 nan") == bad_diagonal

    for (kind, lines, has, lacks) in [
      (
        "real general",
        "2 2 4;1 1 nan;2 2 nan;1 2 1;2 1 -1",
        "structurally_symmetric",
        "skew_symmetric",
      ),
      ("complex general", "1 1 1;1 1 1 nan", "symmetric", "hermitian"),
      ("real general", "1 1 1;1 1 nan", "symmetric hermitian", "skew_symmetric"),
      ("real skew-symmetric", "2 2 1;2 1 nan", "skew_symmetric", "unsymmetric"),
    ] {
      added = upload(file_of(kind, lines))
      expect added.status() == 201
      expect has_properties(added, has.words().list()) and not has_properties(added, [lacks])
    }
  })
}

test "Fortran's exponents are read, and the file is kept as it was sent" {
  with_server(() => {
    text = file_of("real general", "1 4 4;1 1 1.0D+00;1 2 -2.5d-1;1 3 1.5-100;1 4 0.3+101")
    fortran = add(text)
    plain = add(file_of("real general", "1 4 4;1 1 3e100;1 2 1.5e-100;1 3 -0.25;1 4 1"))
    expect ann().get("/matrices/{fortran}/file").body == text
    expect_duplicates(fortran, plain)
    expect ann().get("/matrices/{fortran}/renumberings/{plain}").body
      == `{"rows":[1],"columns":[4,3,2,1]}`
  })
}

test "Windows' infinities and NaNs are read" {
  with_server(() => {
    windows = "4 1 4;1 1 -nan(ind);2 1 1.#INF;3 1 -1.#INF00e+000;4 1 1.#QNAN0"
    plain = "4 1 4;1 1 nan;2 1 inf;3 1 -inf;4 1 nan"
    expect_duplicates(add(file_of("real general", windows)), add(file_of("real general", plain)))
  })
}

test "a number that only looks like a solver's is refused" {
  with_server(() => {
    for value in ["1.5-10", "15-100", "1.0D", "1.0+400", "nan(ind", "2.#INF"] {
      expect reason_for_refusing("real general", "1 1 1;1 1 {value}") == bad_value
    }

    expect reason_for_refusing("integer general", "1 1 1;1 1 1D2") == bad_value
  })
}

// Small matrices and their files, which tests can write out or generate.
import random
import ./matrix { Entry, Matrix, Value }

pub type Grid = List<List<Value>>

// Reads rows such as "1 0; 0 2".
pub fn grid(text: Str) -> Grid {
  text.split(';').map(row => row.words().map(word => Value(word.to_float() else panic("a number"))))
}

pub fn sparse(cells: Grid) -> Matrix {
  var entries = List<Entry>()
  for row, values in cells {
    for column, value in values {
      entries.push(Entry { row: u32(row), column: u32(column), value })
    }
  }

  Matrix(cells.size, cells[0].size, entries) catch _ { panic("a grid has each position once") }
}

pub fn matrix_of(text: Str) -> Matrix { sparse(grid(text)) }

// A grid of up to `max_side` rows and columns. It has few kinds of value, and is often square and
// mirrored, so that ties and symmetries are common.
pub fn random_grid(edit rng: random.Rng, max_side: Int) -> Grid {
  nan = F64.infinity() - F64.infinity()
  var palette = [
    Value(1.0),
    Value(-1.0),
    Value(1.0, 2.0),
    Value(1.0, -2.0),
    Value(0.0, 3.0),
    Value(nan),
    Value(1.0, nan),
  ]
  if rng.below(2) == 0 { rng.shuffle(edit palette) }
  rows = 1 + rng.below(max_side)
  columns = if rng.below(2) == 0 { rows } else { 1 + rng.below(max_side) }
  (kinds, density) = (1 + rng.below(palette.size), rng.float())
  var cells = List.filled_by(rows, _ => List.filled_by(columns, _ => {
    if rng.float() < density { palette[rng.below(kinds)] } else { Value(0.0) }
  }))

  if rows == columns and rng.below(2) == 0 {
    kind = rng.below(3)
    for row in 0..rows {
      for column in 0..row {
        value = cells[row][column]
        cells[column][row] = [value, value.negated(), value.conjugate()][kind]
      }
    }
  }

  cells
}

pub fn shuffled(edit rng: random.Rng, original: Matrix) -> Matrix {
  var rows = List.filled_by(original.rows, row => u32(row))
  var columns = List.filled_by(original.columns, column => u32(column))
  rng.shuffle(edit rows)
  rng.shuffle(edit columns)
  moved = original.entries.map(entry => {
    Entry { ..entry, row: rows[entry.row], column: columns[entry.column] }
  })

  Matrix(original.rows, original.columns, moved) catch _ { panic("a shuffle repeats nothing") }
}

// A square matrix with a one at each of these positions.
pub fn ones_at(size: Int, positions: [(Int, Int)]) -> Matrix {
  entries =
    Set.of(positions).map(((i, j)) => Entry { row: u32(i), column: u32(j), value: Value(1.0) })
  Matrix(size, size, entries) catch _ { panic("a set repeats nothing") }
}

// A block for each size, whose rows and columns form a ring. Every row and column has two ones, so
// comparing neighbors can't tell one ring of six from two rings of three.
pub fn rings(sizes: [Int]) -> Matrix {
  var positions = List<(Int, Int)>(), start = 0
  for size in sizes {
    for i in 0..size {
      positions.extend([(start + i, start + i), (start + i, start + (i + 1) % size)])
    }

    start += size
  }

  ones_at(start, positions)
}

// A long, thin block: each row is joined to the next by a column, and a few more entries are
// scattered over it. It has `length` rows and one more column, which are counted from `start`.
pub fn chain(edit rng: random.Rng, length: Int, start: (Int, Int) = (0, 0)) -> Set<(Int, Int)> {
  var positions = Set<(Int, Int)>()
  for i in 0..length { positions.extend([(i, i), (i, i + 1)]) }
  for _ in 0..rng.below(4) { positions.add((rng.below(length), rng.below(length + 1))) }
  Set.of(positions.map(((i, j)) => (start.0 + i, start.1 + j)))
}

// A Matrix Market file of this kind, such as "real general". Semicolons separate its other lines.
pub fn file_of(kind: Str, lines: Str) -> Text {
  "%%MatrixMarket matrix coordinate {kind}\n{lines.replace(";", "\n")}\n"
}

// The file of a real matrix.
pub fn file_text(subject: Matrix) -> Text {
  var lines = "{subject.rows} {subject.columns} {subject.entries.size}"
  for entry in subject.entries {
    lines += ";{entry.row + 1} {entry.column + 1} {entry.value.real()}"
  }

  file_of("real general", lines)
}

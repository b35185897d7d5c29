// Small dense matrices, which tests can write out or generate.
import ./matrix { Entry, Matrix, Value }

pub type Grid = List<List<Value>>

// Reads rows such as "1 0; 0 2".
pub fn grid(text: Str) -> Grid {
  text.split(';').map(row => row.words().map(word => Value(word.to_float() else panic("a number"))))
}

pub fn sparse(cells: Grid) -> Matrix {
  var entries = List<Entry>()
  for row, values in cells {
    for column, value in values {
      entries.push(Entry { row: u32(row), column: u32(column), value })
    }
  }

  Matrix(cells.size, cells[0].size, entries) catch _ { panic("a grid has each position once") }
}

pub fn matrix_of(text: Str) -> Matrix { sparse(grid(text)) }

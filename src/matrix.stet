// A sparse matrix, in one form whichever way its file was written.
import server/store

pub const max_dimension = 2_000_000
pub const max_entries = 2_000_000

pub type Dimension = Int where 0 <= it <= max_dimension

// A complex number, held as the bits of its parts so that `==` is exact. There's only one zero and
// one NaN, so a NaN equals a NaN.
pub type Value { pub readonly real_bits: u64, pub readonly imaginary_bits: u64 }
pub Value is store.Row

const nan_bits: u64 = 0x7ff8_0000_0000_0000

fn canonical_bits(number: F64) -> u64 {
  if number.is_nan() { nan_bits } else if number == 0.0 { 0 } else { number.bits() }
}

pub fn Value.new(real: F64, imaginary: F64 = 0.0) -> Value {
  Value { real_bits: canonical_bits(real), imaginary_bits: canonical_bits(imaginary) }
}

fn Value.real(self) -> F64 { F64.from_bits(@real_bits) }
fn Value.imaginary(self) -> F64 { F64.from_bits(@imaginary_bits) }

pub fn Value.is_zero(self) -> Bool { @real_bits == 0 and @imaginary_bits == 0 }
pub fn Value.negated(self) -> Value { Value(-@real(), -@imaginary()) }
pub fn Value.conjugate(self) -> Value { Value(@real(), -@imaginary()) }

// Rows and columns count from 0 here. Files and replies count them from 1.
pub data Entry { row: u32, column: u32, value: Value }

// A number that puts entries in order of row, and then of column.
pub fn Entry.position(self) -> Int { Int(@row) * max_dimension + @column }

// `entries` has the nonzero entries, one for each position, in order.
pub type Matrix {
  pub readonly rows: Dimension,
  pub readonly columns: Dimension,
  pub readonly entries: List<Entry>,
}
  claim every entry in @entries { entry.row < @rows and entry.column < @columns }

pub Matrix is store.Row

pub data RepeatedEntry { row: u32, column: u32 }

// The entries may come in any order, and may include zeros.
pub fn Matrix.new(rows: Dimension, columns: Dimension, take entries: List<Entry>) -> Matrix {
  require entries.all(entry => entry.row < rows and entry.column < columns)

  entries.sort_by_int(entry => entry.position())
  for at in 1..entries.size {
    entry = entries[at]
    if entry.position() == entries[at - 1].position() {
      fail RepeatedEntry { row: entry.row, column: entry.column }
    }
  }

  entries.retain(entry => not entry.value.is_zero())
  Matrix { rows, columns, entries }
}

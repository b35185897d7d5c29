// A sparse matrix, in one form whichever way its file was written.
import server/store

pub const max_dimension = 2_000_000
pub const max_entries = 2_000_000

pub type Dimension = Int where 0 <= it <= max_dimension

// A complex number, held as the bits of its parts so that `==` is exact. There's only one zero and
// one NaN, so a NaN equals a NaN.
pub type Value { pub readonly real_bits: u64, pub readonly imaginary_bits: u64 }
pub Value is store.Row

const nan_bits: u64 = 0x7ff8_0000_0000_0000

fn canonical_bits(number: F64) -> u64 {
  if number.is_nan() { nan_bits } else if number == 0.0 { 0 } else { number.bits() }
}

pub fn Value.new(real: F64, imaginary: F64 = 0.0) -> Value {
  Value { real_bits: canonical_bits(real), imaginary_bits: canonical_bits(imaginary) }
}

pub fn Value.real(self) -> F64 { F64.from_bits(@real_bits) }
pub fn Value.imaginary(self) -> F64 { F64.from_bits(@imaginary_bits) }

pub fn Value.is_zero(self) -> Bool { @real_bits == 0 and @imaginary_bits == 0 }
pub fn Value.is_real(self) -> Bool { @imaginary_bits == 0 }
pub fn Value.negated(self) -> Value { Value(-@real(), -@imaginary()) }
pub fn Value.conjugate(self) -> Value { Value(@real(), -@imaginary()) }

// Rows and columns count from 0 here. Files and replies count them from 1.
pub data Entry { row: u32, column: u32, value: Value }

// A number that puts entries in order of row, and then of column.
pub fn Entry.position(self) -> Int { Int(@row) * max_dimension + @column }

// `entries` has the nonzero entries, one for each position, in order.
pub type Matrix {
  pub readonly rows: Dimension,
  pub readonly columns: Dimension,
  pub readonly entries: List<Entry>,
}
  claim every entry in @entries { entry.row < @rows and entry.column < @columns }
  claim every entry in @entries { not entry.value.is_zero() }
  claim every at in 1..@entries.size { @entries[at - 1].position() < @entries[at].position() }

pub Matrix is store.Row

pub data RepeatedEntry { row: u32, column: u32 }

// The entries may come in any order, and may include zeros.
pub fn Matrix.new(rows: Dimension, columns: Dimension, take entries: List<Entry>) -> Matrix {
  require entries.all(entry => entry.row < rows and entry.column < columns)
  claim fails == not (old entries).all_distinct(entry => entry.position())
  claim if succeeds {
    result.rows == rows
      and result.columns == columns
      and is_permutation(result.entries, (old entries).filter(entry => not entry.value.is_zero()))
  }

  entries.sort_by_int(entry => entry.position())
  for at in 1..entries.size {
    entry = entries[at]
    if entry.position() == entries[at - 1].position() {
      fail RepeatedEntry { row: entry.row, column: entry.column }
    }
  }

  entries.retain(entry => not entry.value.is_zero())
  Matrix { rows, columns, entries }
}

pub spec fn is_ascending(entries: [Entry]) -> Bool {
  every later in 0..entries.size {
    every earlier in 0..later { entries[earlier].position() < entries[later].position() }
  }
}

pub proof fn neighbors_in_order_ascend(entries: [Entry]) {
  require every at in 1..entries.size { entries[at - 1].position() < entries[at].position() }
  claim is_ascending(entries)
}

// Two ascending lists that have the same positions have them in the same places.
pub proof fn positions_line_up(a: [Entry], b: [Entry]) {
  require is_ascending(a), is_ascending(b)
  require every x in a {
    any y in b { x.position() == y.position() }
  }

  require every y in b {
    any x in a { x.position() == y.position() }
  }

  claim a.size == b.size and every at, x in a { x.position() == b[at].position() }

  same_members_sorted(a.map(x => x.position()), b.map(y => y.position()), (x, y) => x < y)
}

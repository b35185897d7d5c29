// What a matrix looks like: its symmetry, its distance from the diagonal and its blocks.
part proofs/structure

import graph
import json { Json }
import ./matrix { Dimension, Entry, Matrix, Value }

pub data Structure is Json {
  rows: Dimension,
  columns: Dimension,
  nonzeros: Size,
  diagonal_nonzeros: Size,
  symmetry: Symmetry,
  bandwidth: Bandwidth,
  blocks: Blocks,
}

// `structural` means that the nonzeros' positions are symmetric, whatever their values.
pub data Symmetry { structural: Bool, symmetric: Bool, skew_symmetric: Bool, hermitian: Bool }

// How far the farthest nonzero lies below the diagonal, and above it.
pub data Bandwidth { lower: Size, upper: Size }

// A block is a group of rows and columns that nonzeros join together, so no two blocks share a row
// or a column. An empty row or column is in none.
pub data Blocks { count: Size, largest: Block?, empty_rows: Size, empty_columns: Size }

pub data Block { rows: Size, columns: Size, nonzeros: Size }

pub fn describe(subject: Matrix) -> Structure {
  claim result.symmetry == symmetry(subject)
    and result.bandwidth == bandwidth(subject.entries)
    and result.blocks == blocks(subject)

  Structure {
    rows: subject.rows,
    columns: subject.columns,
    nonzeros: subject.entries.size,
    diagonal_nonzeros: subject.entries.count(entry => entry.row == entry.column),
    symmetry: symmetry(subject),
    bandwidth: bandwidth(subject.entries),
    blocks: blocks(subject),
  }
}

// The matrix is square, and each nonzero has one opposite it whose value agrees with its own.
spec fn is_mirrored_by(subject: Matrix, agree: fn(Value, Value) -> Bool) -> Bool {
  subject.rows == subject.columns and every entry in subject.entries {
    any other in subject.entries {
      other.row == entry.column and other.column == entry.row and agree(entry.value, other.value)
    }
  }
}

spec fn has_only_zeros_on_diagonal(subject: Matrix) -> Bool {
  every entry in subject.entries { entry.row != entry.column }
}

spec fn has_only_reals_on_diagonal(subject: Matrix) -> Bool {
  every entry in subject.entries {
    if entry.row == entry.column { entry.value.imaginary_bits == 0 }
  }
}

fn symmetry(subject: Matrix) -> Symmetry {
  claim result.structural == is_mirrored_by(subject, (_, _) => true)
  claim result.symmetric == is_mirrored_by(subject, (a, b) => b == a)
  claim result.skew_symmetric
    == (is_mirrored_by(subject, (a, b) => b == a.negated()) and has_only_zeros_on_diagonal(subject))
  claim result.hermitian
    == (is_mirrored_by(subject, (a, b) => b == a.conjugate())
      and has_only_reals_on_diagonal(subject))

  // In a structurally symmetric matrix, each entry lines up with the one that's opposite it.
  var mirrored =
    subject.entries.map(entry => Entry { ..entry, row: entry.column, column: entry.row })
  mirrored.sort_by_int(entry => entry.position())

  var structural = subject.rows == subject.columns
  var symmetric = true, skew_symmetric = true, hermitian = true
  for at, entry in subject.entries {
    invariant structural
      == (subject.rows == subject.columns
        and every i in 0..at { mirrored[i].position() == subject.entries[i].position() })
    invariant symmetric == every i in 0..at { mirrored[i].value == subject.entries[i].value }
    invariant skew_symmetric == every i in 0..at { is_skew_pair(subject.entries[i], mirrored[i]) }
    invariant hermitian == every i in 0..at { is_hermitian_pair(subject.entries[i], mirrored[i]) }

    image = mirrored[at]
    if image.position() != entry.position() { structural = false }
    if image.value != entry.value { symmetric = false }
    if not is_skew_pair(entry, image) { skew_symmetric = false }
    if not is_hermitian_pair(entry, image) { hermitian = false }
  }

  proof sorting_pairs_opposites(subject, mirrored, (_, _) => true)
  proof sorting_pairs_opposites(subject, mirrored, (a, b) => b == a)
  proof sorting_pairs_opposites(subject, mirrored, (a, b) => b == a.negated())
  proof sorting_pairs_opposites(subject, mirrored, (a, b) => b == a.conjugate())

  Symmetry {
    structural,
    symmetric: structural and symmetric,
    skew_symmetric: structural and skew_symmetric,
    hermitian: structural and hermitian,
  }
}

// An entry on the diagonal is its own image, and a NaN equals its own negation here. So these two
// also ask that the diagonal has no nonzero, or no imaginary part.
fn is_skew_pair(entry: Entry, image: Entry) -> Bool {
  image.value == entry.value.negated() and entry.row != entry.column
}

fn is_hermitian_pair(entry: Entry, image: Entry) -> Bool {
  image.value == entry.value.conjugate() and (entry.row != entry.column or entry.value.is_real())
}

fn bandwidth(entries: [Entry]) -> Bandwidth {
  // The band holds every nonzero, and no narrower one would.
  claim every entry in entries {
    -result.lower <= Int(entry.column) - entry.row <= result.upper
  }

  claim result.lower == 0 or any entry in entries { entry.row == entry.column + result.lower }
  claim result.upper == 0 or any entry in entries { entry.column == entry.row + result.upper }

  var lower = 0, upper = 0
  for entry in entries {
    offset = Int(entry.column) - entry.row
    lower = max(lower, -offset)
    upper = max(upper, offset)
  }

  Bandwidth { lower, upper }
}

// No nonzero has its row in one part and its column in another. `parts` has a number for each row,
// and then for each column.
spec fn is_split(entries: [Entry], rows: Int, parts: [Int]) -> Bool {
  every entry in entries { parts.get(entry.row) == parts.get(rows + entry.column) }
}

// The rows and columns are in independent parts, and no part could be split any further.
spec fn is_finest_split(subject: Matrix, parts: [Int]) -> Bool {
  parts.size == subject.rows + subject.columns
    and (every part in parts { 0 <= part < parts.size })
    and is_split(subject.entries, subject.rows, parts)
    and every other: List<Int> {
      if is_split(subject.entries, subject.rows, other) {
        every node, part in parts { other.get(node) == other.get(part) }
      }
    }
}

fn finest_split(subject: Matrix) -> List<Size> {
  claim is_finest_split(subject, result)

  var joined = graph.UnionFind()
  for done, entry in subject.entries {
    invariant every earlier in subject.entries[..done] {
      joined.smallest_in_set(earlier.row) == joined.smallest_in_set(subject.rows + earlier.column)
    }

    invariant every other: List<Int> {
      if is_split(subject.entries, subject.rows, other) {
        every node in 0..subject.rows + subject.columns {
          other.get(node) == other.get(joined.smallest_in_set(node))
        }
      }
    }

    _ = joined.union(entry.row, subject.rows + entry.column)
  }

  joined.labels(subject.rows + subject.columns)
}

spec fn nonzeros_in(subject: Matrix, parts: [Int], part: Int) -> Int {
  subject.entries.count(entry => parts.get(entry.row) == part)
}

spec fn measures(block: Block, subject: Matrix, parts: [Int], part: Int) -> Bool {
  block.rows == range_list(0, subject.rows).count(row => parts.get(row) == part)
    and block.columns
      == range_list(0, subject.columns).count(column => parts.get(subject.rows + column) == part)
    and block.nonzeros == nonzeros_in(subject, parts, part)
}

fn measure_parts(subject: Matrix, parts: [Size]) -> List<Block> {
  claim result.size == parts.size
  claim every part, block in result { measures(block, subject, parts, part) }

  var groups = List.filled(parts.size, Block { rows: 0, columns: 0, nonzeros: 0 })
  for row in 0..subject.rows {
    invariant groups.size == parts.size and every part, block in groups {
      block.rows == range_list(0, row).count(done => parts.get(done) == part)
        and block.columns == 0
        and block.nonzeros == 0
    }

    groups[parts[row]].rows += 1
  }

  for column in 0..subject.columns {
    invariant groups.size == parts.size and every part, block in groups {
      block.rows == range_list(0, subject.rows).count(done => parts.get(done) == part)
        and block.columns
          == range_list(0, column).count(done => parts.get(subject.rows + done) == part)
        and block.nonzeros == 0
    }

    groups[parts[subject.rows + column]].columns += 1
  }

  for at, entry in subject.entries {
    invariant groups.size == parts.size and every part, block in groups {
      block.rows == range_list(0, subject.rows).count(done => parts.get(done) == part)
        and block.columns
          == range_list(0, subject.columns).count(done => parts.get(subject.rows + done) == part)
        and block.nonzeros == subject.entries[..at].count(done => parts.get(done.row) == part)
    }

    groups[parts[entry.row]].nonzeros += 1
  }

  groups
}

fn blocks(subject: Matrix) -> Blocks {
  spec split = finest_split(subject)
  claim result.count
    == range_list(0, split.size).count(part => nonzeros_in(subject, split, part) > 0)
  claim (result.largest is none) == subject.entries.is_empty()
  claim if result.largest is some(largest) {
    (any part in 0..split.size { measures(largest, subject, split, part) })
      and every part in 0..split.size { nonzeros_in(subject, split, part) <= largest.nonzeros }
  }

  claim result.empty_rows
    == range_list(0, subject.rows).count(row => not subject.entries.any(entry => entry.row == row))
  claim result.empty_columns == range_list(0, subject.columns)
    .count(column => not subject.entries.any(entry => entry.column == column))

  parts = finest_split(subject)
  var groups = measure_parts(subject, parts)
  empty_rows = parts[..subject.rows].count(part => groups[part].nonzeros == 0)
  empty_columns = parts[subject.rows..].count(part => groups[part].nonzeros == 0)
  prove every row in 0..subject.rows {
    (groups[parts[row]].nonzeros == 0) == not subject.entries.any(entry => entry.row == row)
  } by {
    empty_nodes_are_alone(subject, parts, row)
  }

  prove every column in 0..subject.columns {
    (groups[parts[subject.rows + column]].nonzeros == 0)
      == not subject.entries.any(entry => entry.column == column)
  } by {
    empty_nodes_are_alone(subject, parts, subject.rows + column)
  }

  groups.retain(group => group.nonzeros > 0)

  Blocks {
    count: groups.size,
    largest: groups.max_by(block => (block.nonzeros, block.rows, block.columns)),
    empty_rows,
    empty_columns,
  }
}

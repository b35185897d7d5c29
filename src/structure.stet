// What a matrix looks like: its symmetry, its distance from the diagonal and its blocks.
part proofs/structure

import graph
import json { Json }
import ./matrix { Dimension, Entry, Matrix, Value }

pub data Structure is Json {
  rows: Dimension,
  columns: Dimension,
  nonzeros: Size,
  diagonal_nonzeros: Size,
  symmetry: Symmetry,
  bandwidth: Bandwidth,
  blocks: Blocks,
}

// `structural` means that the nonzeros' positions are symmetric, whatever their values.
pub data Symmetry { structural: Bool, symmetric: Bool, skew_symmetric: Bool, hermitian: Bool }

// How far the farthest nonzero lies below the diagonal, and above it.
pub data Bandwidth { lower: Size, upper: Size }

// A block is a group of rows and columns that nonzeros join together, so no two blocks share a row
// or a column. An empty row or column is in none.
pub data Blocks { count: Size, largest: Block?, empty_rows: Size, empty_columns: Size }

pub data Block { rows: Size, columns: Size, nonzeros: Size }

pub fn describe(subject: Matrix) -> Structure {
  Structure {
    rows: subject.rows,
    columns: subject.columns,
    nonzeros: subject.entries.size,
    diagonal_nonzeros: subject.entries.count(entry => entry.row == entry.column),
    symmetry: symmetry(subject),
    bandwidth: bandwidth(subject.entries),
    blocks: blocks(subject),
  }
}

// The matrix is square, and each nonzero has one opposite it whose value agrees with its own.
spec fn is_mirrored_by(subject: Matrix, agree: fn(Value, Value) -> Bool) -> Bool {
  subject.rows == subject.columns and every entry in subject.entries {
    any other in subject.entries {
      other.row == entry.column and other.column == entry.row and agree(entry.value, other.value)
    }
  }
}

fn symmetry(subject: Matrix) -> Symmetry {
  claim result.structural == is_mirrored_by(subject, (_, _) => true)
  claim result.symmetric == is_mirrored_by(subject, (a, b) => b == a)
  claim result.skew_symmetric == is_mirrored_by(subject, (a, b) => b == a.negated())
  claim result.hermitian == is_mirrored_by(subject, (a, b) => b == a.conjugate())

  var mirrored =
    subject.entries.map(entry => Entry { ..entry, row: entry.column, column: entry.row })
  mirrored.sort_by_int(entry => entry.position())

  proof sorting_pairs_opposites(subject, mirrored, (_, _) => true)
  proof sorting_pairs_opposites(subject, mirrored, (a, b) => b == a)
  proof sorting_pairs_opposites(subject, mirrored, (a, b) => b == a.negated())
  proof sorting_pairs_opposites(subject, mirrored, (a, b) => b == a.conjugate())

  var structural = subject.rows == subject.columns
  var symmetric = true, skew_symmetric = true, hermitian = true
  for at, entry in subject.entries {
    invariant structural
      == (subject.rows == subject.columns
        and every i in 0..at { mirrored[i].position() == subject.entries[i].position() })
    invariant symmetric == every i in 0..at { mirrored[i].value == subject.entries[i].value }
    invariant skew_symmetric
      == every i in 0..at { mirrored[i].value == subject.entries[i].value.negated() }
    invariant hermitian
      == every i in 0..at { mirrored[i].value == subject.entries[i].value.conjugate() }

    image = mirrored[at]
    if image.position() != entry.position() { structural = false }
    if image.value != entry.value { symmetric = false }
    if image.value != entry.value.negated() { skew_symmetric = false }
    if image.value != entry.value.conjugate() { hermitian = false }
  }

  Symmetry {
    structural,
    symmetric: structural and symmetric,
    skew_symmetric: structural and skew_symmetric,
    hermitian: structural and hermitian,
  }
}

fn bandwidth(entries: [Entry]) -> Bandwidth {
  // The band holds every nonzero, and no narrower one would.
  claim every entry in entries {
    -result.lower <= Int(entry.column) - entry.row <= result.upper
  }

  claim result.lower == 0 or any entry in entries { entry.row == entry.column + result.lower }
  claim result.upper == 0 or any entry in entries { entry.column == entry.row + result.upper }

  var lower = 0, upper = 0
  for entry in entries {
    offset = Int(entry.column) - entry.row
    lower = max(lower, -offset)
    upper = max(upper, offset)
  }

  Bandwidth { lower, upper }
}

fn blocks(subject: Matrix) -> Blocks {
  // The rows are numbered first, and then the columns.
  var joined = graph.UnionFind()
  for entry in subject.entries { _ = joined.union(entry.row, subject.rows + entry.column) }

  var groups =
    List.filled(subject.rows + subject.columns, Block { rows: 0, columns: 0, nonzeros: 0 })
  for row in 0..subject.rows { groups[joined.find(row)].rows += 1 }
  for column in 0..subject.columns { groups[joined.find(subject.rows + column)].columns += 1 }
  for entry in subject.entries { groups[joined.find(entry.row)].nonzeros += 1 }
  groups.retain(group => group.nonzeros > 0)

  Blocks {
    count: groups.size,
    largest: groups.max_by(block => (block.nonzeros, block.rows, block.columns)),
    empty_rows: subject.rows - groups.sum(block => block.rows),
    empty_columns: subject.columns - groups.sum(block => block.columns),
  }
}

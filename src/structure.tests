import random
import ./grids { Grid, chain, matrix_of, ones_at, random_grid, shuffled, sparse }
import ./matrix { Value, max_dimension }

test "symmetry comes from the values" {
  expect symmetry(matrix_of("1 2; 2 0"))
    == Symmetry { structural: true, symmetric: true, skew_symmetric: false, hermitian: true }
  expect symmetry(matrix_of("0 2; -2 0"))
    == Symmetry { structural: true, symmetric: false, skew_symmetric: true, hermitian: false }
  expect symmetry(matrix_of("1 2; -2 0"))
    == Symmetry { structural: true, symmetric: false, skew_symmetric: false, hermitian: false }
  expect not symmetry(matrix_of("1 0 0; 0 1 0")).structural
}

expect describe(matrix_of("1 0 5; 2 1 0; 0 0 1")).bandwidth == Bandwidth { lower: 1, upper: 2 }

test "blocks are found even when their rows and columns are interleaved" {
  expect blocks(matrix_of("1 0 2 0; 0 7 0 0; 0 0 3 0; 0 0 0 0; 0 0 0 0")) == Blocks {
    count: 2,
    largest: Block { rows: 2, columns: 2, nonzeros: 3 },
    empty_rows: 2,
    empty_columns: 1,
  }

  expect blocks(Matrix(0, 3, []))
    == Blocks { count: 0, largest: none, empty_rows: 0, empty_columns: 3 }
}

fn is_mirrored(cells: Grid, agree: fn(Value, Value) -> Bool) -> Bool {
  cells.size == cells[0].size and every i in 0..cells.size {
    every j in 0..cells.size { agree(cells[i][j], cells[j][i]) }
  }
}

// Groups the nonzeros' positions, by merging any groups that share a row or a column.
fn plain_blocks(positions: [(Int, Int)]) -> List<Block> {
  var groups = List<List<(Int, Int)>>()
  for (i, j) in positions {
    var merged: List<(Int, Int)> = [(i, j)], apart = List<List<(Int, Int)>>()
    for group in groups {
      if group.any(other => other.0 == i or other.1 == j) {
        merged.extend(group)
      } else {
        apart.push(group)
      }
    }

    groups = apart + [merged]
  }

  groups.map(group => Block {
    rows: Set.of(group.map(position => position.0)).size,
    columns: Set.of(group.map(position => position.1)).size,
    nonzeros: group.size,
  })
}

test "the description agrees with the definitions, on a dense grid" (seed: u64) {
  var rng = random.new(seed), positions = List<(Int, Int)>()
  cells = random_grid(edit rng, 6 + rng.below(2) * 18)
  for i, row in cells {
    for j, value in row {
      if value != Value(0.0) { positions.push((i, j)) }
    }
  }

  found = describe(sparse(cells))
  diagonal = List.filled_by(min(cells.size, cells[0].size), i => cells[i][i])
  expect (found.rows, found.columns, found.nonzeros) == (cells.size, cells[0].size, positions.size)
  expect found.diagonal_nonzeros == positions.count(((i, j)) => i == j)
  expect found.symmetry == Symmetry {
    structural: is_mirrored(cells, (a, b) => a.is_zero() == b.is_zero()),
    symmetric: is_mirrored(cells, (a, b) => a == b),
    skew_symmetric: is_mirrored(cells, (a, b) => a == b.negated())
      and diagonal.all(value => value.real() == 0.0 and value.imaginary() == 0.0),
    hermitian: is_mirrored(cells, (a, b) => a == b.conjugate())
      and diagonal.all(value => value.imaginary() == 0.0),
  }

  groups = plain_blocks(positions)
  expect found.blocks == Blocks {
    count: groups.size,
    largest: groups.sorted_by(block => (block.nonzeros, block.rows, block.columns)).last(),
    empty_rows: cells.size - Set.of(positions.map(position => position.0)).size,
    empty_columns: cells[0].size - Set.of(positions.map(position => position.1)).size,
  }
}

test "blocks that were planted in a large matrix are found after a shuffle" (seed: u64) {
  var rng = random.new(seed), planted = List<Block>(), positions = List<(Int, Int)>()
  var rows = 0, columns = 0
  for _ in 0..1 + rng.below(20) {
    length = 1 + rng.below(300)
    block = chain(edit rng, length, (rows, columns))
    planted.push(Block { rows: length, columns: length + 1, nonzeros: block.size })
    positions.extend(block.keys())
    rows += length
    columns += length + 1
  }

  side = columns + rng.below(50)
  expect blocks(shuffled(edit rng, ones_at(side, positions))) == Blocks {
    count: planted.size,
    largest: planted.sorted_by(block => (block.nonzeros, block.rows)).last(),
    empty_rows: side - rows,
    empty_columns: side - columns,
  }
}

test "one entry decides the symmetry of a matrix with the most rows" (seed: u64) {
  var rng = random.new(seed), values = Map<(u32, u32), Value>()
  for _ in 0..500 {
    row = u32(1 + rng.below(max_dimension - 1))
    column = u32(rng.below(row))
    values[(row, column)] = Value(1.0, 2.0)
    values[(column, row)] = Value(1.0, -2.0)
  }

  var entries = values.map(((row, column), value) => Entry { row, column, value })
  whole = Symmetry { structural: true, symmetric: false, skew_symmetric: false, hermitian: true }
  expect symmetry(Matrix(max_dimension, max_dimension, entries)) == whole

  flawed = rng.below(entries.size)
  entries[flawed].value = Value(3.0)
  expect symmetry(Matrix(max_dimension, max_dimension, entries))
    == Symmetry { ..whole, hermitian: false }
  entries[flawed].value = Value(0.0)
  expect not symmetry(Matrix(max_dimension, max_dimension, entries)).structural
}

import random
import ./grids { Grid, chain, matrix_of, ones_at, random_grid, rings, shuffled, sparse }

test "renumbering never changes the fingerprint" (seed: u64) {
  var rng = random.new(seed)
  original = sparse(random_grid(edit rng, 14))
  expect fingerprint(shuffled(edit rng, original)) == fingerprint(original)
}

test "renumbering doesn't change a fingerprint that takes hundreds of rounds" (seed: u64) {
  var rng = random.new(seed)
  length = 100 + rng.below(400)

  // The second chain ties with the first, node for node.
  first = chain(edit rng, length).keys()
  original = ones_at(2 * length + 2, first + first.map(((i, j)) => (length + i, length + 1 + j)))
  expect fingerprint(shuffled(edit rng, original)) == fingerprint(original)
}

test "values, shape and links all change the fingerprint" {
  different = [
    "1 2; 0 3",
    "1 2; 0 4",
    "1 0; 2 3",
    "2 1; 0 3",
    "1 2 0; 0 3 0",
    "0",
    "0 0",
    "0; 0",
    // These two have the same counts in their rows and columns, so it takes a second look.
    "1 1 0; 0 1 1; 0 0 1",
    "1 1 0; 1 1 0; 0 0 1",
  ]

  expect Set.of(different.map(text => fingerprint(matrix_of(text)))).size == different.size
}

// This is why a shared fingerprint is only a possible match.
expect fingerprint(rings([6])) == fingerprint(rings([3, 3]))

// The textbook method, with no hashes: recolor every node by all that it sees, many times over.
fn plain_colors(cells: Grid) -> List<Int> {
  size = cells.size + cells[0].size
  var colors = List.filled_by(size, node => if node < cells.size { 0 } else { 1 })
  for _ in 0..size {
    var views = List.filled(size, List<(Int, u64, u64)>())
    for row, values in cells {
      for j, value in values {
        views[row].push((colors[cells.size + j], value.real_bits, value.imaginary_bits))
        views[cells.size + j].push((colors[row], value.real_bits, value.imaginary_bits))
      }
    }

    keys = List.filled_by(size, node => (colors[node], views[node].sorted()))
    colors = keys.map(key => keys.find(key) else panic("it's in its own list"))
  }

  colors
}

test "nodes share a color exactly when they do by the textbook method" (seed: u64) {
  var rng = random.new(seed)
  cells = random_grid(edit rng, 9)
  var coloring = Coloring(sparse(cells))
  while coloring.next_round() is not none {}

  expected = plain_colors(cells)
  for a in 0..expected.size {
    for b in 0..a {
      expect (coloring.color_of[a] == coloring.color_of[b]) == (expected[a] == expected[b])
    }
  }
}

// Fingerprints are saved. If this changes, stored files need theirs worked out again.
expect fingerprint(matrix_of("1 1 0 0; 0 1 1 0; 0 0 1 2; 0 0 0 0")) == 4866675126961237064

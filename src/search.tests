import random
import ./grids { Grid, matrix_of, ones_at, random_grid, rings, shuffled, sparse }

fn finds_shuffle(original: Matrix, seed: u64 = 1, spare_steps: Size = usual_spare_steps) -> Bool {
  var rng = random.new(seed)
  find_renumbering(original, shuffled(edit rng, original), spare_steps) is :found(_)
}

test "a renumbered copy is found" (seed: u64) {
  var rng = random.new(seed)
  expect finds_shuffle(sparse(random_grid(edit rng, 14)), seed)
}

test "a renumbered copy is found when every row looks alike" (seed: u64) {
  var rng = random.new(seed)
  expect finds_shuffle(rings(List.filled_by(8, _ => 2 + rng.below(6))), seed)
}

test "matrices full of ties need no wrong guess" {
  identity = ones_at(5_000, List.filled_by(5_000, i => (i, i)))
  full = ones_at(40, List.filled_by(1_600, i => (i / 40, i % 40)))
  for original in [identity, full, rings([5_000]), Matrix(900, 7, []), Matrix(0, 0, [])] {
    expect finds_shuffle(original, spare_steps: 0)
  }
}

// The 4 × 4 rook's graph and the Shrikhande graph look alike even after a guess.
fn torus(moves: [(Int, Int)], start: Int = 0) -> List<(Int, Int)> {
  List.filled_by(16, cell => cell).flat_map(cell => {
    moves.map(
      ((down, right)) => (start + cell, start + (cell / 4 + down) % 4 * 4 + (cell + right) % 4)
    )
  })
}

const rook: List<(Int, Int)> = [(0, 0), (0, 1), (0, 2), (0, 3), (1, 0), (2, 0), (3, 0)]
const shrikhande: List<(Int, Int)> = [(0, 0), (0, 1), (0, 3), (1, 0), (3, 0), (1, 1), (3, 3)]

test "a guess that only goes wrong later is taken back" {
  both = ones_at(32, torus(rook) + torus(shrikhande, 16))
  expect finds_shuffle(both, u64(each(0..10)))
}

test "matrices that only look alike have no renumbering" {
  expect find_renumbering(rings([6]), rings([3, 3])) is :none_found
  expect find_renumbering(ones_at(16, torus(rook)), ones_at(16, torus(shrikhande))) is :none_found
  expect find_renumbering(matrix_of("1 2"), matrix_of("1; 2")) is :none_found
}

test "a search that would take too long gives up" {
  many = List.filled(20, 3)
  expect find_renumbering(rings(many + [3, 3]), rings(many + [6]), 100_000) is :gave_up
}

fn orders(size: Int) -> List<List<Int>> {
  if size == 0 { return [[]] }
  orders(size - 1)
    .flat_map(order => List.filled_by(size, at => order[..at] + [size - 1] + order[at..]))
}

fn has_renumbering(a: Grid, b: Grid) -> Bool {
  orders(3).any(rows => orders(3).any(columns => b == rows.map(i => columns.map(j => a[i][j]))))
}

test "the search agrees with trying every renumbering" (seed: u64) {
  var rng = random.new(seed)
  var values = List.filled_by(9, _ => matrix.Value([0.0, 0.0, 1.0, 1.0, 2.0][rng.below(5)]))
  a: Grid = values.chunks(3).map(row => copy row)
  rng.shuffle(edit values)
  b: Grid = values.chunks(3).map(row => copy row)
  expect (find_renumbering(sparse(a), sparse(b)) is :found(_)) == has_renumbering(a, b)
}

import ./grids { rings }

fn operands_for(from: Matrix, to: Matrix) -> Operands { Operands { pair: ("a", "b"), from, to } }

test "a comparison says how its search ended" {
  many = List.filled(20, 3)
  expect operands_for(rings([6]), rings([6])).compare() is :found(_)
  expect operands_for(rings([6]), rings([3, 3])).compare() is :none_found
  expect operands_for(rings(many + [3, 3]), rings(many + [6])).compare(100_000) is :gave_up
}

// The check that decides whether two matrices are duplicates. The search only proposes.
import server/store
import ./matrix { Entry, Matrix }

// Row i of one matrix is row `rows[i]` of another, and likewise for columns. Only `verify` makes
// one, so a Renumbering has always been checked.
pub type Renumbering { pub readonly rows: List<u32>, pub readonly columns: List<u32> }
pub Renumbering is store.Row

// Each number below `size` appears exactly once.
pub spec fn is_one_to_one(numbers: [u32], size: Int) -> Bool {
  numbers.size == size
    and (every number in numbers { number < size })
    and numbers.all_distinct(number => number)
}

spec fn lands_on(entry: Entry, image: Entry, rows: [u32], columns: [u32]) -> Bool {
  rows.get(entry.row) == image.row
    and columns.get(entry.column) == image.column
    and entry.value == image.value
}

// What it means for `to` to be `from` with its rows and columns renumbered.
pub spec fn renumbers(from: Matrix, to: Matrix, rows: [u32], columns: [u32]) -> Bool {
  from.rows == to.rows
    and from.columns == to.columns
    and is_one_to_one(rows, from.rows)
    and is_one_to_one(columns, from.columns)
    and (every entry in from.entries {
      any image in to.entries { lands_on(entry, image, rows, columns) }
    })
    and (every image in to.entries {
      any entry in from.entries { lands_on(entry, image, rows, columns) }
    })
}

// Checks a proposed renumbering entry by entry.
pub fn verify(
  from: Matrix,
  to: Matrix,
  take rows: List<u32>,
  take columns: List<u32>,
) -> Renumbering? {
  claim (result is not none) == renumbers(from, to, old rows, old columns)
  claim if result is some(checked) { checked.rows == old rows and checked.columns == old columns }

  if from.rows != to.rows or from.columns != to.columns { return none }
  if not has_each_once(rows, from.rows) or not has_each_once(columns, from.columns) { return none }

  var moved = from.entries.map(entry => {
    Entry { row: rows[entry.row], column: columns[entry.column], value: entry.value }
  })

  moved.sort_by_int(entry => entry.position())
  prove if renumbers(from, to, rows, columns) { moved == to.entries } by {
    // Both lists ascend and have the same positions, so they agree place by place.
    matrix.neighbors_in_order_ascend(from.entries)
    matrix.neighbors_in_order_ascend(to.entries)
    prove moved.all_distinct(entry => entry.position())
    matrix.positions_line_up(moved, to.entries)
  }

  if moved == to.entries { Renumbering { rows, columns } } else { none }
}

fn has_each_once(numbers: [u32], size: Size) -> Bool {
  claim result == is_one_to_one(numbers, size)

  if numbers.size != size { return false }
  var is_used = List.filled(size, false)
  for number in numbers {
    if number >= size or is_used[number] { return false }
    is_used[number] = true
  }

  true
}

// Turns a renumbering's rows or columns around, so that they lead from the second matrix to the
// first.
pub fn inverse(numbers: [u32]) -> List<u32> {
  claim result.size == numbers.size
  claim if is_one_to_one(numbers, numbers.size) {
    every at, number in numbers { result[number] == at }
  }

  var origins = List.filled(numbers.size, u32(0))
  for at, number in numbers { origins[number] = u32(at) }
  origins
}

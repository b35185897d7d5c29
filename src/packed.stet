// How a renumbering's rows or columns are stored. A tiny file may declare millions of empty ones,
// and the search leaves nearly all of those where they are.
import server/store

pub type Packed = whole(List<u32>) | sparse(Sparse)

// Of `size` numbers, just those that aren't in their own places.
pub type Sparse { size: u32, moves: List<Move> }
  claim every move in @moves { move.from < @size }

pub Sparse is store.Row

data Move { from: u32, to: u32 }

// Chooses the smaller form.
pub fn pack(numbers: [u32]) -> Packed {
  claim result.unpack() == numbers

  var moves = List<Move>()
  for at, number in numbers {
    invariant every move in moves { move.from < at and numbers.get(move.from) == move.to }
    invariant every done in 0..at {
      numbers[done] == done or any move in moves { move.from == done }
    }

    if number != at { moves.push(Move { from: u32(at), to: number }) }
  }

  if 2 * moves.size >= numbers.size { return :whole(numbers) }
  :sparse(Sparse { size: u32(numbers.size), moves })
}

pub fn Packed.unpack(self) -> List<u32> {
  match self {
    :whole(numbers) => numbers
    :sparse(few) => few.spell_out()
  }
}

fn Sparse.spell_out(self) -> List<u32> {
  claim never panics
  claim result.size == @size
  claim every at, number in result {
    (any move in @moves { move.from == at and move.to == number })
      or (number == at and every move in @moves { move.from != at })
  }

  var numbers = List.filled_by(@size, at => u32(at))
  for move in @moves { numbers[move.from] = move.to }

  numbers
}

expect pack([1, 2, 0]) is :whole(_)
expect pack([0, 4, 2, 3, 1]) is :sparse(_)

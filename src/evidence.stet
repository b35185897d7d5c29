// Ties a renumbering to the two stored matrices that it was checked on. Only this module can make
// an Evidence, so `State.rules` can tell whose it is without checking millions of entries again.
import server/store
import ./matrix { Matrix }
import ./packed { Packed, pack }
import ./renumbering { Renumbering }
import ./search
import ./state { Pair, State }

// The renumbering leads from the pair's first matrix to its second.
pub type Evidence {
  pub readonly pair: Pair?,
  pub readonly rows: Packed,
  pub readonly columns: Packed,
}

pub Evidence is store.Row {
  version = 3

  fn upgrade(take old: EvidenceV2) -> Evidence {
    Evidence {
      pair: old.pair,
      rows: :whole(old.renumbering.rows),
      columns: :whole(old.renumbering.columns),
    }
  }
}

type EvidenceV2 { pair: Pair?, renumbering: Renumbering }

pub EvidenceV2 is store.Row {
  version = 2

  // The first version saved just the renumbering.
  fn upgrade(take old: Renumbering) -> EvidenceV2 { EvidenceV2 { pair: none, renumbering: old } }
}

// The matrices that are stored for a pair of files.
pub type Operands { pair: Pair, from: Matrix, to: Matrix }

// Returns none if either file has been deleted.
pub fn Operands.load(state: State, pair: Pair) -> Operands? {
  claim (result is not none)
    == (state.matrices.row(pair.0) is not none and state.matrices.row(pair.1) is not none)
  claim if result is some(loaded) {
    loaded.pair == pair
      and state.matrices.row(pair.0)?.matrix == loaded.from
      and state.matrices.row(pair.1)?.matrix == loaded.to
  }

  from = try state.matrices.get(pair.0)
  to = try state.matrices.get(pair.1)
  Operands { pair, from: from.matrix, to: to.matrix }
}

pub type Finding = found(Evidence) | none_found | gave_up

pub fn Operands.compare(self, spare_steps: Size = search.usual_spare_steps) -> Finding {
  claim if result is :found(Evidence { pair, rows, columns }) {
    pair == @pair and renumbering.renumbers(@from, @to, rows.unpack(), columns.unpack())
  }

  match search.find_renumbering(@from, @to, spare_steps) {
    :found(checked) =>
      :found(Evidence { pair: @pair, rows: pack(checked.rows), columns: pack(checked.columns) })
    :none_found => :none_found
    :gave_up => :gave_up
  }
}

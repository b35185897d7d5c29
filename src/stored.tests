// Rows for tests that build a State by hand. Each function takes cells such as "1 0; 0 2".
import server/attachments
import ./grids { file_text, matrix_of }
import ./parsed { Examined, examine }
import ./state { FileId, Pair, SavedSet, State, StoredFile, pair_of }
import ./evidence { Evidence, Operands }

pub fn examined(cells: Str) -> Examined {
  examine(file_text(matrix_of(cells))) catch _ { panic("a grid is a matrix") }
}

pub fn id_of(cells: Str) -> FileId { examined(cells).id }

pub fn stored_file(cells: Str) -> StoredFile {
  StoredFile {
    name: "a.mtx",
    uploaded_by: "ann",
    uploaded_at: Moment.epoch(),
    contents: attachments.fake_file(file_text(matrix_of(cells))),
    analysis: examined(cells).analysis,
  }
}

// Adds a file and its matrix.
pub fn add_file(edit state: State, cells: Str) {
  state.files.insert(id_of(cells), stored_file(cells))
  state.matrices.insert(id_of(cells), examined(cells).parsed)
}

pub fn pair_for(a: Str, b: Str) -> Pair { pair_of(id_of(a), id_of(b)) }

// Compares two stored files that are duplicates.
pub fn evidence_in(state: State, pair: Pair) -> Evidence {
  operands = Operands.load(state, pair) else panic("both are stored")
  :found(checked) = operands.compare() else panic("they're duplicates")
  checked
}

pub fn saved_set(ids: [FileId]) -> SavedSet {
  SavedSet { saved_by: "ann", saved_at: Moment.epoch(), files: ids, uncovered: [], request: "" }
}

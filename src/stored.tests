// Rows for tests that build a State by hand.
import server/attachments
import ./analysis
import ./grids { file_text, matrix_of }
import ./matrix_market { MatrixFile }
import ./state { StoredFile }

// A file that holds rows such as "1 0; 0 2".
pub fn stored_file(cells: Str) -> StoredFile {
  StoredFile {
    name: "a.mtx",
    uploaded_by: "ann",
    uploaded_at: Moment.epoch(),
    contents: attachments.fake_file(file_text(matrix_of(cells))),
    analysis: analysis.analyze(MatrixFile { field: :real, matrix: matrix_of(cells) }),
  }
}

// All that's worked out from a file when it arrives.
import ./matrix_market { Field, MatrixFile }
import ./structure { Structure }

pub data Analysis { field: Field, structure: Structure }

pub fn analyze(file: MatrixFile) -> Analysis {
  Analysis { field: file.field, structure: structure.describe(file.matrix) }
}

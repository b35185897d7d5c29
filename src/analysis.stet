// All that's worked out from a file when it arrives.
import ./coloring
import ./matrix_market { Field, MatrixFile }
import ./structure { Structure }

pub data Analysis { field: Field, structure: Structure, fingerprint: Text }

pub fn analyze(file: MatrixFile) -> Analysis {
  claim result.structure == structure.describe(file.matrix)

  Analysis {
    field: file.field,
    structure: structure.describe(file.matrix),
    fingerprint: coloring.fingerprint(file.matrix).hex(16),
  }
}

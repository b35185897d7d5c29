// Turns a file's bytes into all that's stored about it.
import codec
import sha256
import server/store
import ./analysis { Analysis, analyze }
import ./matrix { Matrix }
import ./matrix_market

// A matrix, and the id of the file that it was read from. Only `examine` can give one an id, so
// `State.rules` can tell whose matrix this is without reading the file.
pub type Parsed { pub readonly file_id: Text?, pub readonly matrix: Matrix }

pub Parsed is store.Row {
  version = 2

  // The first version saved just the matrix.
  fn upgrade(take old: Matrix) -> Parsed { Parsed { file_id: none, matrix: old } }
}

pub type Examined {
  pub readonly id: Text,
  pub readonly analysis: Analysis,
  pub readonly parsed: Parsed,
}
  claim @parsed.file_id == @id

pub fn id_of(bytes: [u8]) -> Text { codec.hex(sha256.sha256(bytes)) }

pub fn examine(bytes: [u8]) -> Examined {
  claim if succeeds { result.id == codec.hex(sha256.sha256(bytes)) }
  claim if succeeds {
    matrix_market.parse(bytes) returns file
      and result.parsed.matrix == file.matrix
      and result.analysis == analyze(file)
  }

  file = matrix_market.parse(bytes)
  id = id_of(bytes)
  Examined { id, analysis: analyze(file), parsed: Parsed { file_id: id, matrix: file.matrix } }
}

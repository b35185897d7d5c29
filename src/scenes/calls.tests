// The calls and the files that scenes on any subject use.
import codec
import sha256
import server/scenarios { Reply, TestClient, as_user, wait }
import ../grids { file_of, file_text, matrix_of }
import ../main { token_of }

// Two triangular matrices, each the other's transpose.
pub const lower = file_of("real general", "2 2 3;1 1 1;2 1 2;2 2 3")
pub const upper = file_of("real general", "2 2 3;1 1 1;1 2 2;2 2 3")

// Three orderings of one matrix.
pub const original = file_text(matrix_of("1 2 0; 0 0 3"))
pub const reordered = file_text(matrix_of("3 0 0; 0 1 2"))
pub const rows_swapped = file_text(matrix_of("0 0 3; 1 2 0"))

// The id that a file should get.
pub fn hash_of(text: Str) -> Text { codec.hex(sha256.sha256(text)) }

fn maintainer(name: Str) -> TestClient {
  as_user(name).with_header("authorization", "Bearer {token_of(name)}")
}

pub fn ann() -> TestClient { maintainer("ann") }
pub fn bo() -> TestClient { maintainer("bo") }

pub fn upload(text: Str, name: Str = "a.mtx", sender: TestClient = ann()) -> Reply {
  sender.post("/matrices?name={name}", text, :text)
}

// Uploads a file that has to be new, and returns its id.
pub fn add(text: Str, name: Str = "a.mtx") -> Text {
  added = upload(text, name)
  expect added.status() == 201
  added.text_at("id")
}

pub fn matches_of(id: Str) -> Reply { ann().get("/matrices/{id}/matches") }

pub fn expect_duplicates(a: Str, b: Str) {
  wait(1m)
  found = matches_of(a)
  expect found.int_at("duplicates.size") == 1 and found.text_at("duplicates.0.id") == b
}

pub fn error_of(reply: Reply) -> Text { "{reply.status()} {reply.text_at("error")}" }

// The field that a reply blames, which has to be a 400 with this code.
pub fn bad_field_in(reply: Reply, code: Str) -> Text {
  expect error_of(reply) == "400 {code}"
  reply.text_at("field")
}

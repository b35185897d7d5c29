// A small library, and the calls that request sets from it.
import server/scenarios { Reply }
import ../grids { file_of }
import ../main { with_server }
import ./calls { add, ann, hash_of, upper }

// Six small files, whose names and sizes the tests of sets spell out. E is a duplicate of C.
pub table Letter | text: Text {
  a              | file_of("real general", "2 2 2;1 1 1;2 2 2")
  b              | upper
  c              | file_of("real general", "2 2 4;1 1 2;1 2 1;2 1 1;2 2 3")
  d              | file_of("real general", "1 2 1;1 1 5")
  e              | file_of("real general", "2 2 4;1 1 3;1 2 1;2 1 1;2 2 2.0")
  f              | file_of("real general", "1 1 1;1 1 7")
}

pub fn Letter.id(self) -> Text { hash_of(@text) }

pub fn with_a_to_e(scene: fn()) {
  with_server(() => {
    for letter in Letter.all[..5] { _ = add(letter.text, letter.name.upper_ascii()) }
    scene()
  })
}

// A request with these members, in which each capital from A to F stands for that file's id.
pub fn request_for(members: Str, budget: Int) -> Text {
  var body = "\{{members}, \"budget_bytes\": {budget}}"
  for letter in Letter.all {
    body = body.replace(letter.name.upper_ascii(), "\"{letter.id()}\"")
  }

  body
}

pub fn select(members: Str, budget: Int) -> Reply {
  ann().post("/selections", request_for(members, budget))
}

pub fn save(name: Str, members: Str, budget: Int = 1000) -> Reply {
  ann().put("/sets/{name}", request_for(members, budget))
}

// A set's letters, its bytes and what it leaves uncovered.
pub fn summary(set: Reply) -> Text {
  letters = List.filled_by(set.int_at("files.size"), at => set.text_at("files.{at}.name"))
  "{letters.join("")} {set.int_at("total_bytes")} {set.json_at("uncovered")}"
}

pub const cholesky = `"require": ["symmetric"], "properties": ["wide", "diagonal"]`

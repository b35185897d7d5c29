// Sends the built server the largest matrix that it accepts, and a reordered copy in Fortran's
// spelling. It's killed while it compares them, and has to finish the job when it starts again,
// where the first is also uploaded again. Then it gets a file with too many entries, those with the
// most sums and the longest one, and two that take the longest search that it allows. Last, it
// saves the largest set, from a request that names as many ids as a full library has.
import exec
import json { Json }
import settings
import tasks
import web

const size = 2_000_000
const max_file_bytes = 64 << 20
const token = "a-token-that-is-only-for-tests"

data Stored is Json { id: Text }
data Structure { nonzeros: Int }
data Described is Json { structure: Structure, fingerprint: Text }
data Match { search: Text }
data Matches is Json { duplicates: List<Match>, possible_matches: List<Match> }
data Renumbering is Json { rows: List<Int>, columns: List<Int> }
data Selection is Json { total_bytes: Int, uncovered: List<Text> }
data SavedSet is Json { files: List<Stored>, request: json.RawJson }

fn start() -> exec.Child {
  program = settings.program("PROGRAM") else panic("PROGRAM isn't set")
  options = exec.Start {
    output: :pipe,
    error: :inherit,
    env: [exec.Variable { name: "MAINTAINER_TOKENS", value: "ann:{token}" }],
    overrides: exec.any_environment(),
  }

  :started(server) = exec.start(program, options) else panic("the server didn't start")
  if Exec.stream(server, :output)?.next() is none { panic("the server didn't start") }
  server
}

// The column of a row's only entry. Each stride that's coprime to `size` gives a permutation.
fn column_for(row: Int, stride: Int) -> Int { (row - 1) * stride % size + 1 }

fn permutation_file(stride: Int, value: Str) -> Text {
  var text = "%%MatrixMarket matrix coordinate complex general\n{size} {size} {size}\n"
  for row in 1..=size { text += "{row} {column_for(row, stride)} {value}\n" }
  text + "%".repeat(max_file_bytes - text.size)
}

fn upload(api: web.Client, text: Str) -> Text {
  request = web.Request { method: "POST", body: :bytes("text/plain", text), timeout: 2m }
  api.request("/matrices?name=large.mtx", request).parse_json<Stored>().id
}

// A symmetric file that lists half of the most entries allowed, and some more on the diagonal.
fn mirrored_file(on_diagonal: Int) -> Text {
  var text = "%%MatrixMarket matrix coordinate pattern symmetric\n"
  text += "{size} {size} {size / 2 + on_diagonal}\n"
  for at in 1..=size / 2 { text += "{size + 1 - at} {at}\n" }
  for at in 1..=on_diagonal { text += "{at} {at}\n" }
  text
}

fn check_limit_on_mirrored_entries(api: web.Client) {
  _ = upload(api, mirrored_file(0))
  request = web.Request {
    method: "POST",
    body: :bytes("text/plain", mirrored_file(1)),
    timeout: 2m,
  }

  if api.send("/matrices?name=over.mtx", request).status() != 413 {
    panic("a file with one entry too many wasn't refused")
  }
}

// A file that lists the first `positions` of the diagonal that many times, with this value.
fn repeating_file(positions: Int, times: Int, value: Str) -> Text {
  var lines = ""
  for at in 1..=positions { lines += "{at} {at} {value}\n" }
  "%%MatrixMarket matrix coordinate complex general\n{positions} {positions} {positions * times}\n"
    + lines.repeat(times)
}

fn describe(api: web.Client, text: Str) -> Described {
  id = upload(api, text)
  described = api.get_json<Described>("/matrices/{id}")
  _ = api.request("/matrices/{id}", web.Request { method: "DELETE" })
  described
}

fn check_sums(api: web.Client) {
  for times in [2, size] {
    positions = size / times
    added = describe(api, repeating_file(positions, times, "0.5 -3"))
    plain = describe(api, repeating_file(positions, 1, "{times / 2} {-3 * times}"))
    if added.structure.nonzeros != positions or added != plain {
      panic("a file should be described as its sums are")
    }
  }
}

fn matches_once_compared(api: web.Client, id: Str) -> Matches {
  pending = Matches { duplicates: [], possible_matches: [Match { search: "pending" }] }
  for _ in 0..1_200 {
    found = api.get_json<Matches>("/matrices/{id}/matches")
    if found != pending { return found }
    _ = tasks.sleep(250ms)
  }

  panic("the comparison didn't end")
}

// A block for each length, whose rows and columns form a ring.
fn rings_file(lengths: [Int]) -> Text {
  side = lengths.sum()
  var text = "%%MatrixMarket matrix coordinate pattern general\n{side} {side} {2 * side}\n"
  var first = 1
  for length in lengths {
    for at in 0..length {
      text += "{first + at} {first + at}\n{first + at} {first + (at + 1) % length}\n"
    }

    first += length
  }

  text
}

// These aren't duplicates, and the search uses up its steps on ways to match the small rings.
fn check_search_that_gives_up(api: web.Client) {
  many = List.filled(12, 3)
  _ = upload(api, rings_file(many + [4, 4] + many))
  id = upload(api, rings_file(many + [8] + many))
  if matches_once_compared(api, id)
      != Matches { duplicates: [], possible_matches: [Match { search: "gave_up" }] } {
    panic("a search that gave up should leave a possible match")
  }
}

fn saving(body: Str) -> web.Request {
  web.Request { method: "PUT", body: :bytes("application/json", body), max_body: max_file_bytes }
}

fn check_largest_set(api: web.Client) {
  ids = tasks.map_index(10_001, max_tasks: 8, at => {
    upload(api, "%%MatrixMarket matrix coordinate real general\n1 2 1\n1 1 {at + 1}\n")
  })

  asking = json.object().put("require", ["wide"]).put("budget_bytes", 1 << 40)
  if api.send("/sets/most", saving(asking.finish())).status() != 409 {
    panic("a set with one file too many wasn't refused")
  }

  excluded = List.filled_by(89_999, at => at.zero_pad(64)) + [ids[0]]
  body = json.object()
    .put("include", ids[1..])
    .put("exclude", excluded)
    .put("budget_bytes", 1 << 20)
    .put("require", ["wide"])
    .finish()
  saved = api.request("/sets/most", saving(body)).parse_json<SavedSet>()
  again = api.request("/sets/most", saving(saved.request.text())).parse_json<SavedSet>()
  if saved.files.map(file => file.id) != ids[1..] or again.files != saved.files {
    panic("the set should have just the included files")
  }

  if api.send("/matrices/{ids[10_000]}", web.Request { method: "DELETE" }).status() != 409 {
    panic("a saved set's file was deleted")
  }
}

fn main() {
  url = settings.url("URL") else panic("URL isn't set")
  var api = web.Client { site: web.site(url) }, server = start()
  api.auth = web.bearer_from_secret(copy token, url)
  identity = permutation_file(1, "-1.1 2.3")
  (first, second) = (upload(api, identity), upload(api, permutation_file(7_919, "-1.1D0 2.3+000")))

  _ = exec.stop(server, :kill, 0s)
  server = start()
  large_reply = web.Request { max_body: max_file_bytes }
  if api.request("/matrices/{first}/file", large_reply).text() != identity {
    panic("the file changed")
  }

  if api.request("/matrices/{upload(api, identity)}/file", large_reply).text() != identity {
    panic("the file changed when it was uploaded again")
  }

  if matches_once_compared(api, first)
      != Matches { duplicates: [Match { search: "verified" }], possible_matches: [] } {
    panic("the copy wasn't found to be a duplicate")
  }

  found =
    api.request("/matrices/{first}/renumberings/{second}", large_reply).parse_json<Renumbering>()
  if found.rows.sorted() != List.filled_by(size, at => at + 1) { panic("a row is lost") }
  if found.columns != found.rows.map(row => column_for(row, 7_919)) {
    panic("an entry is misplaced")
  }

  wanted = `{"properties": ["large", "tall"], "budget_bytes": 1000000000}`
  if api.post_json<Selection>("/selections", wanted)
      != Selection { total_bytes: max_file_bytes, uncovered: ["tall"] } {
    panic("the selection should have just one of the two files")
  }

  check_limit_on_mirrored_entries(api)
  check_sums(api)
  check_search_that_gives_up(api)
  check_largest_set(api)
  if exec.stop(server, :term, 30s) is not :exited(0) { panic("the server didn't stop cleanly") }
}

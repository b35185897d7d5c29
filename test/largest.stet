// Sends the built server the largest matrix that it accepts, and a reordered copy. It's killed
// while it compares them, and has to finish the job when it starts again.
import exec
import json { Json }
import settings
import tasks
import web

const size = 2_000_000
const max_file_bytes = 64 << 20
const token = "a-token-that-is-only-for-tests"

data Stored is Json { id: Text }
data Matches is Json { duplicates: List<Stored> }
data Renumbering is Json { rows: List<Int>, columns: List<Int> }
data Selection is Json { total_bytes: Int, uncovered: List<Text> }

fn start() -> exec.Child {
  program = settings.program("PROGRAM") else panic("PROGRAM isn't set")
  options = exec.Start {
    output: :pipe,
    error: :inherit,
    env: [exec.Variable { name: "MAINTAINER_TOKENS", value: "ann:{token}" }],
    overrides: exec.any_environment(),
  }

  :started(server) = exec.start(program, options) else panic("the server didn't start")
  if Exec.stream(server, :output)?.next() is none { panic("the server didn't start") }
  server
}

// The column of a row's only entry. Each stride that's coprime to `size` gives a permutation.
fn column_for(row: Int, stride: Int) -> Int { (row - 1) * stride % size + 1 }

fn permutation_file(stride: Int) -> Text {
  var text = "%%MatrixMarket matrix coordinate complex general\n{size} {size} {size}\n"
  for row in 1..=size { text += "{row} {column_for(row, stride)} -1.1 2.3\n" }
  text + "%".repeat(max_file_bytes - text.size)
}

fn upload(api: web.Client, text: Str) -> Text {
  request = web.Request { method: "POST", body: :bytes("text/plain", text), timeout: 2m }
  api.request("/matrices?name=large.mtx", request).parse_json<Stored>().id
}

// A symmetric file that lists half of the most entries allowed, and some more on the diagonal.
fn mirrored_file(on_diagonal: Int) -> Text {
  var text = "%%MatrixMarket matrix coordinate pattern symmetric\n"
  text += "{size} {size} {size / 2 + on_diagonal}\n"
  for at in 1..=size / 2 { text += "{size + 1 - at} {at}\n" }
  for at in 1..=on_diagonal { text += "{at} {at}\n" }
  text
}

fn check_limit_on_mirrored_entries(api: web.Client) {
  _ = upload(api, mirrored_file(0))
  request = web.Request {
    method: "POST",
    body: :bytes("text/plain", mirrored_file(1)),
    timeout: 2m,
  }

  if api.send("/matrices?name=over.mtx", request).status() != 413 {
    panic("a file with one entry too many wasn't refused")
  }
}

fn wait_for_duplicate(api: web.Client, id: Str) {
  for _ in 0..1_200 {
    if not api.get_json<Matches>("/matrices/{id}/matches").duplicates.is_empty() { return }
    _ = tasks.sleep(250ms)
  }

  panic("the copy wasn't found to be a duplicate")
}

fn main() {
  url = settings.url("URL") else panic("URL isn't set")
  var api = web.Client { site: web.site(url) }, server = start()
  api.auth = web.bearer_from_secret(copy token, url)
  identity = permutation_file(1)
  (first, second) = (upload(api, identity), upload(api, permutation_file(7_919)))

  _ = exec.stop(server, :kill, 0s)
  server = start()
  large_reply = web.Request { max_body: max_file_bytes }
  if api.request("/matrices/{first}/file", large_reply).text() != identity {
    panic("the file changed")
  }

  wait_for_duplicate(api, first)
  found =
    api.request("/matrices/{first}/renumberings/{second}", large_reply).parse_json<Renumbering>()
  if found.rows.sorted() != List.filled_by(size, at => at + 1) { panic("a row is lost") }
  if found.columns != found.rows.map(row => column_for(row, 7_919)) {
    panic("an entry is misplaced")
  }

  wanted = `{"properties": ["large", "tall"], "budget_bytes": 1000000000}`
  if api.post_json<Selection>("/selections", wanted)
      != Selection { total_bytes: max_file_bytes, uncovered: ["tall"] } {
    panic("the selection should have just one of the two files")
  }

  check_limit_on_mirrored_entries(api)
  if exec.stop(server, :term, 30s) is not :exited(0) { panic("the server didn't stop cleanly") }
}

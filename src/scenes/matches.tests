// Finding duplicates, and keeping and discarding their renumberings.
import json { Json }
import random
import tasks
import server/saved_state
import server/saved_state_disk
import server/scenarios { kill, start, wait }
import server/store
import ../grids { file_of, file_text, matrix_of, rings, shuffled }
import ../main { with_bad_reads, with_server }
import ../matrix { Entry, Matrix }
import ../renumbering
import ../state { database, store_options }
import ./calls {
  add, ann, hash_of, lower, matches_of, original, reordered, rows_swapped, upload, upper,
}
import ./disk { bytes_on_disk }

with scenarios

test "files that only share a fingerprint remain possible matches" {
  with_server(() => {
    (a, b) = (add(file_text(rings([6]))), add(file_text(rings([3, 3]))))
    unrelated = add(file_text(matrix_of("1 2")))
    wait(1m)
    for (id, other) in [(a, b), (b, a)] {
      found = matches_of(id)
      expect found.int_at("possible_matches.size") == 1
      expect found.text_at("possible_matches.0.id") == other
      expect found.text_at("possible_matches.0.search") == "none_found"
      expect found.int_at("duplicates.size") == 0
      expect ann().get("/matrices/{id}/renumberings/{other}").status() == 404
    }

    expect matches_of(unrelated).int_at("possible_matches.size") == 0
    expect matches_of("unknown").status() == 404
  })
}

test "a reordered copy is a duplicate, with its renumbering in each direction" {
  with_server(() => {
    (a, b) = (add(original), add(reordered))
    wait(1m)
    kill()
    start([])
    expect matches_of(a).text_at("duplicates.0.id") == b
    expect matches_of(b).text_at("duplicates.0.id") == a
    expect matches_of(a).int_at("possible_matches.size") == 0
    expect ann().get("/matrices/{a}/renumberings/{b}").body == `{"rows":[2,1],"columns":[2,3,1]}`
    expect ann().get("/matrices/{b}/renumberings/{a}").body == `{"rows":[2,1],"columns":[3,1,2]}`
  })
}

test "a matrix isn't a duplicate of its transpose, or of itself" {
  with_server(() => {
    (id, transposed) = (add(upper), add(lower))
    wait(1m)
    for other in [id, transposed] {
      expect matches_of(other).body == `{"duplicates":[],"possible_matches":[]}`
      expect ann().get("/matrices/{id}/renumberings/{other}").status() == 404
    }
  })
}

test "a copy is only a possible match until its comparison has been saved" {
  with_server(() => {
    a = add(original)
    (_, found) = simulate(only: [], () => (add(reordered), matches_of(a)))
    if found.contains("pending") {
      expect found.json_at("duplicates") == "[]" and found.int_at("possible_matches.size") == 1
    } else {
      expect found.text_at("duplicates.0.search") == "verified"
    }
  })
}

test "copies that arrive at the same time all find each other" {
  with_server(() => {
    copies = [original, reordered, rows_swapped]
    ids = simulate(only: [], () => tasks.map_index(3, at => add(copies[at])))
    wait(1m)
    for id in ids { expect matches_of(id).int_at("duplicates.size") == 2 }
  })
}

test "whatever fails, a stored copy ends up as a duplicate" {
  set_time_limit(120s)
  with_server(() => {
    a = add(original)
    simulate(() => {
      _ = upload(reordered)
      wait(1s)
    })

    b = upload(reordered).text_at("id")
    wait(15m)
    expect matches_of(a).text_at("duplicates.0.id") == b
  })
}

test "a comparison that fails for days is finished once it can be" {
  with_bad_reads(() => {
    a = add(original)
    start(["UNREADABLE={a}"])
    b = add(reordered)
    wait(100h)
    expect matches_of(a).text_at("possible_matches.0.search") == "pending"
    start(["UNREADABLE="])
    wait(1h)
    expect matches_of(a).text_at("duplicates.0.id") == b
  })
}

test "a file that's deleted during a comparison leaves nothing behind, and can come back" {
  with_server(() => {
    a = add(original)
    b = simulate(only: [], () => {
      added = add(reordered)
      expect ann().delete("/matrices/{a}").status() == 204
      added
    })

    wait(1m)
    expect matches_of(b).body == `{"duplicates":[],"possible_matches":[]}`
    expect ann().get("/matrices/{b}/renumberings/{a}").status() == 404

    _ = add(original)
    wait(1m)
    expect matches_of(b).text_at("duplicates.0.id") == a
  })
}

fn stop_and_count_renumberings() -> Int {
  scenarios.send_sigterm()
  with saved_state.Store = saved_state_disk.open_in(database, "data", store_options) {
    store.read_state(database.state(), state => state.renumberings.size())
  }
}

// A file may have 199 of them, of 16 MB each, and that's more than one change has time to read.
test "a deletion doesn't wait to read the file's renumberings" {
  with_bad_reads(() => {
    (a, b) = (add(original), add(reordered))
    wait(1s)
    start(["UNREADABLE={b}"])
    expect ann().get("/matrices/{a}/renumberings/{b}").status() == 503
    expect ann().delete("/matrices/{a}").status() == 204
    expect matches_of(b).body == `{"duplicates":[],"possible_matches":[]}`
    expect ann().get("/matrices/{a}/renumberings/{b}").status() == 404

    expect stop_and_count_renumberings() == 1
    start(["UNREADABLE="])
    wait(1m)
    expect stop_and_count_renumberings() == 0
  })
}

test "a file's renumberings are all removed soon after it, and it can come back meanwhile" {
  set_time_limit(120s)
  with_server(() => {
    ids = [original, reordered, rows_swapped].map(text => add(text))
    wait(1s)
    simulate(only: [], () => {
      expect ann().delete("/matrices/{ids[0]}").status() == 204
      _ = add(original)
      wait(1s)
    })

    for other in ids[1..] {
      expect ann().get("/matrices/{ids[0]}/renumberings/{other}").status() == 200
    }

    expect ann().delete("/matrices/{ids[0]}").status() == 204
    wait(1s)
    expect stop_and_count_renumberings() == 1
  })
}

test "tiny files with many empty rows take little disk to compare" {
  with_server(() => {
    a = add(file_of("real general", "50000 50000 1;1 1 1"))
    before = bytes_on_disk()
    _ = add(file_of("real general", "50000 50000 1;2 3 1"))
    wait(1s)
    expect matches_of(a).int_at("duplicates.size") == 1
    expect bytes_on_disk() - before < 10_000
  })
}

// Up to 20 entries, among the first few rows and columns of up to 20,000.
fn mostly_empty(edit rng: random.Rng) -> Matrix {
  (rows, columns) = (1 + rng.below(20_000), 1 + rng.below(20_000))
  positions = Set.of(
    List.filled_by(1 + rng.below(20), _ => (rng.below(min(rows, 12)), rng.below(min(columns, 12))))
  )

  entries =
    positions.map(((i, j)) => Entry { row: u32(i), column: u32(j), value: matrix.Value(1.0) })
  Matrix(rows, columns, entries) catch _ { panic("a set repeats nothing") }
}

data Numbering is Json { rows: List<u32>, columns: List<u32> }

fn expect_renumbering(from: Matrix, to: Matrix) {
  reply = ann().get("/matrices/{hash_of(file_text(from))}/renumberings/{hash_of(file_text(to))}")
  shown = json.decode<Numbering>(reply.body)
  expect renumbering.verify(from, to, shown.rows.map(n => n - 1), shown.columns.map(n => n - 1))
    is not none
}

test "the disk that a duplicate takes depends on its entries, and not on its shape" (seed: u64) {
  set_time_limit(120s)
  var rng = random.new(seed)
  first = mostly_empty(edit rng)
  second = shuffled(edit rng, first)
  if second == first { return }

  with_server(() => {
    _ = add(file_text(first))
    before = bytes_on_disk()
    _ = add(file_text(second))
    wait(1s)
    expect bytes_on_disk() - before < 10_000
    expect_renumbering(first, second)
    expect_renumbering(second, first)
  })
}

// Listing and deleting files, and the whole library against a plain list of them.
import json { Json }
import tasks
import server/scenarios { Reply, power_loss, start, wait }
import ../grids { file_of, file_text, matrix_of }
import ../main { with_server }
import ./calls { add, ann, bad_field_in, hash_of, lower, matches_of, upload, upper }
import ./disk { Damage, copies_of }

with scenarios

test "files are listed in pages, and a deleted one is gone" {
  with_server(() => {
    ids = [1, 2, 3].map(value => add(file_of("real general", "1 1 1;1 1 {value}"))).sorted()
    first = ann().get("/matrices?limit=2")
    second = ann().get("/matrices?limit=2&from={first.text_at("next")}")
    expect first.int_at("matrices.size") == 2 and second.text_at("matrices.0.id") == ids[2]
    expect second.json_at("next") == "null"

    path = "/matrices/{ids[0]}"
    expect ann().get(path).body == first.json_at("matrices.0")
    expect ann().delete(path).status() == 204
    expect ann().get(path).status() == 404 and ann().get("{path}/file").status() == 404
    expect ann().delete(path).status() == 404
  })
}

fn ids_in(page: Reply) -> List<Text> {
  List.filled_by(page.int_at("matrices.size"), at => page.text_at("matrices.{at}.id"))
}

test "a page has 50 files in order of id, unless the caller asks for 1 to 200" {
  with_server(() => {
    for text in [upper, lower] { _ = add(text) }
    tall = List.filled_by(51, at => add(file_of("real general", "2 1 1;1 1 {at + 1}"))).sorted()
    first = ann().get("/matrices?property=tall")
    second = ann().get("/matrices?property=tall&from={first.text_at("next")}")
    expect ids_in(first) == tall[..50] and ids_in(second) == tall[50..]
    expect second.json_at("next") == "null"

    expect ann().get("/matrices?limit=200").int_at("matrices.size") == 53
    for limit in [0, 201] {
      expect bad_field_in(ann().get("/matrices?limit={limit}"), "bad_request") == "limit"
    }
  })
}

test "a list can be narrowed to the files that have some properties" {
  with_server(() => {
    ids = ["1 0; 0 2", "1 2; 2 1", "1 2"].map(cells => add(file_text(matrix_of(cells))))
    expect ann().get("/matrices?property=symmetric").int_at("matrices.size") == 2
    both = ann().get("/matrices?property=symmetric&property=single_block")
    expect both.int_at("matrices.size") == 1 and both.text_at("matrices.0.id") == ids[1]
    expect ann().get("/matrices?property=pretty").status() == 400
  })
}

// Samples in one `family` share a fingerprint, and those of one `kind` are duplicates.
table Sample  | family: Int | kind: Int | text: Text {
  spelled_out | 1           | 1         | file_of("real general", "2 2 3;1 1 1;1 2 1;2 1 1")
  half_given  | 1           | 1         | file_of("integer symmetric", "2 2 2;2 1 1;2 2 1")
  pattern     | 1           | 1         | file_of("pattern general", "2 2 3;2 2;1 1;1 2")
  one_ring    | 2           | 2         | file_of("pattern general", "4 4 8;1 1;1 2;2 2;2 3;3 3;3 4;4 4;4 1")
  two_rings   | 2           | 3         | file_of("pattern general", "4 4 8;1 1;1 2;2 1;2 2;3 3;3 4;4 3;4 4")
}

data Listed { id: Text }
data MatchLists is Json { duplicates: List<Listed>, possible_matches: List<Listed> }

fn expect_library(stored: [Sample], damaged: [Sample] = []) {
  for sample in Sample.all {
    download = ann().get("/matrices/{hash_of(sample.text)}/file")
    if not stored.has(sample) {
      expect download.status() == 404
      continue
    }

    if damaged.has(sample) {
      expect download.status() == 503
    } else {
      expect download.body == sample.text and copies_of(sample.text).size == 1
    }

    found = json.decode<MatchLists>(matches_of(hash_of(sample.text)).body)
    alike = stored.filter(other => other != sample and other.family == sample.family)
    expect found.duplicates.map(listed => listed.id).sorted()
      == alike.filter(other => other.kind == sample.kind).map(other => hash_of(other.text)).sorted()
    expect found.possible_matches.map(listed => listed.id).sorted()
      == alike.filter(other => other.kind != sample.kind).map(other => hash_of(other.text)).sorted()
  }
}

type Action = add(Sample) | delete(Sample) | damage_latest(Damage) | cut_power | let_days_pass
type Actions = List<Action> where it.size <= 10

test "the server agrees with a plain list of files" (actions: Actions) {
  set_time_limit(120s)
  with_server(() => {
    var stored = List<Sample>(), damaged = List<Sample>()
    for action in actions {
      match action {
        :add(sample) => {
          expect upload(sample.text).status() == if stored.has(sample) { 200 } else { 201 }
          stored.push_unique(sample)
          damaged.retain(other => other != sample)
        }
        :delete(sample) => {
          status = ann().delete("/matrices/{hash_of(sample.text)}").status()
          expect status == if stored.has(sample) { 204 } else { 404 }
          stored.retain(other => other != sample)
        }
        :damage_latest(damage) => {
          sample = stored.last() else continue
          damage.strike(sample.text)
          damaged.push(sample)
        }
        :cut_power => {
          power_loss()
          start([])
        }
        :let_days_pass => wait(48h)
      }

      wait(1s)
      expect_library(stored, damaged)
    }

    for sample in stored { expect upload(sample.text).status() == 200 }
    wait(1s)
    expect_library(stored)
  })
}

test "whatever fails, a deletion happens wholly or not at all, and spares the other files" {
  set_time_limit(120s)
  with_server(() => {
    for sample in [Sample.spelled_out, :half_given] { _ = add(sample.text) }
    wait(1s)
    path = "/matrices/{hash_of(Sample.half_given.text)}"
    deletion = simulate(() => ann().delete(path))
    is_kept = ann().get(path).status() == 200
    if deletion.end is :status(204) { expect not is_kept }
    expect_library(if is_kept { [:spelled_out, :half_given] } else { [:spelled_out] })
  })
}

test "a file that's deleted and uploaded at the same time is whole if it's there" {
  with_server(() => {
    for sample in [Sample.spelled_out, :half_given] { _ = add(sample.text) }
    statuses = simulate(only: [], () => tasks.map_index(2, caller => {
      if caller == 0 {
        return ann().delete("/matrices/{hash_of(Sample.half_given.text)}").status()
      }

      upload(Sample.half_given.text).status()
    }))

    wait(48h)
    expect statuses == [204, 200] or statuses == [204, 201]
    expect_library(if statuses[1] == 201 { [:spelled_out, :half_given] } else { [:spelled_out] })
  })
}

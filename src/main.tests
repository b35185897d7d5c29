// These tests run the real server on a simulated network, disk and clock.
import json { Json }
import tasks
import server/access_test { Customer }
import server/request_search
import server/scenarios { Reply, power_loss, start, wait }
import ./grids { file_of, file_text, matrix_of }
import ./scenes/calls {
  add, ann, expect_duplicates, hash_of, lower, matches_of, original, reordered, upload,
}
import ./scenes/disk { Damage, copies_of }

with scenarios

pub const token = "a-token-that-is-only-for-tests"

pub fn with_server(scene: fn()) {
  scenarios.run(main, settings: ["MAINTAINER_TOKENS=ann:{token}"], scene)
}

test "files are listed in pages, and a deleted one is gone" {
  with_server(() => {
    ids = [1, 2, 3].map(value => add(file_of("real general", "1 1 1;1 1 {value}"))).sorted()
    first = ann().get("/matrices?limit=2")
    second = ann().get("/matrices?limit=2&from={first.text_at("next")}")
    expect first.int_at("matrices.size") == 2 and second.text_at("matrices.0.id") == ids[2]
    expect second.json_at("next") == "null"

    path = "/matrices/{ids[0]}"
    expect ann().get(path).body == first.json_at("matrices.0")
    expect ann().delete(path).status() == 204
    expect ann().get(path).status() == 404 and ann().get("{path}/file").status() == 404
    expect ann().delete(path).status() == 404
  })
}

test "a file that isn't a matrix is refused with the reason, and isn't stored" {
  with_server(() => {
    refused = upload(file_of("real general", "2 2 1;3 1 1"))
    expect refused.status() == 400 and refused.text_at("error") == "invalid_matrix"
    expect refused.text_at("message") == "line 3: the row or column isn't in the matrix"
    expect upload(file_of("real general", "2000001 1 0")).status() == 413
    expect ann().get("/matrices").int_at("matrices.size") == 0
  })
}

test "a stored file's structure is described" {
  with_server(() => {
    shown = ann().get("/matrices/{add(lower)}")
    expect shown.text_at("field") == "real" and shown.int_at("structure.nonzeros") == 3
    expect shown.json_at("structure.symmetry.structural") == "false"
    expect shown.json_at("structure.bandwidth") == `{"lower":1,"upper":0}`
    expect shown.json_at("structure.blocks.largest") == `{"rows":2,"columns":2,"nonzeros":3}`
  })
}

fn has_properties(file: Reply, names: [Str]) -> Bool {
  names.all(name => file.json_at("properties").contains("\"{name}\""))
}

test "a file that's written element by element is kept as it is, and described by its sums" {
  with_server(() => {
    text = file_of("real general", "3 3 8;1 1 1;1 2 -1;2 1 -1;2 2 1;2 2 1;2 3 -1;3 2 -1;3 3 1")
    elements = upload(text)
    expect elements.status() == 201 and elements.int_at("structure.nonzeros") == 7
    expect elements.int_at("structure.diagonal_nonzeros") == 3
    expect has_properties(elements, ["symmetric", "tridiagonal", "single_block"])
    expect ann().get("/matrices/{elements.text_at("id")}/file").body == text
    summed = add(file_of("real symmetric", "3 3 5;1 1 1;2 1 -1;2 2 2;3 2 -1;3 3 1"))
    expect_duplicates(elements.text_at("id"), summed)

    canceled = upload(file_of("real general", "2 2 4;1 2 0.5;1 1 3;2 2 4;1 2 -0.5"))
    expect canceled.status() == 201 and canceled.int_at("structure.nonzeros") == 2
    expect canceled.int_at("structure.blocks.count") == 2
    expect has_properties(canceled, ["diagonal", "symmetric"])
  })
}

test "files of every kind are compared by their sums" {
  with_server(() => {
    complex = add(file_of("complex general", "1 2 3;1 1 1 2;1 2 5 0;1 1 3 -2"))
    integer = add(file_of("integer general", "1 2 3;1 2 7;1 1 5;1 2 -3"))
    expect_duplicates(complex, integer)
    expect ann().get("/matrices/{complex}/renumberings/{integer}").body
      == `{"rows":[1],"columns":[2,1]}`

    pattern = upload(file_of("pattern general", "2 2 3;1 1;2 2;1 1"))
    expect pattern.status() == 201 and pattern.int_at("structure.nonzeros") == 2
    expect_duplicates(pattern.text_at("id"), add(file_of("real general", "2 2 2;1 1 1;2 2 1")))

    skew = upload(file_of("real skew-symmetric", "2 2 2;2 1 1;2 1 2"))
    expect skew.status() == 201 and skew.int_at("structure.nonzeros") == 2
    expect has_properties(skew, ["skew_symmetric"])
    expect_duplicates(skew.text_at("id"), add(file_of("real general", "2 2 2;1 2 -3;2 1 3")))

    infinities = upload(file_of("real general", "1 1 2;1 1 inf;1 1 -inf"))
    expect infinities.status() == 201 and infinities.int_at("structure.nonzeros") == 1
    expect_duplicates(infinities.text_at("id"), add(file_of("real general", "1 1 1;1 1 nan")))
  })
}

fn reason_for_refusing(kind: Str, lines: Str) -> Text {
  refused = upload(file_of(kind, lines))
  expect refused.status() == 400 and refused.text_at("error") == "invalid_matrix"
  expect ann().get("/matrices").int_at("matrices.size") == 0
  refused.text_at("message")
}

test "a file whose lines can't be added up is refused, and isn't stored" {
  with_server(() => {
    expect reason_for_refusing("real symmetric", "2 2 2;2 1 1;1 2 1")
      == "row 1, column 2 and its mirror image are both given, so line 1 must say general"
    expect reason_for_refusing("real skew-symmetric", "1 1 2;1 1 1;1 1 -1")
      == "line 3: line 1's symmetry rules out this value on the diagonal"
    expect reason_for_refusing("real general", "1 1 1;1 1 1;1 1 2")
      == "the file doesn't list exactly the 1 entries that it declares"
    expect reason_for_refusing("real general", "1 1 2;1 1 1e308;1 1 1e308")
      == "row 1, column 1: the sum of its values is too large"
  })
}

const bad_value = "line 3: expected a row, a column and a value that fits line 1's kind"

test "a number that would be rounded to zero is refused, and the smallest that isn't is kept" {
  with_server(() => {
    for lines in ["1 1 1;1 1 1e-999", "1 1 1;1 1 -2.4e-324", "1 1 2;1 1 1.0D-400;1 1 1"] {
      expect reason_for_refusing("real general", lines) == bad_value
    }

    expect reason_for_refusing("complex general", "1 1 1;1 1 1 1e-400") == bad_value

    smallest = upload(file_of("real general", "1 3 3;1 1 2.5e-324;1 2 0e-999;1 3 -0.000"))
    expect smallest.status() == 201 and smallest.int_at("structure.nonzeros") == 1
    canceled = upload(file_of("real general", "1 1 2;1 1 5e-324;1 1 -5e-324"))
    expect canceled.status() == 201 and canceled.int_at("structure.nonzeros") == 0
  })
}

test "a NaN isn't a zero on the diagonal, but otherwise equals a NaN" {
  with_server(() => {
    bad_diagonal = "line 3: line 1's symmetry rules out this value on the diagonal"
    expect reason_for_refusing("real skew-symmetric", "2 2 2;1 1 nan;2 1 1") == bad_diagonal
    expect reason_for_refusing("complex hermitian", "1 1 1;1 1 1 nan") == bad_diagonal

    for (kind, lines, has, lacks) in [
      (
        "real general",
        "2 2 4;1 1 nan;2 2 nan;1 2 1;2 1 -1",
        "structurally_symmetric",
        "skew_symmetric",
      ),
      ("complex general", "1 1 1;1 1 1 nan", "symmetric", "hermitian"),
      ("real general", "1 1 1;1 1 nan", "symmetric hermitian", "skew_symmetric"),
      ("real skew-symmetric", "2 2 1;2 1 nan", "skew_symmetric", "unsymmetric"),
    ] {
      added = upload(file_of(kind, lines))
      expect added.status() == 201
      expect has_properties(added, has.words().list()) and not has_properties(added, [lacks])
    }
  })
}

test "Fortran's exponents are read, and the file is kept as it was sent" {
  with_server(() => {
    text = file_of("real general", "1 4 4;1 1 1.0D+00;1 2 -2.5d-1;1 3 1.5-100;1 4 0.3+101")
    fortran = add(text)
    plain = add(file_of("real general", "1 4 4;1 1 3e100;1 2 1.5e-100;1 3 -0.25;1 4 1"))
    expect ann().get("/matrices/{fortran}/file").body == text
    expect_duplicates(fortran, plain)
    expect ann().get("/matrices/{fortran}/renumberings/{plain}").body
      == `{"rows":[1],"columns":[4,3,2,1]}`
  })
}

test "Windows' infinities and NaNs are read" {
  with_server(() => {
    windows = "4 1 4;1 1 -nan(ind);2 1 1.#INF;3 1 -1.#INF00e+000;4 1 1.#QNAN0"
    plain = "4 1 4;1 1 nan;2 1 inf;3 1 -inf;4 1 nan"
    expect_duplicates(add(file_of("real general", windows)), add(file_of("real general", plain)))
  })
}

test "a number that only looks like a solver's is refused" {
  with_server(() => {
    for value in ["1.5-10", "15-100", "1.0D", "1.0+400", "nan(ind", "2.#INF"] {
      expect reason_for_refusing("real general", "1 1 1;1 1 {value}") == bad_value
    }

    expect reason_for_refusing("integer general", "1 1 1;1 1 1D2") == bad_value
  })
}

test "a list can be narrowed to the files that have some properties" {
  with_server(() => {
    ids = ["1 0; 0 2", "1 2; 2 1", "1 2"].map(cells => add(file_text(matrix_of(cells))))
    expect ann().get("/matrices?property=symmetric").int_at("matrices.size") == 2
    both = ann().get("/matrices?property=symmetric&property=single_block")
    expect both.int_at("matrices.size") == 1 and both.text_at("matrices.0.id") == ids[1]
    expect ann().get("/matrices?property=pretty").status() == 400
  })
}

// Samples in one `family` share a fingerprint, and those of one `kind` are duplicates.
table Sample  | family: Int | kind: Int | text: Text {
  spelled_out | 1           | 1         | file_of("real general", "2 2 3;1 1 1;1 2 1;2 1 1")
  half_given  | 1           | 1         | file_of("integer symmetric", "2 2 2;2 1 1;2 2 1")
  pattern     | 1           | 1         | file_of("pattern general", "2 2 3;2 2;1 1;1 2")
  one_ring    | 2           | 2         | file_of("pattern general", "4 4 8;1 1;1 2;2 2;2 3;3 3;3 4;4 4;4 1")
  two_rings   | 2           | 3         | file_of("pattern general", "4 4 8;1 1;1 2;2 1;2 2;3 3;3 4;4 3;4 4")
}

type Action = add(Sample) | delete(Sample) | damage_latest(Damage) | cut_power | let_days_pass
type Actions = List<Action> where it.size <= 10

data Listed { id: Text }
data MatchLists is Json { duplicates: List<Listed>, possible_matches: List<Listed> }

fn expect_library(stored: [Sample], damaged: [Sample] = []) {
  for sample in Sample.all {
    download = ann().get("/matrices/{hash_of(sample.text)}/file")
    if not stored.has(sample) {
      expect download.status() == 404
      continue
    }

    if damaged.has(sample) {
      expect download.status() == 503
    } else {
      expect download.body == sample.text and copies_of(sample.text).size == 1
    }

    found = json.decode<MatchLists>(matches_of(hash_of(sample.text)).body)
    alike = stored.filter(other => other != sample and other.family == sample.family)
    expect found.duplicates.map(listed => listed.id).sorted()
      == alike.filter(other => other.kind == sample.kind).map(other => hash_of(other.text)).sorted()
    expect found.possible_matches.map(listed => listed.id).sorted()
      == alike.filter(other => other.kind != sample.kind).map(other => hash_of(other.text)).sorted()
  }
}

test "the server agrees with a plain list of files" (actions: Actions) {
  set_time_limit(120s)
  with_server(() => {
    var stored = List<Sample>(), damaged = List<Sample>()
    for action in actions {
      match action {
        :add(sample) => {
          expect upload(sample.text).status() == if stored.has(sample) { 200 } else { 201 }
          stored.push_unique(sample)
          damaged.retain(other => other != sample)
        }
        :delete(sample) => {
          status = ann().delete("/matrices/{hash_of(sample.text)}").status()
          expect status == if stored.has(sample) { 204 } else { 404 }
          stored.retain(other => other != sample)
        }
        :damage_latest(damage) => {
          sample = stored.last() else continue
          damage.strike(sample.text)
          damaged.push(sample)
        }
        :cut_power => {
          power_loss()
          start([])
        }
        :let_days_pass => wait(48h)
      }

      wait(1s)
      expect_library(stored, damaged)
    }

    for sample in stored { expect upload(sample.text).status() == 200 }
    wait(1s)
    expect_library(stored)
  })
}

test "whatever fails, a deletion happens wholly or not at all, and spares the other files" {
  set_time_limit(120s)
  with_server(() => {
    for sample in [Sample.spelled_out, :half_given] { _ = add(sample.text) }
    wait(1s)
    path = "/matrices/{hash_of(Sample.half_given.text)}"
    deletion = simulate(() => ann().delete(path))
    is_kept = ann().get(path).status() == 200
    if deletion.end is :status(204) { expect not is_kept }
    expect_library(if is_kept { [:spelled_out, :half_given] } else { [:spelled_out] })
  })
}

test "a file that's deleted and uploaded at the same time is whole if it's there" {
  with_server(() => {
    for sample in [Sample.spelled_out, :half_given] { _ = add(sample.text) }
    statuses = simulate(only: [], () => tasks.map_index(2, caller => {
      if caller == 0 {
        return ann().delete("/matrices/{hash_of(Sample.half_given.text)}").status()
      }

      upload(Sample.half_given.text).status()
    }))

    wait(48h)
    expect statuses == [204, 200] or statuses == [204, 201]
    expect_library(if statuses[1] == 201 { [:spelled_out, :half_given] } else { [:spelled_out] })
  })
}

// The server as it ships, unless UNREADABLE has some text. Then the disk tables can't be read at
// any key that contains it.
fn main_with_bad_reads() -> u8 {
  {
    unreadable = Env.get("UNREADABLE") else ""
    if unreadable.is_empty() { return main() }
    maintainers = config.tokens_from_env("MAINTAINER_TOKENS")
    var opened = saved_state_disk.open(database, store_options)
    opened.fail_reads(unreadable)
    with saved_state.Store = edit opened {
      http.serve(
        "127.0.0.1",
        scenarios.port,
        http.Config {},
        request => auth.by_token(request.bearer(), maintainers),
        http.coded_errors,
        add_routes,
        store: database.upkeep(),
      )
    }
  } catch _ {
    return 1
  }

  0
}

pub fn with_bad_reads(scene: fn()) {
  scenarios.run(main_with_bad_reads, settings: ["MAINTAINER_TOKENS=ann:{token}"], scene)
}

// The search calls this for several customers, who share the library and so the two files.
fn set_up_library(name: Str) -> Customer {
  (a, b) = (upload(original).text_at("id"), upload(reordered).text_at("id"))
  wait(1s)
  expect ann().get("/matrices/{a}/renumberings/{b}").status() == 200
  expect ann().put("/sets/{name}", `{"properties":[["wide"]],"budget_bytes":1000}`).status() == 201
  Customer { people: [ann()] }
}

test "no sequence of requests breaks a rule, panics or gets a 500" (seed: request_search.Seed) {
  request_search.run(with_server, seed, set_up_library)
}

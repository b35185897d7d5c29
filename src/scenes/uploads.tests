// Uploading and downloading a file, and mending a stored one by uploading it again.
import io
import tasks
import server/attachments
import server/rules
import server/saved_state
import server/saved_state_disk
import server/scenarios { kill, power_loss, start, wait }
import server/store
import ../grids { file_of }
import ../main { with_server }
import ../matrix { Matrix }
import ../parsed
import ../state { StoredFile, store_options }
import ./calls {
  add, ann, bad_field_in, expect_duplicates, hash_of, lower, matches_of, upload, upper,
}
import ./disk { Damage, copies_of }
import ./letters { save }

with scenarios

test "the same bytes are stored once, under their first name" {
  with_server(() => {
    first = upload(lower, "first.mtx")
    expect first.status() == 201 and first.int_at("bytes") == lower.size
    expect first.text_at("uploaded_by") == "ann"

    kill()
    start([])
    second = upload(lower, "second.mtx")
    expect second.status() == 200 and second.body == first.body
  })
}

test "when two requests upload the same bytes at once, only one adds them" {
  with_server(() => {
    statuses = simulate(only: [], () => tasks.map_index(2, _ => upload(lower).status()))
    expect statuses.sorted() == [200, 201]
  })
}

test "a download has exactly the bytes that were uploaded" {
  with_server(() => {
    banner = "%%MatrixMarket matrix coordinate real general"
    latin_1: [u8] = [0xe9]
    odd = concat([banner, "\r\n% caf", latin_1, "\r\n\r\n 1\t1  1 \r\n1 1 1.500E+00"])
    id = ann().call_with_bytes("POST", "/matrices?name=odd.mtx", odd).text_at("id")
    power_loss()
    start([])
    expect ann().get("/matrices/{id}/file").bytes() == odd
  })
}

test "a file can be downloaded whatever its name" {
  with_server(() => {
    name = each("..%2F..%2Fa", "a%22%0D%0Ax-evil:%201", "%C3%A9.mtx", "n".repeat(255))
    id = upload(lower, name).text_at("id")
    expect ann().get("/matrices/{id}/file").body == lower
  })
}

test "an upload needs a name of 1 to 255 bytes, even if its bytes are stored" {
  with_server(() => {
    _ = add(upper)
    for query in ["", "?name=", "?name=" + "n".repeat(256)] {
      expect bad_field_in(ann().post("/matrices{query}", upper, :text), "bad_request") == "name"
    }
  })
}

test "a download can be resumed, until its file is uploaded again" {
  with_server(() => {
    path = "/matrices/{add(upper)}/file"
    etag = ann().get(path).header("etag")
    resuming = ann().with_header("range", "bytes=46-50").with_header("if-range", etag)
    piece = resuming.get(path)
    expect piece.status() == 206 and piece.body == "2 2 3"

    expect upload(upper).status() == 200
    whole = resuming.get(path)
    expect whole.status() == 200 and whole.body == upper
  })
}

test "whatever fails, an acknowledged file is kept whole, and a retry doesn't store it twice" {
  with_server(() => {
    first = simulate(() => upload(lower))
    retry = upload(lower)
    if first.end is :status(201) { expect retry.status() == 200 }
    expect ann().get("/matrices/{retry.text_at("id")}/file").body == lower
    expect ann().get("/matrices").int_at("matrices.size") == 1
  })
}

test "uploading a damaged file again mends it, and changes nothing else" {
  with_server(() => {
    text = file_of("real general", "2 2 2;1 1 11;2 2 12")
    first = upload(text, "a.mtx")
    (id, other) = (first.text_at("id"), add(file_of("real general", "2 2 2;1 1 12;2 2 11")))
    expect save("kept", "\"include\": [\"{id}\"]").status() == 201
    wait(1m)
    paths = [
      "/matrices",
      "/matrices/{id}/matches",
      "/matrices/{other}/matches",
      "/matrices/{id}/renumberings/{other}",
      "/sets/kept",
    ]
    before = paths.map(path => ann().get(path).body)
    expect matches_of(id).text_at("duplicates.0.id") == other

    each(Damage.all).strike(text)
    expect ann().get("/matrices/{id}/file").status() == 503
    again = upload(text, "b.mtx")
    expect again.status() == 200 and again.body == first.body
    expect ann().get("/matrices/{id}/file").body == text

    kill()
    start([])
    expect ann().get("/matrices/{id}/file").body == text
    expect paths.map(path => ann().get(path).body) == before
  })
}

test "whatever had happened to a file, and whatever fails, an acknowledged upload is downloaded" {
  set_time_limit(120s)
  with_server(() => {
    id = add(lower)
    damage = each(none, some(Damage.changed), some(Damage.removed))
    if damage is some(kind) { kind.strike(lower) }
    again = simulate(() => upload(lower))
    power_loss()
    start([])
    download = ann().get("/matrices/{id}/file")
    if again.end is :status(200) or damage is none {
      expect download.body == lower
    } else {
      expect download.body == lower or download.status() == 503
    }

    wait(1m)
    expect copies_of("%%MatrixMarket").size <= 1
  })
}

test "a file can be downloaded while it's uploaded again" {
  set_time_limit(120s)
  with_server(() => {
    id = add(lower)
    simulate(only: [], () => tasks.map_index(4, caller => {
      for _ in 0..3 {
        if caller < 2 {
          expect upload(lower).status() == 200
        } else {
          expect ann().get("/matrices/{id}/file").body == lower
        }
      }
    }))

    wait(1m)
    expect copies_of(lower).size == 1
  })
}

// The tables of files and matrices, with rows that a test can fill in as an earlier release did.
type EarlierState {
  files: store.Table<Text, StoredFile> = store.Table(),
  matrices: store.Table<Text, EarlierParsed, store.OnDisk> = store.Table(),
}

EarlierState is store.Tables

EarlierState is saved_state.Stored {
  keeps_files = true
  fn rules(_before: EarlierState, _after: EarlierState, edit _tx: saved_state.Tx) {}
}

data EarlierParsed { file_id: Text?, matrix: Matrix }

EarlierParsed is store.Row {
  version = 2
  fn upgrade(take old: Matrix) -> EarlierParsed { EarlierParsed { file_id: none, matrix: old } }
}

// Restarts the server on a library that has only this file, described as if it were `read_as`.
fn start_with_earlier_file(text: Str, read_as: Str) {
  scenarios.send_sigterm()
  io.remove_tree("data")
  earlier = saved_state.Database<EarlierState>.new()
  examined = parsed.examine(read_as)
  with saved_state.Store = saved_state_disk.open_in(earlier, "data", store_options) {
    folder = earlier.upload_folder()
    attachments.create_many(
      rules.no_caller(),
      "library",
      folder,
      [text],
      earlier,
      (state, tx, saved) => {
        id = saved[0].sha256
        state.matrices.insert(id, EarlierParsed { file_id: id, matrix: examined.parsed.matrix })
        state.files.insert(id, StoredFile {
          name: "earlier.mtx",
          uploaded_by: "bo",
          uploaded_at: tx.now,
          contents: saved[0],
          analysis: examined.analysis,
        })
      },
    )
  }

  start([])
}

test "a stored file that would now be refused keeps its description and matches, and can be mended" {
  with_server(() => {
    (text, read_as) =
      (file_of("real general", "1 1 1;1 1 1e-999"), file_of("real general", "1 1 0"))
    start_with_earlier_file(text, read_as)
    path = "/matrices/{hash_of(text)}"
    described = ann().get(path)
    twin = add(read_as)
    expect_duplicates(described.text_at("id"), twin)

    Damage.removed.strike(text)
    again = upload(text)
    expect again.status() == 200 and again.body == described.body
    expect ann().get("{path}/file").body == text
    expect_duplicates(described.text_at("id"), twin)

    // Once it's deleted, it's a new file, even to an upload that has already begun.
    statuses = simulate(only: [], () => tasks.map_index(2, caller => {
      if caller == 0 { upload(text).status() } else { ann().delete(path).status() }
    }))

    expect statuses == [200, 204] or statuses == [400, 204]
    expect upload(text).status() == 400 and ann().get(path).status() == 404
  })
}

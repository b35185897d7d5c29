// The routes that add, describe, send and remove files.
import error
import json { Json }
import server/attachments
import server/http { Request, Response, SignedIn }
import server/saved_state { Tx }
import server/verbs { Verbs }
import ./matches
import ./matrix { max_dimension, max_entries }
import ./matrix_market { Field, Invalid }
import ./parsed { Examined, examine, id_of }
import ./properties { Property }
import ./query
import ./state { database, FileId, FileName, State, StoredFile }
import ./structure { Structure }

const max_file_bytes = 64 << 20

// All maintainers share one library, so their files count against one quota.
const quota_owner = "library"

pub fn add_routes(edit router: http.Router<Text>) {
  uploading = http.Options { max_body: max_file_bytes, memory: 1 << 30, cpu: 5s, time_limit: 2m }
  router.with(uploading, group => group.write("POST /matrices", upload))
  router.read("GET /matrices", list)
  router.read("GET /matrices/:id", show)
  router.stream("GET /matrices/:id/file", download)
  router.write("DELETE /matrices/:id", delete)
}

data Description is Json {
  id: FileId,
  name: Text,
  bytes: Int,
  uploaded_by: Text,
  uploaded_at: Moment,
  field: Field,
  structure: Structure,
  properties: List<Property>,
  fingerprint: Text,
}

fn describe(id: Str, file: StoredFile) -> Description {
  Description {
    id,
    name: file.name,
    bytes: file.contents.blob.size,
    uploaded_by: file.uploaded_by,
    uploaded_at: file.uploaded_at,
    field: file.analysis.field,
    structure: file.analysis.structure,
    properties: properties.of(file.analysis),
    fingerprint: file.analysis.fingerprint,
  }
}

data Naming is http.Query { name: FileName }

// `request.compute` can only fail with the server's own errors, so it returns a refusal as a value.
// That also lets the upload go on, in case these bytes are already stored.
type Reading = accepted(Examined) | refused(Invalid)

// The same bytes always get the same id, so an upload is safe to send again.
fn upload(caller: SignedIn<Text>, request: Request, naming: Naming, body: http.Body) -> Response {
  bytes = body.bytes
  reading = request.compute(() => Reading.accepted(examine(bytes)) catch why { :refused(why) })

  // An earlier release may have stored a file that's now refused, and that can still be mended. Any
  // other that's refused never reaches the disk.
  if reading is :refused(why) and not is_stored(request, bytes) { fail error_for(why) }

  folder = database.upload_folder()
  attachments.create_many(caller, quota_owner, folder, [bytes], database, (state, tx, saved) => {
    contents = saved[0]
    match (state.files.get(contents.sha256), reading) {
      (some(stored), _) => http.json_of(200, mend(edit state, edit tx, stored, contents))
      (none, :accepted(examined)) =>
        http.json_of(201, add(edit state, edit tx, naming.name, contents, examined))
      (none, :refused(why)) => fail error_for(why)  // It has been deleted since the test above.
    }
  })
}

fn is_stored(request: Request, bytes: [u8]) -> Bool {
  id = request.compute(() => id_of(bytes))
  database.read(request, state => state.files.has(id))
}

fn add(
  edit state: State,
  edit tx: Tx,
  name: FileName,
  contents: attachments.File,
  examined: Examined,
) -> Description {
  file = StoredFile {
    name,
    uploaded_by: tx.user_id,
    uploaded_at: tx.now,
    contents,
    analysis: examined.analysis,
  }

  state.files.insert(examined.id, file)
  state.matrices.put(examined.id, examined.parsed)
  matches.schedule(edit state, edit tx, examined.id)
  describe(examined.id, file)
}

// The new copy takes the place of the old one, which may have been damaged. The store then frees
// the old one.
fn mend(
  edit state: State,
  edit tx: Tx,
  stored: StoredFile,
  contents: attachments.File,
) -> Description {
  mended = StoredFile { ..stored, contents }
  tx.allow_when_full()  // It adds no row.
  state.files.put(contents.sha256, mended)
  describe(contents.sha256, mended)
}

fn error_for(invalid: Invalid) -> error.Error {
  reason: error.Sentence = match invalid {
    :too_large => {
      return error.new(
        413,
        "the limit is {max_dimension} rows or columns, and {max_entries} entries",
      )
    }
    :bad_banner => "line 1 must be like: %%MatrixMarket matrix coordinate real general"
    :bad_size_line => "expected the counts of rows, columns and entries, square unless general"
    :bad_position(line) => "line {line}: the row or column isn't in the matrix"
    :bad_value(line) => "line {line}: expected a row, a column and a value that fits line 1's kind"
    :bad_diagonal(line) => "line {line}: line 1's symmetry rules out this value on the diagonal"
    :wrong_count(declared) =>
      "the file doesn't list exactly the {declared} entries that it declares"
    :bad_sum(row, column) => "row {row}, column {column}: the sum of its values is too large"
    :both_sides(row, column) =>
      "row {row}, column {column} and its mirror image are both given, so line 1 must say general"
  }

  error.bad_request(reason, code: "invalid_matrix")
}

type PageSize = Int where 1 <= it <= 200
data Listing is http.Query { property: List<Property> = [], from: Text = "", limit: PageSize = 50 }

data Page { matrices: List<Description>, next: Text? }
Page is Json { writes_null = true }

fn list(_: SignedIn<Text>, request: Request, asked: http.Later<Listing>) -> Response {
  listing = query.read(request, asked)
  database.read(request, state => {
    page = state.files.all().page(listing.from, listing.limit, (id, file) => {
      has_all = listing.property.all(property => property.holds_for(file.analysis))
      if has_all { some(describe(id, file)) } else { none }
    })

    http.json_of(200, Page { matrices: page.items, next: page.next })
  })
}

fn stored_now(request: Request, id: Str) -> StoredFile {
  database.read(request, state => error.found(state.files.get(id)))
}

fn show(_: SignedIn<Text>, request: Request, id: Str) -> Description {
  describe(id, stored_now(request, id))
}

fn download(_: SignedIn<Text>, edit out: http.Stream, request: Request, id: Str) {
  folder = database.upload_folder()
  loop {
    file = stored_now(request, id)
    attachments.send(
      request,
      folder,
      file.contents,
      "application/octet-stream",
      file.name,
      edit out,
    ) catch failure {
      // An upload of the same bytes may have replaced this copy before it could be opened.
      if out.status() == 0 and stored_now(request, id).contents != file.contents { continue }
      fail failure
    }

    return
  }
}

fn delete(caller: SignedIn<Text>, request: Request, id: Str) -> Response {
  database.write(request, caller, (state, tx) => {
    if not state.files.has(id) { fail error.not_found() }
    if state.is_in_a_set(id) {
      fail error.conflict("a saved set has this file", code: "in_use")
    }

    tx.allow_when_full()  // It adds rows to `discards`, but only to free far more.
    matches.forget(edit state, id, tx.now)
    state.matrices.remove(id)
    state.files.remove(id)
    http.empty(204)
  })
}

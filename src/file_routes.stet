// The routes that add, describe, send and remove files.
import error
import json { Json }
import server/attachments
import server/http { Created, Reply, Request, Response, SignedIn }
import server/saved_state { Tx }
import server/verbs { Verbs }
import ./matches
import ./matrix { max_dimension, max_entries }
import ./matrix_market { Field, Invalid }
import ./parsed { Examined, examine, id_of }
import ./properties { Property }
import ./query
import ./state { database, FileId, FileName, State, StoredFile }
import ./structure { Structure }

const max_file_bytes = 64 << 20

// All maintainers share one library, so their files count against one quota.
const quota_owner = "library"

pub fn add_routes(edit router: http.Router<Text>) {
  uploading = http.Options { max_body: max_file_bytes, memory: 1 << 30, cpu: 5s, time_limit: 2m }
  router.with(uploading, group => group.write("POST /matrices", upload))
  router.read("GET /matrices", list)
  router.read("GET /matrices/:id", show)
  router.stream("GET /matrices/:id/file", download)
  router.write("DELETE /matrices/:id", delete)
}

data Description is Json {
  id: FileId,
  name: Text,
  bytes: Int,
  uploaded_by: Text,
  uploaded_at: Moment,
  field: Field,
  structure: Structure,
  properties: List<Property>,
  fingerprint: Text,
}

fn describe(id: Str, file: StoredFile) -> Description {
  Description {
    id,
    name: file.name,
    bytes: file.contents.blob.size,
    uploaded_by: file.uploaded_by,
    uploaded_at: file.uploaded_at,
    field: file.analysis.field,
    structure: file.analysis.structure,
    properties: properties.of(file.analysis),
    fingerprint: file.analysis.fingerprint,
  }
}

fn refusal(invalid: Invalid) -> error.Error {
  reason: error.Sentence = match invalid {
    :too_large => {
      return error.new(
        413,
        "the limit is {max_dimension} rows or columns, and {max_entries} entries",
      )
    }
    :bad_banner => "line 1 must be like: %%MatrixMarket matrix coordinate real general"
    :bad_size_line => "expected the counts of rows, columns and entries, square unless general"
    :bad_position(line) => "line {line}: the row or column isn't in the matrix"
    :bad_value(line) => "line {line}: expected a row, a column and a value that fits line 1's kind"
    :bad_diagonal(line) => "line {line}: line 1's symmetry rules out this value on the diagonal"
    :wrong_count(declared) =>
      "the file doesn't list exactly the {declared} entries that it declares"
    :bad_sum(row, column) => "row {row}, column {column}: the sum of its values is too large"
    :both_sides(row, column) =>
      "row {row}, column {column} and its mirror image are both given, so line 1 must say general"
  }

  error.bad_request(reason, code: "invalid_matrix")
}

data Naming is http.Query { name: FileName }

type Reading = accepted(Examined) | refused(Invalid)

// The same bytes always get the same id, so an upload is safe to send again.
fn upload(caller: SignedIn<Text>, request: Request, naming: Naming, body: http.Body) -> Response {
  reading = request.compute(() => Reading.accepted(examine(body.bytes)) catch why { :refused(why) })
  examined = match take reading {
    :accepted(examined) => examined
    :refused(why) => return upload_if_stored(caller, request, body.bytes, why)
  }

  id = examined.id
  folder = database.upload_folder()
  attachments.create_many(
    caller,
    quota_owner,
    folder,
    [body.bytes],
    database,
    (state, tx, saved) => {
      if mend(edit state, edit tx, saved[0]) is some(known) { return http.json_of(200, known) }

      file = StoredFile {
        name: naming.name,
        uploaded_by: tx.user_id,
        uploaded_at: tx.now,
        contents: saved[0],
        analysis: examined.analysis,
      }

      state.files.insert(id, file)
      state.matrices.put(id, examined.parsed)
      matches.schedule(edit state, edit tx, id)
      Created(describe(id, file)).respond()
    },
  )
}

// An earlier release may have stored a file that's now refused, and that can still be mended.
fn upload_if_stored(
  caller: SignedIn<Text>,
  request: Request,
  bytes: [u8],
  why: Invalid,
) -> Response {
  id = request.compute(() => id_of(bytes))
  if not database.read(request, state => state.files.has(id)) { fail refusal(why) }

  folder = database.upload_folder()
  attachments.create_many(caller, quota_owner, folder, [bytes], database, (state, tx, saved) => {
    http.json_of(200, mend(edit state, edit tx, saved[0]) else fail refusal(why))
  })
}

// If these bytes are already stored, the new copy takes the place of the old one, which may have
// been damaged. The store then frees the old one.
fn mend(edit state: State, edit tx: Tx, contents: attachments.File) -> Description? {
  id = contents.sha256
  mended = StoredFile { ..try state.files.get(id), contents }
  tx.allow_when_full()  // It adds no row.
  state.files.put(id, mended)
  describe(id, mended)
}

type PageSize = Int where 1 <= it <= 200
data Listing is http.Query { property: List<Property> = [], from: Text = "", limit: PageSize = 50 }

data Page { matrices: List<Description>, next: Text? }
Page is Json { writes_null = true }

fn list(_: SignedIn<Text>, request: Request, asked: http.Later<Listing>) -> Response {
  if query.refuse_all_but(request, ["property", "from", "limit"]) is some(refused) {
    return refused
  }

  listing = asked.read()
  database.read(request, state => {
    page = state.files.all().page(listing.from, listing.limit, (id, file) => {
      has_all = listing.property.all(property => property.holds_for(file.analysis))
      if has_all { some(describe(id, file)) } else { none }
    })

    http.json_of(200, Page { matrices: page.items, next: page.next })
  })
}

fn show(_: SignedIn<Text>, request: Request, id: Str) -> Description {
  database.read(request, state => describe(id, error.found(state.files.get(id))))
}

fn download(_: SignedIn<Text>, edit out: http.Stream, request: Request, id: Str) {
  folder = database.upload_folder()
  loop {
    file = stored_now(request, id)
    attachments.send(
      request,
      folder,
      file.contents,
      "application/octet-stream",
      file.name,
      edit out,
    ) catch failure {
      // An upload of the same bytes may have replaced this copy before it could be opened.
      if out.status() == 0 and stored_now(request, id).contents != file.contents { continue }
      fail failure
    }

    return
  }
}

fn stored_now(request: Request, id: Str) -> StoredFile {
  database.read(request, state => error.found(state.files.get(id)))
}

fn delete(caller: SignedIn<Text>, request: Request, id: Str) -> Response {
  database.write(request, caller, (state, tx) => {
    if not state.files.has(id) { fail error.not_found() }
    if state.is_in_a_set(id) {
      fail error.conflict("a saved set has this file", code: "in_use")
    }

    tx.allow_when_full()  // It adds rows to `discards`, but only to free far more.
    matches.forget(edit state, id, tx.now)
    state.matrices.remove(id)
    state.files.remove(id)
    http.empty(204)
  })
}

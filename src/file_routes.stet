// The routes that add, describe, send and remove files.
import codec
import json { Json }
import sha256
import server/attachments
import server/http { Created, Reply, Request, Response, SignedIn }
import server/verbs { Verbs }
import ./state { database, FileId, FileName, StoredFile }

const max_file_bytes = 64 << 20

// All maintainers share one library, so their files count against one quota.
const quota_owner = "library"

pub fn add_routes(edit router: http.Router<Text>) {
  uploading = http.Options { max_body: max_file_bytes, memory: 1 << 30, cpu: 5s, time_limit: 2m }
  router.with(uploading, group => group.write("POST /matrices", upload))
}

data Description is Json {
  id: FileId,
  name: Text,
  bytes: Int,
  uploaded_by: Text,
  uploaded_at: Moment,
}

fn describe(id: Str, file: StoredFile) -> Description {
  Description {
    id,
    name: file.name,
    bytes: file.contents.blob.size,
    uploaded_by: file.uploaded_by,
    uploaded_at: file.uploaded_at,
  }
}

data Naming is http.Query { name: FileName }

// The same bytes always get the same id, so an upload is safe to send again.
fn upload(caller: SignedIn<Text>, request: Request, naming: Naming, body: http.Body) -> Response {
  id = request.compute(() => codec.hex(sha256.sha256(body.bytes)))
  folder = database.upload_folder()
  attachments.create_many(
    caller,
    quota_owner,
    folder,
    [body.bytes],
    database,
    (state, tx, saved) => {
      if state.files.get(id) is some(known) { return http.json_of(200, describe(id, known)) }

      file = StoredFile {
        name: naming.name,
        uploaded_by: tx.user_id,
        uploaded_at: tx.now,
        contents: saved[0],
      }

      state.files.insert(id, file)
      Created(describe(id, file)).respond()
    },
  )
}

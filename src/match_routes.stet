// The routes that report duplicates and possible matches.
import error
import json { Json }
import server/http { Request, SignedIn }
import server/verbs { Verbs }
import ./matches
import ./state { database, FileId }

pub fn add_routes(edit router: http.Router<Text>) { router.read("GET /matrices/:id/matches", list) }

data Match { id: FileId, name: Text }
data Matches is Json { possible_matches: List<Match> }

fn list(_: SignedIn<Text>, request: Request, id: Str) -> Matches {
  database.read(request, state => {
    if not state.files.has(id) { fail error.not_found() }
    all = state.files.get_all(matches.of(state, id))
      .map(((other, file)) => { Match { id: other, name: file.name } })

    Matches { possible_matches: all }
  })
}

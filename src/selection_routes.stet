// The route that selects a test set.
import server/http { Request, SignedIn }
import server/verbs { Verbs }
import ./errors
import ./inclusion { UnmetInclude }
import ./library { select_from }
import ./query
import ./selection { Selection }
import ./state { database }
import ./wanted { Wanted }

// There's room for the id of every file in a full library.
pub const selecting = http.Options { max_body: 8 << 20 }

pub fn add_routes(edit router: http.Router<Text>) {
  // This saves nothing. It takes a body because a request may be too long for a query.
  router.with(selecting, group => group.read("POST /selections", select))
}

fn select(_: SignedIn<Text>, request: Request, body: http.Later<Wanted>) -> Selection {
  query.check_empty(request)
  wanted = body.read()
  database.read(request, state => select_from(state, wanted)) catch UnmetInclude(why) {
    fail errors.unmet_include(why)
  }
}

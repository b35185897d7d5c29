// Starts the real server on a simulated network, disk and clock, and searches all its routes for a
// crash. The scenes that test each subject are in scenes/.
import server/access_test { Customer }
import server/request_search
import server/scenarios { wait }
import ./scenes/calls { ann, original, reordered, upload }

with scenarios

pub fn token_of(name: Str) -> Text { "a-token-that-is-only-for-tests-by-{name}" }

const maintainers_setting = "MAINTAINER_TOKENS=ann:{token_of("ann")},bo:{token_of("bo")}"

pub fn with_server(scene: fn()) { scenarios.run(main, settings: [maintainers_setting], scene) }

// The server as it ships, unless UNREADABLE has some text. Then the disk tables can't be read at
// any key that contains it.
fn main_with_bad_reads() -> u8 {
  {
    unreadable = Env.get("UNREADABLE") else ""
    if unreadable.is_empty() { return main() }
    maintainers = config.tokens_from_env("MAINTAINER_TOKENS")
    var opened = saved_state_disk.open(database, store_options)
    opened.fail_reads(unreadable)
    with saved_state.Store = edit opened {
      http.serve(
        "127.0.0.1",
        scenarios.port,
        http.Config {},
        request => auth.by_token(request.bearer(), maintainers),
        errors.respond,
        add_routes,
        store: database.upkeep(),
      )
    }
  } catch _ {
    return 1
  }

  0
}

pub fn with_bad_reads(scene: fn()) {
  scenarios.run(main_with_bad_reads, settings: [maintainers_setting], scene)
}

// The search calls this for several customers, who share the library and so the two files.
fn set_up_library(name: Str) -> Customer {
  (a, b) = (upload(original).text_at("id"), upload(reordered).text_at("id"))
  wait(1s)
  expect ann().get("/matrices/{a}/renumberings/{b}").status() == 200
  expect ann().put("/sets/{name}", `{"properties":[["wide"]],"budget_bytes":1000}`).status() == 201
  Customer { people: [ann()] }
}

test "no sequence of requests breaks a rule, panics or gets a 500" (seed: request_search.Seed) {
  request_search.run(with_server, seed, set_up_library)
}

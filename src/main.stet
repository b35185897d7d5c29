// A library of test matrices, shared by a project's maintainers.
//
// What must never happen, and what stops it:
// - A stored file changes. Its id is its SHA-256, and `State.rules` refuses any edit to its row but
//   a new copy of the same bytes.
// - An upload is acknowledged, and can't be downloaded. Each one keeps the copy that it has just
//   written, so it never relies on an earlier one.
// - A matrix is described wrongly. Its symmetry, bandwidth and blocks are proved in structure.stet.
// - A line of a file is lost or counted twice. `assemble` is proved to give each position one
//   entry, from all of its lines.
// - Two different matrices are called duplicates. `State.rules` asks for an Evidence that names the
//   pair, and that only comes from `renumbering.verify`, which is proved, on the pair's matrices.
// - A possible match goes unlisted, or a deleted file leaves rows behind. Every change is proved to
//   keep `State.is_valid`, and to keep a file and its matrix together.
// - A file has too many duplicates to be deleted. `State.rules` allows one renumbering a change.
// - A set goes over its budget, hides an item that it lacks, leaves out an included file or has one
//   that's ruled out. `library.select_from` is proved not to.
// - A saved set loses a file, or changes with the library. Every change is proved to keep
//   `State.has_whole_sets`, and to leave the sets alone if it adds, mends or removes a file.
// - A stranger reads the library. `add_routes` is proved to add no public route but /healthz.

import cores
import settings
import system
import server/auth
import server/config
import server/http
import server/saved_state
import server/saved_state_disk
import ./errors
import ./file_routes
import ./match_routes
import ./matches
import ./selection_routes
import ./set_routes
import ./state { database, store_options }

fn add_routes(edit router: http.Router<Text>) {
  claim before http.Router.adds(_, route, _) {
    route.entry is :credential or route.text == "GET /healthz"
  }

  file_routes.add_routes(edit router)
  match_routes.add_routes(edit router)
  selection_routes.add_routes(edit router)
  set_routes.add_routes(edit router)
  router.background(() => matches.run_comparisons())
  router.background(() => matches.run_discards())
  router.health("/healthz", () => true)
}

fn main() {
  system.private_file_modes()  // so that this machine's other users can't read what it saves
  host = settings.host("HOST") else "127.0.0.1"
  port = settings.port("PORT") else 8080
  maintainers = config.tokens_from_env("MAINTAINER_TOKENS")
  http_config = http.Config { max_body: 65_536, logged_params: ["id"] }

  // Check the settings first, since opening the data may upgrade it, and that can't be undone.
  http_config.validate(host)
  with saved_state.Store = saved_state_disk.open(database, store_options) {
    cores.each(config.core_count(port), _ => {
      http.serve(
        host,
        port,
        http_config,
        request => auth.by_token(request.bearer(), maintainers),
        errors.respond,
        add_routes,
        store: database.upkeep(),
      )
    })
  }
}

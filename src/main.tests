// These tests run the real server on a simulated network, disk and clock.
import tasks
import server/scenarios { Reply, TestClient, anonymous, as_user, kill, start }

with scenarios

const token = "a-token-that-is-only-for-tests"
const banner = "%%MatrixMarket matrix coordinate real general"

fn with_server(scene: fn()) {
  scenarios.run(main, settings: ["MAINTAINER_TOKENS=ann:{token}"], scene)
}

fn ann() -> TestClient {
  as_user("ann").with_header("authorization", "Bearer {token}")
}

fn upload(text: Str, name: Str = "a.mtx") -> Reply {
  ann().post("/matrices?name={name}", text, :text)
}

fn lower() -> Text { "{banner}\n2 2 3\n1 1 1\n2 1 2\n2 2 3\n" }

test "the same bytes are stored once, under their first name" {
  with_server(() => {
    first = upload(lower(), "first.mtx")
    expect first.status() == 201 and first.int_at("bytes") == lower().size
    expect first.text_at("uploaded_by") == "ann"

    kill()
    start([])
    second = upload(lower(), "second.mtx")
    expect second.status() == 200 and second.body == first.body
  })
}

test "when two requests upload the same bytes at once, only one adds them" {
  with_server(() => {
    statuses = simulate(only: [], () => tasks.map_index(2, _ => upload(lower()).status()))
    expect statuses.sorted() == [200, 201]
  })
}

test "only a maintainer may call" {
  with_server(() => {
    for stranger in [anonymous(), as_user("bo").with_header("authorization", "Bearer a-guess")] {
      expect stranger.post("/matrices?name=a.mtx", lower(), :text).status() == 401
    }
  })
}

// Who may call, and what a stranger can learn.
import server/scenarios { anonymous, as_user }
import server/two_worlds
import ../main { with_server }
import ./calls { add, ann, bo, hash_of, lower, upload, upper }
import ./letters { save }

with scenarios

test "only a maintainer may call" {
  with_server(() => {
    id = add(lower)
    for stranger in [anonymous(), as_user("cy").with_header("authorization", "Bearer a-guess")] {
      expect stranger.post("/matrices?name=a.mtx", lower, :text).status() == 401
      expect stranger.post("/selections", `{"budget_bytes":1}`).status() == 401
      expect stranger.delete("/matrices/{id}").status() == 401
      expect stranger.put("/sets/a", `{"budget_bytes":1}`).status() == 401
      expect stranger.get("/sets/a").status() == 401 and stranger.get("/sets").status() == 401
      expect stranger.delete("/sets/a").status() == 401
      for path in ["", "/{id}", "/{id}/file", "/{id}/matches", "/{id}/renumberings/{id}"] {
        expect stranger.get("/matrices{path}").status() == 401
      }
    }
  })
}

test "a stranger can't tell what the library holds" {
  two_worlds.run(with_server, worlds => {
    guesser = as_user("cy").with_header("authorization", "Bearer a-guess")
    _ = worlds.secretly(owner: ann(), outsiders: [guesser, anonymous()], () => {
      _ = upload(lower)
      ann().put("/sets/private", `{"budget_bytes":1000}`)
    })

    for outsider in [guesser, anonymous()] {
      _ = outsider.delete("/matrices/{hash_of(lower)}")
      _ = outsider.get("/sets/private")
      _ = outsider.delete("/sets/private")
      _ = outsider.put("/sets/private", `{"budget_bytes":1000}`)
    }
  })
}

test "anyone may ask whether the server is ready" {
  with_server(() => {
    health = anonymous().get(each("/healthz", "/healthz?x=1"))
    expect health.status() == 200 and health.body == "ok"
  })
}

test "maintainers share their files and sets" {
  with_server(() => {
    id = add(upper, "a.mtx")
    expect save("ours", "\"include\": [\"{id}\"]", 70).int_at("total_bytes") == 70

    again = upload(upper, "b.mtx", bo())
    expect again.status() == 200 and again.text_at("name") == "a.mtx"
    expect again.text_at("uploaded_by") == "ann"

    replaced = bo().put("/sets/ours", `{"budget_bytes": 0}`)
    expect replaced.status() == 200 and replaced.text_at("saved_by") == "bo"
    expect replaced.json_at("files") == "[]"
    expect bo().delete("/matrices/{id}").status() == 204 and upload(upper).status() == 201
  })
}

// Saving, replacing and deleting sets, and how they hold on to their files.
import tasks
import server/scenarios { Reply, power_loss, start, wait }
import ../main { with_server }
import ./calls { add, ann, bo, error_of }
import ./letters { Letter, cholesky, request_for, save, select, summary, with_a_to_e }

with scenarios

fn Letter.delete(self) -> Reply { ann().delete("/matrices/{@id()}") }

fn Letter.downloads(self) -> Bool { ann().get("/matrices/{@id()}/file").body == @text }

test "a saved set stays the same, and keeps its files, until it's replaced" {
  with_a_to_e(() => {
    saved = save("cholesky", cholesky)
    expect saved.status() == 201 and summary(saved) == `AC 140 ["wide"]`
    expect saved.text_at("name") == "cholesky" and saved.text_at("saved_by") == "ann"
    expect saved.json_at("files") == select(cholesky, 1000).json_at("files")

    _ = add(Letter.f.text, "F")
    wait(1h)
    power_loss()
    start([])
    expect ann().get("/sets/cholesky").body == saved.body
    expect error_of(Letter.a.delete()) == "409 in_use" and Letter.a.downloads()
    expect ann().get("/sets?file={Letter.a.id()}").body == `{"sets":["cholesky"]}`
    expect Letter.e.delete().status() == 204

    expect error_of(save("cholesky", `"include": [C]`, 75)) == "422 over_budget"
    expect save("cholesky", `"properties": [[]]`).status() == 400
    expect ann().get("/sets/cholesky").body == saved.body

    replaced = save("cholesky", cholesky + `, "exclude": [A]`)
    expect replaced.status() == 200 and summary(replaced) == `FC 134 ["wide"]`
    expect replaced.text_at("saved_at") > saved.text_at("saved_at")
    expect Letter.a.delete().status() == 204
    expect ann().get("/sets/cholesky").body == replaced.body
  })
}

test "a saved set's request can be sent again" {
  with_a_to_e(() => {
    saved = save(
      "all",
      `"properties": [["tall"], "wide"], "require": ["real"], "forbid": ["large"], "include": [E, E], "exclude": [B, "\u00e9\n"]`,
    )
    expect summary(saved) == `EDA 200 [["tall"]]`
    expect summary(ann().post("/selections", saved.json_at("request"))) == summary(saved)
    expect ann().put("/sets/all", saved.json_at("request")).json_at("request")
      == saved.json_at("request")
  })
}

test "a set's name has 1 to 64 ASCII letters, digits, hyphens or underscores" {
  with_server(() => {
    for name in ["a", "A", "az-AZ_09", "n".repeat(64)] {
      expect save(name, cholesky).status() == 201
    }

    for name in ["", "a.b", "a%20b", "a/b", "%C3%A9", "n".repeat(65), "n".repeat(4_000)] {
      expect save(name, cholesky).status() == 400
      expect ann().get("/sets/{name}").status() == 404
      expect ann().delete("/sets/{name}").status() == 404
    }

    expect ann().get("/sets").body == `{"sets":["A","a","az-AZ_09","` + "n".repeat(64) + `"]}`
  })
}

test "a save is refused for its query, then its name, then its body, and then its include" {
  with_server(() => {
    saved = bo().put("/sets/ours", `{"budget_bytes": 0}`)
    body = `{"include": ["00"], "budget_bytes": 0}`
    expect error_of(ann().put("/sets/a.b?x=1", body)) == "400 unknown_name"
    expect error_of(ann().put("/sets/a.b", body)) == "400 bad_request"
    expect error_of(ann().put("/sets/ours", `{"include": ["00"]}`)) == "400 bad_request"

    unknown = ann().put("/sets/ours", body)
    expect error_of(unknown) == "422 unknown_file" and unknown.text_at("id") == "00"
    expect saved.status() == 201 and ann().get("/sets/ours").body == saved.body
  })
}

test "a save that's repeated with its idempotency key gets the first reply" {
  with_a_to_e(() => {
    repeating = ann().with_header("idempotency-key", "a-key-for-one-save")
    body = request_for(`"include": [B]`, 70)
    first = repeating.put("/sets/bug", body)
    expect save("bug", cholesky).status() == 200 and Letter.b.delete().status() == 204
    expect repeating.put("/sets/bug", body).body == first.body
    expect summary(ann().get("/sets/bug")) == `AC 140 ["wide"]`
  })
}

test "a file can be deleted once the last set that has it is" {
  with_a_to_e(() => {
    _ = add(Letter.f.text, "F")
    expect summary(save("cholesky", cholesky + `, "exclude": [A]`)) == `FC 134 ["wide"]`
    bug = save("Bug-17", `"include": [C]`, 76)
    expect bug.status() == 201 and summary(bug) == "C 76 []"
    for query in ["", "?file={Letter.c.id()}"] {
      expect ann().get("/sets{query}").body == `{"sets":["Bug-17","cholesky"]}`
    }

    for id in [Letter.a.id(), "", "unknown"] {
      expect ann().get("/sets?file={id}").body == `{"sets":[]}`
    }

    expect ann().delete("/sets/cholesky").status() == 204 and Letter.f.downloads()
    expect ann().get("/sets/cholesky").status() == 404
    expect ann().delete("/sets/cholesky").status() == 404
    expect Letter.f.delete().status() == 204 and error_of(Letter.c.delete()) == "409 in_use"
    expect ann().delete("/sets/Bug-17").status() == 204 and Letter.c.delete().status() == 204
  })
}

test "there may be 100 sets, even if two saves want the last place, and one can then be replaced" {
  set_time_limit(120s)
  with_server(() => {
    for at in 0..99 { expect save("{at}", cholesky).status() == 201 }
    replies = simulate(only: [], () => tasks.map_index(2, at => save("last-{at}", cholesky)))
    expect replies.map(reply => reply.status()).sorted() == [201, 409]
    expect error_of(save("more", cholesky)) == "409 too_many_sets"
    expect save("0", cholesky).status() == 200 and ann().get("/sets").int_at("sets.size") == 100
    expect ann().delete("/sets/0").status() == 204 and save("more", cholesky).status() == 201
  })
}

// The set's files can all be downloaded, and it's listed under just those.
fn expect_whole(name: Str) {
  letters = summary(ann().get("/sets/{name}")).cut(' ').0.lower_ascii()
  for letter in Letter.all {
    is_in_set = letters.contains(letter.name)
    expect ann().get("/sets?file={letter.id()}").contains("\"{name}\"") == is_in_set
    if is_in_set {
      expect letter.downloads() and error_of(letter.delete()) == "409 in_use"
    }
  }
}

test "if a file is deleted as a set is saved, the set has it or is selected without it" {
  set_time_limit(120s)
  with_a_to_e(() => {
    is_included = each(false, true)
    members = if is_included { cholesky + `, "include": [C]` } else { cholesky }
    replies = simulate(only: [], () => tasks.map_index(2, caller => {
      if caller == 0 { Letter.c.delete() } else { save("raced", members) }
    }))

    (deletion, saved) = (replies[0], replies[1])
    if deletion.status() != 204 {
      expect error_of(deletion) == "409 in_use"
      expect summary(saved) == if is_included { `CA 140 ["wide"]` } else { `AC 140 ["wide"]` }
    } else if is_included {
      expect error_of(saved) == "422 unknown_file" and ann().get("/sets/raced").status() == 404
      return
    } else {
      expect summary(saved) == `AE 142 ["wide"]`
    }

    wait(48h)
    expect ann().get("/sets/raced").body == saved.body
    expect_whole("raced")
  })
}

test "of two saves under one new name, one adds the set and the other replaces it" {
  with_a_to_e(() => {
    requests = [cholesky, `"require": ["wide"]`]
    replies = simulate(only: [], () => tasks.map_index(2, at => save("shared", requests[at])))
    expect replies.map(reply => reply.status()).sorted() == [200, 201]
    expect ann().get("/sets/shared").body
      == replies.first_where(reply => reply.status() == 200)?.body
    expect_whole("shared")
  })
}

test "whatever fails, a set is replaced wholly or not at all, and keeps its files" {
  set_time_limit(120s)
  with_a_to_e(() => {
    first = save("kept", cholesky)
    second = simulate(() => {
      replacing = save("kept", cholesky + `, "exclude": [A, C]`)
      _ = Letter.a.delete()
      replacing
    })

    found = ann().get("/sets/kept")
    if second.end is :status(200) { expect found.body == second.body }
    expect found.body == first.body or summary(found) == `E 78 ["wide","diagonal"]`
    expect_whole("kept")
  })
}

test "whatever fails, a set is deleted wholly or not at all" {
  set_time_limit(120s)
  with_a_to_e(() => {
    saved = save("going", cholesky)
    deletion = simulate(() => ann().delete("/sets/going"))
    found = ann().get("/sets/going")
    if deletion.end is :status(204) or found.status() != 200 {
      expect found.status() == 404 and Letter.a.downloads() and Letter.a.delete().status() == 204
    } else {
      expect found.body == saved.body
      expect_whole("going")
    }
  })
}

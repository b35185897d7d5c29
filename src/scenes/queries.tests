// Refusing the names in a query that its route doesn't take.
import random
import server/scenarios { Reply, anonymous }
import ../grids { file_text, matrix_of }
import ../main { with_server }
import ./calls { add, ann, bad_field_in, lower, upload }
import ./letters { save }

with scenarios

fn unknown_name_in(reply: Reply) -> Text { bad_field_in(reply, "unknown_name") }

test "a misspelled filter is refused, and changes nothing" {
  with_server(() => {
    for cells in ["1 2; 3 4", "1; 2", "3; 4"] { _ = add(file_text(matrix_of(cells))) }
    body = `{"budget_bytes": 1000}`
    expect ann().put("/sets/kept", body).status() == 201

    expect unknown_name_in(ann().get("/matrices?limit=5&properties=tall")) == "properties"
    expect anonymous().get("/matrices?limit=5&properties=tall").status() == 401
    expect unknown_name_in(ann().get("/sets?id=00")) == "id"
    expect ann().get("/sets?id=00").body
      == `{"error":"unknown_name","message":"id: isn't a known parameter","field":"id"}`
    expect unknown_name_in(ann().post("/selections?forbid=real", body)) == "forbid"
    expect unknown_name_in(ann().put("/sets/other?forbid=real", body)) == "forbid"
    expect ann().get("/sets").body == `{"sets":["kept"]}`
    expect ann().get("/matrices?limit=5&property=tall").int_at("matrices.size") == 2
  })
}

test "a query's names are read as its values are" {
  with_server(() => {
    expect ann().get("/matrices?&%6Cimit=5&from=&property=tall&property=real&").status() == 200
    for (query, name) in [
      ("all", "all"),
      ("a+b=1", "a b"),
      ("%zz=1", "%zz"),
      ("?file=1", "?file"),
    ] {
      expect unknown_name_in(ann().get("/sets?{query}")) == name
    }

    expect upload(lower, "a.mtx&note=other-routes-ignore-this").status() == 201
  })
}

table Filtering | method: Str | path: Str     | takes: Str            | body: Str {
  files         | "GET"       | "/matrices"   | "property from limit" | ""
  sets          | "GET"       | "/sets"       | "file"                | ""
  selection     | "POST"      | "/selections" | ""                    | `{"budget_bytes":1}`
  save          | "PUT"       | "/sets/a"     | ""                    | `{"budget_bytes":1}`
}

// Any route's own name, one that's nearly so, or any text at all.
fn random_name(edit rng: random.Rng, route: Filtering, any_text: Str) -> Text {
  own = route.takes.words().list()
  if not own.is_empty() and rng.below(2) == 0 { return own[rng.below(own.size)] }
  near = [
    "property",
    "file",
    "limit",
    "Limit",
    "limit ",
    "property[]",
    "budget_bytes",
    "name",
    "é",
    "",
    "n".repeat(300),
  ]
  if rng.below(4) == 0 { any_text } else { near[rng.below(near.size)] }
}

test "a query's first unknown name is refused, whatever else is wrong, and no other is" (
  seed: u64,
  any_text: Text,
) {
  set_time_limit(120s)
  var rng = random.new(seed)
  with_server(() => {
    for route in Filtering.all {
      names =
        List.filled_by(rng.below(4), _ => random_name(edit rng, route, any_text.first_bytes(500)))
      query = names.map(name => "{name.percent_encode()}={["1", "tall", ""][rng.below(3)]}")
      path = "{route.path}?{query.join(["&", "&&"][rng.below(2)])}"
      body = if rng.below(4) == 0 { route.body.replace("budget", "bad") } else { copy route.body }
      expect anonymous().call(route.method, path, body).status() == 401

      sets_before = ann().get("/sets").body
      reply = ann().call(route.method, path, body)
      if names.first_where(name => not route.takes.words().has(name)) is some(unknown) {
        expect unknown_name_in(reply) == unknown and ann().get("/sets").body == sets_before
      } else {
        expect reply.contains("unknown_name") == (body != route.body)
      }
    }
  })
}

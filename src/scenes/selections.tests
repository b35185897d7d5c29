// Selecting a set, with POST /selections.
import server/scenarios
import ../grids { file_text, matrix_of }
import ../main { with_server }
import ../properties { Property }
import ./calls { add, ann, error_of, lower, original, reordered }
import ./letters { Letter, cholesky, select, summary, with_a_to_e }

with scenarios

test "a selection's budget counts the bytes that are really downloaded" {
  with_server(() => {
    ids = [add(file_text(matrix_of("1 2"))), add(lower + "% né à Paris\n")]
    needed = ids.sum(id => ann().get("/matrices/{id}/file").bytes().size)
    wanted = `"properties": ["wide", "lower_triangular", "complex"]`

    enough = select(wanted, needed)
    expect enough.int_at("total_bytes") == needed and enough.json_at("uncovered") == `["complex"]`

    short = select(wanted, needed - 1)
    expect short.int_at("files.size") == 1 and short.text_at("files.0.id") == ids[0]
    expect short.json_at("uncovered") == `["lower_triangular","complex"]`
  })
}

test "a selection has one of two duplicates, and never a deleted file" {
  with_server(() => {
    (a, b) = (add(original), add(reordered + "% longer\n"))
    wide_twice = `"properties": ["wide", "wide"]`
    for id in [a, b] {
      chosen = select(wide_twice, 1_000)
      expect chosen.int_at("files.size") == 1 and chosen.text_at("files.0.id") == id
      expect ann().delete("/matrices/{id}").status() == 204
    }

    expect select(wide_twice, 1_000).body == `{"files":[],"total_bytes":0,"uncovered":["wide"]}`
  })
}

test "a selection that can't be understood is refused" {
  with_server(() => {
    expect select(`"properties": ["pretty"]`, 100).status() == 400
    expect select(`"properties": []`, -1).status() == 400
    expect ann().post("/selections", `{"property":["tall"],"budget_bytes":1}`).status() == 400
    expect ann().post("/selections", `{"properties":["tall"]}`).status() == 400
  })
}

test "an item may be a list of properties" {
  with_a_to_e(() => {
    both = `"properties": [["symmetric", "single_block"]]`
    expect summary(select(both, 1000)) == "C 76 []"
    expect summary(select(both + `, "exclude": [C]`, 1000)) == "E 78 []"
    expect summary(select(both, 75)) == ` 0 [["symmetric","single_block"]]`

    repeated = `"properties": [["wide", "symmetric"], "tall", ["symmetric", "wide"], ["tall"]]`
    expect summary(select(repeated, 1000)) == ` 0 [["wide","symmetric"],"tall"]`
    expect summary(select(`"properties": [["tall", "tall"], "tall"]`, 1000))
      == ` 0 [["tall","tall"]]`
    for bad in [`[[]]`, `[[["tall"]]]`, `[["pretty"]]`, `[1]`, `[null]`] {
      expect select("\"properties\": {bad}", 1000).status() == 400
    }
  })
}

// That many different lists of two properties, each written in both orders.
fn pairs_of_properties(count: Int) -> Text {
  pairs = Property.all[2..].flat_map(other => [(Property.square, other), (Property.tall, other)])
  written =
    pairs[..count].map(((a, b)) => "[\"{a.name}\", \"{b.name}\"], [\"{b.name}\", \"{a.name}\"]")
  "\"properties\": [{written.join(", ")}]"
}

test "a request may have 32 different items, and no more" {
  with_server(() => {
    expect select(pairs_of_properties(32), 0).int_at("uncovered.size") == 32
    expect select(pairs_of_properties(33), 0).status() == 400
    expect select(pairs_of_properties(31) + `, "require": ["real", "real"]`, 0).status() == 200
    expect select(pairs_of_properties(32) + `, "require": ["real"]`, 0).status() == 400
  })
}

test "every file has what's required, and nothing that's forbidden" {
  with_a_to_e(() => {
    expect summary(select(cholesky, 1000)) == `AC 140 ["wide"]`
    expect summary(select(cholesky + `, "forbid": ["diagonal"]`, 1000))
      == `C 76 ["wide","diagonal"]`
    expect summary(select(cholesky, 10)) == ` 0 ["wide","diagonal","symmetric"]`
    expect summary(select(`"forbid": ["symmetric", "wide"]`, 1000)) == "B 70 []"
    expect summary(select(`"require": ["wide"], "forbid": ["wide"]`, 1000)) == ` 0 ["wide"]`
    expect summary(select(`"require": ["tall"], "properties": [["tall"]]`, 1000)) == ` 0 [["tall"]]`
    expect select(`"require": [["wide"]]`, 1000).status() == 400
  })
}

test "unknown ids in exclude are ignored, however many there are" {
  with_a_to_e(() => {
    unknown = List.filled_by(2_000, at => "\"{at.zero_pad(64)}\"").join(", ")
    expect summary(select("\"exclude\": [A, B, D, E, \"\", {unknown}]", 1000)) == "C 76 []"
  })
}

test "included files come first, and count as chosen" {
  with_a_to_e(() => {
    twice = `"include": [E, C, E], "properties": ["symmetric", "wide"]`
    expect summary(select(twice, 212)) == "ECD 212 []"
    expect summary(select(twice, 211)) == `EC 154 ["wide"]`
    over = select(twice, 153)
    expect over.status() == 422
    expect over.body == `{"error":"over_budget","message":"the included files exceed the budget"}`
    expect summary(select(`"include": [E], "properties": ["symmetric", "wide"]`, 1000))
      == "EDA 200 []"
  })
}

test "an include that can't be met gets the first error that applies to any of its ids" {
  with_a_to_e(() => {
    ruled_out = select(`"include": [A, B, D], "require": ["symmetric"]`, 0)
    expect error_of(ruled_out) == "422 ruled_out" and ruled_out.text_at("id") == Letter.b.id()
    expect ruled_out.text_at("message").contains(Letter.b.id())

    for id in ["0".repeat(64), "", "x".repeat(40_000)] {
      unknown = select("\"include\": [B, \"{id}\", F], \"require\": [\"symmetric\"]", 0)
      expect error_of(unknown) == "422 unknown_file" and unknown.text_at("id") == id
    }

    expect error_of(select(`"include": [A], "exclude": [A]`, 1000)) == "422 ruled_out"
    expect error_of(select(`"include": [A], "forbid": ["diagonal"]`, 1000)) == "422 ruled_out"
    expect error_of(select(`"include": [F], "exclude": [F]`, 1000)) == "422 unknown_file"
  })
}

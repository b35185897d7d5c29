import random
import ./properties { Property }

fn sample(id: Str, bytes: Size, has: [Property]) -> Candidate {
  Candidate { id, name: id, bytes, properties: has, fingerprint: id }
}

fn Selection.ids(self) -> Text { @files.map(file => file.id).join(" ") }

fn select_for(library: [Candidate], properties: [Property], budget_bytes: Size) -> Selection {
  select(library, Wanted {
    properties: properties.map(property => Item.one(property)),
    budget_bytes,
  })
}

test "the budget can be met exactly, but not passed" {
  library = [sample("a", 60, [:tall]), sample("b", 40, [:wide])]
  expect select_for(library, [:tall, :wide], 100).uncovered.is_empty()
  expect select_for(library, [:tall, :wide], 99).uncovered == [:one(:tall)]
  expect select_for(library, [:tall, :wide, :tall], 0)
    == Selection { files: [], total_bytes: 0, uncovered: [:one(:tall), :one(:wide)] }
  expect select_for([], [:tall], 100).uncovered == [:one(:tall)]
}

test "a cheap file doesn't crowd out one that covers everything" {
  library = [sample("cheap", 1, [:tall]), sample("both", 100, [:tall, :complex])]
  expect select_for(library, [:tall, :complex], 100).ids() == "both"
}

fn random_library(edit rng: random.Rng, size: Int) -> List<Candidate> {
  List.filled_by(size, at => {
    sample("{at}", 1 + rng.below(30), Property.all.filter(_ => rng.below(8) == 0))
  })
}

fn listed_in(item: Item) -> List<Property> {
  match item {
    :one(only) => [only]
    :all(listed) => listed
  }
}

fn plainly_covers(file: Candidate, item: Item) -> Bool {
  listed_in(item).all(property => file.properties.has(property))
}

// How many of the items these files miss, and their bytes.
fn shortfall(files: [Candidate], items: [Item]) -> (Int, Int) {
  missed = items.count(item => not files.any(file => plainly_covers(file, item)))
  (missed, files.sum(file => file.bytes))
}

fn subsets_of(library: [Candidate]) -> List<List<Candidate>> {
  var subsets: List<List<Candidate>> = [[]]
  for file in library { subsets += subsets.map(subset => subset + [file]) }
  subsets
}

// One property, or two that some file has.
fn random_item(edit rng: random.Rng, property: Property, library: [Candidate]) -> Item {
  others = library.first_where(file => file.properties.has(property))?.properties else []
  if rng.below(2) == 0 and rng.choice(others) is some(other) { return :all([property, other]) }
  :one(property)
}

test "for up to 12 items, no set covers more, or as many in fewer bytes" (seed: u64) {
  var rng = random.new(seed)
  library = random_library(edit rng, 7)
  items = Property.all[..rng.below(13)].map(property => random_item(edit rng, property, library))
  budget = rng.below(80)

  scores = subsets_of(library).map(subset => shortfall(subset, items))
  chosen = cover.choose(library, items.map(item => item.mask()), budget)
  expect shortfall(chosen, items) == scores.filter(score => score.1 <= budget).min()
}

test "a list of properties is covered only by a file that has them all, which alone adds variety" {
  library = [
    sample("symmetric", 1, [:symmetric]),
    sample("large", 1, [:large]),
    sample("both", 100, [:symmetric, :large]),
  ]

  wanted = Wanted { properties: [:all([:symmetric, :large])], budget_bytes: 999 }
  expect select(library, wanted).ids() == "both"
  expect select(library, Wanted { ..wanted, budget_bytes: 99 })
    == Selection { files: [], total_bytes: 0, uncovered: wanted.properties }
}

test "the last of 32 items can be covered" {
  pairs = Property.all[2..18].flat_map(other => [Item.all([:square, other]), :all([:tall, other])])
  library = [sample("a", 1, [:tall, Property.all[17]])]
  chosen = select(library, Wanted { properties: pairs, budget_bytes: 1 })
  expect chosen.ids() == "a" and chosen.uncovered == pairs[..31]
}

test "with every property wanted, nothing that would still fit could cover more" {
  var rng = random.new(u64(each(0..3)))
  (library, budget) = (random_library(edit rng, 40), each(30, 70, 1_000))
  chosen = select_for(library, Property.all, budget)
  expect chosen.files.all(file => library.has(file))
  expect Set.of(chosen.files.map(file => file.id)).size == chosen.files.size
  for file in library.filter(file => file.bytes <= budget - chosen.total_bytes) {
    expect not file.properties.any(property => chosen.uncovered.has(:one(property)))
  }
}

test "spare bytes go to the most different file that has a wanted property" {
  library = [
    sample("first", 10, [:tall, :real, :small]),
    sample("similar", 11, [:tall, :real, :small]),
    sample("different", 20, [:tall, :complex, :large]),
    sample("unwanted", 1, [:wide, :pattern, :medium]),
  ]

  expect select_for(library, [:tall], 29).ids() == "first similar"
  expect select_for(library, [:tall], 30).ids() == "first different"
  expect select_for(library, [:tall], 999).ids() == "first different similar"
  expect select_for(library, [], 999).ids() == "unwanted first different similar"
}

test "a file's match joins it only to cover another wanted property" {
  library = [
    sample("tidy", 10, [:square, :banded]),
    Candidate { ..sample("shuffled", 11, [:square, :unsymmetric]), fingerprint: "tidy" },
  ]

  expect select_for(library, [], 999).ids() == "tidy"
  expect select_for(library, [:square], 999).ids() == "tidy"
  expect select_for(library, [:banded, :unsymmetric], 999).ids() == "tidy shuffled"
}

test "required properties don't count toward the 12 items whose cover is the best" {
  twelve = Property.all[..12]
  singles = twelve.map(property => sample(property.name, 10, [property, :real]))
  library = [sample("plain", 1, [:real]), sample("all", 119, twelve + [:real])] + singles
  properties = twelve.map(property => Item.one(property))
  expect select(library, Wanted { properties, required: [:real], budget_bytes: 119 }).ids() == "all"
}

test "a required property alone is covered by the smallest file that has it" {
  library = [sample("a", 9, [:real, :tall]), sample("b", 8, [:real]), sample("c", 1, [:pattern])]
  expect select(library, Wanted { required: [:real], budget_bytes: 16 }).ids() == "b"
}

test "variety is measured from the included files too" {
  library = [
    sample("bug", 10, [:tall, :real]),
    sample("similar", 1, [:tall, :real]),
    sample("different", 5, [:wide, :complex]),
  ]

  expect select(library, Wanted { include: ["bug"], budget_bytes: 15 }).ids() == "bug different"
}

// These have so few properties and fingerprints that a request's parts often meet.
fn crowded_library(edit rng: random.Rng) -> List<Candidate> {
  List.filled_by(7, at => {
    file = sample("{at}", 1 + rng.below(20), Property.all[..5].filter(_ => rng.below(2) == 0))
    Candidate { ..file, fingerprint: "{rng.below(5)}" }
  })
}

fn few_properties(edit rng: random.Rng, count: Int) -> List<Property> {
  List.filled_by(count, _ => Property.all[rng.below(5)])
}

fn random_request(edit rng: random.Rng) -> Wanted {
  properties = List.filled_by(rng.below(7), _ => {
    listed = few_properties(edit rng, 1 + rng.below(3))
    if rng.below(3) == 0 { Item.one(listed[0]) } else { :all(listed) }
  })

  Wanted {
    properties,
    required: few_properties(edit rng, rng.below(5) / 2),
    forbid: few_properties(edit rng, rng.below(4) / 3),
    include: List.filled_by(rng.below(6) / 2, _ => "{rng.below(8)}"),
    exclude: List.filled_by(rng.below(3), _ => "{rng.below(8)}"),
    budget_bytes: rng.below(60),
  }
}

fn plainly_allows(wanted: Wanted, file: Candidate) -> Bool {
  wanted.required.all(property => file.properties.has(property))
    and not wanted.forbid.any(property => file.properties.has(property))
    and not wanted.exclude.has(file.id)
}

fn plain_items(wanted: Wanted) -> List<Item> {
  var items = List<Item>()
  for item in wanted.properties + wanted.required.map(property => Item.one(property)) {
    if not items.any(other => Set.of(listed_in(other)) == Set.of(listed_in(item))) {
      items.push(item)
    }
  }

  items
}

// Compares the answer with a plain reading of the request, and its cover with every allowed set's.
fn expect_plain_answer(library: [Candidate], wanted: Wanted) {
  var included = List<Candidate>()
  for id in wanted.include {
    file = library.first_where(other => other.id == id) else {
      expect select(library, wanted) fails inclusion.UnmetInclude.unknown_file(named)
        and named == id
      return
    }

    included.push_unique(file)
  }

  if included.first_where(file => not plainly_allows(wanted, file)) is some(file) {
    expect select(library, wanted) fails inclusion.UnmetInclude.ruled_out(named)
      and named == file.id
    return
  }

  (items, budget) = (plain_items(wanted), wanted.budget_bytes)
  others = library.filter(file => plainly_allows(wanted, file) and not included.has(file))
  scores = subsets_of(others).map(subset => shortfall(included + subset, items))
  best = scores.filter(score => score.1 <= budget).min() else {
    expect select(library, wanted) fails inclusion.UnmetInclude.over_budget
    return
  }

  chosen = select(library, wanted)
  files = chosen.files
  expect files[..included.size] == included and files[included.size..].all(file => others.has(file))
  expect chosen.total_bytes == shortfall(files, items).1 and chosen.total_bytes <= budget
  expect chosen.uncovered == items.filter(item => not files.any(file => plainly_covers(file, item)))

  // The best cover comes first. The rest were asked for, and are like no file before them.
  prefixes = List.filled_by(files.size + 1, size => shortfall(files[..size], items))
  for at in (prefixes.find(best) else panic("the cover isn't the best"))..files.size {
    expect items.is_empty() or items.any(item => plainly_covers(files[at], item))
    expect files[..at].all(earlier => earlier.fingerprint != files[at].fingerprint)
  }
}

test "any request gets the answer that a plain model gives" (seed: u64) {
  var rng = random.new(seed)
  library = crowded_library(edit rng)
  for _ in 0..20 { expect_plain_answer(library, random_request(edit rng)) }
}

import random

fn sample(id: Str, bytes: Size, has: [Property]) -> Candidate {
  Candidate { id, name: id, bytes, properties: has, fingerprint: id }
}

fn Selection.ids(self) -> Text { @files.map(file => file.id).join(" ") }

test "the budget can be met exactly, but not passed" {
  library = [sample("a", 60, [:tall]), sample("b", 40, [:wide])]
  expect select(library, [:tall, :wide], 100).uncovered.is_empty()
  expect select(library, [:tall, :wide], 99).uncovered == [:tall]
  expect select(library, [:tall, :wide, :tall], 0)
    == Selection { files: [], total_bytes: 0, uncovered: [:tall, :wide] }
  expect select([], [:tall], 100).uncovered == [:tall]
}

test "a cheap file doesn't crowd out one that covers everything" {
  library = [sample("cheap", 1, [:tall]), sample("both", 100, [:tall, :complex])]
  expect select(library, [:tall, :complex], 100).ids() == "both"
}

fn random_library(edit rng: random.Rng, size: Int) -> List<Candidate> {
  List.filled_by(size, at => {
    sample("{at}", 1 + rng.below(30), Property.all.filter(_ => rng.below(8) == 0))
  })
}

// How many wanted properties these files miss, and their bytes.
fn shortfall(files: [Candidate], wanted: [Property]) -> (Int, Int) {
  had = files.flat_map(file => file.properties)
  (wanted.count(property => not had.has(property)), files.sum(file => file.bytes))
}

test "for up to 12 properties, no set covers more, or as many in fewer bytes" (seed: u64) {
  var rng = random.new(seed), subsets: List<List<Candidate>> = [[]]
  library = random_library(edit rng, 7)
  (wanted, budget) = (Property.all[..rng.below(13)], rng.below(80))
  for file in library { subsets += subsets.map(subset => subset + [file]) }

  best = subsets.map(subset => shortfall(subset, wanted)).filter(score => score.1 <= budget).min()
  expect shortfall(cover.choose(library, wanted, budget), wanted) == best
}

test "with every property wanted, nothing that would still fit could cover more" {
  var rng = random.new(u64(each(0..3)))
  (library, budget) = (random_library(edit rng, 40), each(30, 70, 1_000))
  chosen = select(library, Property.all, budget)
  expect chosen.files.all(file => library.has(file))
  expect Set.of(chosen.files.map(file => file.id)).size == chosen.files.size
  for file in library.filter(file => file.bytes <= budget - chosen.total_bytes) {
    expect not file.properties.any(property => chosen.uncovered.has(property))
  }
}

test "spare bytes go to the most different file that has a wanted property" {
  library = [
    sample("first", 10, [:tall, :real, :small]),
    sample("similar", 11, [:tall, :real, :small]),
    sample("different", 20, [:tall, :complex, :large]),
    sample("unwanted", 1, [:wide, :pattern, :medium]),
  ]

  expect select(library, [:tall], 29).ids() == "first similar"
  expect select(library, [:tall], 30).ids() == "first different"
  expect select(library, [:tall], 999).ids() == "first different similar"
  expect select(library, [], 999).ids() == "unwanted first different similar"
}

test "a file's match joins it only to cover another wanted property" {
  library = [
    sample("tidy", 10, [:square, :banded]),
    Candidate { ..sample("shuffled", 11, [:square, :unsymmetric]), fingerprint: "tidy" },
  ]

  expect select(library, [], 999).ids() == "tidy"
  expect select(library, [:square], 999).ids() == "tidy"
  expect select(library, [:banded, :unsymmetric], 999).ids() == "tidy shuffled"
}

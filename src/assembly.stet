// Makes a matrix of a file's entry lines, by adding up each position's values and mirroring them.
part of matrix_market

spec fn fits(entries: [Entry], size: SizeLine, storage: Storage) -> Bool {
  (storage is :general or size.rows == size.columns)
    and every entry in entries { entry.row < size.rows and entry.column < size.columns }
}

spec fn lines_at(listed: [Entry], position: Int) -> [Entry] {
  listed.filter(line => line.position() == position)
}

// The most items that a list can have in running code. A claim's lists have no limit, so it has to
// say that one is within this before it can pass it to code such as `sum_of`.
const max_list_size = 1 << 48

// The entry is at a position that's listed, and has the sum of all its lines.
spec fn is_sum(entry: Entry, listed: [Entry], field: Field) -> Bool {
  given = lines_at(listed, entry.position())
  (any line in listed { line.row == entry.row and line.column == entry.column })
    and given.size <= max_list_size
    and sum_of(given, field) == entry.value
}

// There's one entry for each position that's listed, with its sum.
spec fn are_sums(sums: [Entry], listed: [Entry], field: Field) -> Bool {
  is_ascending(sums)
    and (every entry in sums { is_sum(entry, listed, field) })
    and every line in listed {
      any entry in sums { entry.position() == line.position() }
    }
}

spec fn with_images(entries: [Entry], storage: Storage) -> [Entry] {
  entries + entries.filter(entry => storage.mirrors(entry)).map(entry => storage.image_of(entry))
}

spec fn lists_both_sides(listed: [Entry], storage: Storage) -> Bool {
  storage is not :general and any a in listed {
    any b in listed {
      a.row != a.column and b.row == a.column and b.column == a.row
    }
  }
}

// The matrix has just these entries and their mirror images, apart from those that are zero.
spec fn is_made_of(built: Matrix, entries: [Entry], storage: Storage) -> Bool {
  is_permutation(
    built.entries,
    with_images(entries, storage).filter(entry => not entry.value.is_zero()),
  )
}

// The matrix that a file's entry lines stand for.
fn assemble(banner: Banner, size: SizeLine, take listed: List<Entry>) -> Matrix {
  proved require fits(listed, size, banner.storage)
  claim if succeeds { result.rows == size.rows and result.columns == size.columns }
  claim if succeeds {
    result.entries.size <= with_images(old listed, banner.storage).size
  }

  // The matrix is made of each position's sum. `lines` is the order in which they were added.
  claim if succeeds {
    any lines: List<Entry> {
      any sums: List<Entry> {
        is_permutation(lines, old listed)
          and are_sums(sums, lines, banner.field)
          and is_made_of(result, sums, banner.storage)
      }
    }
  }

  // A full matrix with the wrong first line is never doubled. The only other reason to refuse these
  // lines is a sum that's too large.
  claim if lists_both_sides(old listed, banner.storage) { fails }
  claim if fails and not lists_both_sides(old listed, banner.storage) {
    any lines: List<Entry> {
      is_permutation(lines, old listed) and any line in lines {
        sum_of(lines_at(lines, line.position()), banner.field) is none
      }
    }
  }

  // Adding up changes nothing for a file that gives each position once.
  claim if (old listed).all_distinct(entry => entry.position())
      and not lists_both_sides(old listed, banner.storage) {
    succeeds and is_made_of(result, old listed, banner.storage)
  }

  listed.sort_by_int(entry => entry.position())
  proof order_is_ignored(listed, old listed, banner.storage)
  proof permutation_distinct(listed, old listed, entry => entry.position())
  prove if (old listed).all_distinct(entry => entry.position()) { is_ascending(listed) }
  sums = add_up(listed, banner.field)
  proof sums_keep_positions(sums, listed, banner, size)
  prove with_images(sums, banner.storage).size <= with_images(listed, banner.storage).size
  mirror(sums, size, banner.storage)
}

// Entries that are zero stay until now, so that they too count as listing their side.
fn mirror(take entries: List<Entry>, size: SizeLine, storage: Storage) -> Matrix {
  proved require is_ascending(entries), fits(entries, size, storage)
  claim fails == lists_both_sides(old entries, storage)
  claim if succeeds { result.rows == size.rows and result.columns == size.columns }
  claim if succeeds { is_made_of(result, old entries, storage) }
  claim if succeeds {
    result.entries.size <= with_images(old entries, storage).size
  }

  images = entries.filter(entry => storage.mirrors(entry)).map(entry => storage.image_of(entry))
  Matrix(size.rows, size.columns, entries + images) catch repeat {
    fail Invalid.both_sides(Int(repeat.row) + 1, Int(repeat.column) + 1)
  }
}

// One entry for each position that's listed, even if its sum is zero.
fn add_up(listed: [Entry], field: Field) -> List<Entry> {
  proved require listed.sorted((a, b) => a.position() < b.position())
  claim fails == any line in listed { sum_of(lines_at(listed, line.position()), field) is none }
  claim if succeeds { are_sums(result, listed, field) }
  claim if succeeds {
    result.size <= listed.size
      and result.count(entry => entry.row != entry.column)
        <= listed.count(line => line.row != line.column)
  }

  claim if is_ascending(listed) { succeeds and result == listed }

  proof runs_are_positions(listed)
  listed.chunks_by(entry => entry.position()).map(given => {
    first = given[0]
    value =
      sum_of(given, field) else fail Invalid.bad_sum(Int(first.row) + 1, Int(first.column) + 1)

    Entry { ..first, value }
  })
}

// The value of a position that has these lines, or none if it's too large.
fn sum_of(given: [Entry], field: Field) -> Value? {
  if given is [only] { return only.value }

  match field {
    :real => Value(try float_sum(given.map(entry => entry.value.real())))
    :integer => Value(try integer_sum(given.map(entry => entry.value.real())))
    :complex => Value(
      try float_sum(given.map(entry => entry.value.real())),
      try float_sum(given.map(entry => entry.value.imaginary())),
    )
    :pattern => Value(1.0)
  }
}

// This rounds only once, so that the order of a file's lines can't change its matrix.
fn float_sum(numbers: [F64]) -> F64? {
  sum = math.exact_sum(numbers)
  if sum.is_finite() or numbers.any(number => not number.is_finite()) { sum } else { none }
}

// A float sum wouldn't do, since 2^53 + 1 rounds to a number that's in range.
fn integer_sum(numbers: [F64]) -> F64? {
  sum = numbers.sum(number => i128(number.to_int() else panic("it was read as an integer")))
  exact_float(try Int.of(sum))
}

// Whether the entry stands for a second one, across the diagonal.
fn Storage.mirrors(self, entry: Entry) -> Bool {
  self is not :general and entry.row != entry.column
}

fn Storage.image_of(self, entry: Entry) -> Entry {
  value = match self {
    :general | :symmetric => entry.value
    :skew_symmetric => entry.value.negated()
    :hermitian => entry.value.conjugate()
  }

  Entry { row: entry.column, column: entry.row, value }
}

// Reads the lines of a Matrix Market file in coordinate form. assembly.stet makes a matrix of them.
part assembly, proofs/assembly

import math
import ./floats
import ./matrix { Dimension, Entry, Matrix, Value, is_ascending, max_dimension, max_entries }

// The kind of value that a file says it holds, and how many numbers it writes for each.
pub table Field | numbers: Int {
  real          | 1
  integer       | 1
  complex       | 2
  pattern       | 0
}

// With any storage but `general`, an entry stands for its mirror image too.
table Storage    | word: Str {
  general        | "general"
  symmetric      | "symmetric"
  skew_symmetric | "skew-symmetric"
  hermitian      | "hermitian"
}

pub data MatrixFile { field: Field, matrix: Matrix }

// Why a file was refused. Lines, rows and columns count from 1.
pub type Invalid =
  | bad_banner
  | bad_size_line
  | too_large
  | bad_position(line: Int)
  | bad_value(line: Int)
  | bad_diagonal(line: Int)
  | wrong_count(declared: Int)
  | bad_sum(row: Int, column: Int)
  | both_sides(row: Int, column: Int)

data Banner { field: Field, storage: Storage }
data SizeLine { rows: Dimension, columns: Dimension, count: Int }

// A larger integer could be rounded, and two different matrices would then compare as equal.
const max_exact_integer = 1 << 53

// `entry_limit` counts every entry line, and its mirror image. Only tests lower it.
pub fn parse(bytes: [u8], entry_limit: Size = max_entries) -> MatrixFile {
  claim if succeeds { result.matrix.entries.size <= entry_limit }

  (first_line, rest) = bytes.cut('\n')
  banner = parse_banner(first_line) else fail Invalid.bad_banner
  body = rest else fail Invalid.bad_size_line

  var size_line: SizeLine? = none, listed = List<Entry>(), line_number = 1, images = 0
  for line in body.split('\n') {
    invariant if size_line is some(known) {
      fits(listed, known, banner.storage)
    } else {
      listed.size == 0
    }

    invariant images == listed.count(entry => banner.storage.mirrors(entry))
    invariant listed.size + images <= entry_limit

    line_number += 1
    text = line.trim()
    if text.is_empty() or text.starts_with("%") { continue }

    if size_line is some(size) {
      entry = parse_entry(text, line_number, banner.field, size)
      if not banner.storage.allows(entry) { fail Invalid.bad_diagonal(line_number) }
      listed.push(entry)
      if banner.storage.mirrors(entry) { images += 1 }
      if listed.size + images > entry_limit { fail Invalid.too_large }
    } else {
      size_line = parse_size_line(text, banner.storage)
    }
  }

  size = size_line else fail Invalid.bad_size_line
  if listed.size != size.count { fail Invalid.wrong_count(size.count) }
  MatrixFile { field: banner.field, matrix: assemble(banner, size, listed) }
}

// No valid line has more than five words, so this stops at six, however long the line is.
fn first_words(line: [u8]) -> List<[u8]> {
  var words = List<[u8]>()
  for word in line.words() {
    words.push(word)
    if words.size == 6 { break }
  }

  words
}

fn parse_banner(line: [u8]) -> Banner? {
  words = first_words(line).map(word => word.lower_ascii().utf8_lossy())
  ["%%matrixmarket", "matrix", "coordinate", field, storage] = words else return none
  Banner {
    field: try Field.from_name(field),
    storage: try Storage.all.first_where(known => known.word == storage),
  }
}

fn parse_size_line(line: [u8], storage: Storage) -> SizeLine {
  numbers = first_words(line).map(word => word.to_int())
  [some(rows), some(columns), some(count)] = numbers else fail Invalid.bad_size_line
  if rows < 0 or columns < 0 or count < 0 { fail Invalid.bad_size_line }
  if storage is not :general and rows != columns { fail Invalid.bad_size_line }
  if max(rows, columns) > max_dimension or count > max_entries { fail Invalid.too_large }
  SizeLine { rows, columns, count }
}

fn parse_entry(line: [u8], line_number: Int, field: Field, size: SizeLine) -> Entry {
  words = first_words(line)
  if words.size != 2 + field.numbers { fail Invalid.bad_value(line_number) }
  Entry {
    row: parse_index(words[0], size.rows) else fail Invalid.bad_position(line_number),
    column: parse_index(words[1], size.columns) else fail Invalid.bad_position(line_number),
    value: parse_value(words[2..], field) else fail Invalid.bad_value(line_number),
  }
}

fn parse_index(word: [u8], size: Dimension) -> u32? {
  number = try word.to_int()
  if 1 <= number <= size { u32(number - 1) } else { none }
}

fn parse_value(words: [[u8]], field: Field) -> Value? {
  require words.size == field.numbers

  match field {
    :real => Value(try floats.parse(words[0]))
    :integer => Value(try exact_float(try words[0].to_int()))
    :complex => Value(try floats.parse(words[0]), try floats.parse(words[1]))
    :pattern => Value(1.0)
  }
}

fn exact_float(number: Int) -> F64? {
  if -max_exact_integer <= number <= max_exact_integer { F64(number) } else { none }
}

// It isn't enough for an entry on the diagonal to be its own image, since a NaN always is.
fn Storage.allows(self, entry: Entry) -> Bool {
  if entry.row != entry.column { return true }

  match self {
    :general | :symmetric => true
    :skew_symmetric => entry.value.is_zero()
    :hermitian => entry.value.is_real()
  }
}

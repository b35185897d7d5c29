part of structure

// Once the mirror images are sorted, comparing them in order tests each nonzero against the one
// opposite it.
proof fn sorting_pairs_opposites(
  subject: Matrix,
  mirrored: [Entry],
  agree: fn(Value, Value) -> Bool,
) {
  require is_permutation(mirrored, subject.entries.map(entry => Entry {
    ..entry,
    row: entry.column,
    column: entry.row,
  }))

  require mirrored.sorted((a, b) => a.position() < b.position())
  claim is_mirrored_by(subject, agree)
    == (subject.rows == subject.columns and every at, entry in subject.entries {
      mirrored[at].position() == entry.position() and agree(entry.value, mirrored[at].value)
    })

  matrix.neighbors_in_order_ascend(subject.entries)
  prove mirrored.all_distinct(entry => entry.position())
  prove matrix.is_ascending(mirrored)
  prove every image in mirrored {
    any entry in subject.entries {
      image.row == entry.column and image.column == entry.row and image.value == entry.value
    }
  }

  prove every entry in subject.entries {
    any image in mirrored {
      image.row == entry.column and image.column == entry.row and image.value == entry.value
    }
  }

  if is_mirrored_by(subject, agree) {
    matrix.positions_line_up(subject.entries, mirrored)
    prove every at, entry in subject.entries { agree(entry.value, mirrored[at].value) }
  }
}

// A row's or a column's part has nonzeros only if it has some itself, or it could be split off.
proof fn empty_nodes_are_alone(subject: Matrix, parts: [Int], node: Int) {
  require is_finest_split(subject, parts), 0 <= node < parts.size
  claim (nonzeros_in(subject, parts, parts[node]) > 0)
    == any entry in subject.entries { entry.row == node or subject.rows + entry.column == node }

  if every entry in subject.entries { entry.row != node and subject.rows + entry.column != node } {
    apart = range_list(0, parts.size).map(other => Int(other == node))
    prove is_split(subject.entries, subject.rows, apart)
  }
}

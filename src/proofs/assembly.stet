part of matrix_market

spec fn runs_of(listed: [Entry]) -> [List<Entry>] { listed.chunks_by(line => line.position()) }

// Once the lines are sorted, each run of them is all the lines of one position.
proof fn runs_are_positions(sorted: [Entry]) {
  require sorted.sorted((a, b) => a.position() < b.position())
  decreases sorted.size

  spec runs = runs_of(sorted)
  claim every run in runs {
    sorted.has(run[0]) and identical(run, lines_at(sorted, run[0].position()))
  }

  claim every later in 0..runs.size {
    every earlier in 0..later { runs[earlier][0].position() < runs[later][0].position() }
  }

  claim every line in sorted {
    any run in runs { run[0].position() == line.position() }
  }

  claim runs.count(run => run[0].row != run[0].column)
    <= sorted.count(line => line.row != line.column)
  claim if is_ascending(sorted) {
    runs.size == sorted.size and every at, line in sorted { runs[at] == [line] }
  }

  if sorted.size > 0 {
    position = sorted[0].position()
    end = runs[0].size
    (first, rest) = (sorted[..end], sorted[end..])
    prove identical(runs, [first] + runs_of(rest)) by {
      unfold sorted.chunks_by(line => line.position()) 1
    }

    prove every line in first { line.position() == position }
    prove every line in rest { line.position() > position }
    prove identical(sorted, first + rest)
    runs_are_positions(rest)
    prove identical(lines_at(sorted, position), first)
    prove every line in rest {
      identical(lines_at(sorted, line.position()), lines_at(rest, line.position()))
    }
  }
}

// Sorting the lines changes neither their mirror images nor whether they clash with one.
proof fn order_is_ignored(a: [Entry], b: [Entry], storage: Storage) {
  require is_permutation(a, b)
  claim lists_both_sides(a, storage) == lists_both_sides(b, storage)
  claim is_permutation(with_images(a, storage), with_images(b, storage))
}

// The sums are at the same positions as the lines, so what holds of those positions still does.
proof fn sums_keep_positions(sums: [Entry], listed: [Entry], banner: Banner, size: SizeLine) {
  require are_sums(sums, listed, banner.field), fits(listed, size, banner.storage)
  claim fits(sums, size, banner.storage)
  claim lists_both_sides(sums, banner.storage) == lists_both_sides(listed, banner.storage)
}

// A matrix as a graph. Its nodes are the rows and then the columns, and each nonzero joins its row
// to its column.
import splitmix
import ./matrix { Matrix }

pub type Node = u32

// `weight` is a hash of the entry's value.
pub data Neighbor { node: Node, weight: u64 }

// The neighbors of node n are `all[starts[n]..starts[n + 1]]`.
pub type Neighbors { starts: List<u32>, all: List<Neighbor> }

pub fn Neighbors.new(subject: Matrix) -> Neighbors {
  var starts = List.filled(subject.rows + subject.columns + 1, u32(0))
  for entry in subject.entries {
    starts[entry.row] += 1
    starts[subject.rows + entry.column] += 1
  }

  // This leaves each node's end, which moves back to its start as its neighbors are filled in.
  for node in 1..starts.size { starts[node] += starts[node - 1] }

  var all = List.filled(2 * subject.entries.size, Neighbor { node: 0, weight: 0 })
  for entry in subject.entries {
    weight = hash([entry.value.real_bits, entry.value.imaginary_bits])
    column = u32(subject.rows + entry.column)
    for (from, to) in [(entry.row, column), (column, entry.row)] {
      starts[from] -= 1
      all[starts[from]] = Neighbor { node: to, weight }
    }
  }

  Neighbors { starts, all }
}

pub fn Neighbors.of(self, node: Node) -> [Neighbor] { @all[@starts[node]..@starts[node + 1]] }

// Saved fingerprints are built from this, so changing it would hide old files from new ones.
pub fn hash(words: [u64]) -> u64 {
  var state: u64 = 0
  for word in words { state = splitmix.mix(state +% splitmix.increment +% word) }
  state
}

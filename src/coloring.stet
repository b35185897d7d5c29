// Repeated neighbor comparison, which is also called color refinement. All rows start with one
// color, and all columns with another. Nodes keep sharing a color only while they have the same
// values toward the nodes of every color.
//
// No choice here may depend on a node's number, or on its place within its color. That's what gives
// a renumbered matrix the same colors, in the same rounds.
import ./matrix { Matrix }
import ./neighbors { Neighbor, Neighbors, Node, hash }

// The nodes of a color are next to each other in `order`, and the color is where they start.
pub type Color = u32

pub type Coloring {
  neighbors: Neighbors,
  pub readonly order: List<Node>,

  // By node.
  place_of: List<u32>,
  color_of: List<Color>,
  tally_of: List<u32?>,  // an index into a round's tallies, and none between rounds

  // By color.
  end_of: List<u32>,
  is_pending: List<Bool>,

  pending: List<Color> = [],    // the colors whose neighbors are still to be compared
  splits: List<Color> = [],     // the colors that were split off, oldest first
  pub readonly steps: Int = 0,  // roughly how many nodes and entries have been visited
}

// The total weight of a node's entries toward the color that's being compared.
data Tally { node: Node, color: Color, weight: u64 }

pub fn Coloring.new(subject: Matrix) -> Coloring {
  size = subject.rows + subject.columns
  var coloring = Coloring {
    neighbors: Neighbors(subject),
    order: List.filled_by(size, node => u32(node)),
    place_of: List.filled_by(size, node => u32(node)),
    color_of: List.filled_by(size, node => u32(if node < subject.rows { 0 } else { subject.rows })),
    tally_of: List.filled(size, none),
    end_of: List.filled(size, u32(0)),
    is_pending: List.filled(size, false),
  }

  for (start, end) in [(0, subject.rows), (subject.rows, size)] {
    if start == end { continue }
    coloring.end_of[start] = u32(end)
    coloring.add_pending(u32(start))
  }

  coloring
}

// A hash that's the same for every renumbering of a matrix, and seldom for any other matrix.
pub fn fingerprint(subject: Matrix) -> u64 {
  var coloring = Coloring(subject)
  var summary = hash([u64(subject.rows), u64(subject.columns), u64(subject.entries.size)])
  while coloring.next_round() is some(seen) { summary = hash([summary, seen]) }
  summary
}

pub fn Coloring.members(self, color: Color) -> [Node] { @order[color..@end_of[color]] }

// Compares every node's entries toward one color, and splits the colors whose nodes differ. Returns
// a hash of what it saw, or none if there's nothing left to compare.
pub fn Coloring.next_round(edit self) -> u64? {
  compared = try @pending.pop()
  @is_pending[compared] = false

  var tallies = @tally_neighbors(compared), seen = u64(compared)
  tallies.sort_by(tally => (tally.color, tally.weight))
  for tally in tallies { seen = hash([seen, u64(tally.color), tally.weight]) }
  for same_color in tallies.chunks_by(tally => tally.color) { @split_by_weight(same_color) }
  seen
}

// The first color, from `start` on, that several nodes share. Empty rows and columns don't count,
// since any order of them is as good as another.
pub fn Coloring.first_tie(edit self, start: Color) -> Color? {
  var color = start
  while color < @order.size {
    @steps += 1
    if @members(color).size > 1 and not @neighbors.of(@order[color]).is_empty() { return color }
    color = @end_of[color]
  }

  none
}

// Breaks a tie, by giving one of its nodes a color of its own.
pub fn Coloring.single_out(edit self, node: Node) {
  @add_pending(@split_off(@color_of[node], [node]))
}

pub fn Coloring.checkpoint(self) -> Size {
  require @pending.is_empty()

  @splits.size
}

// Restores the colors of a checkpoint, though not the order of the nodes within them.
pub fn Coloring.go_back_to(edit self, checkpoint: Size) {
  while @pending.pop() is some(color) { @is_pending[color] = false }
  for part in reverse @splits.split_off(checkpoint) {
    whole = @color_of[@order[part - 1]]
    for place in part..@end_of[part] { @color_of[@order[place]] = whole }
    @end_of[whole] = @end_of[part]
  }
}

fn Coloring.tally_neighbors(edit self, color: Color) -> List<Tally> {
  var tallies = List<Tally>()
  for place in color..@end_of[color] {
    for Neighbor { node, weight } in @neighbors.of(@order[place]) {
      @steps += 1
      if @tally_of[node] is some(at) {
        tallies[at].weight = tallies[at].weight +% weight
      } else {
        @tally_of[node] = u32(tallies.size)
        tallies.push(Tally { node, color: @color_of[node], weight })
      }
    }
  }

  for tally in tallies { @tally_of[tally.node] = none }
  tallies
}

// Takes one color's tallies, in order of weight. Nodes that have no tally keep their color.
fn Coloring.split_by_weight(edit self, tallies: [Tally]) {
  color = tallies[0].color
  var parts: List<Color> = [color]
  for alike in tallies.chunks_by(tally => tally.weight) {
    if alike.size < @members(color).size {
      parts.push(@split_off(color, alike.map(tally => tally.node)))
    }
  }

  // Once the whole color has been compared, the totals toward any one part follow from the others.
  // Leaving out the largest keeps the work near entries × log(nodes), even for a long chain.
  implied = if @is_pending[color] { none } else { parts.max_by(part => @members(part).size) }
  for part in parts {
    if implied != part { @add_pending(part) }
  }
}

// Moves some of a color's nodes to its end, and returns the new color that they have there.
fn Coloring.split_off(edit self, color: Color, nodes: [Node]) -> Color {
  require 0 < nodes.size < @members(color).size

  part = u32(@end_of[color] - nodes.size)
  @end_of[part] = @end_of[color]
  @end_of[color] = part
  @splits.push(part)
  for at, node in nodes {
    displaced = @order[part + at]
    @order.swap(@place_of[node], part + at)
    @place_of.swap(node, displaced)
    @color_of[node] = part
  }

  part
}

fn Coloring.add_pending(edit self, color: Color) {
  if @is_pending[color] { return }
  @is_pending[color] = true
  @pending.push(color)
}

// Looks for a renumbering between two matrices.
//
// Where neighbor comparison leaves nodes tied, one of them is given its own color, and the
// comparison goes on. The first matrix makes any such choices. The second has to guess which of its
// nodes play the same parts, and takes a guess back as soon as a round differs.
import ./coloring { Color, Coloring }
import ./matrix { Matrix }
import ./neighbors { Node }
import ./renumbering { Renumbering }

// `none_found` means that every guess was tried, and `gave_up` that the steps ran out first.
pub type Outcome = found(Renumbering) | none_found | gave_up

// The work that wrong guesses may take, which is a few seconds' worth. It's counted in steps and
// not in time, so that a busy machine gives the same answer.
pub const usual_spare_steps = 50_000_000

pub fn find_renumbering(
  from: Matrix,
  to: Matrix,
  spare_steps: Size = usual_spare_steps,
) -> Outcome {
  claim if result is :found(found) { renumbering.renumbers(from, to, found.rows, found.columns) }

  if from.rows != to.rows or from.columns != to.columns { return :none_found }

  guide = Guide(from)
  var search = Search { coloring: Coloring(to) }
  loop {
    if search.follows(guide) and not search.open_next_guess() {
      (rows, columns) = pair_up(guide.order, search.coloring.order, from.rows)
      if renumbering.verify(from, to, rows, columns) is some(checked) { return :found(checked) }

      // Only a collision of hashes gets here.
      search.own_steps += guide.order.size + from.entries.size
    }

    if not search.try_next_node() { return :none_found }
    if search.coloring.steps + search.own_steps > guide.steps + spare_steps { return :gave_up }
  }
}

// How the first matrix was colored until no ties were left. Stage n is the rounds that follow n
// choices, which are `rounds[stage_starts[n]..stage_starts[n + 1]]`.
type Guide { rounds: List<u64>, stage_starts: List<Int>, order: List<Node>, steps: Int }

fn Guide.new(subject: Matrix) -> Guide {
  var colors = Coloring(subject)
  var rounds = List<u64>()
  var stage_starts: List<Int> = [0]
  var tie: Color = 0
  loop {
    while colors.next_round() is some(seen) { rounds.push(seen) }
    stage_starts.push(rounds.size)
    tie = colors.first_tie(tie) else break
    colors.single_out(colors.members(tie)[0])
  }

  Guide { rounds, stage_starts, order: colors.order, steps: colors.steps }
}

fn Guide.stage(self, choices: Size) -> [u64]? {
  end = try @stage_starts.get(choices + 1)
  @rounds[@stage_starts[choices]..end]
}

// A choice among the nodes of a tied color. `checkpoint` is from just before it was made.
data Guess { tie: Color, checkpoint: Size, untried: Untried = :all }

// The first node is nearly always right, so the others are only listed when it isn't. Otherwise an
// identity matrix would take quadratic time.
type Untried = all | all_but(Node) | listed(List<Node>)

// `own_steps` counts the work that the coloring doesn't.
type Search { coloring: Coloring, guesses: List<Guess> = [], own_steps: Int = 0 }

// Runs the rounds that follow the latest guess, for as long as they go as the guide's did.
fn Search.follows(edit self, guide: Guide) -> Bool {
  stage = guide.stage(@guesses.size) else return false
  for expected in stage {
    if @coloring.next_round() != expected { return false }
  }

  @coloring.next_round() is none
}

// Returns false if no ties are left.
fn Search.open_next_guess(edit self) -> Bool {
  tie = @coloring.first_tie(@guesses.last()?.tie else 0) else return false
  @guesses.push(Guess { tie, checkpoint: @coloring.checkpoint() })
  true
}

// Goes back to the latest guess that has a node left, and tries that. Returns false if none has.
fn Search.try_next_node(edit self) -> Bool {
  while @guesses.pop() is some(latest) {
    var guess = latest
    @coloring.go_back_to(guess.checkpoint)
    tied = @coloring.members(guess.tie)
    if guess.untried is :all_but(_) { @own_steps += tied.size }
    node = guess.untried.next(tied) else continue
    @guesses.push(guess)
    @coloring.single_out(node)
    return true
  }

  false
}

fn Untried.next(edit self, tied: [Node]) -> Node? {
  match edit self {
    :all => {
      self = :all_but(tied[0])
      tied[0]
    }
    :all_but(tried) => {
      var others = tied.filter(node => node != tried)
      next = others.pop()
      self = :listed(others)
      next
    }
    :listed(nodes) => nodes.pop()
  }
}

// Proposes that the nodes in the same place of two orders are the same row or column.
fn pair_up(from: [Node], to: [Node], row_count: Size) -> (List<u32>, List<u32>) {
  var images = List.filled(from.size, u32(0))
  for place, node in from { images[node] = to[place] }
  (images[..row_count], images[row_count..].map(node => u32(node - row_count)))
}

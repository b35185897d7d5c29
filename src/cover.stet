// Chooses files that between them have as many of the wanted properties as the budget allows, in as
// few bytes as possible.
import ./candidate { Candidate, is_drawn_from, mask_of }
import ./properties { Property }

// There's one plan for each combination of the wanted properties, so the answer is the best one for
// up to 12 of them. With more, only the most promising plans are kept.
const max_plans = 1 << 12

type Plan { files: List<Candidate> = [], covered: u32 = 0, bytes: Size = 0 }
  claim @bytes == @files.sum(file => file.bytes)

// Lower is better.
fn Plan.rank(self) -> (Int, Int) { (-@covered.count_ones(), @bytes) }

pub fn choose(library: [Candidate], wanted: [Property], budget: Size) -> List<Candidate> {
  claim result.sum(file => file.bytes) <= budget
  claim is_drawn_from(result, library)

  wanted_mask = mask_of(wanted)
  var plans: List<Plan> = [Plan {}]
  tried = worth_trying(library, wanted_mask)
  for at, file in tried {
    invariant every plan in plans { plan.bytes <= budget }
    invariant every plan in plans { is_drawn_from(plan.files, tried[..at]) }

    add_plans_with(edit plans, file, mask_of(file.properties) & wanted_mask, budget)
  }

  best = plans.min_by(plan => plan.rank()) else panic("the best plan is never dropped")
  best.files
}

// Smallest first, and without any file that offers no more than a smaller one does.
fn worth_trying(library: [Candidate], wanted_mask: u32) -> List<Candidate> {
  claim is_drawn_from(result, library)

  var kept = List<Candidate>(), offers: List<u32> = [0]
  for file in library.sorted_by(file => file.bytes) {
    invariant is_drawn_from(kept, library)
    invariant every earlier in kept { offers.has(mask_of(earlier.properties) & wanted_mask) }

    offered = mask_of(file.properties) & wanted_mask
    if offers.any(earlier => (offered & ~earlier) == 0) { continue }
    offers.push(offered)
    kept.push(file)
  }

  kept
}

// Tries the file on top of each plan, and keeps the cheapest way to cover each combination.
fn add_plans_with(edit plans: List<Plan>, file: Candidate, offered: u32, budget: Size) {
  claim if (every plan in old plans { plan.bytes <= budget }) {
    every plan in plans { plan.bytes <= budget }
  }

  claim every plan in plans {
    any earlier in old plans {
      plan.files == earlier.files or plan.files == earlier.files + [file]
    }
  }

  var cheapest = Map.of(plans, plan => (plan.covered, plan.bytes)), added = List<Plan>()
  for plan in plans {
    if file.bytes > budget - plan.bytes { continue }
    (covered, bytes) = (plan.covered | offered, plan.bytes + file.bytes)
    if cheapest.get(covered) is some(known) and known <= bytes { continue }
    cheapest[covered] = bytes
    added.push(Plan { files: plan.files + [file], covered, bytes })
  }

  plans.append(added)
  plans.retain(plan => cheapest.get(plan.covered) == plan.bytes)
  if plans.size > max_plans {
    plans.sort_by(plan => plan.rank())
    plans.truncate(max_plans)
  }
}

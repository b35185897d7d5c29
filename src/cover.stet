// Chooses files that between them have as many of the wanted properties as the budget allows, in as
// few bytes as possible.
part proofs/cover

import ./candidate { Candidate, has_bit, is_drawn_from, mask_of }
import ./properties { Property }

// There's one plan for each combination of the wanted properties, so the answer is the best one for
// up to 12 of them. With more, only the most promising plans are kept.
const max_plans = 1 << 12

type Plan { files: List<Candidate> = [], covered: u32 = 0, bytes: Size = 0 }
  claim @bytes == @files.sum(file => file.bytes)
  claim every property: Property {
    if has_bit(@covered, property) {
      any file in @files { file.properties.has(property) }
    }
  }

// Lower is better.
fn Plan.rank(self) -> (Int, Int) { (-@covered.count_ones(), @bytes) }

// The wanted properties that a file has.
fn offer(file: Candidate, wanted_mask: u32) -> u32 { mask_of(file.properties) & wanted_mask }

fn includes(mask: u32, part: u32) -> Bool { (part & ~mask) == 0 }

pub fn choose(library: [Candidate], wanted: [Property], budget: Size) -> List<Candidate> {
  claim result.sum(file => file.bytes) <= budget
  claim is_drawn_from(result, library)

  // However many properties are wanted, one is missed only if no file that has it would still fit.
  claim every property in wanted {
    (any file in result { file.properties.has(property) }) or every file in library {
      if file.properties.has(property) { file.bytes > budget - result.sum(chosen => chosen.bytes) }
    }
  }

  wanted_mask = mask_of(wanted)
  var plans: List<Plan> = [Plan {}]
  tried = worth_trying(library, wanted_mask)
  for at, file in tried {
    // Every plan is one that could be returned, and there's one at most for each combination.
    invariant every plan in plans { plan.bytes <= budget }
    invariant plans.all_distinct(plan => plan.covered)
    invariant every plan in plans { is_drawn_from(plan.files, tried[..at]) }

    // This is why the best plan ends up with no room for a file that would cover more.
    invariant every earlier in tried[..at] {
      has_tried(plans, offer(earlier, wanted_mask), earlier.bytes, budget)
    }

    spec before = plans
    add_plans_with(edit plans, file, offer(file, wanted_mask), budget)
    spec extended = plans
    keep_most_promising(edit plans)
    prove every earlier in tried[..at + 1] {
      has_tried(plans, offer(earlier, wanted_mask), earlier.bytes, budget)
    } by {
      extending_keeps_tries(
        before,
        extended,
        offer(file, wanted_mask),
        file.bytes,
        offer(earlier, wanted_mask),
        earlier.bytes,
        budget,
      )
      dropping_keeps_tries(extended, plans, offer(earlier, wanted_mask), earlier.bytes, budget)
    }
  }

  best = plans.min_by(plan => plan.rank()) else panic("the best plan is never dropped")
  prove every file in tried {
    file.bytes > budget - best.bytes or includes(best.covered, offer(file, wanted_mask))
  } by {
    best_has_no_room(plans, best, offer(file, wanted_mask), file.bytes, budget)
  }

  prove every file in library {
    file.bytes > budget - best.bytes or includes(best.covered, offer(file, wanted_mask))
  }

  best.files
}

// Smallest first, and without any file that offers no more than a smaller one does.
fn worth_trying(library: [Candidate], wanted_mask: u32) -> List<Candidate> {
  claim is_drawn_from(result, library)
  claim every file in library { has_stand_in(result, file, wanted_mask) }

  var kept = List<Candidate>(), offers: List<u32> = [0]
  by_size = library.sorted_by(file => file.bytes)
  for at, file in by_size {
    invariant every earlier in kept { offers.has(offer(earlier, wanted_mask)) }
    invariant every listed in offers {
      listed == 0 or any earlier in kept { offer(earlier, wanted_mask) == listed }
    }

    invariant every earlier in by_size[..at] { has_stand_in(kept, earlier, wanted_mask) }

    offered = offer(file, wanted_mask)
    prove every earlier in kept { earlier.bytes <= file.bytes }
    prove includes(offered, offered)
    if offers.any(earlier => includes(earlier, offered)) { continue }
    offers.push(offered)
    kept.push(file)
  }

  kept
}

// Tries the file on top of each plan, and keeps the cheapest way to cover each combination.
fn add_plans_with(edit plans: List<Plan>, file: Candidate, offered: u32, budget: Size) {
  proved require every property: Property {
    if has_bit(offered, property) { file.properties.has(property) }
  }

  claim if (every plan in old plans { plan.bytes <= budget }) {
    every plan in plans { plan.bytes <= budget }
  }

  claim every plan in plans {
    any earlier in old plans {
      plan.files == earlier.files or plan.files == earlier.files + [file]
    }
  }

  claim if (old plans).all_distinct(plan => plan.covered) {
    plans.all_distinct(plan => plan.covered)
      and extends(old plans, plans, offered, file.bytes, budget)
  }

  var cheapest = Map.of(plans, plan => (plan.covered, plan.bytes)), added = List<Plan>()
  for at, plan in plans {
    invariant every covered, bytes in cheapest {
      any known in plans + added { known.covered == covered and known.bytes == bytes }
    }

    invariant if plans.all_distinct(known => known.covered) {
      (plans + added).all_distinct(known => (known.covered, known.bytes))
        and every known in plans + added {
          cheapest.get(known.covered) is some(bytes) and bytes <= known.bytes
        }
    }

    invariant every done in plans[..at] {
      file.bytes > budget - done.bytes
        or (cheapest.get(done.covered | offered) is some(bytes)
          and bytes <= done.bytes + file.bytes)
    }

    invariant every extra in added {
      any earlier in plans {
        extra.covered == (earlier.covered | offered)
          and extra.bytes == earlier.bytes + file.bytes
          and extra.files == earlier.files + [file]
          and extra.bytes <= budget
      }
    }

    if file.bytes > budget - plan.bytes { continue }
    (covered, bytes) = (plan.covered | offered, plan.bytes + file.bytes)
    if cheapest.get(covered) is some(known) and known <= bytes { continue }
    cheapest[covered] = bytes
    added.push(Plan { files: plan.files + [file], covered, bytes })
  }

  plans.append(added)
  plans.retain(plan => cheapest.get(plan.covered) == plan.bytes)
  prove every covered, bytes in cheapest {
    any plan in plans { plan.covered == covered and plan.bytes == bytes }
  }

  prove every covered, bytes in cheapest {
    includes(covered, covered) and reaches(plans, covered, bytes)
  }

  prove if (old plans).all_distinct(plan => plan.covered) {
    every plan in old plans { reaches(plans, plan.covered, plan.bytes) }
  }

  prove every plan in old plans {
    if plan.bytes + file.bytes <= budget {
      reaches(plans, plan.covered | offered, plan.bytes + file.bytes)
    }
  }
}

fn keep_most_promising(edit plans: List<Plan>) {
  claim keeps_fullest(old plans, plans)
  claim if (old plans).all_distinct(plan => plan.covered) {
    plans.all_distinct(plan => plan.covered)
  }

  if plans.size > max_plans {
    plans.sort_by(plan => plan.rank())
    plans.truncate(max_plans)
  }
}

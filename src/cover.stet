// Chooses files that between them cover as many of the wanted items as the budget allows, in as few
// bytes as possible. An item is given as the mask of its properties.
part proofs/cover

import ./candidate { Candidate, includes, is_drawn_from, mask_of }

// There's one plan for each combination of the wanted items, so the answer is the best one for up
// to 12 of them. With more, only the most promising plans are kept.
const max_plans = 1 << 12

// `covered` has a bit for each position in the list of items.
type Plan { files: List<Candidate> = [], covered: u32 = 0, bytes: Size = 0 }
  claim @bytes == @files.sum(file => file.bytes)

// Lower is better.
fn Plan.rank(self) -> (Int, Int) { (-@covered.count_ones(), @bytes) }

// The items that a file covers, with a bit for each position in their list.
fn offer(file: Candidate, items: [u32]) -> u32 {
  require items.size <= 32
  claim every at, item in items { has_position(result, at) == file.has_all(item) }

  mask = mask_of(file.properties)
  var offered: u32 = 0
  for at, item in items {
    if includes(mask, item) { offered |= u32(1) << at }
  }

  offered
}

pub fn choose(library: [Candidate], items: [u32], budget: Size) -> List<Candidate> {
  require items.size <= 32
  claim result.sum(file => file.bytes) <= budget
  claim is_drawn_from(result, library)

  // However many items are wanted, one is missed only if no file that covers it would still fit.
  claim every item in items {
    (any file in result { file.has_all(item) }) or every file in library {
      if file.has_all(item) { file.bytes > budget - result.sum(chosen => chosen.bytes) }
    }
  }

  var plans: List<Plan> = [Plan {}]
  tried = worth_trying(library, items)
  for at, file in tried {
    // Every plan is one that could be returned, and there's one at most for each combination.
    invariant every plan in plans { plan.bytes <= budget }
    invariant plans.all_distinct(plan => plan.covered)
    invariant every plan in plans { is_drawn_from(plan.files, tried[..at]) }
    invariant every plan in plans { really_covers(plan, items) }

    // This is why the best plan ends up with no room for a file that would cover more.
    invariant every earlier in tried[..at] {
      has_tried(plans, offer(earlier, items), earlier.bytes, budget)
    }

    spec before = plans
    add_plans_with(edit plans, file, offer(file, items), budget)
    spec extended = plans
    keep_most_promising(edit plans)
    prove every earlier in tried[..at + 1] {
      has_tried(plans, offer(earlier, items), earlier.bytes, budget)
    } by {
      extending_keeps_tries(
        before,
        extended,
        offer(file, items),
        file.bytes,
        offer(earlier, items),
        earlier.bytes,
        budget,
      )
      dropping_keeps_tries(extended, plans, offer(earlier, items), earlier.bytes, budget)
    }
  }

  best = plans.min_by(plan => plan.rank()) else panic("the best plan is never dropped")
  prove every file in tried {
    file.bytes > budget - best.bytes or includes(best.covered, offer(file, items))
  } by {
    best_has_no_room(plans, best, offer(file, items), file.bytes, budget)
  }

  // A file that wasn't tried offers no more than a smaller one that was.
  prove every file in library {
    file.bytes > budget - best.bytes or includes(best.covered, offer(file, items))
  }

  best.files
}

// Smallest first, and without any file that offers no more than a smaller one does.
fn worth_trying(library: [Candidate], items: [u32]) -> List<Candidate> {
  claim is_drawn_from(result, library)
  claim every file in library { has_stand_in(result, file, items) }

  var kept = List<Candidate>(), offers: List<u32> = [0]
  by_size = library.sorted_by(file => file.bytes)
  for at, file in by_size {
    invariant every earlier in kept { offers.has(offer(earlier, items)) }
    invariant every listed in offers {
      listed == 0 or any earlier in kept { offer(earlier, items) == listed }
    }

    invariant every earlier in by_size[..at] { has_stand_in(kept, earlier, items) }

    offered = offer(file, items)
    prove every earlier in kept { earlier.bytes <= file.bytes }
    prove includes(offered, offered)
    if offers.any(earlier => includes(earlier, offered)) { continue }
    offers.push(offered)
    kept.push(file)
  }

  kept
}

// Tries the file on top of each plan, and keeps the cheapest way to cover each combination.
fn add_plans_with(edit plans: List<Plan>, file: Candidate, offered: u32, budget: Size) {
  claim if (every plan in old plans { plan.bytes <= budget }) {
    every plan in plans { plan.bytes <= budget }
  }

  claim every plan in plans {
    any earlier in old plans {
      (plan.files == earlier.files and plan.covered == earlier.covered)
        or (plan.files == earlier.files + [file] and plan.covered == (earlier.covered | offered))
    }
  }

  claim if (old plans).all_distinct(plan => plan.covered) {
    plans.all_distinct(plan => plan.covered)
      and extends(old plans, plans, offered, file.bytes, budget)
  }

  var cheapest = Map.of(plans, plan => (plan.covered, plan.bytes)), added = List<Plan>()
  for at, plan in plans {
    invariant every covered, bytes in cheapest {
      any known in plans + added { known.covered == covered and known.bytes == bytes }
    }

    invariant if plans.all_distinct(known => known.covered) {
      (plans + added).all_distinct(known => (known.covered, known.bytes))
        and every known in plans + added {
          cheapest.get(known.covered) is some(bytes) and bytes <= known.bytes
        }
    }

    invariant every done in plans[..at] {
      file.bytes > budget - done.bytes
        or (cheapest.get(done.covered | offered) is some(bytes)
          and bytes <= done.bytes + file.bytes)
    }

    invariant every extra in added {
      any earlier in plans {
        extra.covered == (earlier.covered | offered)
          and extra.bytes == earlier.bytes + file.bytes
          and extra.files == earlier.files + [file]
          and extra.bytes <= budget
      }
    }

    if file.bytes > budget - plan.bytes { continue }
    (covered, bytes) = (plan.covered | offered, plan.bytes + file.bytes)
    if cheapest.get(covered) is some(known) and known <= bytes { continue }
    cheapest[covered] = bytes
    added.push(Plan { files: plan.files + [file], covered, bytes })
  }

  plans.append(added)
  plans.retain(plan => cheapest.get(plan.covered) == plan.bytes)
  prove every covered, bytes in cheapest {
    any plan in plans { plan.covered == covered and plan.bytes == bytes }
  }

  prove every covered, bytes in cheapest {
    includes(covered, covered) and reaches(plans, covered, bytes)
  }

  prove if (old plans).all_distinct(plan => plan.covered) {
    every plan in old plans { reaches(plans, plan.covered, plan.bytes) }
  }

  prove every plan in old plans {
    if plan.bytes + file.bytes <= budget {
      reaches(plans, plan.covered | offered, plan.bytes + file.bytes)
    }
  }
}

fn keep_most_promising(edit plans: List<Plan>) {
  claim keeps_fullest(old plans, plans)
  claim if (old plans).all_distinct(plan => plan.covered) {
    plans.all_distinct(plan => plan.covered)
  }

  if plans.size > max_plans {
    plans.sort_by(plan => plan.rank())
    plans.truncate(max_plans)
  }
}

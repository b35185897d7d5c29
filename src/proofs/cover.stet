// Why the best plan has no room for a file that would cover more. Adding that file gives a plan
// that covers strictly more, so that plan, or a better one, outlasts it whenever some are dropped.
part of cover

spec fn has_position(covered: u32, at: Int) -> Bool { 0 <= at < 32 and ((covered >> at) & 1) == 1 }

// Each item that the plan counts as covered is covered by one of its files.
spec fn really_covers(plan: Plan, items: [u32]) -> Bool {
  every at, item in items {
    if has_position(plan.covered, at) {
      any file in plan.files { file.has_all(item) }
    }
  }
}

// The file offers nothing, or one of `kept` offers as much in no more bytes.
spec fn has_stand_in(kept: [Candidate], file: Candidate, items: [u32]) -> Bool {
  offer(file, items) == 0 or any other in kept {
    other.bytes <= file.bytes and includes(offer(other, items), offer(file, items))
  }
}

// One of the plans covers at least this, in at most these bytes.
spec fn reaches(plans: [Plan], covered: u32, bytes: Int) -> Bool {
  any plan in plans { includes(plan.covered, covered) and plan.bytes <= bytes }
}

// Wherever a file with this offer and size would add to a plan, some plan already does as well.
spec fn has_tried(plans: [Plan], offered: u32, bytes: Int, budget: Int) -> Bool {
  every plan in plans {
    if plan.bytes + bytes <= budget and not includes(plan.covered, offered) {
      reaches(plans, plan.covered | offered, plan.bytes + bytes)
    }
  }
}

// `after` does as well as each plan of `before`, with the file and without it, and has no others.
spec fn extends(before: [Plan], after: [Plan], offered: u32, bytes: Int, budget: Int) -> Bool {
  (every plan in before { reaches(after, plan.covered, plan.bytes) })
    and (every plan in before {
      if plan.bytes + bytes <= budget { reaches(after, plan.covered | offered, plan.bytes + bytes) }
    })
    and every plan in after {
      any earlier in before {
        (plan.covered == earlier.covered and plan.bytes == earlier.bytes)
          or (plan.covered == (earlier.covered | offered) and plan.bytes == earlier.bytes + bytes)
      }
    }
}

// No plan is made up, and none is dropped while one that covers less is kept.
spec fn keeps_fullest(before: [Plan], after: [Plan]) -> Bool {
  (every plan in after { before.has(plan) }) and every plan in after {
    every other in before {
      if other.covered.count_ones() > plan.covered.count_ones() { after.has(other) }
    }
  }
}

proof fn covering_more_counts_more(covered: u32, offered: u32, larger: u32) {
  claim if includes(larger, covered | offered) and not includes(covered, offered) {
    larger.count_ones() > covered.count_ones()
  } by bits
}

proof fn extending_keeps_tries(
  before: [Plan],
  after: [Plan],
  added: u32,
  added_bytes: Size,
  offered: u32,
  bytes: Size,
  budget: Size,
) {
  require extends(before, after, added, added_bytes, budget)
  require has_tried(before, offered, bytes, budget) or (offered == added and bytes == added_bytes)
  claim has_tried(after, offered, bytes, budget)

  prove every plan in after {
    if plan.bytes + bytes <= budget and not includes(plan.covered, offered) {
      reaches(after, plan.covered | offered, plan.bytes + bytes)
    }
  } by {
    if before.first_where(known => known.covered == plan.covered and known.bytes == plan.bytes)
        is some(same) {
      if has_tried(before, offered, bytes, budget) {
        reaching_carries_over(
          before,
          after,
          added,
          added_bytes,
          plan.covered | offered,
          plan.bytes + bytes,
          budget,
        )
      }
    } else if before.first_where(
      known => (known.covered | added) == plan.covered and known.bytes + added_bytes == plan.bytes
    ) is some(base) {
      prove not includes(base.covered, offered) and offered != added
      prove (plan.covered | offered) == ((base.covered | offered) | added)
      reaching_carries_over(
        before,
        after,
        added,
        added_bytes,
        base.covered | offered,
        base.bytes + bytes,
        budget,
      )
    }
  }
}

proof fn reaching_carries_over(
  before: [Plan],
  after: [Plan],
  added: u32,
  added_bytes: Size,
  covered: u32,
  bytes: Int,
  budget: Size,
) {
  require extends(before, after, added, added_bytes, budget), reaches(before, covered, bytes)
  claim reaches(after, covered, bytes)
  claim if bytes + added_bytes <= budget { reaches(after, covered | added, bytes + added_bytes) }
}

proof fn dropping_keeps_tries(
  before: [Plan],
  after: [Plan],
  offered: u32,
  bytes: Size,
  budget: Size,
) {
  require keeps_fullest(before, after), has_tried(before, offered, bytes, budget)
  claim has_tried(after, offered, bytes, budget)

  prove every plan in after {
    every other in before {
      if includes(other.covered, plan.covered | offered) and not includes(plan.covered, offered) {
        after.has(other)
      }
    }
  } by {
    covering_more_counts_more(plan.covered, offered, other.covered)
  }
}

proof fn best_has_no_room(plans: [Plan], best: Plan, offered: u32, bytes: Size, budget: Size) {
  require plans.has(best), has_tried(plans, offered, bytes, budget)
  require every plan in plans { plan.covered.count_ones() <= best.covered.count_ones() }
  claim bytes > budget - best.bytes or includes(best.covered, offered)

  prove every plan in plans {
    includes(best.covered, offered) or not includes(plan.covered, best.covered | offered)
  } by {
    covering_more_counts_more(best.covered, offered, plan.covered)
  }
}

// Which extra copies are worth printing.
//
// The nth copy in stock sells within a week if that week's sales reach n. So its chance is the
// number of recent weeks that reached n, out of one more than there were, since no record makes a
// sale certain. If it sells, it saves its share of a setup. If not, its blank and ink are at risk.
import /src/units { Cents }

pub const weeks = 8
const steady_weeks = 4

// A level of sales has to have been reached this often, so that one bulk order is never copied.
const least_weeks = 2

// The shirts sold in each week, with the latest first.
pub type Weekly = [Size; weeks]

// A design on a blank, which could be added to a run.
pub data Candidate {
  weekly: Weekly,
  stocked: Size,  // already printed, and without a buyer
  saving_cents: Cents,
  blank_cents: Cents,
  print_cents: Cents,
}

// Returns the share of a setup that one shirt bears. With no stock, a design would be set up once
// on each day that it sold.
pub fn saving_per_shirt(setup_cents: Cents, selling_days: Size, shirts: Size) -> Cents {
  require 1 <= selling_days <= shirts
  claim result * shirts <= setup_cents * selling_days < (result + 1) * shirts

  setup_cents * selling_days / shirts
}

fn Candidate.weeks_reaching(self, shirts: Int) -> Size { @weekly.count(sold => sold >= shirts) }

fn Candidate.is_steady(self) -> Bool {
  @weeks_reaching(1) >= steady_weeks and (@weekly[0] > 0 or @weekly[1] > 0)
}

fn Candidate.pays(self, hits: Size) -> Bool {
  hits * @saving_cents > (weeks + 1 - hits) * (@blank_cents + @print_cents)
}

// README.md's rule for whether to have an nth copy in stock. It shares nothing with the code.
spec fn is_worthwhile(candidate: Candidate, nth: Int) -> Bool {
  weekly = candidate.weekly
  hits = weekly.count(sold => sold >= nth)
  weekly.count(sold => sold >= 1) >= 4
    and weekly[0] + weekly[1] > 0
    and hits >= 2
    and hits * candidate.saving_cents > (9 - hits) * (candidate.blank_cents + candidate.print_cents)
}

// The chance, out of nine, that an nth copy in stock sells within a week.
spec fn chance(candidate: Candidate, nth: Int) -> Int {
  candidate.weekly.count(sold => sold >= nth)
}

// Whether an nth copy is worth having, and has at least that chance.
spec fn is_due(candidate: Candidate, nth: Int, least_chance: Int) -> Bool {
  is_worthwhile(candidate, nth) and chance(candidate, nth) >= least_chance
}

// Returns how many copies are worth having, of those that would have sold in `least_hits` weeks.
fn Candidate.target(self, least_hits: Size) -> Size {
  require least_hits >= least_weeks
  claim every nth: Int {
    if 1 <= nth <= result { is_due(self, nth, least_hits) }
  }

  claim every nth: Int {
    if nth > result { not is_due(self, nth, least_hits) }
  }

  if not @is_steady() { return 0 }

  var best: Size = 0
  for at, sold in @weekly {
    invariant every week in 0..at {
      if is_due(self, @weekly[week], least_hits) { @weekly[week] <= best }
    }

    hits = @weeks_reaching(sold)
    if hits >= least_hits and @pays(hits) { best = max(best, sold) }
  }

  prove every nth: Int {
    if nth > best { not is_due(self, nth, least_hits) }
  } by {
    some_week_is_as_likely(@weekly, nth)
  }

  best
}

// So only the weeks' own figures have to be tried as targets.
proof fn some_week_is_as_likely(weekly: Weekly, nth: Int) {
  claim if weekly.count(sold => sold >= nth) > 0 {
    any week in 0..weeks {
      weekly[week] >= nth
        and weekly.count(sold => sold >= weekly[week]) == weekly.count(sold => sold >= nth)
    }
  }

  if weekly.filter(sold => sold >= nth).min() is some(lowest) {
    prove every sold in weekly { (sold >= lowest) == (sold >= nth) }
    prove weekly.count(sold => sold >= lowest) == weekly.count(sold => sold >= nth)
    prove weekly.has(lowest)
  }
}

// Whether each candidate's last copy is ahead of every worthwhile copy that's next in line.
spec fn is_fair(candidates: [Candidate], copies: [Size]) -> Bool {
  every served in 0..candidates.size {
    every other in 0..candidates.size {
      last = candidates[served].stocked + copies[served]
      next = candidates[other].stocked + copies[other] + 1
      if copies[served] > 0 and is_worthwhile(candidates[other], next) {
        if other < served {
          chance(candidates[served], last) > chance(candidates[other], next)
        } else {
          chance(candidates[served], last) >= chance(candidates[other], next)
        }
      }
    }
  }
}

// Returns how many extra copies of each candidate to print from one blank's `spare`. The copies
// that are likeliest to sell are served first, and a tie goes to the earlier candidate.
pub fn share_out(spare: Size, candidates: [Candidate]) -> List<Size> {
  claim result.size == candidates.size
  claim result.sum() <= spare

  // Each copy is of a steady seller, and its saved setup outweighs its risk.
  claim every at, candidate in candidates {
    every nth: Int {
      if candidate.stocked < nth <= candidate.stocked + result[at] { is_worthwhile(candidate, nth) }
    }
  }

  // No worthwhile copy is passed over while there's a blank to spare.
  claim if result.sum() < spare {
    every at, candidate in candidates {
      not is_worthwhile(candidate, candidate.stocked + result[at] + 1)
    }
  }

  // No copy is planned while a likelier one is left out, or an earlier candidate's that's as
  // likely.
  claim is_fair(candidates, result)

  // Whatever the costs, the shop isn't left with more than it has twice sold in a week.
  claim every at, candidate in candidates {
    if result[at] > 0 {
      candidate.weekly.count(sold => sold >= candidate.stocked + result[at]) >= 2
    }
  }

  var left = spare, copies: List<Size> = List.filled(candidates.size, 0)
  for least_hits in reverse least_weeks..weeks + 1 {
    invariant copies.size == candidates.size and copies.sum() + left == spare

    for at, candidate in candidates {
      invariant is_fair(candidates, copies)

      // Each pass serves one level of chance, and those from `at` on are still a level behind. No
      // copy below its level has been planned, and none at it is left out while there are blanks.
      invariant every i, each in candidates {
        if copies[i] > 0 {
          chance(each, each.stocked + copies[i]) >= least_hits + Int(i >= at)
        }
      }

      invariant every i, each in candidates {
        if left > 0 {
          not is_due(each, each.stocked + copies[i] + 1, least_hits + Int(i >= at))
        }
      }

      more = min(left, candidate.target(least_hits) - candidate.stocked - copies[at])
      if more > 0 {
        copies[at] += more
        left -= more
      }
    }
  }

  copies
}

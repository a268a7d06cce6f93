// Chooses a month's label from its steady solutions.
import ./digester {
  Conditions, Solution, can_be_relied_on, find_solutions, has_headroom, is_clear_cut, is_stable,
  is_within_feed,
}
import ./plan { Plan }

pub type Outcome =
  | working(Solution)
  | sour        // Acid formers live, and methane formers don't.
  | washed_out  // Neither lives.
  | unsolved    // A solution that might decide the label couldn't be shown stable or unstable.

pub fn Outcome.label(self) -> Str {
  match self {
    :working(_) => "working"
    :sour => "sour"
    :washed_out => "washed out"
    :unsolved => "unsolved"
  }
}

// The model's gas, which counts toward demand once it's corrected.
pub fn Outcome.methane_m3_per_day(self) -> F64 {
  claim if self is :working(solution) {
    identical(result, solution.methane_m3_per_day)
  } else {
    result == 0.0
  }

  if self is :working(solution) { solution.methane_m3_per_day } else { 0.0 }
}

fn classify(solutions: [Solution]) -> Outcome {
  claim (result is :working(_)) == solutions.any(solution => can_be_relied_on(solution))
  claim if result is :working(chosen) {
    can_be_relied_on(chosen) and any solution in solutions { identical(solution, chosen) }
  }

  // A tank is never written off while it might have a stable solution that makes gas.
  claim if result is :sour | :washed_out {
    every solution in solutions {
      if solution.methane_formers.is_alive() { solution.stability == :unstable }
    }
  }

  // A tank that's written off has a stable solution, with acid formers just if it's sour.
  claim if result is :sour | :washed_out {
    any solution in solutions {
      solution.stability == :stable and solution.acid_formers.is_alive() == (result is :sour)
    }
  }

  if solutions.first_where(solution => can_be_relied_on(solution)) is some(solution) {
    return :working(solution)
  }

  is_in_doubt = solutions.any(solution => match solution.stability {
    :stable => solution.methane_formers.is_alive()  // Its gas has overflowed.
    :unstable => false
    :undecided => true
  })

  if is_in_doubt { return :unsolved }

  settled = solutions.filter(solution => solution.stability == :stable)
  if settled.is_empty() { return :unsolved }
  if settled.any(solution => solution.acid_formers.is_alive()) { :sour } else { :washed_out }
}

spec fn has_acid_formers(solution: Solution) -> Bool { solution.acid_formers.cells > 0.0 }
spec fn has_methane_formers(solution: Solution) -> Bool { solution.methane_formers.cells > 0.0 }

// What each label says about the tank's steady solutions.
pub spec fn is_right_label(plan: Plan, conditions: Conditions, outcome: Outcome) -> Bool {
  found = find_solutions(plan, conditions)
  match outcome {
    :working(chosen) => is_stable(plan, conditions, chosen)
      and has_methane_formers(chosen)
      and any solution in found { identical(solution, chosen) }
    :sour => (any solution in found {
      is_stable(plan, conditions, solution) and has_acid_formers(solution)
    })
      and every solution in found {
        if is_stable(plan, conditions, solution) { not has_methane_formers(solution) }
      }
    :washed_out => (any solution in found { is_stable(plan, conditions, solution) })
      and every solution in found {
        if is_stable(plan, conditions, solution) {
          not has_acid_formers(solution) and not has_methane_formers(solution)
        }
      }
    :unsolved => (any solution in found {
      not is_clear_cut(plan, conditions, solution) or not solution.methane_m3_per_day.is_finite()
    }) or every solution in found { not is_stable(plan, conditions, solution) }
  }
}

pub fn find_outcome(plan: Plan, conditions: Conditions) -> Outcome {
  claim is_right_label(plan, conditions, result)

  // Gas from an unstable solution never counts.
  claim result.methane_m3_per_day() == 0.0
    or (result is :working(solution) and is_stable(plan, conditions, solution))

  // Nor does gas from microbes that only rounding keeps alive.
  claim if result is :working(solution) { has_headroom(plan, conditions, solution) }

  // Nor does more gas than was fed in.
  claim if result is :working(solution) and conditions.dung_kg_per_day >= 0.0 {
    is_within_feed(plan, conditions, solution)
  }

  // A tank is never written off while a solution with methane formers might be stable.
  claim if result is :sour | :washed_out {
    every solution in find_solutions(plan, conditions) {
      if solution.methane_formers.is_alive() { solution.stability == :unstable }
    }
  }

  // A clearly stable solution that makes gas is always used, whatever is in doubt about the others.
  claim every solution in find_solutions(plan, conditions) {
    if is_stable(plan, conditions, solution)
        and is_clear_cut(plan, conditions, solution)
        and has_methane_formers(solution)
        and solution.methane_m3_per_day.is_finite() {
      result is :working(_)
    }
  }

  classify(find_solutions(plan, conditions))
}

// A tank that works is fragile if it could also stay without methane formers. Then a shock, or a
// start with too few of them, can leave it sour at the very same feed.
pub fn is_fragile(plan: Plan, conditions: Conditions) -> Bool {
  claim if result { find_outcome(plan, conditions) is :working(_) }
  claim every solution in find_solutions(plan, conditions) {
    if find_outcome(plan, conditions) is :working(_) and not has_methane_formers(solution) {
      if is_stable(plan, conditions, solution) { result }
    }
  }

  claim if result {
    any solution in find_solutions(plan, conditions) {
      not has_methane_formers(solution)
        and (is_stable(plan, conditions, solution) or not is_clear_cut(plan, conditions, solution))
    }
  }

  solutions = find_solutions(plan, conditions)
  classify(solutions) is :working(_) and solutions.any(solution => {
    not solution.methane_formers.is_alive() and solution.stability != :unstable
  })
}

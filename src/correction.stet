// Corrects the model's methane by how much methane a nearby digester really gives.
import ./digester {
  Conditions, Solution, find_solutions, methane_in_slurry, most_methane_m3_per_day,
}
import ./feed_limit { find_feed_limit }
import ./outcome { find_outcome, is_fragile }
import ./plan { GasFactor, Plan }

part proofs/correction

// A working month's gas is the model's times the factor, up to all the methane that it's fed.
pub spec fn promised_gas(plan: Plan, conditions: Conditions, solution: Solution) -> F64 {
  scaled = solution.methane_m3_per_day * plan.gas_factor
  limited_to(scaled, methane_in_slurry(plan.feed, conditions.dung_kg_per_day))
}

// Unlike `min`, this never turns 0 into -0.
spec fn limited_to(gas: F64, most: F64) -> F64 {
  if gas > most { most } else { gas }
}

// Returns the gas that's printed, and compared with demand. A digester may beat the model, but it
// can't make more methane than its feed holds.
pub inline fn corrected_gas(plan: Plan, conditions: Conditions, model_m3_per_day: F64) -> F64 {
  spec most = methane_in_slurry(plan.feed, conditions.dung_kg_per_day)
  claim if 0.0 <= model_m3_per_day <= most {
    identical(result, limited_to(model_m3_per_day * plan.gas_factor, most))
  }

  // No factor makes gas from nothing, or more than was fed in.
  claim if model_m3_per_day == 0.0 { identical(result, model_m3_per_day) }
  claim if 0.0 <= model_m3_per_day <= most { 0.0 <= result <= most }

  scaled = model_m3_per_day * plan.gas_factor
  if scaled <= model_m3_per_day { return scaled }  // The model's own gas is within that limit.
  min(scaled, most_methane_m3_per_day(plan, conditions))
}

// Says whether the factor would give more methane than the feed holds.
pub fn is_gas_limited(plan: Plan, conditions: Conditions) -> Bool {
  // That's just when less is promised than the model's gas times the factor.
  claim if conditions.dung_kg_per_day >= 0.0 {
    result
      == (find_outcome(plan, conditions) is :working(solution)
        and promised_gas(plan, conditions, solution)
          < solution.methane_m3_per_day * plan.gas_factor)
  }

  // This saves solving the month again.
  if plan.gas_factor <= 1.0 {
    proof small_factor_adds_no_gas(
      find_outcome(plan, conditions).methane_m3_per_day(),
      plan.gas_factor,
    )
    return false
  }

  find_outcome(plan, conditions) is :working(solution)
    and solution.methane_m3_per_day * plan.gas_factor > most_methane_m3_per_day(plan, conditions)
}

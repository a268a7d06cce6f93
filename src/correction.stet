// Corrects the model's gas by what a nearby digester really gives.
import ./digester { Conditions, Solution, methane_in_slurry, most_methane_m3_per_day }
import ./plan { Plan }

// A working month's gas is the model's times the factor, up to all the methane that it's fed.
pub spec fn promised_gas(plan: Plan, conditions: Conditions, solution: Solution) -> F64 {
  min(
    solution.methane_m3_per_day * plan.gas_factor,
    methane_in_slurry(plan.feed, conditions.dung_kg_per_day),
  )
}

// Returns the gas that's printed, and compared with demand. A digester may beat the model, but it
// can't make more methane than its feed holds.
pub inline fn corrected_gas(plan: Plan, conditions: Conditions, model_m3_per_day: F64) -> F64 {
  scaled = model_m3_per_day * plan.gas_factor
  if scaled <= model_m3_per_day { return scaled }  // The model's own gas is within that limit.
  min(scaled, most_methane_m3_per_day(plan, conditions))
}

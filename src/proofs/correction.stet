// What the gas factor can't change.
part of correction

pub proof fn factor_of_one_changes_no_gas(plan: Plan, conditions: Conditions) {
  require plan.gas_factor == 1.0, conditions.dung_kg_per_day >= 0.0

  claim if find_outcome(plan, conditions) is :working(solution) {
    promised_gas(plan, conditions, solution) == solution.methane_m3_per_day
  }

  if find_outcome(plan, conditions) is :working(solution) {
    times_one(solution.methane_m3_per_day, plan.gas_factor)
  }
}

proof fn times_one(gas: F64, factor: F64) {
  require gas.is_finite(), factor == 1.0

  claim gas * factor == gas
}

proof fn small_factor_adds_no_gas(gas: F64, factor: GasFactor) {
  claim if gas.is_finite() and gas >= 0.0 and factor <= 1.0 { gas * factor <= gas }
}

pub proof fn factor_leaves_the_chemistry(
  plan: Plan,
  gas_factor: GasFactor,
  conditions: Conditions,
) {
  spec other = Plan { ..plan, gas_factor }
  claim identical(find_solutions(other, conditions), find_solutions(plan, conditions))
  claim identical(find_outcome(other, conditions), find_outcome(plan, conditions))
  claim is_fragile(other, conditions) == is_fragile(plan, conditions)
  claim identical(
    find_feed_limit(other, conditions.tank_m3, conditions.temperature_c),
    find_feed_limit(plan, conditions.tank_m3, conditions.temperature_c),
  )
}

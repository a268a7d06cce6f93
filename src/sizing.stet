// Takes each tank through the year, and picks the smallest that always heats the wash water.
import ./correction { corrected_gas, promised_gas }
import ./digester { Conditions, is_stable, methane_in_slurry }
import ./outcome { Outcome, find_outcome }
import ./plan { Month, Plan }

const water_kj_per_litre_degree = 4.186

// The lower heating value, at 0 °C and one atmosphere.
const methane_kj_per_m3 = 35_800.0

// The methane that heats a day's wash water from the month's temperature.
pub fn demand_m3_per_day(plan: Plan, month: Month) -> F64 {
  claim result >= 0.0

  // Burning it gives the water just the heat that it needs. Both are in megajoules.
  claim if plan.wash_litres_per_day(month) <= 1e15 and plan.wash_water.burner_efficiency >= 1e-15 {
    rise = plan.wash_water.hot_c - plan.temperatures_c[Int(month)]
    needed = if rise > 0.0 { 0.004186 * plan.wash_litres_per_day(month) * rise } else { 0.0 }
    given = 35.8 * result * plan.wash_water.burner_efficiency
    (given - needed).abs() <= 1e-12 * needed + 1e-12
  }

  water = plan.wash_water
  degrees = max(water.hot_c - plan.temperature(month), 0.0)
  plan.wash_litres_per_day(month) * degrees * water_kj_per_litre_degree / methane_kj_per_m3
    / water.burner_efficiency
}

pub fn conditions_in(plan: Plan, tank_m3: F64, month: Month) -> Conditions {
  claim identical(result.tank_m3, tank_m3)
  claim result.dung_kg_per_day == plan.dung_kg_per_day(month)
  claim result.temperature_c == plan.temperatures_c[Int(month)]

  Conditions {
    tank_m3,
    dung_kg_per_day: plan.dung_kg_per_day(month),
    temperature_c: plan.temperature(month),
  }
}

pub data TankMonth { month: Month, outcome: Outcome, gas_m3_per_day: F64, demand_m3_per_day: F64 }

pub fn TankMonth.meets_demand(self) -> Bool {
  @outcome is :working(_) and @gas_m3_per_day >= @demand_m3_per_day
}

pub type TankYear { pub readonly tank_m3: F64, pub readonly months: List<TankMonth> }
  // Each of the twelve months is there exactly once, in the calendar's order.
  claim @months.size == 12
  claim every i in 0..12 { Int(@months[i].month) == i }

pub fn TankYear.is_adequate(self) -> Bool { @months.all(month => month.meets_demand()) }

// The tank has a stable solution in this month, whose gas covers the month's demand.
pub spec fn heats_water(plan: Plan, tank_m3: F64, month: Month) -> Bool {
  conditions = conditions_in(plan, tank_m3, month)
  find_outcome(plan, conditions) is :working(solution)
    and is_stable(plan, conditions, solution)
    and promised_gas(plan, conditions, solution) >= demand_m3_per_day(plan, month)
}

pub spec fn heats_water_all_year(plan: Plan, tank_m3: F64) -> Bool {
  every month: Month { heats_water(plan, tank_m3, month) }
}

// The entry holds the solver's outcome, the gas and the demand for its own month.
pub spec fn TankMonth.is_assessed(self, plan: Plan, tank_m3: F64) -> Bool {
  conditions = conditions_in(plan, tank_m3, @month)
  gas = if @outcome is :working(solution) { promised_gas(plan, conditions, solution) } else { 0.0 }
  identical(@outcome, find_outcome(plan, conditions))
    and identical(@gas_m3_per_day, gas)
    and identical(@demand_m3_per_day, demand_m3_per_day(plan, @month))
}

pub spec fn TankYear.is_assessed(self, plan: Plan) -> Bool {
  every entry in @months { entry.is_assessed(plan, @tank_m3) }
}

fn assess_month(plan: Plan, tank_m3: F64, month: Month) -> TankMonth {
  claim result.month == month
  claim result.is_assessed(plan, tank_m3)
  claim result.meets_demand() == heats_water(plan, tank_m3, month)

  conditions = conditions_in(plan, tank_m3, month)
  outcome = find_outcome(plan, conditions)
  TankMonth {
    month,
    outcome,
    gas_m3_per_day: corrected_gas(plan, conditions, outcome.methane_m3_per_day()),
    demand_m3_per_day: demand_m3_per_day(plan, month),
  }
}

pub fn assess_tank(plan: Plan, tank_m3: F64) -> TankYear {
  claim identical(result.tank_m3, tank_m3)
  claim result.is_adequate() == heats_water_all_year(plan, tank_m3)
  claim result.is_assessed(plan)

  // No month is promised more methane than its dung holds.
  claim every entry in result.months {
    gas = entry.gas_m3_per_day
    gas == 0.0 or 0.0 < gas <= methane_in_slurry(plan.feed, plan.dung_kg_per_day(entry.month))
  }

  var months = List<TankMonth>()
  for month in Month.all { months.push(assess_month(plan, tank_m3, month)) }

  // This names each month's entry, which the prover is slow to find by itself.
  prove every month: Month {
    months[Int(month)].meets_demand() == heats_water(plan, tank_m3, month)
  }

  TankYear { tank_m3, months }
}

// Returns the smallest of the plan's sizes that meets demand in every month.
pub fn recommend(plan: Plan) -> F64? {
  claim if result is some(chosen) {
    plan.tank_sizes_m3.has(chosen) and heats_water_all_year(plan, chosen)
  }

  claim every size in plan.tank_sizes_m3 {
    if heats_water_all_year(plan, size) { result is some(chosen) and chosen <= size }
  }

  plan.tank_sizes_m3.filter(size => assess_tank(plan, size).is_adequate()).min()
}

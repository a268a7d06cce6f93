// Feeds each tank all of the plan's dung, and picks the smallest that always heats the wash water.
import ./correction { promised_gas }
import ./digester { Conditions, is_stable, methane_in_slurry }
import ./outcome { find_outcome }
import ./plan { Month, Plan }
import ./tank_year { TankMonth, TankYear, assess_year, demand_m3_per_day }

pub spec fn conditions_in(plan: Plan, tank_m3: F64, month: Month) -> Conditions {
  claim identical(result.tank_m3, tank_m3)
  claim result.dung_kg_per_day == plan.dung_kg_per_day(month)
  claim result.temperature_c == plan.temperatures_c[Int(month)]

  Conditions {
    tank_m3,
    dung_kg_per_day: plan.dung_kg_per_day(month),
    temperature_c: plan.temperature(month),
  }
}

// The tank has a stable solution in this month, whose gas covers the month's demand.
pub spec fn heats_water(plan: Plan, tank_m3: F64, month: Month) -> Bool {
  conditions = conditions_in(plan, tank_m3, month)
  find_outcome(plan, conditions) is :working(solution)
    and is_stable(plan, conditions, solution)
    and promised_gas(plan, conditions, solution) >= demand_m3_per_day(plan, month)
}

pub spec fn heats_water_all_year(plan: Plan, tank_m3: F64) -> Bool {
  every month: Month { heats_water(plan, tank_m3, month) }
}

pub spec fn is_assessed_on_all_dung(plan: Plan, tank_m3: F64, entry: TankMonth) -> Bool {
  identical(entry.conditions, conditions_in(plan, tank_m3, entry.month)) and entry.is_assessed(plan)
}

pub fn assess_tank(plan: Plan, tank_m3: F64) -> TankYear {
  claim identical(result.tank_m3, tank_m3)
  claim result.meets_demand() == heats_water_all_year(plan, tank_m3)
  claim every entry in result.months { is_assessed_on_all_dung(plan, tank_m3, entry) }
  claim every month: Month {
    result.months[Int(month)].meets_demand() == heats_water(plan, tank_m3, month)
  }

  // No month is promised more methane than its dung holds.
  claim every entry in result.months {
    gas = entry.gas_m3_per_day
    gas == 0.0 or 0.0 < gas <= methane_in_slurry(plan.feed, plan.dung_kg_per_day(entry.month))
  }

  assess_year(plan, tank_m3, Month.all.map(month => plan.dung_kg_per_day(month)))
}

// Returns the smallest of the plan's sizes that meets demand in every month.
pub fn recommend(plan: Plan) -> F64? {
  claim if result is some(chosen) {
    plan.tank_sizes_m3.has(chosen) and heats_water_all_year(plan, chosen)
  }

  claim every size in plan.tank_sizes_m3 {
    if heats_water_all_year(plan, size) { result is some(chosen) and chosen <= size }
  }

  plan.tank_sizes_m3.filter(size => assess_tank(plan, size).meets_demand()).min()
}

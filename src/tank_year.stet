// A tank's year on given feeds: each month's outcome, its gas and the demand for it.
import ./correction { corrected_gas, promised_gas }
import ./digester { Conditions, methane_in_slurry }
import ./outcome { Outcome, find_outcome }
import ./plan { Month, Plan, Positive }

const water_kj_per_litre_degree = 4.186

// The lower heating value, at 0 °C and one atmosphere.
const methane_kj_per_m3 = 35_800.0

// The methane that heats a day's wash water from the month's temperature.
pub fn demand_m3_per_day(plan: Plan, month: Month) -> F64 {
  claim result >= 0.0

  // Burning it gives the water just the heat that it needs. Both are in megajoules.
  claim if plan.wash_litres_per_day(month) <= 1e15 and plan.wash_water.burner_efficiency >= 1e-15 {
    rise = plan.wash_water.hot_c - plan.temperatures_c[Int(month)]
    needed = if rise > 0.0 { 0.004186 * plan.wash_litres_per_day(month) * rise } else { 0.0 }
    given = 35.8 * result * plan.wash_water.burner_efficiency
    (given - needed).abs() <= 1e-12 * needed + 1e-12
  }

  water = plan.wash_water
  degrees = max(water.hot_c - plan.temperature(month), 0.0)
  plan.wash_litres_per_day(month) * degrees * water_kj_per_litre_degree / methane_kj_per_m3
    / water.burner_efficiency
}

pub data TankMonth {
  month: Month,
  conditions: Conditions,
  outcome: Outcome,
  gas_m3_per_day: F64,
  demand_m3_per_day: F64,
}

pub fn TankMonth.meets_demand(self) -> Bool {
  @outcome is :working(_) and @gas_m3_per_day >= @demand_m3_per_day
}

// The entry holds the solver's outcome and the gas for its own conditions, and its month's demand.
pub spec fn TankMonth.is_assessed(self, plan: Plan) -> Bool {
  gas = if @outcome is :working(solution) { promised_gas(plan, @conditions, solution) } else { 0.0 }
  identical(@outcome, find_outcome(plan, @conditions))
    and identical(@gas_m3_per_day, gas)
    and identical(@demand_m3_per_day, demand_m3_per_day(plan, @month))
}

pub fn assess_month(plan: Plan, tank_m3: F64, month: Month, feed_kg: Positive) -> TankMonth {
  claim result.month == month
  claim identical(result.conditions.tank_m3, tank_m3)
  claim result.conditions.dung_kg_per_day == feed_kg
  claim identical(result.conditions.temperature_c, plan.temperatures_c[Int(month)])
  claim result.is_assessed(plan)

  // No month is promised more methane than it's fed.
  claim result.gas_m3_per_day == 0.0
    or 0.0 < result.gas_m3_per_day <= methane_in_slurry(plan.feed, feed_kg)

  conditions = Conditions {
    tank_m3,
    dung_kg_per_day: feed_kg,
    temperature_c: plan.temperature(month),
  }

  outcome = find_outcome(plan, conditions)
  TankMonth {
    month,
    conditions,
    outcome,
    gas_m3_per_day: corrected_gas(plan, conditions, outcome.methane_m3_per_day()),
    demand_m3_per_day: demand_m3_per_day(plan, month),
  }
}

pub type TankYear { pub readonly tank_m3: F64, pub readonly months: List<TankMonth> }
  // Each of the twelve months is there exactly once, in the calendar's order.
  claim @months.size == 12
  claim every i in 0..12 { Int(@months[i].month) == i }

pub fn TankYear.feed_kg(self, month: Month) -> F64 {
  @months[Int(month)].conditions.dung_kg_per_day
}

pub fn TankYear.meets_demand(self) -> Bool { @months.all(entry => entry.meets_demand()) }

pub fn TankYear.months_where(self, is_wanted: fn(TankMonth) -> Bool) -> List<Month> {
  Month.all.filter(month => is_wanted(@months[Int(month)]))
}

// The feeds are in kilograms of dung a day, from January.
pub fn assess_year(plan: Plan, tank_m3: F64, feeds_kg: [Positive]) -> TankYear {
  require feeds_kg.size == 12

  claim identical(result.tank_m3, tank_m3)
  claim every month: Month {
    identical(result.months[Int(month)], assess_month(plan, tank_m3, month, feeds_kg[Int(month)]))
  }

  var months = List<TankMonth>()
  for month in Month.all {
    months.push(assess_month(plan, tank_m3, month, feeds_kg[Int(month)]))
  }

  TankYear { tank_m3, months }
}

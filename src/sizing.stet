// Feeds each tank all of the plan's dung, and picks the smallest that always heats the wash water.
import ./correction { promised_gas }
import ./digester { Conditions, is_stable, methane_in_slurry }
import ./outcome { find_outcome }
import ./plan { Month, Plan, distinct_sizes }
import ./tank_year { TankMonth, TankYear, assess_year, demand_m3_per_day }

// The tank in this month, on all of the plan's dung.
pub spec fn conditions_in(plan: Plan, tank_m3: F64, month: Month) -> Conditions {
  claim identical(result.tank_m3, tank_m3)
  claim result.dung_kg_per_day == plan.dung_kg_per_day(month)
  claim result.temperature_c == plan.temperatures_c[Int(month)]

  Conditions {
    tank_m3,
    dung_kg_per_day: plan.dung_kg_per_day(month),
    temperature_c: plan.temperature(month),
  }
}

// The tank has a stable solution in this month, whose gas covers the month's demand.
pub spec fn heats_water(plan: Plan, tank_m3: F64, month: Month) -> Bool {
  conditions = conditions_in(plan, tank_m3, month)
  find_outcome(plan, conditions) is :working(solution)
    and is_stable(plan, conditions, solution)
    and promised_gas(plan, conditions, solution) >= demand_m3_per_day(plan, month)
}

pub spec fn heats_water_all_year(plan: Plan, tank_m3: F64) -> Bool {
  every month: Month { heats_water(plan, tank_m3, month) }
}

pub spec fn is_assessed_on_all_dung(plan: Plan, tank_m3: F64, entry: TankMonth) -> Bool {
  identical(entry.conditions, conditions_in(plan, tank_m3, entry.month)) and entry.is_assessed(plan)
}

pub fn assess_tank(plan: Plan, tank_m3: F64) -> TankYear {
  claim identical(result.tank_m3, tank_m3)
  claim result.meets_demand() == heats_water_all_year(plan, tank_m3)
  claim every entry in result.months { is_assessed_on_all_dung(plan, tank_m3, entry) }
  claim every month: Month {
    result.months[Int(month)].meets_demand() == heats_water(plan, tank_m3, month)
  }

  // No month is promised more methane than its dung holds.
  claim every entry in result.months {
    gas = entry.gas_m3_per_day
    gas == 0.0 or 0.0 < gas <= methane_in_slurry(plan.feed, plan.dung_kg_per_day(entry.month))
  }

  assess_year(plan, tank_m3, Month.all.map(month => plan.dung_kg_per_day(month)))
}

pub data Sizing {
  tanks: List<TankYear>,  // One for each listed size, from the smallest up.
}

pub fn Sizing.recommended(self) -> read TankYear? {
  @tanks.first_where(tank => tank.meets_demand())
}

pub fn assess_tanks(plan: Plan) -> Sizing {
  claim identical(result.tanks, distinct_sizes(plan).map(size => assess_tank(plan, size)))
  claim (result.recommended() is not none)
    == any size in plan.tank_sizes_m3 { heats_water_all_year(plan, size) }

  // The recommended tank is the smallest listed one that heats the water all year, if there's any.
  claim if result.recommended() is some(chosen) {
    plan.tank_sizes_m3.has(chosen.tank_m3) and heats_water_all_year(plan, chosen.tank_m3)
  }

  claim every size in plan.tank_sizes_m3 {
    if heats_water_all_year(plan, size) {
      result.recommended() is some(chosen) and chosen.tank_m3 <= size
    }
  }

  sizes = distinct_sizes(plan)
  tanks = sizes.map(size => assess_tank(plan, size))
  prove every i in 0..sizes.size {
    identical(tanks[i].tank_m3, sizes[i])
      and tanks[i].meets_demand() == heats_water_all_year(plan, sizes[i])
  }

  prove every size in plan.tank_sizes_m3 {
    any i in 0..sizes.size { identical(sizes[i], size) }
  }

  Sizing { tanks }
}

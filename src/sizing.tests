import ./samples { Variation, village }

fn recommended_m3(plan: Plan) -> F64? { assess_tanks(plan).recommended()?.tank_m3 }

// By hand, January's gas is 3.66 m³ a day from 10 m³, and 3.11 from 8 m³.
test "the example needs 10 m³, since 8 m³ works all year but falls short in January" {
  expect recommended_m3(village()) == 10.0
  months = assess_tank(village(), 8.0).months
  expect months.all(month => month.outcome is :working(_))
  expect months.filter(month => not month.meets_demand()).map(month => month.month) == [:january]
}

test "the recommendation follows the gas factor" {
  expect recommended_m3(Plan { ..village(), gas_factor: 0.85 }) == 14.0
  expect recommended_m3(Plan { ..village(), gas_factor: 1.1 }) == 8.0
}

test "no factor meets a demand for more methane than the dung holds" {
  // The dung holds 5.88 m³, which in January heats 553.2 litres.
  var plan = Plan { ..village(), gas_factor: 2.0 }
  (litres, expected) = each((553.0, some(8.0)), (554.0, none))
  plan.wash_water.litres_per_day = :all_year(litres)
  expect recommended_m3(plan) == expected
}

test "the sizes may be in any order, or repeated" {
  expect recommended_m3(Plan { ..village(), tank_sizes_m3: [20.0, 6.0, 14.0, 14.0, 16.0] }) == 14.0
}

test "one bad month rules out every tank" {
  var plan = village()
  plan.temperatures_c[each(0..12)] = each(2.0, 47.0, 60.0)
  expect recommended_m3(plan) is none
}

test "a tank that doesn't work isn't recommended, even if no gas is needed" {
  var plan = village()
  plan.wash_water.hot_c = 15.0
  expect demand_m3_per_day(plan, :january) == 0.0
  expect recommended_m3(Plan { ..plan, tank_sizes_m3: [2.0, 6.0, 14.0] }) == 14.0
}

test "a larger tank never makes less gas" (variation: Variation) {
  plan = variation.plan()
  small = assess_tank(plan, plan.tank_sizes_m3[0])
  large = assess_tank(plan, plan.tank_sizes_m3[0] * 1.37)
  for i, month in large.months {
    expect month.outcome == :unsolved
      or month.outcome.methane_m3_per_day() >= small.months[i].outcome.methane_m3_per_day()
  }
}

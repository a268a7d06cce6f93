import ./samples { village }

const fed_200_kg = Conditions { tank_m3: 10.0, dung_kg_per_day: 200.0, temperature_c: 30.0 }

test "gas is the model's times the factor" {
  (gas_factor, expected) = each((0.5, 1.25), (1.0, 2.5), (2.0, 5.0))
  plan = Plan { ..village(), gas_factor }
  expect corrected_gas(plan, fed_200_kg, 2.5) == expected
  expect corrected_gas(plan, fed_200_kg, 0.0) == 0.0
}

test "it stops at what the feed holds, however much dung the month has" {
  // A kilogram holds 84 g of COD, which is 29.4 litres of methane.
  plan = Plan { ..village(), gas_factor: 2.0 }
  fed_100_kg = Conditions { ..fed_200_kg, dung_kg_per_day: 100.0 }
  expect corrected_gas(plan, fed_200_kg, 2.93) == 5.86
  expect corrected_gas(plan, fed_200_kg, 2.95).is_near(5.88, 1e-12)
  expect corrected_gas(plan, fed_100_kg, 2.0).is_near(2.94, 1e-12)
}

test "no gas stays none when the slurry's volume overflows" {
  var plan = Plan { ..village(), gas_factor: each(1.0, 2.0) }
  plan.feed.water_litres_per_kg = 1e308
  plan.feed.degradable_g_per_kg = 0.0
  plan.feed.acids_g_per_kg = 0.0
  expect corrected_gas(plan, fed_200_kg, 0.0) == 0.0
}

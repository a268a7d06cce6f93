import ./samples { village }

test "colder water takes more gas" {
  // 300 litres warmed by 50 degrees take 62.79 MJ, and a cubic metre gives the water 19.69 MJ.
  expect demand_m3_per_day(village(), :january).is_near(3.1889, 1e-4)
  expect demand_m3_per_day(village(), :may).is_near(2.2960, 1e-4)
}

test "gas that exactly equals demand meets it" {
  january = assess_month(village(), 14.0, :january, 200.0)
  gas = january.gas_m3_per_day
  expect TankMonth { ..january, demand_m3_per_day: gas }.meets_demand()
  expect not TankMonth { ..january, demand_m3_per_day: gas.nextafter(99.0) }.meets_demand()
}

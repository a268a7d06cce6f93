import ./plan { Microbes }
import ./samples { TippingTank, first_tank_in_january, village }

type Grams = Int where 1 <= it <= 100_000_000

test "a rise of exactly a quarter isn't sudden, and a gram more is" (quarter: Grams) {
  before_kg = F64(4 * quarter) / 1000.0
  expect not is_sudden_rise(before_kg, F64(5 * quarter) / 1000.0)
  expect is_sudden_rise(before_kg, F64(5 * quarter + 1) / 1000.0)
}

test "rounding neither makes a sudden rise nor hides one" {
  expect not is_sudden_rise(100.32, 125.4)
  expect is_sudden_rise(160.0, 200.000000000001)
  expect is_sudden_rise(5e-324, each(1e-323, 1.7e308))
}

test "a feed that stays or falls is no rise" {
  expect not is_sudden_rise(each(200.0, 1.7e308), each(5e-324, 100.0, 200.0))
}

test "a degree stops a tank that's nearly too cold or too hot" {
  // On 200 kg, 8 m³ works from about 19.7 to 42.3 °C.
  (temperature_c, expected) = each((20.6, true), (20.8, false), (41.2, false), (41.4, true))
  conditions = Conditions { tank_m3: 8.0, dung_kg_per_day: 200.0, temperature_c }
  expect is_stopped_by_a_degree(village(), conditions) == expected
}

test "a tank that's washed out is stopped, and one that's unsolved isn't" (tank: TippingTank) {
  plan = tank.plan()
  tipping = first_tank_in_january(plan)
  expect not is_stopped_at(plan, tipping, 35.0)
  expect is_stopped_at(plan, tipping, 34.0)
}

test "the degree goes no further than 0 or 100 °C" {
  // These microbes can't live below 0 °C, or at 100.
  var plan = village()
  plan.acid_formers = Microbes { ..plan.acid_formers, best_c: 0.0, theta: 1e9, lethal_c: 100.0 }
  plan.methane_formers = Microbes { ..plan.acid_formers, max_growth_per_day: 1000.0 }
  (temperature_c, expected) = each((0.0, false), (0.5, false), (98.5, false), (99.5, true))
  conditions = Conditions { tank_m3: 10.0, dung_kg_per_day: 200.0, temperature_c }
  expect is_stopped_by_a_degree(plan, conditions) == expected
}

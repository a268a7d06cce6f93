import ./digester { find_stable_gas, max_growth_of }
import ./plan { Celsius, Microbes }
import ./samples { TippingTank, Variation, first_tank_in_january, village }

fn fed_200_kg(tank_m3: F64, temperature_c: Celsius) -> Conditions {
  Conditions { tank_m3, dung_kg_per_day: 200.0, temperature_c }
}

test "a smaller tank sours, and then washes out" {
  expect find_outcome(village(), fed_200_kg(14.0, 20.0)) is :working(_)
  expect find_outcome(village(), fed_200_kg(6.0, 20.0)) == :sour
  expect find_outcome(village(), fed_200_kg(2.0, 20.0)) == :washed_out
}

test "heat kills the methane formers first" {
  expect find_outcome(village(), fed_200_kg(14.0, 46.0)) == :sour
  expect find_outcome(village(), fed_200_kg(14.0, 50.0)) == :washed_out
}

test "a tank is fragile if it would stay sour once it had soured" {
  expect is_fragile(village(), fed_200_kg(14.0, 20.0))
  expect not is_fragile(village(), fed_200_kg(14.0, 34.0))
  expect not is_fragile(village(), fed_200_kg(6.0, 20.0))
}

test "a tank at its tipping point is unsolved, though it has a stable sour solution" {
  // Methane formers grow by at most 0.04 a day, which is just the rate of flushing.
  plan = Plan {
    ..village(),
    methane_formers: Microbes {
      ..village().methane_formers,
      max_growth_per_day: 0.12,
      half_saturation_g_per_l: 4.0,
      decay_per_day: 0.0,
    },
    acid_inhibition_g_per_l: 4.0,
  }

  outcome = find_outcome(plan, fed_200_kg(10.0, 35.0))
  expect outcome == :unsolved and outcome.methane_m3_per_day() == 0.0
  expect find_outcome(plan, fed_200_kg(10.001, 35.0)) is :working(_)
  expect find_outcome(plan, fed_200_kg(9.999, 35.0)) == :sour
}

test "any tank is unsolved at its tipping point, and solved on both sides" (tank: TippingTank) {
  plan = tank.plan()
  labels = [0.9999, 1.0, 1.0001].map(share => {
    var conditions = first_tank_in_january(plan)
    conditions.dung_kg_per_day *= share
    "{find_outcome(plan, conditions).label()}"
  })

  expect labels == ["working", "unsolved", "washed out"]
}

fn check_stable_gas(plan: Plan) {
  var conditions = first_tank_in_january(plan)
  conditions.dung_kg_per_day *= each(0.5, 0.9999, 1.0)
  outcome = find_outcome(plan, conditions)
  gas = find_stable_gas(plan, conditions, max_growth_of(plan, conditions.temperature_c))
  expect gas == if outcome is :working(solution) { some(solution.methane_m3_per_day) } else { none }
}

test "the quick way to a tank's gas agrees with its outcome" (
  variation: Variation,
  tipping: TippingTank,
  absurd: Plan,
) {
  check_stable_gas(each(variation.plan(), tipping.plan(), absurd))
}

test "a balance that overflows is unsolved" {
  var plan = village()
  plan.feed.degradable_g_per_kg = 1e300
  expect find_outcome(plan, Conditions {
    tank_m3: 1e300,
    dung_kg_per_day: 1e300,
    temperature_c: 30.0,
  }) == :unsolved
}

test "an unstable solution is passed over, however much gas it makes" {
  solutions = find_solutions(village(), fed_200_kg(14.0, 20.0))
  [stable, unstable, sour, ..] =
    solutions else panic("January has three solutions with acid formers")
  tempting = Solution { ..unstable, methane_m3_per_day: 99.0 }
  expect classify([tempting, stable]) == :working(stable)
  expect classify([tempting, sour]) == :sour
  expect classify([tempting]) == :unsolved
  expect classify([]) == :unsolved
}

test "the label doesn't depend on the order of the solutions" {
  [sour, ..] = find_solutions(village(), fed_200_kg(6.0, 20.0)) else panic("it's sour")
  [empty, ..] = find_solutions(village(), fed_200_kg(2.0, 20.0)) else panic("it's washed out")
  expect classify([empty]) == :washed_out
  expect classify([sour, empty]) == :sour and classify([empty, sour]) == :sour
}

test "an ordinary tank has a stable solution, or is at a tipping point" (variation: Variation) {
  plan = variation.plan()
  conditions = first_tank_in_january(plan)
  nearby = Conditions { ..conditions, tank_m3: conditions.tank_m3 * 1.0001 }
  expect find_outcome(plan, conditions) != :unsolved or find_outcome(plan, nearby) != :unsolved
}

// Runs the example's tank for ten years, and returns its label and its daily methane. The methane
// formers are seeded after the first year, since they would starve before there were acids to eat.
// This has its own copy of the example's figures and of the chemistry, and solves no equation.
fn run_tank(tank_m3: F64, celsius: F64, seed: F64) -> (Str, F64) {
  flush = 0.4 / tank_m3
  step = 0.02
  most_acid_growth = 0.4 / (1.07).pow(35.0 - celsius)
  most_methane_growth = 0.35 / (1.09).pow(35.0 - celsius)
  var dung = 0.0, acids = 0.0, acid_formers = 1.0, methane_formers = 0.0, methane = 0.0
  for tick in 0..3650 * 50 {
    if tick == 365 * 50 {
      methane_formers = seed
      acids = min(acids, 2.0)  // The seed comes with enough old slurry to thin them.
    }

    acid_growth = most_acid_growth * dung / (15.0 + dung)
    methane_growth = most_methane_growth * acids / (0.8 + acids + acids * acids / 10.0)
    dung_eaten = acid_growth * acid_formers / 0.1
    acids_eaten = methane_growth * methane_formers / 0.05
    dung += step * (flush * (40.0 - dung) - dung_eaten)
    acids += step * (flush * (2.0 - acids) + 0.9 * dung_eaten - acids_eaten)
    acid_formers += step * (acid_growth - flush - 0.02) * acid_formers
    methane_formers += step * (methane_growth - flush - 0.01) * methane_formers
    methane = 0.95 * acids_eaten * 0.35 * tank_m3
  }

  label = if methane_formers > 1e-5 {
    "working"
  } else if acid_formers > 1e-5 {
    "sour"
  } else {
    "washed out"
  }

  (label, methane)
}

test "the outcome is where a well seeded tank ends up" {
  tank_m3 = each(1.0, 2.0, 4.0, 6.0, 10.0, 20.0)
  celsius = each(12.0, 20.0, 27.0, 34.0)
  outcome = find_outcome(village(), fed_200_kg(tank_m3, celsius))
  (label, methane) = run_tank(tank_m3, celsius, 2.0)
  expect outcome.label() == label
  expect outcome.methane_m3_per_day().is_near(methane, 1e-4)
}

test "a barely seeded tank sours if it's fragile, and works if it isn't" {
  tank_m3 = each(10.0, 20.0)
  celsius = each(20.0, 27.0, 34.0)
  expected = if is_fragile(village(), fed_200_kg(tank_m3, celsius)) { "sour" } else { "working" }
  expect run_tank(tank_m3, celsius, 1e-9).0 == expected
}

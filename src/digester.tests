import ./plan { Feed }
import ./samples { Variation, first_tank_in_january, village }

test "growth slows with the cold, and stops with the heat" {
  microbes = Microbes { ..village().acid_formers, max_growth_per_day: 1.0, theta: 2.0 }
  expect max_growth_at(microbes, 32.0) == 0.125
  expect max_growth_at(microbes, 35.0) == 1.0
  expect max_growth_at(microbes, 47.0) == 0.2
  expect max_growth_at(microbes, each(50.0, 100.0)) == 0.0
}

// 1,000 litres a day flush 8 m³ at 0.125 a day. The acid formers eat 20 of 22 g/L and make 15 g/L
// of acids, beside the feed's 5. The methane formers leave 1 g/L, and turn 80% of the rest into
// gas.
test "a balance that was worked out by hand" {
  microbes = Microbes {
    ..village().acid_formers,
    half_saturation_g_per_l: 4.0,
    decay_per_day: 0.125,
  }

  plan = Plan {
    ..village(),
    feed: Feed {
      dung_kg_per_day: :all_year(250.0),
      water_litres_per_kg: 3.0,
      degradable_g_per_kg: 88.0,
      acids_g_per_kg: 20.0,
    },
    acid_formers: Microbes { ..microbes, max_growth_per_day: 0.75, cell_yield: 0.25 },
    methane_formers: Microbes { ..microbes, max_growth_per_day: 1.3125, cell_yield: 0.2 },
    acid_inhibition_g_per_l: 4.0,
  }

  solutions =
    find_solutions(plan, Conditions { tank_m3: 8.0, dung_kg_per_day: 250.0, temperature_c: 35.0 })
  expect solutions.map(
    solution => (
      solution.acid_formers.food.round_to(9),
      solution.methane_formers.food.round_to(9),
      solution.methane_m3_per_day.round_to(9),
      solution.stability,
    )
  )
    == [
      (2.0, 1.0, 5.32, :stable),
      (2.0, 16.0, 1.12, :unstable),
      (2.0, 20.0, 0.0, :stable),
      (22.0, 1.0, 1.12, :unstable),
      (22.0, 5.0, 0.0, :unstable),
    ]
}

test "no solution makes more methane than the dung holds" (variation: Variation) {
  plan = variation.plan()
  grams =
    plan.dung_kg_per_day(:january) * (plan.feed.degradable_g_per_kg + plan.feed.acids_g_per_kg)
  for solution in find_solutions(plan, first_tank_in_january(plan)) {
    expect 0.0 <= solution.methane_m3_per_day <= grams * 0.00035
    expect (solution.methane_m3_per_day > 0.0) == solution.methane_formers.is_alive()
  }
}

test "perfect microbes get all the methane that the dung holds, and no more" {
  perfect = Microbes { ..village().acid_formers, half_saturation_g_per_l: 1e-15, cell_yield: 1e-20 }

  var plan = Plan { ..village(), acid_formers: perfect, methane_formers: perfect }
  plan.feed.water_litres_per_kg = each(0.0, 0.1, 2.0, 6.0)
  solutions =
    find_solutions(plan, Conditions { tank_m3: 50.0, dung_kg_per_day: 200.0, temperature_c: 35.0 })

  // 200 kg hold 16.8 kg of COD.
  expect solutions[0].stability == :stable
  expect solutions[0].methane_m3_per_day.is_near(16.8 * 0.35, 1e-12)
}

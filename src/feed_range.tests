import ./samples { TippingTank, two_humped_village, village }

// Returns Feed, Least and Most.
fn in_january(plan: Plan, tank_m3: F64, slack: Slack) -> (Int, Int, Int)? {
  range = try find_feed_range(plan, tank_m3, :january, slack)
  (range.feed, range.least, range.most)
}

test "the feed is the slack above the least good one, while the run has room for it" {
  expect in_january(village(), 10.0, 0) == (162, 162, 256)
  expect in_january(village(), 10.0, 10) == (172, 162, 256)
  expect in_january(village(), 10.0, 47) == (209, 162, 256)
  expect in_january(village(), 10.0, 48) is none
}

test "it doesn't depend on how much dung there is" {
  var plan = village()
  plan.feed.dung_kg_per_day = :all_year(each(0.5, 1e6))
  expect in_january(plan, 10.0, 10) == (172, 162, 256)
}

test "the good feeds follow the gas factor" {
  expect in_january(Plan { ..village(), gas_factor: 0.85 }, 10.0, 10) == (221, 211, 256)
  expect in_january(Plan { ..village(), gas_factor: 1.1 }, 8.0, 10) == (168, 158, 205)
}

test "a feed that holds less methane than is needed isn't good, whatever the factor" {
  // January needs 3.189 m³, and 108 kg hold 3.175.
  var plan = Plan { ..village(), gas_factor: each(1.5, 2.0) }
  plan.feed.dung_kg_per_day = :all_year(each(0.5, 200.0, 1e6))
  expect in_january(plan, 10.0, 10) == (119, 109, 256)
}

test "a run that's too short is passed over for a later one" {
  var plan = two_humped_village()
  plan.wash_water.litres_per_day = :all_year(805.0)
  expect in_january(plan, 10.0, 31) == (315, 284, 347)
  expect in_january(plan, 10.0, 32) == (971, 939, 1866)
}

test "one unsolved feed breaks a run" {
  // The acid formers grow by at most 0.075 a day, and 275 kg flush them at that less their decay.
  var plan = two_humped_village()
  plan.acid_formers.half_saturation_g_per_l = 40.0
  plan.wash_water.hot_c = 35.0
  expect find_outcome(plan, conditions_on(plan, 10.0, :january, 275)) == :unsolved
  expect in_january(plan, 10.0, 136) == (137, 1, 274)
  expect in_january(plan, 10.0, 137) == (413, 276, 1866)
}

test "however a tank tips, its run ends just below the feed that tips it" (tank: TippingTank) {
  var plan = tank.plan()
  plan.wash_water.hot_c = 35.0
  (feed, least, most) = in_january(plan, 10.0, 9) else panic("it tips on 20 kg or more")
  expect (feed, least, F64(most + 1)) == (10, 1, plan.dung_kg_per_day(:january))
}

test "no feed below 1 kg or above 100,000 is good" {
  var plan = two_humped_village()
  plan.wash_water.hot_c = 35.0
  expect in_january(plan, 1000.0, 49_999) == (50_000, 1, 100_000)
  expect in_january(plan, 1000.0, 50_000) is none
  expect in_january(plan, 1000.0, 100_000) is none
}

test "the feed that misses demand is the first above the dung, even if later ones meet it" {
  // The good feeds are from 284 to 347 kg, and from 939 until the tank stops.
  var plan = two_humped_village()
  plan.wash_water.litres_per_day = :all_year(805.0)
  (dung, expected) =
    each((284.0, some(348)), (347.9, some(348)), (348.0, some(349)), (938.0, none), (1e300, none))
  plan.feed.dung_kg_per_day = :all_year(dung)
  expect find_feed_that_misses_demand(plan, 10.0, :january) == expected
}

test "an unsolved feed isn't the one that misses demand, and doesn't end the search" {
  var plan = two_humped_village()
  plan.acid_formers.half_saturation_g_per_l = 40.0
  plan.feed.dung_kg_per_day = :all_year(274.0)
  expect find_feed_that_misses_demand(plan, 10.0, :january) == 276
}

test "the feed that misses demand is at most 100,000 kg" {
  var plan = two_humped_village()
  plan.wash_water.litres_per_day = :all_year(1e9)
  (dung, expected) = each((99_999.5, some(100_000)), (100_000.0, none))
  plan.feed.dung_kg_per_day = :all_year(dung)
  expect find_feed_that_misses_demand(plan, 1000.0, :january) == expected
}

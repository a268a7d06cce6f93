import ./model { model_month }
import ./samples { TippingTank, Variation, slow_village, village }

test "a tank sours when it's flushed faster than methane formers can grow at their best" {
  // They grow by at most 0.35 / (1 + 2 √(0.8 / 10)) a day, and decay by 0.01. At 2 litres of slurry
  // for each kilogram, 5,000 kg replace the tank.
  :sours_above(feed) = find_feed_limit(village(), 10.0, 35.0) else panic("the tank can sour")
  expect feed.is_near(5000.0 * (0.223544 - 0.01), 0.01)

  // At 0 °C they grow 1.09³⁵ times more slowly, which barely outpaces their decay.
  :sours_above(cold_feed) = find_feed_limit(village(), 10.0, 0.0) else panic("the tank can sour")
  expect cold_feed.is_near(5000.0 * (0.223544 / 20.41397 - 0.01), 0.01)
}

test "a limit at the peak of growth errs on the side that works" {
  :sours_above(feed) = find_feed_limit(slow_village(), 10.0, 35.0) else panic("the tank can sour")
  expect 199.999999 < feed < 200.0
}

test "microbes whose best growth just matches their decay are unsolved, and not written off" {
  var plan = slow_village()
  plan.methane_formers.decay_per_day = 0.04
  expect find_feed_limit(plan, 10.0, 35.0) == :unsolved
}

test "so are microbes whose food lets them just match their decay" {
  // At 44 °C the acid formers starve, and on 1 g/L of acids the methane formers grow by 0.01 a day.
  (growth, half_saturation, inhibition) = each((0.2, 0.8, 5.0), (0.3, 1.5, 2.0))
  var plan = village()
  plan.feed.water_litres_per_kg = 0.0
  plan.feed.degradable_g_per_kg = 5.0
  plan.feed.acids_g_per_kg = 1.0
  plan.acid_formers.max_growth_per_day = 0.1
  plan.methane_formers.max_growth_per_day = growth
  plan.methane_formers.half_saturation_g_per_l = half_saturation
  plan.acid_inhibition_g_per_l = inhibition
  expect find_feed_limit(plan, 1.0, 44.0) == :unsolved
}

test "methane formers are written off only if decay clearly outpaces them" (tank: TippingTank) {
  // Decay takes over the losses that flushing caused.
  var plan = TippingTank { ..tank, loses_acid_formers: false }.plan()
  (share, expected) = each((1.0, FeedLimit.unsolved), (1.0001, FeedLimit.never_works))
  plan.methane_formers.decay_per_day += share * plan.dung_kg_per_day(:january) / 10_000.0
  expect find_feed_limit(plan, 10.0, 35.0) == expected
}

test "slow acid formers are flushed out along with the methane formers" {
  var plan = village()
  plan.feed.acids_g_per_kg = 0.0
  plan.acid_formers.max_growth_per_day = 0.11  // On 40 g/L they grow by 0.08, and decay by 0.02.
  plan.methane_formers.half_saturation_g_per_l = 0.001
  :washes_out_above(feed) = find_feed_limit(plan, 10.0, 35.0) else panic("the tank washes out")
  expect feed.is_near(5000.0 * 0.06, 0.01)
}

test "no feed suits a tank that's too cold or too hot, or dung with nothing in it" {
  expect find_feed_limit(village(), 10.0, 45.0) == :never_works

  var tender = village()
  tender.methane_formers.theta = 1.11
  expect find_feed_limit(tender, 10.0, 0.0) == :never_works

  var plan = village()
  plan.feed.degradable_g_per_kg = 0.0
  plan.feed.acids_g_per_kg = 0.0
  expect find_feed_limit(plan, 10.0, 30.0) == :never_works
}

test "microbes that don't decay can live in the cold, on little enough feed" {
  var plan = village()
  plan.acid_formers.decay_per_day = 0.0
  plan.methane_formers.decay_per_day = 0.0
  expect find_feed_limit(plan, 10.0, 0.0) is :sours_above(_)
}

test "a limit that's too large for a float is unsolved" {
  expect find_feed_limit(village(), 1e308, 30.0) == :unsolved
}

// Asks the slow model, with the methane formers' decay multiplied by `decay_share`.
fn works_on_a_trickle(take plan: Plan, celsius: F64, decay_share: F64) -> Bool {
  plan.methane_formers.decay_per_day *= decay_share
  model_month(plan, 1.0, celsius, 1e-12).label == "working"
}

test "a tank works on any feed below its limit, and on none above it" (variation: Variation) {
  plan = variation.plan()
  tank_m3 = plan.tank_sizes_m3[0]
  celsius = plan.temperatures_c[0]
  limit = find_feed_limit(plan, tank_m3, celsius)
  tips_on_no_feed = works_on_a_trickle(plan, celsius, 1.0 - 1e-9)
    and not works_on_a_trickle(plan, celsius, 1.0 + 1e-9)
  expect (limit == :unsolved) == tips_on_no_feed
  for share in [0.0013, 0.11, 0.53, 0.9999, 1.0001, 1.9, 11.0, 1300.0] {
    outcome = outcome_at(plan, tank_m3, celsius, share * (limit.kg_per_day() else 1.0))
    expect (outcome is :working(_)) == (limit.kg_per_day() is not none and share < 1.0)
  }
}

// Methane formers can live on the dung's own acids, until 1,000 kg flush 10 m³ at 0.2 a day.
fn village_whose_acid_formers_leave_at(dung_kg_per_day: F64) -> Plan {
  var plan = slow_village()
  plan.feed.acids_g_per_kg = 30.0
  plan.methane_formers.max_growth_per_day = 0.6
  plan.acid_formers.half_saturation_g_per_l = 40.0  // This halves their growth.
  plan.acid_formers.max_growth_per_day = 2.0 * (dung_kg_per_day / 5000.0 + 0.02)
  plan
}

test "a limit of 1,000 kg is found when the acid formers leave at 999" {
  :washes_out_above(feed) = find_feed_limit(village_whose_acid_formers_leave_at(999.0), 10.0, 35.0)
    else panic("the tank washes out")
  expect 999.99999 < feed < 1000.0
}

test "a limit is found wherever the acid formers' own tipping point is" {
  plan = village_whose_acid_formers_leave_at(1000.0 + F64(each(-100..=100)) / 20.0)
  expect find_feed_limit(plan, 10.0, 35.0).kg_per_day() is some(feed) and 999.99999 < feed < 1000.0
}

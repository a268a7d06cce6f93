// Finds how much dung a day to give a tank in one month, and how far from that it may stray.
import ./correction { corrected_gas, promised_gas }
import ./digester {
  Conditions, find_stable_gas, is_stable, more_dung_never_works, max_growth_of,
  outpaces_methane_formers,
}
import ./outcome { find_outcome }
import ./plan { Month, Plan }
import ./tank_year { demand_m3_per_day }

part proofs/feed_range

// Only the code uses this name. Claims and spec functions write 100_000 on purpose, so that a slip
// here fails their proofs, and doesn't change what they promise.
const max_feed_kg = 100_000

// How many kilograms the daily feed may be off.
pub type Slack = Int where 0 <= it <= max_feed_kg

pub type WholeFeed = Int where 1 <= it <= max_feed_kg

// Every whole feed from `least` to `most` is good, and the two just outside them aren't.
pub data FeedRange { feed: WholeFeed, least: WholeFeed, most: WholeFeed }

pub fn conditions_on(plan: Plan, tank_m3: F64, month: Month, kg: WholeFeed) -> Conditions {
  claim identical(result.tank_m3, tank_m3)
  claim result.dung_kg_per_day == F64(kg)
  claim result.temperature_c == plan.temperatures_c[Int(month)]

  Conditions { tank_m3, dung_kg_per_day: F64(kg), temperature_c: plan.temperature(month) }
}

// On this feed the tank has a stable solution, whose gas covers the month's demand.
pub spec fn is_good_feed(plan: Plan, tank_m3: F64, month: Month, kg: Int) -> Bool {
  if kg < 1 or kg > 100_000 { return false }
  conditions = conditions_on(plan, tank_m3, month, kg)
  find_outcome(plan, conditions) is :working(solution)
    and is_stable(plan, conditions, solution)
    and promised_gas(plan, conditions, solution) >= demand_m3_per_day(plan, month)
}

pub spec fn are_good_feeds(plan: Plan, tank_m3: F64, month: Month, low: Int, high: Int) -> Bool {
  every kg in low..=high { is_good_feed(plan, tank_m3, month, kg) }
}

pub spec fn is_right_range(
  plan: Plan,
  tank_m3: F64,
  month: Month,
  slack: Slack,
  found: FeedRange?,
) -> Bool {
  range = found else return every feed: Int {
    not are_good_feeds(plan, tank_m3, month, feed - slack, feed + slack)
  }

  are_good_feeds(plan, tank_m3, month, range.least, range.most)
    and range.least + slack <= range.feed <= range.most - slack
    and not is_good_feed(plan, tank_m3, month, range.least - 1)
    and not is_good_feed(plan, tank_m3, month, range.most + 1)
    and every feed: Int {
      if are_good_feeds(plan, tank_m3, month, feed - slack, feed + slack) { range.feed <= feed }
    }
}

// Returns the smallest feed that may be off by `slack`, with the run of good feeds that holds it.
// Halving wouldn't find it: gas can fall and rise again, and a tipping point can break a run at a
// single feed. So each feed is tried in turn, until the tank is flushed too fast for any more.
pub fn find_feed_range(plan: Plan, tank_m3: F64, month: Month, slack: Slack) -> FeedRange? {
  claim is_right_range(plan, tank_m3, month, slack, result)

  demand = demand_m3_per_day(plan, month)
  growth = max_growth_of(plan, plan.temperature(month))

  var least = 1, kg = 1
  while kg <= max_feed_kg {
    // The run so far is from `least` up to just before `kg`, and no earlier one was long enough.
    invariant are_good_feeds(plan, tank_m3, month, least, kg - 1)
    invariant not is_good_feed(plan, tank_m3, month, least - 1)
    invariant no_feed_below(plan, tank_m3, month, slack, least + slack)

    conditions = conditions_on(plan, tank_m3, month, kg)
    if outpaces_methane_formers(plan, conditions, growth) {
      proof no_more_working_feeds(plan, tank_m3, month, kg)
      break
    }

    is_good = find_stable_gas(plan, conditions, growth) is some(gas)
      and corrected_gas(plan, conditions, gas) >= demand
    proof stable_gas_decides(plan, tank_m3, month, kg)
    if not is_good {
      if kg - least > 2 * slack { break }
      least = kg + 1
    }

    kg += 1
  }

  if kg - least > 2 * slack { FeedRange { feed: least + slack, least, most: kg - 1 } } else { none }
}

pub spec fn works_but_misses_demand(plan: Plan, tank_m3: F64, month: Month, kg: WholeFeed) -> Bool {
  find_outcome(plan, conditions_on(plan, tank_m3, month, kg)) is :working(_)
    and not is_good_feed(plan, tank_m3, month, kg)
}

// Returns the smallest whole feed above the month's dung on which it works, but misses demand.
pub fn find_feed_that_misses_demand(plan: Plan, tank_m3: F64, month: Month) -> WholeFeed? {
  claim if result is some(kg) {
    F64(kg) > plan.dung_kg_per_day(month) and works_but_misses_demand(plan, tank_m3, month, kg)
  }

  claim every kg in 1..=100_000 {
    if F64(kg) > plan.dung_kg_per_day(month) and works_but_misses_demand(plan, tank_m3, month, kg) {
      result is some(found) and found <= kg
    }
  }

  dung = plan.dung_kg_per_day(month)
  demand = demand_m3_per_day(plan, month)
  growth = max_growth_of(plan, plan.temperature(month))
  for kg in 1..=max_feed_kg {
    invariant every less in 1..kg {
      if F64(less) > dung { not works_but_misses_demand(plan, tank_m3, month, less) }
    }

    if F64(kg) <= dung { continue }
    conditions = conditions_on(plan, tank_m3, month, kg)
    if outpaces_methane_formers(plan, conditions, growth) {
      proof no_more_working_feeds(plan, tank_m3, month, kg)
      break
    }

    proof stable_gas_decides(plan, tank_m3, month, kg)
    gas = find_stable_gas(plan, conditions, growth) else continue
    if corrected_gas(plan, conditions, gas) < demand { return kg }
  }

  none
}

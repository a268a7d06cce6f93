// Why the searches miss no feed.
part of feed_range

spec fn no_feed_below(plan: Plan, tank_m3: F64, month: Month, slack: Slack, bound: Int) -> Bool {
  every feed: Int {
    if are_good_feeds(plan, tank_m3, month, feed - slack, feed + slack) { bound <= feed }
  }
}

proof fn stable_gas_decides(plan: Plan, tank_m3: F64, month: Month, kg: WholeFeed) {
  spec conditions = conditions_on(plan, tank_m3, month, kg)
  spec growth = max_growth_of(plan, plan.temperature(month))
  claim is_good_feed(plan, tank_m3, month, kg)
    == (find_stable_gas(plan, conditions, growth) is some(gas)
      and corrected_gas(plan, conditions, gas) >= demand_m3_per_day(plan, month))
  claim works_but_misses_demand(plan, tank_m3, month, kg)
    == (find_stable_gas(plan, conditions, growth) is some(gas)
      and corrected_gas(plan, conditions, gas) < demand_m3_per_day(plan, month))
}

proof fn no_more_working_feeds(plan: Plan, tank_m3: F64, month: Month, from: WholeFeed) {
  spec conditions = conditions_on(plan, tank_m3, month, from)

  require outpaces_methane_formers(plan, conditions, max_growth_of(plan, plan.temperature(month)))

  claim every kg in from..=100_000 {
    find_outcome(plan, conditions_on(plan, tank_m3, month, kg)) is not :working(_)
  } by {
    spec more = conditions_on(plan, tank_m3, month, kg)
    if find_outcome(plan, more) is :working(solution) {
      more_dung_never_works(plan, conditions, more, solution)
    }
  }
}

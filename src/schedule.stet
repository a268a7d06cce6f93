// Gives each tank a feed for each month, and picks the smallest that has the dung for all of them.
import parallel
import ./correction { corrected_gas, promised_gas }
import ./digester { Conditions, is_stable, methane_in_slurry, more_dung_holds_more }
import ./feed_range {
  FeedRange, Slack, are_good_feeds, conditions_on, find_feed_range, is_right_range,
}
import ./outcome { Outcome, find_outcome }
import ./plan { Month, Plan, distinct_sizes }
import ./sizing { conditions_in, demand_m3_per_day }

pub data ScheduledMonth {
  month: Month,
  range: FeedRange?,
  is_met: Bool,
  conditions: Conditions,  // On the range's feed if the month is met, or else on all of its dung.
  outcome: Outcome,
  gas_m3_per_day: F64,
}

// The month has the dung for a feed that may be off by `slack` and still heat the water.
pub spec fn can_be_fed(plan: Plan, tank_m3: F64, month: Month, slack: Slack) -> Bool {
  any feed in 1..=100_000 {
    F64(feed) <= plan.dung_kg_per_day(month)
      and are_good_feeds(plan, tank_m3, month, feed - slack, feed + slack)
  }
}

pub spec fn can_be_fed_all_year(plan: Plan, tank_m3: F64, slack: Slack) -> Bool {
  every month: Month { can_be_fed(plan, tank_m3, month, slack) }
}

pub fn schedule_month(plan: Plan, tank_m3: F64, month: Month, slack: Slack) -> ScheduledMonth {
  claim result.month == month
  claim is_right_range(plan, tank_m3, month, slack, result.range)
  claim result.is_met == can_be_fed(plan, tank_m3, month, slack)
  claim if result.is_met {
    result.range is some(range)
      and identical(result.conditions, conditions_on(plan, tank_m3, month, range.feed))
  } else {
    identical(result.conditions, conditions_in(plan, tank_m3, month))
  }

  claim identical(result.outcome, find_outcome(plan, result.conditions))
  claim if result.outcome is :working(solution) {
    identical(result.gas_m3_per_day, promised_gas(plan, result.conditions, solution))
  } else {
    identical(result.gas_m3_per_day, 0.0)
  }

  // A month that's met has enough gas from a stable solution, on dung that it has.
  claim if result.is_met {
    result.conditions.dung_kg_per_day <= plan.dung_kg_per_day(month)
      and result.outcome is :working(solution)
      and is_stable(plan, result.conditions, solution)
      and result.gas_m3_per_day >= demand_m3_per_day(plan, month)
  }

  // No month is promised more methane than its own dung holds, or than the part that's fed.
  claim result.gas_m3_per_day == 0.0
    or 0.0 < result.gas_m3_per_day <= methane_in_slurry(plan.feed, plan.dung_kg_per_day(month))
  claim result.gas_m3_per_day == 0.0
    or result.gas_m3_per_day <= methane_in_slurry(plan.feed, result.conditions.dung_kg_per_day)

  range = find_feed_range(plan, tank_m3, month, slack)
  (is_met, conditions) = if range is some(found)
      and F64(found.feed) <= plan.dung_kg_per_day(month) {
    proof more_dung_holds_more(plan.feed, F64(found.feed), plan.dung_kg_per_day(month))
    (true, conditions_on(plan, tank_m3, month, found.feed))
  } else {
    (false, conditions_in(plan, tank_m3, month))
  }

  outcome = find_outcome(plan, conditions)
  gas_m3_per_day = corrected_gas(plan, conditions, outcome.methane_m3_per_day())
  ScheduledMonth { month, range, is_met, conditions, outcome, gas_m3_per_day }
}

pub type Schedule { pub readonly tank_m3: F64, pub readonly months: List<ScheduledMonth> }
  // Each of the twelve months is there exactly once, in the calendar's order.
  claim @months.size == 12
  claim every i in 0..12 { Int(@months[i].month) == i }

pub fn Schedule.is_met_all_year(self) -> Bool { @months.all(entry => entry.is_met) }

pub fn Schedule.conditions_in(self, month: Month) -> Conditions { @months[Int(month)].conditions }

pub fn schedule_tank(plan: Plan, tank_m3: F64, slack: Slack) -> Schedule {
  claim identical(result.tank_m3, tank_m3)
  claim result.is_met_all_year() == can_be_fed_all_year(plan, tank_m3, slack)
  claim every month: Month {
    identical(result.months[Int(month)], schedule_month(plan, tank_m3, month, slack))
  }

  var months = List<ScheduledMonth>()
  for month in Month.all { months.push(schedule_month(plan, tank_m3, month, slack)) }
  Schedule { tank_m3, months }
}

pub data Schedules {
  slack: Slack,
  tanks: List<Schedule>,  // One for each listed size, from the smallest up.
}

pub fn Schedules.recommended(self) -> read Schedule? {
  @tanks.first_where(tank => tank.is_met_all_year())
}

pub fn schedule_tanks(plan: Plan, slack: Slack) -> Schedules {
  claim result.slack == slack
  claim identical(result.tanks, distinct_sizes(plan).map(size => schedule_tank(plan, size, slack)))

  // The recommended tank is the smallest listed one that can be fed all year, if there's any.
  claim if result.recommended() is some(chosen) {
    plan.tank_sizes_m3.has(chosen.tank_m3) and can_be_fed_all_year(plan, chosen.tank_m3, slack)
  }

  claim every size in plan.tank_sizes_m3 {
    if can_be_fed_all_year(plan, size, slack) {
      result.recommended() is some(chosen) and chosen.tank_m3 <= size
    }
  }

  sizes = distinct_sizes(plan)
  tanks = parallel.map(sizes, size => schedule_tank(plan, size, slack))
  prove every i in 0..sizes.size {
    identical(tanks[i].tank_m3, sizes[i])
      and tanks[i].is_met_all_year() == can_be_fed_all_year(plan, sizes[i], slack)
  }

  prove every size in plan.tank_sizes_m3 {
    any i in 0..sizes.size { identical(sizes[i], size) }
  }

  Schedules { slack, tanks }
}

// Gives each tank a feed for each month, and picks the smallest that has the dung for all of them.
import parallel
import ./digester { is_stable, methane_in_slurry, more_dung_holds_more }
import ./feed_range {
  FeedRange, Slack, are_good_feeds, conditions_on, find_feed_range, is_right_range,
}
import ./plan { Month, Plan, Positive, distinct_sizes }
import ./sizing { conditions_in }
import ./tank_year { TankYear, assess_month, assess_year, demand_m3_per_day }

// What a schedule decides for one month.
pub data Feeding {
  month: Month,
  range: FeedRange?,
  is_met: Bool,
  fed_kg: Positive,  // The range's feed if the month is met, or else all of its dung.
}

// The month has the dung for a feed that may be off by `slack` and still heat the water.
// The limit is written out on purpose, so that it doesn't follow the code's `max_feed_kg`.
pub spec fn can_be_fed(plan: Plan, tank_m3: F64, month: Month, slack: Slack) -> Bool {
  any feed in 1..=100_000 {
    F64(feed) <= plan.dung_kg_per_day(month)
      and are_good_feeds(plan, tank_m3, month, feed - slack, feed + slack)
  }
}

pub spec fn can_be_fed_all_year(plan: Plan, tank_m3: F64, slack: Slack) -> Bool {
  every month: Month { can_be_fed(plan, tank_m3, month, slack) }
}

pub fn schedule_month(plan: Plan, tank_m3: F64, month: Month, slack: Slack) -> Feeding {
  claim result.month == month
  claim is_right_range(plan, tank_m3, month, slack, result.range)
  claim result.is_met == can_be_fed(plan, tank_m3, month, slack)

  spec fed = assess_month(plan, tank_m3, month, result.fed_kg)
  claim if result.is_met {
    result.range is some(range)
      and identical(fed.conditions, conditions_on(plan, tank_m3, month, range.feed))
  } else {
    identical(fed.conditions, conditions_in(plan, tank_m3, month))
  }

  // A month that's met has enough gas from a stable solution, on dung that it has.
  claim if result.is_met {
    fed.conditions.dung_kg_per_day <= plan.dung_kg_per_day(month)
      and fed.outcome is :working(solution)
      and is_stable(plan, fed.conditions, solution)
      and fed.gas_m3_per_day >= demand_m3_per_day(plan, month)
  }

  // No month is promised more methane than its own dung holds.
  claim fed.gas_m3_per_day == 0.0
    or 0.0 < fed.gas_m3_per_day <= methane_in_slurry(plan.feed, plan.dung_kg_per_day(month))

  dung_kg = plan.dung_kg_per_day(month)
  range = find_feed_range(plan, tank_m3, month, slack)
  if range is some(found) and F64(found.feed) <= dung_kg {
    proof more_dung_holds_more(plan.feed, F64(found.feed), dung_kg)
    Feeding { month, range, is_met: true, fed_kg: F64(found.feed) }
  } else {
    Feeding { month, range, is_met: false, fed_kg: dung_kg }
  }
}

// One tank's feedings, and its year on them.
pub type Schedule { pub readonly feedings: List<Feeding>, pub readonly year: TankYear }
  // Each of the twelve months is there exactly once, in the calendar's order.
  claim @feedings.size == 12
  claim every i in 0..12 { Int(@feedings[i].month) == i }

pub fn Schedule.is_met_all_year(self) -> Bool { @feedings.all(feeding => feeding.is_met) }

pub fn schedule_tank(plan: Plan, tank_m3: F64, slack: Slack) -> Schedule {
  claim identical(result.year.tank_m3, tank_m3)
  claim result.is_met_all_year() == can_be_fed_all_year(plan, tank_m3, slack)
  claim every entry in result.year.months { entry.is_assessed(plan) }
  claim every month: Month {
    feeding = schedule_month(plan, tank_m3, month, slack)
    fed = assess_month(plan, tank_m3, month, feeding.fed_kg)
    identical(result.feedings[Int(month)], feeding)
      and identical(result.year.months[Int(month)], fed)
  }

  feedings = Month.all.map(month => schedule_month(plan, tank_m3, month, slack))
  year = assess_year(plan, tank_m3, feedings.map(feeding => feeding.fed_kg))
  Schedule { feedings, year }
}

pub data Schedules {
  slack: Slack,
  tanks: List<Schedule>,  // One for each listed size, from the smallest up.
}

pub fn Schedules.recommended(self) -> read Schedule? {
  @tanks.first_where(tank => tank.is_met_all_year())
}

pub fn schedule_tanks(plan: Plan, slack: Slack) -> Schedules {
  claim result.slack == slack
  claim identical(result.tanks, distinct_sizes(plan).map(size => schedule_tank(plan, size, slack)))

  // The recommended tank is the smallest listed one that can be fed all year, if there's any.
  claim if result.recommended() is some(chosen) {
    plan.tank_sizes_m3.has(chosen.year.tank_m3)
      and can_be_fed_all_year(plan, chosen.year.tank_m3, slack)
  }

  claim every size in plan.tank_sizes_m3 {
    if can_be_fed_all_year(plan, size, slack) {
      result.recommended() is some(chosen) and chosen.year.tank_m3 <= size
    }
  }

  sizes = distinct_sizes(plan)
  tanks = parallel.map(sizes, size => schedule_tank(plan, size, slack))
  prove every i in 0..sizes.size {
    identical(tanks[i].year.tank_m3, sizes[i])
      and tanks[i].is_met_all_year() == can_be_fed_all_year(plan, sizes[i], slack)
  }

  prove every size in plan.tank_sizes_m3 {
    any i in 0..sizes.size { identical(sizes[i], size) }
  }

  Schedules { slack, tanks }
}

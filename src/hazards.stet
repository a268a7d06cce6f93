// What could go wrong for a tank that meets demand in every month of the plan.
import ./digester { Conditions }
import ./feed_limit { find_feed_limit }
import ./feed_range { find_feed_that_misses_demand }
import ./outcome { find_outcome }
import ./plan { Celsius, Month, Plan }
import ./tank_year { TankYear }

// The rule of thumb is a quarter. Rounding two decimals that are exactly that far apart can put
// their ratio one float above 1.25.
fn is_sudden_rise(before_kg: F64, after_kg: F64) -> Bool {
  after_kg / before_kg > 1.25 + F64.epsilon()
}

pub fn months_of_sudden_rise(year: TankYear) -> List<Month> {
  Month.all.filter(month => is_sudden_rise(year.feed_kg(month.previous()), year.feed_kg(month)))
}

fn is_stopped_at(plan: Plan, conditions: Conditions, temperature_c: Celsius) -> Bool {
  find_outcome(plan, Conditions { ..conditions, temperature_c }) is :sour | :washed_out
}

pub fn is_stopped_by_a_degree(plan: Plan, conditions: Conditions) -> Bool {
  is_stopped_at(plan, conditions, max(conditions.temperature_c - 1.0, 0.0))
    or is_stopped_at(plan, conditions, min(conditions.temperature_c + 1.0, 100.0))
}

// A daily feed that the tank might be given in this month.
pub data MonthFeed { month: Month, kg: F64 }

// The feed is a smaller multiple of its month's dung than the other is. Rounding mustn't make a tie
// of two feeds for the same dung, nor break one between months whose dung differs.
fn is_nearer_to_dung(plan: Plan, feed: MonthFeed, other: MonthFeed) -> Bool {
  (dung, other_dung) = (plan.dung_kg_per_day(feed.month), plan.dung_kg_per_day(other.month))
  if dung == other_dung { return feed.kg < other.kg }
  feed.kg / dung < other.kg / other_dung * (1.0 - 1e-12)
}

// Of several that are tied, this returns the earliest.
fn nearest_to_dung(plan: Plan, feeds: [MonthFeed]) -> MonthFeed? {
  claim (result is none) == feeds.is_empty()
  claim if result is some(chosen) {
    any feed in feeds { identical(feed, chosen) }
  }

  var nearest = try feeds.first()
  for feed in feeds {
    if is_nearer_to_dung(plan, feed, nearest) { nearest = feed }
  }

  nearest
}

pub type NearestSouring =
  | found(MonthFeed)
  | unsolved(Month)  // The first month with no known souring feed, which might be the nearest.

// Finds the month whose dung comes closest to stopping the tank.
pub fn nearest_souring_feed(plan: Plan, tank_m3: F64) -> NearestSouring {
  var feeds = List<MonthFeed>()
  for month in Month.all {
    limit = find_feed_limit(plan, tank_m3, plan.temperature(month))
    kg = limit.kg_per_day() else return :unsolved(month)
    feeds.push(MonthFeed { month, kg })
  }

  :found(nearest_to_dung(plan, feeds) else panic("a year has months"))
}

// Finds the month whose dung comes closest to leaving a working tank short of gas.
pub fn nearest_feed_that_misses_demand(plan: Plan, tank_m3: F64) -> MonthFeed? {
  // It gives a month with that month's own feed, unless no month has one.
  claim if result is some(feed) {
    find_feed_that_misses_demand(plan, tank_m3, feed.month) is some(kg) and feed.kg == F64(kg)
  } else {
    every month: Month { find_feed_that_misses_demand(plan, tank_m3, month) is none }
  }

  feeds = Month.all.filter_map(month => {
    kg = try find_feed_that_misses_demand(plan, tank_m3, month)
    MonthFeed { month, kg: F64(kg) }
  })

  nearest_to_dung(plan, feeds)
}

// Finds how much dung a day a tank can take, at the plan's dilution, before it stops working.
import ./digester { Conditions, acid_stage, methane_stage }
import ./outcome { Outcome, find_outcome }
import ./plan { Celsius, Plan }
import ./stage { Stage }

// Feed rates are in kilograms of dung a day.
pub type FeedLimit =
  | sours_above(F64)
  | washes_out_above(F64)  // The acid formers are gone too, so the tank doesn't pass through sour.
  | never_works            // Methane formers can't live on any feed, however small.
  | unsolved

pub fn FeedLimit.kg_per_day(self) -> F64? {
  match self {
    :sours_above(feed) | :washes_out_above(feed) => feed
    :never_works | :unsolved => none
  }
}

// Says whether methane formers can live, on the dung's own acids or with acid formers that can too.
fn can_make_methane(plan: Plan, conditions: Conditions, can_live: fn(Stage) -> Bool) -> Bool {
  first = acid_stage(plan, conditions)
  first.steady_states().any(acid_formers => {
    (not acid_formers.is_alive() or can_live(first))
      and can_live(methane_stage(plan, conditions, acid_formers))
  })
}

// More feed flushes the tank faster, so methane formers need more acid, and acid formers make less
// of it. So they're supported up to one feed rate, and not beyond it.
// Positive floats are in the same order as their bits, so 63 halvings search them all.
fn highest_supported_feed(plan: Plan, tank_m3: F64, temperature_c: Celsius) -> F64 {
  var low = (0.0).bits(), high = F64.infinity().bits()
  while high - low > 1 {
    middle = low + (high - low) / 2
    conditions = Conditions { tank_m3, dung_kg_per_day: F64.from_bits(middle), temperature_c }
    if can_make_methane(plan, conditions, stage => stage.supports_life()) {
      low = middle
    } else {
      high = middle
    }
  }

  F64.from_bits(low)
}

// The tank works on this share less than the limit, and on this share more it does what the limit
// says.
spec fn holds_within(
  plan: Plan,
  tank_m3: F64,
  temperature_c: Celsius,
  limit: FeedLimit,
  margin: F64,
) -> Bool {
  feed = limit.kg_per_day() else return true
  beyond = outcome_at(plan, tank_m3, temperature_c, feed * (1.0 + margin))
  outcome_at(plan, tank_m3, temperature_c, feed * (1.0 - margin)) is :working(_)
    and if limit is :sours_above(_) { beyond is :sour } else { beyond is :washed_out }
}

pub fn find_feed_limit(plan: Plan, tank_m3: F64, temperature_c: Celsius) -> FeedLimit {
  claim holds_within(plan, tank_m3, temperature_c, result, 0.001)
    or holds_within(plan, tank_m3, temperature_c, result, 0.0005)

  unfed = Conditions { tank_m3, dung_kg_per_day: 0.0, temperature_c }
  if not can_make_methane(plan, unfed, stage => stage.may_support_life()) { return :never_works }

  // The search ignores stability, so its answer is checked by solving on both sides of it. One
  // check may land on the acid formers' tipping point, but they have only one.
  feed = highest_supported_feed(plan, tank_m3, temperature_c)
  for margin in [0.001, 0.0005] {
    below = outcome_at(plan, tank_m3, temperature_c, feed * (1.0 - margin))
    if below is not :working(_) { continue }
    match outcome_at(plan, tank_m3, temperature_c, feed * (1.0 + margin)) {
      :sour => return :sours_above(feed)
      :washed_out => return :washes_out_above(feed)
      :working(_) | :unsolved => {}
    }
  }

  :unsolved
}

fn outcome_at(plan: Plan, tank_m3: F64, temperature_c: Celsius, dung_kg_per_day: F64) -> Outcome {
  find_outcome(plan, Conditions { tank_m3, dung_kg_per_day, temperature_c })
}

// The usual report: each tank's year on all of the plan's dung, and then the recommendation.
import unicode
import ./correction { promised_gas }
import ./digester { slurry_litres_per_day }
import ./feed_limit { FeedLimit, find_feed_limit }
import ./hazards { nearest_feed_that_misses_demand, nearest_souring_feed }
import ./outcome { find_outcome, is_fragile }
import ./plan { Month, Plan }
import ./report_parts {
  caveats, closing_warnings, gas_legend, month_names, names_outcome, size_text, states_choice,
  tank_text,
}
import ./sizing { Sizing, conditions_in, heats_water, is_assessed_on_all_dung }
import ./tank_year { TankMonth, TankYear, demand_m3_per_day }

fn legend(plan: Plan) -> Text {
  """
    {gas_legend(plan)}
    "Sours above" is the most dung, in kg a day at the same dilution, on which the tank can work.
    {caveats}
    """
}

// This rounds down, so that the printed feed isn't one that sours the tank.
fn feed_text(kg_per_day: F64) -> Text { (kg_per_day - kg_per_day % 0.1).to_fixed(1) }

fn limit_text(limit: FeedLimit) -> Text {
  match limit {
    :sours_above(feed) => feed_text(feed)
    :washes_out_above(feed) => "{feed_text(feed)} (washes out)"
    :never_works => "never works"
    :unsolved => "unsolved"
  }
}

// The row's cells say what was proved of this tank in this month.
spec fn is_row_for(row: [Text], plan: Plan, tank_m3: F64, month: Month) -> Bool {
  conditions = conditions_in(plan, tank_m3, month)
  outcome = find_outcome(plan, conditions)
  gas = if outcome is :working(solution) { promised_gas(plan, conditions, solution) } else { 0.0 }
  row.size == 9
    and row[0] == month.title
    and row[1] == plan.temperatures_c[Int(month)].to_fixed(1)
    and names_outcome(row[2], outcome)
    and row[3] == (gas * F64(month.days)).to_fixed(1)
    and row[4] == gas.to_fixed(2)
    and row[5] == demand_m3_per_day(plan, month).to_fixed(2)
    and row[6] == (if heats_water(plan, tank_m3, month) { "yes" } else { "NO" })
    and row[7] == limit_text(find_feed_limit(plan, tank_m3, conditions.temperature_c))
    and row[8] == (if is_fragile(plan, conditions) { "fragile" } else { "" })
}

fn month_row(plan: Plan, tank_m3: F64, entry: TankMonth) -> List<Text> {
  claim if is_assessed_on_all_dung(plan, tank_m3, entry) {
    is_row_for(result, plan, tank_m3, entry.month)
  }

  conditions = entry.conditions
  gas = entry.gas_m3_per_day
  [
    entry.month.title,
    conditions.temperature_c.to_fixed(1),
    entry.outcome.label(),
    (gas * F64(entry.month.days)).to_fixed(1),
    gas.to_fixed(2),
    entry.demand_m3_per_day.to_fixed(2),
    if entry.meets_demand() { "yes" } else { "NO" },
    limit_text(find_feed_limit(plan, tank_m3, conditions.temperature_c)),
    if is_fragile(plan, conditions) { "fragile" } else { "" },
  ]
}

fn year_rows(plan: Plan, tank: TankYear) -> List<List<Text>> {
  // Below the titles, each month has exactly one row, in the calendar's order.
  claim result.size == 13
  claim result[0]
    == ["Month", "°C", "State", "Gas/month", "Gas/day", "Demand/day", "Met", "Sours above"]
  claim every month: Month {
    if is_assessed_on_all_dung(plan, tank.tank_m3, tank.months[Int(month)]) {
      is_row_for(result[1 + Int(month)], plan, tank.tank_m3, month)
    }
  }

  var rows: List<List<Text>> = [
    ["Month", "°C", "State", "Gas/month", "Gas/day", "Demand/day", "Met", "Sours above"],
  ]
  for entry in tank.months { rows.push(month_row(plan, tank.tank_m3, entry)) }
  rows
}

// Gives the shortest and the longest stay, or just one figure if they print alike.
fn days_held_text(plan: Plan, tank_m3: F64) -> Text {
  days = Month.all
    .map(month => tank_m3 / slurry_litres_per_day(plan, plan.dung_kg_per_day(month)) * 1000.0)
    .sorted()
  (shortest, longest) = (days[0].to_fixed(1), days[11].to_fixed(1))
  if shortest == longest { shortest } else { "{shortest} to {longest}" }
}

fn year_heading(plan: Plan, tank: TankYear) -> Text {
  claim result.starts_with("{size_text(tank.tank_m3)} holds")
  claim result.ends_with(
    "meets demand in {tank.months.count(entry => entry.meets_demand())} of 12 months.\n"
  )

  months_met = tank.months.count(entry => entry.meets_demand())
  "{size_text(tank.tank_m3)} holds its slurry for {days_held_text(plan, tank.tank_m3)} days, "
    + "and meets demand in {months_met} of 12 months.\n"
}

const year_columns: List<unicode.Align> = [
  :left,
  :right,
  :left,
  :right,
  :right,
  :right,
  :left,
  :right,
]

fn year_table(plan: Plan, tank: TankYear) -> Text {
  claim result
    == year_heading(plan, tank) + unicode.format_table(year_rows(plan, tank), year_columns)

  year_heading(plan, tank) + unicode.format_table(year_rows(plan, tank), year_columns)
}

fn souring_warning(plan: Plan, tank_m3: F64) -> Text {
  match nearest_souring_feed(plan, tank_m3) {
    :unsolved(month) => "Its feed limit in {month.title} is unsolved.\n"
    :found(souring) =>
      "More than {feed_text(souring.kg)} kg of dung a day would stop it in {souring.month.title}. "
        + "The plan feeds it {plan.dung_kg_per_day(souring.month)} kg.\n"
  }
}

fn missed_demand_warning(plan: Plan, tank_m3: F64) -> Text {
  feed = nearest_feed_that_misses_demand(plan, tank_m3) else return ""
  "On {feed.kg} kg it would still work in {feed.month.title}, but miss demand.\n"
}

fn recommendation(plan: Plan, tank: TankYear) -> Text {
  claim states_choice(result, tank.tank_m3)

  "Recommended: {size_text(tank.tank_m3)}, "
    + "the smallest listed size that meets demand in every month.\n"
    + souring_warning(plan, tank.tank_m3)
    + missed_demand_warning(plan, tank.tank_m3)
    + closing_warnings(plan, tank)
}

fn refusal(largest: TankYear) -> Text {
  claim states_choice(result, none)

  short = largest.months_where(entry => not entry.meets_demand())
  months = if short.size == 12 { "any month" } else { month_names(short) }
  "No tank is recommended, since none of the listed sizes meets demand in every month.\n"
    + "The largest, {size_text(largest.tank_m3)}, doesn't in {months}.\n"
}

fn conclusion(plan: Plan, sizing: Sizing) -> Text {
  claim states_choice(result, sizing.recommended()?.tank_m3)

  if sizing.recommended() is some(tank) { return recommendation(plan, tank) }
  refusal(sizing.tanks.last() else panic("a plan has a tank"))
}

pub fn write_report(plan: Plan, sizing: Sizing, shows_solutions: Bool = false) -> Text {
  // Each tank is there once, in order, and then come the legend and the conclusion.
  claim result.bytes
    == sizing.tanks.flat_map(
      tank => tank_text(plan, tank, year_table(plan, tank), shows_solutions).bytes
    )
      + "{legend(plan)}\n\n".bytes
      + conclusion(plan, sizing).bytes

  var report = ""
  for tank in sizing.tanks {
    report.add(tank_text(plan, tank, year_table(plan, tank), shows_solutions))
  }

  report.add("{legend(plan)}\n\n")
  report.add(conclusion(plan, sizing))
  report
}

// The report of --schedule: each tank's feeds through the year, and then the recommendation.
import unicode
import ./feed_range { Slack }
import ./outcome { is_fragile }
import ./plan { Month, Plan }
import ./report_parts {
  caveats, closing_warnings, gas_legend, names_outcome, size_text, states_choice, tank_text,
}
import ./schedule { Feeding, Schedule, Schedules }
import ./tank_year { TankMonth, demand_m3_per_day }

fn legend(plan: Plan, slack: Slack) -> Text {
  """
    {gas_legend(plan)}
    Dung and feeds are in kg a day. Any whole feed from Least to Most will do, so Feed may be {slack} kg off.
    State and gas are for Feed where the month is met, and otherwise for all of its dung.
    {caveats}
    """
}

// The row's cells say what was proved of this month.
spec fn is_row_for(row: [Text], plan: Plan, feeding: Feeding, entry: TankMonth) -> Bool {
  if row.size != 11 { return false }
  shows_range = if feeding.range is some(range) {
    row[3] == "{range.feed}" and row[4] == "{range.least}" and row[5] == "{range.most}"
  } else {
    row[3] == "-" and row[4] == "-" and row[5] == "-"
  }

  row[0] == entry.month.title
    and row[1] == plan.temperatures_c[Int(entry.month)].to_fixed(1)
    and row[2] == "{plan.dung_kg_per_day(entry.month)}"
    and shows_range
    and names_outcome(row[6], entry.outcome)
    and row[7] == entry.gas_m3_per_day.to_fixed(2)
    and row[8] == demand_m3_per_day(plan, entry.month).to_fixed(2)
    and row[9] == (if feeding.is_met { "yes" } else { "NO" })
    and row[10] == (if is_fragile(plan, entry.conditions) { "fragile" } else { "" })
}

fn month_row(plan: Plan, feeding: Feeding, entry: TankMonth) -> List<Text> {
  claim if entry.is_assessed(plan) { is_row_for(result, plan, feeding, entry) }

  (feed, least, most) = if feeding.range is some(range) {
    ("{range.feed}", "{range.least}", "{range.most}")
  } else {
    ("-", "-", "-")
  }

  [
    entry.month.title,
    plan.temperature(entry.month).to_fixed(1),
    "{plan.dung_kg_per_day(entry.month)}",
    feed,
    least,
    most,
    entry.outcome.label(),
    entry.gas_m3_per_day.to_fixed(2),
    entry.demand_m3_per_day.to_fixed(2),
    if feeding.is_met { "yes" } else { "NO" },
    if is_fragile(plan, entry.conditions) { "fragile" } else { "" },
  ]
}

const titles: List<Text> = [
  "Month", "°C", "Dung", "Feed", "Least", "Most", "State", "Gas/day", "Demand/day", "Met",
]

const columns: List<unicode.Align> = [
  :left,
  :right,
  :right,
  :right,
  :right,
  :right,
  :left,
  :right,
  :right,
  :left,
]

fn schedule_rows(plan: Plan, tank: Schedule) -> List<List<Text>> {
  // Below the titles, each month has exactly one row, in the calendar's order.
  claim result.size == 13 and result[0] == titles
  claim every month: Month {
    (feeding, entry) = (tank.feedings[Int(month)], tank.year.months[Int(month)])
    if entry.is_assessed(plan) { is_row_for(result[1 + Int(month)], plan, feeding, entry) }
  }

  var rows: List<List<Text>> = [titles]
  for i, entry in tank.year.months { rows.push(month_row(plan, tank.feedings[i], entry)) }
  rows
}

fn schedule_table(plan: Plan, tank: Schedule) -> Text {
  claim result.ends_with(unicode.format_table(schedule_rows(plan, tank), columns))

  months_met = tank.feedings.count(feeding => feeding.is_met)
  "{size_text(tank.year.tank_m3)} can be fed to meet demand in {months_met} of 12 months.\n"
    + unicode.format_table(schedule_rows(plan, tank), columns)
}

fn recommendation(plan: Plan, tank: Schedule) -> Text {
  claim states_choice(result, tank.year.tank_m3)

  "Recommended: {size_text(tank.year.tank_m3)}, "
    + "the smallest listed size that can be fed to meet demand in every month.\n"
    + closing_warnings(plan, tank.year)
}

fn why_not_met(plan: Plan, feeding: Feeding) -> Text {
  range = feeding.range else return "has no feed that will do in {feeding.month.title}"
  "needs {range.feed} kg of dung a day in {feeding.month.title}, "
    + "and has {plan.dung_kg_per_day(feeding.month)} kg"
}

fn refusal(plan: Plan, largest: Schedule) -> Text {
  claim states_choice(result, none)

  size = size_text(largest.year.tank_m3)
  lines = largest.feedings
    .filter(feeding => not feeding.is_met)
    .map(feeding => "The largest, {size}, {why_not_met(plan, feeding)}.\n")
  "No tank is recommended, since none of the listed sizes can be fed to meet demand in every month.\n"
    + lines.join("")
}

fn conclusion(plan: Plan, schedules: Schedules) -> Text {
  claim states_choice(result, schedules.recommended()?.year.tank_m3)

  if schedules.recommended() is some(tank) { return recommendation(plan, tank) }
  refusal(plan, schedules.tanks.last() else panic("a plan has a tank"))
}

pub fn write_schedules(plan: Plan, schedules: Schedules, shows_solutions: Bool = false) -> Text {
  claim result.bytes
    == schedules.tanks.flat_map(
      tank => tank_text(plan, tank.year, schedule_table(plan, tank), shows_solutions).bytes
    )
      + "{legend(plan, schedules.slack)}\n\n".bytes
      + conclusion(plan, schedules).bytes

  var report = ""
  for tank in schedules.tanks {
    report.add(tank_text(plan, tank.year, schedule_table(plan, tank), shows_solutions))
  }

  report.add("{legend(plan, schedules.slack)}\n\n")
  report.add(conclusion(plan, schedules))
  report
}

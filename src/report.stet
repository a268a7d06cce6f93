// The report that the adviser reads: a table for each tank, and then the recommendation.
import unicode
import ./digester { slurry_litres_per_day }
import ./outcome { is_fragile }
import ./plan { Month, Plan }
import ./sizing { TankMonth, TankYear, assess_tank, conditions_in }

const legend = """
  Gas is methane, in m³ at 0 °C and one atmosphere. Only a stable solution's gas is counted.
  A fragile month works, but could stay sour after a shock, or a start with too little seed.
  """

fn distinct_sizes(plan: Plan) -> List<F64> {
  var sizes = plan.tank_sizes_m3.sorted()
  sizes.dedup()
  sizes
}

fn month_row(plan: Plan, tank_m3: F64, entry: TankMonth) -> List<Text> {
  conditions = conditions_in(plan, tank_m3, entry.month)
  gas = entry.outcome.methane_m3_per_day()
  [
    entry.month.title,
    conditions.temperature_c.to_fixed(1),
    entry.outcome.label(),
    (gas * F64(entry.month.days)).to_fixed(1),
    gas.to_fixed(2),
    entry.demand_m3_per_day.to_fixed(2),
    if entry.meets_demand() { "yes" } else { "NO" },
    if is_fragile(plan, conditions) { "fragile" } else { "" },
  ]
}

fn tank_section(plan: Plan, tank: TankYear) -> Text {
  days_held = tank.tank_m3 / slurry_litres_per_day(plan, plan.feed.dung_kg_per_day) * 1000.0
  months_met = tank.months.count(entry => entry.meets_demand())
  var rows: List<List<Text>> = [
    ["Month", "°C", "State", "Gas/month", "Gas/day", "Demand/day", "Met"],
  ]
  for entry in tank.months { rows.push(month_row(plan, tank.tank_m3, entry)) }

  "{tank.tank_m3} m³ holds its slurry for {days_held.to_fixed(1)} days, and meets demand in {months_met} of 12 months.\n"
    + unicode.format_table(rows, [:left, :right, :left, :right, :right, :right])
}

fn month_names(months: [Month]) -> Text { months.map(month => month.title).join(", ") }

fn recommendation(plan: Plan, tank_m3: F64) -> Text {
  var text =
    "Recommended: {tank_m3} m³, the smallest listed size that meets demand in every month.\n"
  fragile = Month.all.filter(month => is_fragile(plan, conditions_in(plan, tank_m3, month)))
  if not fragile.is_empty() { text.add("It is fragile in {month_names(fragile)}.\n") }
  text
}

fn refusal(largest: TankYear) -> Text {
  short = largest.months.filter(entry => not entry.meets_demand()).map(entry => entry.month)
  months = if short.size == 12 { "any month" } else { month_names(short) }
  "No tank is recommended, since none of the listed sizes meets demand in every month.\n"
    + "The largest, {largest.tank_m3} m³, doesn't in {months}.\n"
}

pub fn write_report(plan: Plan, recommended_m3: F64?) -> Text {
  tanks = distinct_sizes(plan).map(size => assess_tank(plan, size))
  var sections = tanks.map(tank => tank_section(plan, tank))
  sections.push("{legend}\n")
  sections.push(
    if recommended_m3 is some(size) {
      recommendation(plan, size)
    } else {
      refusal(tanks[tanks.size - 1])
    }
  )
  sections.join("\n")
}

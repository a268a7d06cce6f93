// What the usual report and the schedule's have in common.
import unicode
import ./correction { is_gas_limited }
import ./digester { find_solutions }
import ./hazards { is_stopped_by_a_degree, months_of_sudden_rise }
import ./outcome { Outcome, is_fragile }
import ./plan { Month, Plan }
import ./tank_year { TankYear }

pub fn gas_legend(plan: Plan) -> Text {
  units =
    "Gas is methane, in m³ at 0 °C and one atmosphere. Only a stable solution's gas is counted."
  if plan.gas_factor == 1.0 { return units }
  "{units}\nEach month's gas is corrected by a factor of {plan.gas_factor}."
}

pub const caveats = """
  A fragile month works, but could stay sour after a shock, or a start with too little seed.
  Each month is taken as settled. While a tank cools or its feed rises, it can give less gas than shown.
  """

pub fn size_text(tank_m3: F64) -> Text { "{tank_m3} m³" }

pub spec fn names_outcome(word: Str, outcome: Outcome) -> Bool {
  match outcome {
    :working(_) => word == "working"
    :sour => word == "sour"
    :washed_out => word == "washed out"
    :unsolved => word == "unsolved"
  }
}

// Every steady solution behind a tank's labels, including those that don't count. Their gas is the
// model's own.
fn solutions_table(plan: Plan, year: TankYear) -> Text {
  var rows: List<List<Text>> = [
    ["Month", "Undigested", "Acid formers", "Acids", "Methane formers", "Gas/day", "Stability"],
  ]
  for entry in year.months {
    for solution in find_solutions(plan, entry.conditions) {
      rows.push([
        entry.month.title,
        solution.acid_formers.food.to_fixed(3),
        solution.acid_formers.cells.to_fixed(3),
        solution.methane_formers.food.to_fixed(3),
        solution.methane_formers.cells.to_fixed(3),
        solution.methane_m3_per_day.to_fixed(2),
        solution.stability.name,
      ])
    }
  }

  "The steady solutions for {size_text(year.tank_m3)}, with concentrations in grams of COD per litre:\n"
    + unicode.format_table(rows, [:left, :right, :right, :right, :right, :right])
}

pub fn month_names(months: [Month]) -> Text { months.map(month => month.title).join(", ") }

// A line that names these months between `start` and `end`, or nothing if there are none.
fn line_naming(start: Str, months: [Month], end: Str = ".") -> Text {
  if months.is_empty() { "" } else { "{start} {month_names(months)}{end}\n" }
}

fn gas_limit_note(plan: Plan, year: TankYear) -> Text {
  limited = year.months_where(entry => is_gas_limited(plan, entry.conditions))
  line_naming("Gas is limited to what the feed holds in", limited)
}

// All that a report says of one tank, starting with its own table of the year. A blank line follows
// each table.
pub fn tank_text(plan: Plan, year: TankYear, year_table: Str, shows_solutions: Bool) -> Text {
  claim result.starts_with(year_table + gas_limit_note(plan, year))
  claim if not shows_solutions { result == year_table + gas_limit_note(plan, year) + "\n" }

  var text = year_table + gas_limit_note(plan, year) + "\n"
  if shows_solutions { text.add(solutions_table(plan, year) + "\n") }
  text
}

// Both reports end with these, for the recommended tank.
pub fn closing_warnings(plan: Plan, year: TankYear) -> Text {
  fragile = year.months_where(entry => is_fragile(plan, entry.conditions))
  stopped = year.months_where(entry => is_stopped_by_a_degree(plan, entry.conditions))
  line_naming("It is fragile in", fragile)
    + line_naming(
      "Its feed rises by more than a quarter in",
      months_of_sudden_rise(year),
      end: ". A sudden rise can sour it, so build up slowly.",
    )
    + line_naming("A degree colder or warmer would stop it in", stopped)
}

// The text begins by recommending this size, or by saying that none is recommended.
pub spec fn states_choice(text: [u8], recommended_m3: F64?) -> Bool {
  if recommended_m3 is some(size) {
    text.starts_with("Recommended: {size_text(size)},")
  } else {
    text.starts_with("No tank is recommended,")
  }
}

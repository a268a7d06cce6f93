import ./model {
  model_demand, model_feed_range, model_figure, model_footnotes, model_month, model_warnings,
}
import ./plan { Positive }
import ./samples { random_corrected_plan, random_seasonal_plan, village }
import ./schedule { schedule_tanks }

// Drops the padding between a table's columns.
fn unpadded(line: Str) -> Text { line.words().list().join(" ") }

data ModelSchedule {
  rows: List<Text> = [],
  feeds: List<F64> = [],
  stable_gas: List<Text> = [],
  unmet: List<Text> = [],
}

fn model_schedule(plan: Plan, tank_m3: F64, slack: Slack) -> ModelSchedule {
  var year = ModelSchedule {}
  for i, celsius in plan.temperatures_c {
    name = Month.all[i].title
    dung = model_figure(plan.feed.dung_kg_per_day, i)
    demand = model_demand(plan.wash_water, i, celsius)
    var feeds = "- - -", fed = dung, verdict = "NO"
    if model_feed_range(plan, tank_m3, celsius, demand, slack) is some((feed, least, most)) {
      feeds = "{feed} {least} {most}"
      if F64(feed) > dung {
        year.unmet.push("needs {feed} kg of dung a day in {name}, and has {dung} kg.")
      } else {
        (fed, verdict) = (F64(feed), "yes")
      }
    } else {
      year.unmet.push("has no feed that will do in {name}.")
    }

    year.feeds.push(fed)
    month = model_month(plan, tank_m3, celsius, fed)
    gas = month.gas_m3_per_day.to_fixed(2)
    year.stable_gas.push("{name} {month.uncorrected_m3_per_day.to_fixed(2)}")
    if month.is_fragile {
      year.stable_gas.push("{name} 0.00")
      verdict.add(" fragile")
    }

    year.rows.push(
      "{name} {celsius.to_fixed(1)} {dung} {feeds} {month.label} {gas} {demand.to_fixed(2)} {verdict}"
    )
  }

  year
}

// Checks every line but the legend's and the unstable solutions, and returns the report.
fn check_against_model(plan: Plan, slack: Slack) -> Text {
  report = write_schedules(plan, schedule_tanks(plan, slack), shows_solutions: true)
  sections = report.split_text("\n\n").map(section => section.lines().map(line => unpadded(line)))
  sizes = plan.tank_sizes_m3.sorted()
  years = sizes.map(size => model_schedule(plan, size, slack))
  expect sections.size == 2 * sizes.size + 2
  for i, year in years {
    expect sections[2 * i][0]
      == "{sizes[i]} m³ can be fed to meet demand in {12 - year.unmet.size} of 12 months."
    expect sections[2 * i][2..] == year.rows + model_footnotes(plan, sizes[i], year.feeds)
    stable = sections[2 * i + 1].filter(line => line.ends_with(" stable"))
    expect stable.map(line => "{line.cut(' ').0} {line.words().list()[5]}") == year.stable_gas
  }

  ending = sections[sections.size - 1]
  if years.find_where(year => year.unmet.is_empty()) is some(i) {
    expect ending[0].starts_with("Recommended: {sizes[i]} m³,")
    expect ending[1..] == model_warnings(plan, sizes[i], years[i].feeds)
  } else {
    last = sizes.size - 1
    expect ending[0].starts_with("No tank is recommended,")
    expect ending[1..] == years[last].unmet.map(why => "The largest, {sizes[last]} m³, {why}")
  }

  report
}

// The model tries each feed that a tank can take, so these are small tanks, with little to heat.
fn small_plan(seed: Int) -> Plan {
  var plan = random_seasonal_plan(seed)
  plan.tank_sizes_m3 = plan.tank_sizes_m3.map(size => size / 20.0)
  plan.wash_water.litres_per_day =
    :by_month(Month.all.map(month => plan.wash_litres_per_day(month) / 20.0))
  plan
}

type SmallSlack = Int where 0 <= it <= 40

test "every figure in a schedule agrees with a slow model" (seed: Int, slack: SmallSlack) {
  _ = check_against_model(small_plan(seed), slack)
}

test "it agrees when the gas is corrected" (seed: Int, slack: SmallSlack) {
  gas_factor = random_corrected_plan(seed).gas_factor
  _ = check_against_model(Plan { ..small_plan(seed), gas_factor }, slack)
}

test "it agrees on plans that reach every kind of row and conclusion" {
  set_time_limit(120s)
  var reports = ""
  for seed in 0..20 { reports.add(check_against_model(small_plan(seed), seed)) }
  for words in [
    " working ", " sour ", " washed out ", "yes  fragile", "NO   fragile", "Recommended",
    "It is fragile", "Its feed rises", "has no feed", " needs ",
  ] {
    expect reports.contains(words)
  }
}

// Reads the one table as the adviser would, and checks the rules in NOTES.md against it.
fn check_printed_rules(plan: Plan, slack: Slack) {
  report = write_schedules(plan, schedule_tanks(plan, slack))
  rows = report.replace("washed out", "washed_out")
    .lines()[2..14]
    .map(line => line.words().map(word => "{word}"))
  for month in Month.all {
    row = rows[Int(month)]
    [_, _, some(kg), feed, least, most, _, gas, demand, ..] =
      row.map(cell => cell.to_float()) else panic("the row lacks a figure")
    fed = min(feed else kg, kg)
    most_gas = fed * (plan.feed.degradable_g_per_kg + plan.feed.acids_g_per_kg) * 0.00035
    expect row[0] == month.title and kg == plan.dung_kg_per_day(month) and not row.has("NaN")
    expect row[6] == "working" or (row[6] is "sour" | "washed_out" | "unsolved" and gas == 0.0)
    expect gas is some(m3) and 0.0 <= m3 <= most_gas * 1.000000000001 + 0.005
    expect (row[9] == "yes") == (feed is some(needed) and needed <= kg)
    if row[9] == "yes" {
      expect row[6] == "working" and (gas, demand) is (some(made), some(burnt)) and made >= burnt
    }

    if feed is some(middle) {
      expect least == middle - F64(slack) and most is some(high) and high >= middle + F64(slack)
    }
  }

  expect report.contains("Recommended") == rows.all(row => row[9] == "yes")
}

test "a schedule keeps the rules for any figures that a plan may hold" (
  plan: Plan,
  slack: SmallSlack,
) {
  set_time_limit(120s)
  check_printed_rules(Plan { ..plan, tank_sizes_m3: [plan.tank_sizes_m3[0]] }, slack)
}

test "it keeps them for any monthly figures" (
  dung: [Positive; 12],
  litres: [Positive; 12],
  slack: SmallSlack,
) {
  var plan = Plan { ..village(), tank_sizes_m3: [10.0] }
  plan.feed.dung_kg_per_day = :by_month(copy dung[..])
  plan.wash_water.litres_per_day = :by_month(copy litres[..])
  check_printed_rules(plan, slack)
}

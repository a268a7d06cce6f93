import random
import ./feed_range { find_feed_that_misses_demand }
import ./model {
  model_demand, model_figure, model_footnotes, model_month, model_feed_that_misses_demand,
  model_warnings,
}
import ./plan { Positive, parse_plan }
import ./samples {
  TippingTank, Variation, hardy_village, random_corrected_plan, random_plan, random_seasonal_plan,
  replace_once, village, village_json,
}
import ./sizing { assess_tank, assess_tanks }

test "a feed limit is rounded down" {
  expect limit_text(:sours_above(256.99)) == "256.9"
  expect limit_text(:sours_above(0.04)) == "0.0"
  expect limit_text(:washes_out_above(300.06)) == "300.0 (washes out)"
}

test "the warning names the month with the lowest limit, which may be a hot one" {
  var plan = village()
  plan.temperatures_c[4] = 44.0  // Growth is a tenth of its best: 5,000 × (0.0223544 - 0.01) kg.
  expect souring_warning(plan, 10.0)
    == "More than 61.7 kg of dung a day would stop it in May. The plan feeds it 200 kg.\n"
}

test "the warning names the earliest of the months whose limits are the same multiple" {
  // Without decay a limit follows growth, which loses a tenth of its best for each degree above 35.
  var plan = Plan { ..village(), temperatures_c: List.filled(12, 35.0) }
  var dung: List<Positive> = List.filled(12, 200.0)
  (hot_month, degrees) = (each(0, 5), F64(each(1..=9)))
  plan.methane_formers.decay_per_day = 0.0
  plan.temperatures_c[hot_month] = 35.0 + degrees
  dung[hot_month] = 200.0 - 20.0 * degrees
  plan.feed.dung_kg_per_day = :by_month(dung)
  expect souring_warning(plan, 10.0).ends_with("in January. The plan feeds it {dung[0]} kg.\n")
}

test "with one figure for dung it names the lowest limit, even if the multiples overflow" {
  var plan = village()
  plan.temperatures_c[4] = 44.0
  plan.feed.dung_kg_per_day = :all_year(1e-308)
  expect souring_warning(plan, 10.0).contains("would stop it in May.")
}

test "the days that slurry is held are a range only if its ends print differently" {
  (december, expected) = each((200.1, "25.0"), (201.0, "24.9 to 25.0"), (20.0, "25.0 to 250.0"))
  var plan = village(), dung: List<Positive> = List.filled(12, 200.0)
  dung[11] = december
  plan.feed.dung_kg_per_day = :by_month(dung)
  expect days_held_text(plan, 10.0) == expected
}

test "the warning gives no figure if a month's limit is unknown" {
  expect souring_warning(village(), 1e308) == "Its feed limit in January is unsolved.\n"
}

test "the feed that misses demand is named for the earliest of the months that tie" {
  var plan = hardy_village(), dung: List<Positive> = List.filled(12, 200.0)
  share = F64(each(80..=99)) / 100.0
  for month in [Month.january, each(Month.february, Month.december)] {
    kg = find_feed_that_misses_demand(plan, 8.0, month) else panic("each month has one")
    dung[Int(month)] = F64(kg) * share
  }

  plan.feed.dung_kg_per_day = :by_month(dung)
  expect missed_demand_warning(plan, 8.0)
    == "On 262 kg it would still work in January, but miss demand.\n"
}

const calendar = [
  ("January", 31.0),
  ("February", 28.0),
  ("March", 31.0),
  ("April", 30.0),
  ("May", 31.0),
  ("June", 30.0),
  ("July", 31.0),
  ("August", 31.0),
  ("September", 30.0),
  ("October", 31.0),
  ("November", 30.0),
  ("December", 31.0),
]

// Two or more spaces separate a table's columns.
fn cells(line: Str) -> List<Text> {
  line.split_text("  ").filter(cell => not cell.is_empty()).map(cell => "{cell.trim()}")
}

// The printed limit is rounded down to 0.1 kg, from where the tank stops being known to work.
// That's up to a billionth of the methane formers' loss rate short of the tipping point.
fn check_limit(plan: Plan, tank_m3: F64, celsius: F64, printed: Str) {
  can_work = model_month(plan, tank_m3, celsius, 1e-12).label == "working"
  expect (printed == "never works") == not can_work
  if not can_work { return }

  feed = printed.trim_suffix(" (washes out)").to_float() else panic("{printed} isn't a feed")
  kg_per_tankful = 1000.0 * tank_m3 / (1.0 + plan.feed.water_litres_per_kg)
  unsolved_kg = 1e-9 * (feed + 0.1 + plan.methane_formers.decay_per_day * kg_per_tankful)
  var works = max(feed, 1e-12), fails_at = feed + 0.1 + unsolved_kg
  expect model_month(plan, tank_m3, celsius, works).label == "working"
  expect model_month(plan, tank_m3, celsius, fails_at).label != "working"
  for _ in 0..30 {
    middle = (works + fails_at) / 2.0
    if model_month(plan, tank_m3, celsius, middle).label == "working" {
      works = middle
    } else {
      fails_at = middle
    }
  }

  beyond = if printed.ends_with("(washes out)") { "washed out" } else { "sour" }
  expect model_month(plan, tank_m3, celsius, works * 1.001).label == beyond
}

fn monthly_dung(plan: Plan) -> List<F64> {
  List.filled_by(12, i => model_figure(plan.feed.dung_kg_per_day, i))
}

data PrintedYear { short: List<Text> = [], limits: List<(Text, F64)> = [] }

// Checks every cell of a tank's table, and returns what the conclusion should draw from it.
fn check_table(plan: Plan, tank_m3: F64, section: Str) -> PrintedYear {
  lines = section.lines()
  expect lines[14..].join("\n") == model_footnotes(plan, tank_m3, monthly_dung(plan)).join("\n")
  var year = PrintedYear {}
  for i, (name, days) in calendar {
    celsius = plan.temperatures_c[i]
    month = model_month(plan, tank_m3, celsius, model_figure(plan.feed.dung_kg_per_day, i))
    demand = model_demand(plan.wash_water, i, celsius)
    is_met = month.label == "working" and month.gas_m3_per_day >= demand
    row = cells(lines[2 + i])
    expect row[..7].join("|")
      == [
        name,
        celsius.to_fixed(1),
        month.label,
        (month.gas_m3_per_day * days).to_fixed(1),
        month.gas_m3_per_day.to_fixed(2),
        demand.to_fixed(2),
        if is_met { "yes" } else { "NO" },
      ].join("|")
    check_limit(plan, tank_m3, celsius, row[7])
    expect row[8..].join("|") == if month.is_fragile { "fragile" } else { "" }

    if not is_met { year.short.push(name) }
    if row[7].cut(' ').0.to_float() is some(feed) { year.limits.push((name, feed)) }
  }

  dung = monthly_dung(plan).sorted()
  kg_held = 1000.0 * tank_m3 / (1.0 + plan.feed.water_litres_per_kg)
  var days_held = [dung[11], dung[0]].map(kg => (kg_held / kg).to_fixed(1))
  days_held.dedup()
  expect lines[0]
    == "{tank_m3} m³ holds its slurry for {days_held.join(" to ")} days, and meets demand in {12 - year.short.size} of 12 months."
  year
}

fn check_recommendation(plan: Plan, tank_m3: F64, year: PrintedYear, lines: [Str]) {
  expect lines[0].starts_with("Recommended: {tank_m3} m³,")

  // Each limit is up to 0.1 kg more than is printed, so several months may be the tightest.
  expect year.limits.size == 12
  months = List.filled_by(12, i => {
    (year.limits[i].0, year.limits[i].1, model_figure(plan.feed.dung_kg_per_day, i))
  })

  expect months.any(((name, feed, dung)) => {
    months.all(((_, other_feed, other_dung)) => feed / dung < (other_feed + 0.099999) / other_dung)
      and lines[1]
        == "More than {feed.to_fixed(1)} kg of dung a day would stop it in {name}. The plan feeds it {dung} kg."
  })

  var misses = List<(F64, Text)>()
  for i, (name, _, dung) in months {
    kg = model_feed_that_misses_demand(plan, tank_m3, i) else continue
    misses.push((F64(kg) / dung, "On {kg} kg it would still work in {name}, but miss demand."))
  }

  var warnings = model_warnings(plan, tank_m3, monthly_dung(plan))
  if misses.min_by(((multiple, _)) => multiple) is some((_, line)) { warnings.insert(0, line) }
  expect lines[2..].join("\n") == warnings.join("\n")
}

fn check_against_model(plan: Plan) {
  sizes = plan.tank_sizes_m3.sorted()
  sections = write_report(plan, assess_tanks(plan)).split_text("\n\n").map(section => "{section}")
  expect sections.size == sizes.size + 2
  var years = List<PrintedYear>()
  for i, size in sizes { years.push(check_table(plan, size, sections[i])) }

  ending = sections[sections.size - 1].lines()
  if years.find_where(year => year.short.is_empty()) is some(i) {
    check_recommendation(plan, sizes[i], years[i], ending)
  } else {
    short = years[years.size - 1].short
    months = if short.size == 12 { "any month" } else { short.join(", ") }
    expect ending[0].starts_with("No tank is recommended,")
    expect ending[1..] == ["The largest, {sizes[sizes.size - 1]} m³, doesn't in {months}."]
  }
}

test "every figure in the report agrees with a slow model" (seed: Int) {
  set_time_limit(120s)
  check_against_model(random_plan(seed))
}

test "it agrees when dung and washing follow the seasons" (seed: Int) {
  set_time_limit(120s)
  check_against_model(random_seasonal_plan(seed))
}

test "it agrees when the gas is corrected" (seed: Int) {
  set_time_limit(120s)
  check_against_model(random_corrected_plan(seed))
}

test "it agrees on uneven years that reach every warning" {
  var rng = random.new(1), reports = ""
  for _ in 0..30 {
    var plan = Plan { ..hardy_village(), gas_factor: 0.9 + 0.5 * rng.float() }
    plan.feed.dung_kg_per_day = :by_month(List.filled_by(12, _ => 190.0 + 70.0 * rng.float()))
    plan.temperatures_c = List.filled_by(12, _ => 18.0 + 26.0 * rng.float())
    check_against_model(plan)
    reports.add(write_report(plan, assess_tanks(plan)))
  }

  for words in ["Gas is limited", "but miss demand", "Its feed rises", "A degree colder"] {
    expect reports.contains(words)
  }
}

test "it agrees on plans that reach every kind of row and conclusion" {
  var reports = ""
  for seed in 0..40 {
    plan = random_plan(seed)
    check_against_model(plan)
    reports.add(write_report(plan, assess_tanks(plan)))
  }

  for words in [
    " working ", " sour ", " washed out ", "never works", "(washes out)", "Recommended",
    "It is fragile", "in any month", "doesn't in J",
  ] {
    expect reports.contains(words)
  }
}

test "each month's stable solutions agree with the model" (seed: Int) {
  plan = each(random_plan(seed), random_seasonal_plan(seed), random_corrected_plan(seed))
  tank_m3 = plan.tank_sizes_m3[0]
  tank = assess_tank(plan, tank_m3)
  text = tank_text(plan, tank, year_table(plan, tank), shows_solutions: true)
  (_, some(solutions)) = text.cut_text("\n\n") else panic("there's no second table")
  rows = solutions.trim_end().lines()[2..].map(line => cells(line))
  for i, (name, _) in calendar {
    dung = model_figure(plan.feed.dung_kg_per_day, i)
    month = model_month(plan, tank_m3, plan.temperatures_c[i], dung)
    stable_gas = rows.filter(row => row[0] == name and row[6] == "stable").map(row => row[5])
    gas = month.uncorrected_m3_per_day.to_fixed(2)
    expect stable_gas.join(" ") == if month.is_fragile { "{gas} 0.00" } else { gas }
  }
}

test "a limit just below 924.6 kg isn't printed as that" { check_against_model(random_plan(90)) }

test "a tank whose methane formers starve at exactly 944 kg is given 943.9" {
  // On 2 g/L of acids they grow by 0.125 a day, and decay by 0.007. 8,000 kg replace the tank.
  var plan = village()
  plan.feed.water_litres_per_kg = 0.0
  plan.feed.degradable_g_per_kg = 0.0
  plan.feed.acids_g_per_kg = 2.0
  plan.methane_formers.max_growth_per_day = 0.2
  plan.methane_formers.half_saturation_g_per_l = 1.0
  plan.methane_formers.decay_per_day = 0.007
  plan.acid_inhibition_g_per_l = 20.0
  expect limit_text(find_feed_limit(plan, 8.0, 35.0)) == "943.9 (washes out)"
}

test "however a tank tips, its limit is printed just below the feed that tips it" (
  tank: TippingTank,
) {
  plan = tank.plan()
  printed = limit_text(find_feed_limit(plan, 10.0, 35.0))
  expect printed == "{(plan.dung_kg_per_day(:january) - 0.1).to_fixed(1)} (washes out)"
}

// Reads a report as the adviser would, and checks the rules in NOTES.md against what it prints.
fn check_printed_rules(plan: Plan) {
  report = write_report(plan, assess_tanks(plan))
  var adequate_sizes = List<Text>(), tank_count = 0
  for section in report.split_text("\n\n") {
    (size, some(_)) = section.cut_text(" m³ holds") else continue
    tank_count += 1
    (table_text, limited) = section.cut_text("\nGas is limited to what the feed holds in ")
    rows = table_text.replace("washed out", "washed_out")
      .lines()[2..]
      .map(line => line.words().map(word => "{word}"))
    expect rows.map(row => row[0]).join(" ") == calendar.map(((name, _)) => name).join(" ")
    for i, row in rows {
      dung = model_figure(plan.feed.dung_kg_per_day, i)
      most_gas = dung * (plan.feed.degradable_g_per_kg + plan.feed.acids_g_per_kg) * 0.00035
      expect row[2] is "working" | "sour" | "washed_out" | "unsolved"
      expect row[2] == "working" or (row[3] == "0.0" and row[4] == "0.00" and row[6] == "NO")
      expect not row.has("NaN") and row[3] != "Infinity" and row[4] != "Infinity"
      gas = row[4].to_float() else panic("gas")
      expect 0.0 <= gas <= most_gas * 1.000000000001 + 0.005
      if limited is some(names) and names.contains(row[0]) {
        expect row[2] == "working" and gas >= most_gas * 0.999999999999 - 0.005
      }

      if row[6] == "yes" { expect gas >= (row[5].to_float() else panic("demand")) }

      // The label and the feed limit come from different searches, and mustn't disagree.
      if row[7].to_float() is some(limit) {
        if row[2] == "working" { expect dung <= (limit + 0.1) * 1.001 }
        if row[2] is "sour" | "washed_out" { expect dung >= limit * 0.999 }
      }

      expect row[2] != "working" or row[7] != "never"
    }

    if rows.all(row => row[6] == "yes") { adequate_sizes.push(size) }
  }

  expect tank_count == Set.of(plan.tank_sizes_m3.map(size => size.bits())).size
  if adequate_sizes.first() is some(smallest) {
    expect report.contains("Recommended: {smallest} m³,")
  } else {
    expect not report.contains("Recommended")
  }
}

test "the printed report keeps the rules" (variation: Variation) {
  check_printed_rules(Plan { ..variation.plan(), gas_factor: each(0.85, 1.0, 2.0) })
}

test "it keeps them for any figures that a plan may hold" (plan: Plan) { check_printed_rules(plan) }

test "it keeps them for any monthly figures" (dung: [Positive; 12], litres: [Positive; 12]) {
  var plan = village()
  plan.feed.dung_kg_per_day = :by_month(copy dung[..])
  plan.wash_water.litres_per_day = :by_month(copy litres[..])
  check_printed_rules(plan)
}

const extreme_sizes: List<Positive> = [5e-324, 10.0, 1.7e308]

test "it keeps them when one figure is absurdly large or small" {
  (name, usual) = each(
    ("dung_kg_per_day", "200"),
    ("water_litres_per_kg", "1"),
    ("degradable_g_per_kg", "80"),
    ("acids_g_per_kg", "4"),
    ("litres_per_day", "300"),
    ("max_growth_per_day", "0.4"),
    ("max_growth_per_day", "0.35"),
    ("half_saturation_g_per_l", "15"),
    ("half_saturation_g_per_l", "0.8"),
    ("decay_per_day", "0.02"),
    ("decay_per_day", "0.01"),
    ("acid_inhibition_g_per_l", "10"),
  )
  figure = each("5e-324", "1e-300", "1e-15", "1e15", "1e300", "1.7e308")
  source = replace_once(village_json(), "\"{name}\": {usual}", "\"{name}\": {figure}")
  gas_factor = each(5e-324, 1.0, 2.0)
  check_printed_rules(Plan { ..parse_plan(source), tank_sizes_m3: extreme_sizes, gas_factor })
}

test "it keeps them when a share or a temperature law is at the end of its range" {
  (usual, extreme) = each(
    (`"cell_yield": 0.1`, `"cell_yield": 5e-324`),
    (`"cell_yield": 0.1`, `"cell_yield": 0.9999999999999999`),
    (`"cell_yield": 0.05`, `"cell_yield": 5e-324`),
    (`"cell_yield": 0.05`, `"cell_yield": 0.9999999999999999`),
    (`"burner_efficiency": 0.55`, `"burner_efficiency": 5e-324`),
    (`"theta": 1.07`, `"theta": 1.7e308`),
    (`"theta": 1.09`, `"theta": 1.7e308`),
    (`"lethal_c": 45`, `"lethal_c": 35.00000000000001`),
    ("[20, 23, 27", "[0, 100, 35"),
  )
  source = replace_once(village_json(), usual, extreme)
  check_printed_rules(Plan { ..parse_plan(source), tank_sizes_m3: extreme_sizes })
}

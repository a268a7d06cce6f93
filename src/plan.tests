import ./samples { refusal_of, replace_once, village_json }

test "the example is read, with January first" {
  plan = parse_plan(village_json())
  expect plan.feed.dung_kg_per_day == :all_year(200.0)
  expect plan.tank_sizes_m3 == [2.0, 6.0, 8.0, 10.0, 14.0]
  expect plan.temperature(:january) == 20.0 and plan.temperature(:december) == 21.0
}

expect Month.all.sum(month => month.days) == 365

// Returns the message for the example with one piece of its text replaced.
fn refusal(before: Str, after: Str) -> Text {
  refusal_of(replace_once(village_json(), before, after))
}

test "a figure that's out of range is refused by name" {
  expect refusal(": 200", ": 0") == `"feed.dung_kg_per_day": must be above 0`
  expect refusal(": 80", ": -1") == `"feed.degradable_g_per_kg": can't be negative`
  expect refusal("[2, 6", "[2, -6") == `"tank_sizes_m3[1]": must be above 0`
  expect refusal("[20, 23", "[20, -3")
    == `"temperatures_c[1]": must be from 0 to 100, where water is liquid`
  expect refusal("0.55", "55") == `"wash_water.burner_efficiency": must be above 0 and at most 1`
  expect refusal("0.05", "1") == `"methane_formers.cell_yield": must be above 0 and below 1`
  expect refusal("1.07", "0.9") == `"acid_formers.theta": must be at least 1`
  expect refusal(": 45", ": 35") == `"methane_formers": lethal_c must be above best_c`
}

test "a plan has twelve months and at least one tank" {
  expect refusal("[20, ", each("[", "[20, 20, ")) == `"temperatures_c": must list 12 months`
  expect refusal("[2, 6, 8, 10, 14]", "[]") == `"tank_sizes_m3": must list at least one size`
}

test "a number that isn't finite is refused" {
  expect refusal(": 200", each(": 1e999", `: "Infinity"`, `: "NaN"`))
    .starts_with(`"feed.dung_kg_per_day"`)
}

test "a misspelled or missing name is refused" {
  expect refusal("hot_c", "hot") == `"wash_water.hot": isn't allowed here. Did you mean hot_c?`
  expect refusal(`"hot_c": 70,`, "") == `"wash_water.hot_c": is needed`
}

test "dung and washing are each one number, or twelve from January" {
  twelve = "[1, 2, 3, 4, 5, 6, 7, 8, 9, 10, 11, 12]"
  month = each(Month.all)
  seasonal_dung = parse_plan(replace_once(village_json(), ": 200", ": {twelve}"))
  expect seasonal_dung.dung_kg_per_day(month) == F64(Int(month) + 1)
  expect seasonal_dung.wash_litres_per_day(month) == 300.0

  seasonal_washing = parse_plan(replace_once(village_json(), ": 300", ": {twelve}"))
  expect seasonal_washing.dung_kg_per_day(month) == 200.0
  expect seasonal_washing.wash_litres_per_day(month) == F64(Int(month) + 1)
}

test "any other list is refused by the figure's name" {
  (usual, name) = each((": 200", "feed.dung_kg_per_day"), (": 300", "wash_water.litres_per_day"))
  eleven = "1{", 1".repeat(10)}"
  for list in ["", "1", "{eleven}", "{eleven}, 1, 1"] {
    expect refusal(usual, ": [{list}]") == "\"{name}\": must list 12 months"
  }

  for last in ["0", "-1"] {
    expect refusal(usual, ": [{eleven}, {last}]") == "\"{name}[11]\": must be above 0"
  }

  for last in ["1e999", `"Infinity"`, `"1"`, "null", "[1]"] {
    expect refusal(usual, ": [{eleven}, {last}]").starts_with("\"{name}[11]\"")
  }
}

const commented_factor = `// "gas_factor": 0.85`

test "a gas factor is read, and is 1 if it's left out" {
  example = parse_plan(village_json())
  expect example.gas_factor == 1.0
  (text, gas_factor) = each(("5e-324", 5e-324), ("0.85", 0.85), ("1", 1.0), ("2", 2.0))
  source = replace_once(village_json(), commented_factor, `"gas_factor": ` + text)
  expect parse_plan(source) == Plan { ..example, gas_factor }
}

test "any other gas factor is refused by name" {
  for factor in ["0", "-0", "1e-999", "-1", "2.01", "2.0000000000000004"] {
    expect refusal(commented_factor, `"gas_factor": ` + factor)
      == `"gas_factor": must be above 0 and at most 2`
  }

  for factor in ["1e999", `"NaN"`, `"1"`, `""`, "null", "true", "[1]", "[1{", 1".repeat(11)}]"] {
    expect refusal(commented_factor, `"gas_factor": ` + factor).starts_with(`"gas_factor"`)
  }
}

// These tests run the real main on a simulated machine.
import server/scenarios { CommandResult, run_command, start_command }
import ./samples { Variation, village_json }

fn with_tool(scene: fn()) {
  scenarios.run(main, autostart: false, files: [("village.json", village_json())], scene)
}

fn with_sizes(sizes: Str) -> Text { village_json().replace("[2, 6, 8, 10, 14]", sizes) }

const village_report: [u8] = embed "../test/village.out"

test "the example's whole report, from a file or from standard input" with scenarios {
  expected = CommandResult { stdout: village_report.utf8_lossy() }
  with_tool(() => {
    expect run_command("village.json") == expected
    expect run_command("-", input: village_json()) == expected
    expect run_command("-", input: with_sizes("[14, 8, 2, 10, 8, 6]")) == expected
  })
}

test "--solutions lists an unstable solution's gas, and still doesn't count it" with scenarios {
  january = """
    Month      Undigested  Acid formers   Acids  Methane formers  Gas/day  Stability
    January        10.591         1.961   0.970            1.100     3.66  stable
    January        10.591         1.961   8.248            0.809     2.69  unstable
    January        10.591         1.961  28.468            0.000     0.00  stable
    January        40.000         0.000   0.970            0.041     0.14  unstable
    January        40.000         0.000   2.000            0.000     0.00  unstable
    February
    """
  with_tool(() => {
    report = run_command("--solutions -", input: with_sizes("[10]")).stdout
    expect report.contains(january)
    expect report.contains("January    20.0  working      113.4     3.66        3.19  yes")
  })
}

test "the exit code is 1 if no tank is adequate" with scenarios {
  with_tool(() => {
    ran = run_command("-", input: with_sizes("[6, 2]"))
    expect ran.exit_code == 1 and not ran.stdout.contains("Recommended")
    expect ran.stdout.ends_with("The largest, 6 m³, doesn't in January, December.\n")
    expect run_command("-", input: with_sizes("[2]")).stdout.ends_with("doesn't in any month.\n")
  })
}

test "the exit code is 2 if the plan can't be used" with scenarios {
  with_tool(() => {
    expect run_command("x")
      == CommandResult { exit_code: 2, stderr: "digester: \"x\": no such file or folder\n" }
    expect run_command("-", input: with_sizes("[0]")) == CommandResult {
      exit_code: 2,
      stderr: "digester: bad plan: \"tank_sizes_m3[0]\": must be above 0\n",
    }

    expect run_command("-", input: "\{") == CommandResult {
      exit_code: 2,
      stderr: "digester: bad plan: must be JSON, but ends too soon\n",
    }

    expect run_command("").exit_code == 2
  })
}

test "a reader that goes away ends the tool with 141" with scenarios {
  with_tool(() => {
    process = start_command("village.json")
    process.close_output()
    expect process.wait_for_exit(1m) == 141
  })
}

const month_names =
  "January February March April May June July August September October November December"

// Reads a report as the adviser would, and checks the spec's three rules against what it prints.
fn check_printed_rules(plan: Plan) {
  report = write_report(plan, recommend(plan))
  var adequate_sizes = List<Text>(), tank_count = 0
  for section in report.split_text("\n\n") {
    (size, some(_)) = section.cut_text(" m³ holds") else continue
    tank_count += 1
    rows = section.replace("washed out", "washed_out")
      .lines()[2..]
      .map(line => line.words().map(word => "{word}"))
    expect rows.map(row => row[0]).join(" ") == month_names
    for row in rows {
      expect row[2] is "working" | "sour" | "washed_out" | "unsolved"
      expect row[2] == "working" or (row[3] == "0.0" and row[4] == "0.00" and row[6] == "NO")
      expect row[4] != "inf" and not row.has("NaN")
      if row[6] == "yes" {
        expect (row[4].to_float() else panic("gas")) >= (row[5].to_float() else panic("demand"))
      }
    }

    if rows.all(row => row[6] == "yes") { adequate_sizes.push(size) }
  }

  expect tank_count == Set.of(plan.tank_sizes_m3.map(size => size.bits())).size
  if adequate_sizes.first() is some(smallest) {
    expect report.contains("Recommended: {smallest} m³,")
  } else {
    expect not report.contains("Recommended")
  }
}

test "the printed report keeps the rules" (variation: Variation) {
  check_printed_rules(variation.plan())
}

test "it keeps them for any figures that a plan may hold" (plan: Plan) { check_printed_rules(plan) }

test "it keeps them when one figure is absurdly large or small" {
  (name, usual) = each(
    ("dung_kg_per_day", "200"),
    ("water_litres_per_kg", "1"),
    ("degradable_g_per_kg", "80"),
    ("acids_g_per_kg", "4"),
    ("litres_per_day", "300"),
    ("max_growth_per_day", "0.4"),
    ("max_growth_per_day", "0.35"),
    ("half_saturation_g_per_l", "15"),
    ("half_saturation_g_per_l", "0.8"),
    ("decay_per_day", "0.01"),
    ("acid_inhibition_g_per_l", "10"),
  )
  figure = each("5e-324", "1e-300", "1e-15", "1e15", "1e300", "1.7e308")
  source = with_sizes("[5e-324, 10, 1.7e308]")
    .replace(`"` + name + `": ` + usual, `"` + name + `": ` + figure)
  check_printed_rules(parse_plan(source))
}

// These tests run the real main on a simulated machine.
import server/scenarios { CommandResult, run_command, start_command }
import ./samples { village_json, village_json_with, with_gas_factor }

fn with_tool(scene: fn()) {
  scenarios.run(main, autostart: false, files: [("village.json", village_json())], scene)
}

fn run(args: Str, input: Str = "") -> CommandResult {
  var ran = CommandResult {}
  with_tool(() => { ran = run_command(args, input: input) })
  ran
}

const saved_reports = embed "../test/reports/"

// How a run ends if it prints just the report in this file.
fn saved_report(name: Str, exit_code: Int = 0) -> CommandResult {
  (_, report) = saved_reports.first_where(saved => saved.0 == name) else panic("there's no {name}")
  CommandResult { exit_code, stdout: report.utf8_lossy() }
}

fn with_sizes(sizes: Str) -> Text { village_json().replace("[2, 6, 8, 10, 14]", sizes) }

// The usual report

test "the example's whole report, from a file or from standard input" with scenarios {
  expect run("village.json") == saved_report("village.out")
  expect run("-", input: village_json()) == saved_report("village.out")
  expect run("-", input: with_sizes("[14, 8, 2, 10, 8, 6]")) == saved_report("village.out")
}

test "each month of the report has its own dung and washing" with scenarios {
  source = village_json_with(
    dung: "[180, 250, 220, 180, 150, 150, 160, 170, 190, 220, 240, 240]",
    litres: "[280, 300, 300, 260, 240, 240, 260, 280, 300, 320, 340, 340]",
  )
  expect run("-", input: source) == saved_report("seasons.out")
}

test "--solutions lists an unstable solution's gas, and still doesn't count it" with scenarios {
  january = """
    Month      Undigested  Acid formers   Acids  Methane formers  Gas/day  Stability
    January        10.591         1.961   0.970            1.100     3.66  stable
    January        10.591         1.961   8.248            0.809     2.69  unstable
    January        10.591         1.961  28.468            0.000     0.00  stable
    January        40.000         0.000   0.970            0.041     0.14  unstable
    January        40.000         0.000   2.000            0.000     0.00  unstable
    February
    """
  report = run("--solutions -", input: with_sizes("[10]")).stdout
  expect report.contains(january)
  expect report.contains("January    20.0  working      113.4     3.66        3.19  yes")
}

test "the exit code is 1 if no tank is adequate" with scenarios {
  ran = run("-", input: with_sizes("[6, 2]"))
  expect ran.exit_code == 1 and not ran.stdout.contains("Recommended")
  expect ran.stdout.ends_with("The largest, 6 m³, doesn't in January, December.\n")
  expect run("-", input: with_sizes("[2]")).stdout.ends_with("doesn't in any month.\n")
}

test "a tank at its tipping point is printed as unsolved, and isn't recommended" with scenarios {
  // At 35 °C methane formers grow by at most 0.04 a day, which is just the rate that flushes 10 m³.
  source = with_sizes("[10]")
    .replace("[20, 23, 27, 31, 34, 33, 30, 29, 29, 28, 25, 21]", "[35{", 35".repeat(11)}]")
    .replace(`"max_growth_per_day": 0.35`, `"max_growth_per_day": 0.12`)
    .replace(`"half_saturation_g_per_l": 0.8`, `"half_saturation_g_per_l": 10`)
    .replace(`"decay_per_day": 0.01`, `"decay_per_day": 0`)
    .replace(`"hot_c": 70`, `"hot_c": 35`)
  ran = run("-", input: source)
  expect ran.exit_code == 1
  expect ran.stdout.count("35.0  unsolved        0.0     0.00        0.00  NO") == 12
  expect run("-", input: source.replace("[10]", "[10.01]")).exit_code == 0
}

test "a tipping tank is unsolved even if its microbes need very little acid" with scenarios {
  // As above, 200 kg is the tipping point.
  source = with_sizes("[10]")
    .replace("[20, 23, 27, 31, 34, 33, 30, 29, 29, 28, 25, 21]", "[35{", 35".repeat(11)}]")
    .replace(`"dung_kg_per_day": 200`, `"dung_kg_per_day": ` + each("200", "200.00000005"))
    .replace(`"max_growth_per_day": 0.35`, `"max_growth_per_day": 0.12`)
    .replace(`"half_saturation_g_per_l": 0.8`, `"half_saturation_g_per_l": 6e-7`)
    .replace(`"acid_inhibition_g_per_l": 10`, `"acid_inhibition_g_per_l": 6e-7`)
    .replace(`"decay_per_day": 0.01`, `"decay_per_day": 0`)
  ran = run("-", input: source)
  expect ran.exit_code == 1
  expect ran.stdout.count("35.0  unsolved        0.0     0.00        2.23  NO") == 12
}

// The schedule

test "--schedule finds a tank that all of the dung would overfeed" with scenarios {
  source = village_json_with(dung: "400", sizes: "[14, 8, 10, 8]")
  expect run("-", input: source).exit_code == 1
  expect run("--schedule 10 -", input: source) == saved_report("schedule_plenty.out")
}

test "a schedule with no slack may use every kilogram, or just one" with scenarios {
  source = village_json_with(
    dung: "[162, 200, 200, 200, 1, 200.5, 200, 200, 200, 200, 200, 200]",
    litres: "[300, 300, 300, 300, 1, 300, 300, 300, 300, 300, 300, 300]",
  )
  expect run("--schedule 0 -", input: source) == saved_report("schedule_no_slack.out")
}

test "a schedule that recommends no tank says what each month lacks" with scenarios {
  source = village_json_with(dung: "[200, 200, 200, 200, 200, 200, 120.5, 200, 200, 200, 200, 200]")
  expect run("--schedule 48 -", input: source) == saved_report("schedule_short.out", exit_code: 1)
}

test "a schedule moves to a second run of good feeds when the first is too short" with scenarios {
  source = village_json_with(
    dung: "1200",
    litres: "[700, 740, 760, 780, 790, 800, 805, 810, 900, 1100, 1300, 1400]",
  )
    .replace("[20, 23, 27, 31, 34, 33, 30, 29, 29, 28, 25, 21]", "[35{", 35".repeat(11)}]")
    .replace(`"acids_g_per_kg": 4`, `"acids_g_per_kg": 20`)
    .replace(`"max_growth_per_day": 0.4`, `"max_growth_per_day": 0.15`)
    .replace(`"max_growth_per_day": 0.35`, `"max_growth_per_day": 0.6`)
  expect run("--schedule 30 -", input: source)
    == saved_report("schedule_two_runs.out", exit_code: 1)
}

// The gas factor

test "the report corrects its gas, and says by how much" with scenarios {
  low = with_gas_factor(with_sizes("[10, 14]"), "0.85")
  high = with_gas_factor(with_sizes("[8, 10]"), "1.1")
  expect run("-", input: low) == saved_report("factor_low.out")
  expect run("-", input: high) == saved_report("factor_high.out")
}

test "the largest factor gives no gas to a month that doesn't work" with scenarios {
  source = with_gas_factor(village_json_with(dung: "190", sizes: "[2]"), each("2", "2.0"))
  expect run("-", input: source) == saved_report("factor_two.out", exit_code: 1)
}

test "a schedule corrects its gas and its feeds, and says by how much" with scenarios {
  source = village_json_with(dung: "[200, 250, 220, 180, 150, 150, 130, 170, 190, 220, 240, 240]")
  expect run("--schedule 10 -", input: with_gas_factor(source, "0.85"))
    == saved_report("schedule_factor.out", exit_code: 1)
}

test "--solutions gives the model's own gas, on the corrected feeds" with scenarios {
  source = with_gas_factor(with_sizes("[8]"), "1.1")
  expect run("--schedule 10 --solutions -", input: source)
    == saved_report("schedule_factor_solutions.out")
}

test "a factor of 1 changes neither report" with scenarios {
  plenty = village_json_with(dung: "400", sizes: "[8, 10, 14]")
  expect run("-", input: with_gas_factor(with_sizes("[10]"), "1")) == saved_report("factor_one.out")
  expect run("--schedule 10 -", input: with_gas_factor(plenty, "1.0"))
    == saved_report("schedule_plenty.out")
}

test "the months whose gas is limited are named under each tank's table" with scenarios {
  source = with_gas_factor(village_json_with(litres: "560", sizes: "[10, 14]"), "1.5")
  expect run("-", input: source) == saved_report("limited.out", exit_code: 1)
}

test "a schedule names them on its own feeds, before its solutions" with scenarios {
  source = with_gas_factor(with_sizes("[10]"), "1.25")
  expect run("--schedule 10 --solutions -", input: source) == saved_report("schedule_limited.out")
}

// Warnings

test "the report gives the feed on which a working tank would miss demand" with scenarios {
  source = with_sizes("[8]").replace(`"max_growth_per_day": 0.35`, `"max_growth_per_day": 1`)
  expect run("-", input: source) == saved_report("missed_demand.out")
}

test "a tank that a colder January would stop is recommended with a warning" with scenarios {
  expect run("-", input: with_gas_factor(with_sizes("[8]"), "1.1"))
    == saved_report("weather_cold.out")
}

test "a hot month is warned of too, and so is a rise from December to January" with scenarios {
  source = village_json_with(dung: "[201, 200, 160, 200, 200, 160, 200.5, 200, 200, 200, 200, 160]")
    .replace("31, 34, 33", "31, 42.5, 33")
  expect run("-", input: source) == saved_report("weather_hot.out")
}

test "a schedule warns of a sudden rise and of the weather, on its own feeds" with scenarios {
  source = village_json_with(litres: "[300, 300, 300{", 150".repeat(8)}, 300]", sizes: "[14]")
    .replace(`"acid_inhibition_g_per_l": 10`, `"acid_inhibition_g_per_l": 1`)
  expect run("--schedule 10 -", input: source) == saved_report("schedule_rise.out")
}

test "a report with every warning has them in order" with scenarios {
  source = village_json_with(dung: "[{"200, ".repeat(11)}270]", sizes: "[8]")
    .replace("31, 34, 33", "31, 43.5, 33")
    .replace(`"max_growth_per_day": 0.35`, `"max_growth_per_day": 1`)
  expect run("-", input: with_gas_factor(source, "1.3")) == saved_report("every_warning.out")
}

// Errors

test "the exit code is 2 if the plan can't be used" with scenarios {
  expect run("x")
    == CommandResult { exit_code: 2, stderr: "digester: \"x\": no such file or folder\n" }
  expect run("-", input: with_sizes("[0]")) == CommandResult {
    exit_code: 2,
    stderr: "digester: bad plan: \"tank_sizes_m3[0]\": must be above 0\n",
  }

  expect run("-", input: "\{") == CommandResult {
    exit_code: 2,
    stderr: "digester: bad plan: must be JSON, but ends too soon\n",
  }

  expect run("").exit_code == 2
}

test "a comment that's never closed exits with 2, and is called that" with scenarios {
  ran = run("-", input: village_json() + "/* last year's figures")
  expect ran.exit_code == 2 and ran.stdout == ""
  expect ran.stderr.contains("never closed")
}

test "a bad list of monthly figures exits with 2, and is named" with scenarios {
  expect run("-", input: village_json_with(litres: "[300{", 300".repeat(10)}]")) == CommandResult {
    exit_code: 2,
    stderr: "digester: bad plan: \"wash_water.litres_per_day\": must list 12 months\n",
  }

  source = village_json_with(dung: "[{"200, ".repeat(11)}0]")
  expect run("--schedule 10 -", input: source) == CommandResult {
    exit_code: 2,
    stderr: "digester: bad plan: \"feed.dung_kg_per_day[11]\": must be above 0\n",
  }
}

test "a bad gas factor exits with 2, and is named" with scenarios {
  (command, factor) = each(("-", "0"), ("--schedule 10 -", "2.01"))
  expect run(command, input: with_gas_factor(with_sizes("[10]"), factor)) == CommandResult {
    exit_code: 2,
    stderr: "digester: bad plan: \"gas_factor\": must be above 0 and at most 2\n",
  }
}

test "the slack is a whole number from 0 to 100,000" with scenarios {
  expect run("--schedule 100000 -", input: with_sizes("[2]")).exit_code == 1
  for slack in ["2.5", "-1", "100001", "99999999999999999999", "1e2", "ten", ""] {
    ran = run("village.json --schedule {slack}")
    expect ran.exit_code == 2 and ran.stdout == "" and ran.stderr.contains("--schedule")
  }
}

test "a reader that goes away ends the tool with 141" with scenarios {
  with_tool(() => {
    process = start_command("village.json")
    process.close_output()
    expect process.wait_for_exit(1m) == 141
  })
}

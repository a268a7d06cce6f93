// These tests run the real main on a simulated machine.
import json
import server/scenarios { CommandResult, run_command, start_command }
import ./samples {
  hardy_village, overheated_village, replace_once, slow_village, two_humped_village, village,
  village_json,
}

fn with_tool(scene: fn()) {
  scenarios.run(main, autostart: false, files: [("village.json", village_json())], scene)
}

fn run(args: Str, input: Str = "") -> CommandResult {
  var ran = CommandResult {}
  with_tool(() => { ran = run_command(args, input: input) })
  ran
}

fn run_plan(plan: Plan, options: Str = "") -> CommandResult {
  run("{options} -", input: json.encode(plan))
}

const saved_reports = embed "../test/reports/"

// How a run ends if it prints just the report in this file.
fn saved_report(name: Str, exit_code: Int = 0) -> CommandResult {
  (_, report) = saved_reports.first_where(saved => saved.0 == name) else panic("there's no {name}")
  CommandResult { exit_code, stdout: report.utf8_lossy() }
}

// The usual report

test "the example's whole report, from a file or from standard input" with scenarios {
  expect run("village.json") == saved_report("village.out")
  expect run("-", input: village_json()) == saved_report("village.out")
  expect run_plan(Plan { ..village(), tank_sizes_m3: [14.0, 8.0, 2.0, 10.0, 8.0, 6.0] })
    == saved_report("village.out")
}

test "a plan's comments are skipped, whatever they hold" with scenarios {
  plain = json.encode(Plan { ..village(), tank_sizes_m3: [10.0, 6.0, 10.0] })
  source = replace_once(plain, `,"gas_factor":1`, ` /* "gas_factor": 0.5, */ `)
  expect run("-", input: "// Anand, 2027\n{source} // no /* here\n")
    == saved_report("commented.out")
}

test "each month of the report has its own dung and washing" with scenarios {
  var plan = Plan { ..village(), tank_sizes_m3: [10.0] }
  plan.feed.dung_kg_per_day =
    :by_month([180.0, 250.0, 220.0, 180.0, 150.0, 150.0, 160.0, 170.0, 190.0, 220.0, 240.0, 240.0])
  plan.wash_water.litres_per_day =
    :by_month([280.0, 300.0, 300.0, 260.0, 240.0, 240.0, 260.0, 280.0, 300.0, 320.0, 340.0, 340.0])
  expect run_plan(plan) == saved_report("seasons.out")
}

test "--solutions lists an unstable solution's gas, and still doesn't count it" with scenarios {
  january = """
    Month      Undigested  Acid formers   Acids  Methane formers  Gas/day  Stability
    January        10.591         1.961   0.970            1.100     3.66  stable
    January        10.591         1.961   8.248            0.809     2.69  unstable
    January        10.591         1.961  28.468            0.000     0.00  stable
    January        40.000         0.000   0.970            0.041     0.14  unstable
    January        40.000         0.000   2.000            0.000     0.00  unstable
    February
    """
  report = run_plan(Plan { ..village(), tank_sizes_m3: [10.0] }, "--solutions").stdout
  expect report.contains(january)
  expect report.contains("January    20.0  working      113.4     3.66        3.19  yes")
}

test "--solutions lists each month's solutions, on that month's dung" with scenarios {
  var plan = Plan { ..village(), tank_sizes_m3: [6.0] }
  plan.feed.dung_kg_per_day = :by_month(List.filled_by(12, i => if i == 0 { 400.0 } else { 200.0 }))
  expect run_plan(plan, "--solutions") == saved_report("solutions.out", exit_code: 1)
}

test "the exit code is 1 if no tank is adequate" with scenarios {
  ran = run_plan(Plan { ..village(), tank_sizes_m3: [6.0, 2.0] })
  expect ran.exit_code == 1 and not ran.stdout.contains("Recommended")
  expect ran.stdout.ends_with("The largest, 6 m³, doesn't in January, December.\n")
  expect run_plan(Plan { ..village(), tank_sizes_m3: [2.0] }).stdout
    .ends_with("doesn't in any month.\n")
}

test "a month that's too hot to work isn't met, though it needs no gas" with scenarios {
  expect run_plan(overheated_village()) == saved_report("too_hot.out", exit_code: 1)
}

test "a tank at its tipping point is printed as unsolved, and isn't recommended" with scenarios {
  var plan = slow_village()
  plan.wash_water.hot_c = 35.0
  ran = run_plan(plan)
  expect ran.exit_code == 1
  expect ran.stdout.count("35.0  unsolved        0.0     0.00        0.00  NO") == 12
  expect run_plan(Plan { ..plan, tank_sizes_m3: [10.01] }).exit_code == 0
}

test "only the month that's at the tipping point is unsolved" with scenarios {
  var plan = slow_village()
  plan.feed.dung_kg_per_day =
    :by_month([190.0, 190.0, 190.0, 190.0, 190.0, 200.0, 210.0, 190.0, 190.0, 190.0, 190.0, 190.0])
  plan.wash_water.litres_per_day = :all_year(100.0)
  expect run_plan(plan) == saved_report("unsolved.out", exit_code: 1)
}

test "a tipping tank is unsolved even if its microbes need very little acid" with scenarios {
  // The two constants stay equal, so 200 kg is still the tipping point.
  var plan = slow_village()
  plan.feed.dung_kg_per_day = :all_year(each(200.0, 200.00000005))
  plan.methane_formers.half_saturation_g_per_l = 6e-7
  plan.acid_inhibition_g_per_l = 6e-7
  ran = run_plan(plan)
  expect ran.exit_code == 1
  expect ran.stdout.count("35.0  unsolved        0.0     0.00        2.23  NO") == 12
}

// The schedule

test "--schedule finds a tank that all of the dung would overfeed" with scenarios {
  var plan = Plan { ..village(), tank_sizes_m3: [14.0, 8.0, 10.0, 8.0] }
  plan.feed.dung_kg_per_day = :all_year(400.0)
  expect run_plan(plan).exit_code == 1
  expect run_plan(plan, "--schedule 10") == saved_report("schedule_plenty.out")
}

test "a schedule with no slack may use every kilogram, or just one" with scenarios {
  var plan = Plan { ..village(), tank_sizes_m3: [10.0] }
  plan.feed.dung_kg_per_day =
    :by_month([162.0, 200.0, 200.0, 200.0, 1.0, 200.5, 200.0, 200.0, 200.0, 200.0, 200.0, 200.0])
  plan.wash_water.litres_per_day =
    :by_month([300.0, 300.0, 300.0, 300.0, 1.0, 300.0, 300.0, 300.0, 300.0, 300.0, 300.0, 300.0])
  expect run_plan(plan, "--schedule 0") == saved_report("schedule_no_slack.out")
}

test "a schedule that recommends no tank says what each month lacks" with scenarios {
  var plan = Plan { ..village(), tank_sizes_m3: [10.0] }
  plan.feed.dung_kg_per_day =
    :by_month([200.0, 200.0, 200.0, 200.0, 200.0, 200.0, 120.5, 200.0, 200.0, 200.0, 200.0, 200.0])
  expect run_plan(plan, "--schedule 48") == saved_report("schedule_short.out", exit_code: 1)
}

test "no feed will do in a month that's too hot to work" with scenarios {
  expect run_plan(overheated_village(), "--schedule 5")
    == saved_report("schedule_too_hot.out", exit_code: 1)
}

test "a schedule moves to a second run of good feeds when the first is too short" with scenarios {
  var plan = two_humped_village()
  plan.wash_water.litres_per_day = :by_month([
    700.0, 740.0, 760.0, 780.0, 790.0, 800.0, 805.0, 810.0, 900.0, 1100.0, 1300.0, 1400.0,
  ])
  expect run_plan(plan, "--schedule 30") == saved_report("schedule_two_runs.out", exit_code: 1)
}

// The gas factor

test "the report corrects its gas, and says by how much" with scenarios {
  low = Plan { ..village(), tank_sizes_m3: [10.0, 14.0], gas_factor: 0.85 }
  high = Plan { ..village(), tank_sizes_m3: [8.0, 10.0], gas_factor: 1.1 }
  expect run_plan(low) == saved_report("factor_low.out")
  expect run_plan(high) == saved_report("factor_high.out")
}

test "the largest factor gives no gas to a month that doesn't work" with scenarios {
  var plan = Plan { ..village(), tank_sizes_m3: [2.0], gas_factor: 2.0 }
  plan.feed.dung_kg_per_day = :all_year(190.0)
  spelling = each(`"gas_factor":2`, `"gas_factor":2.0`)
  source = replace_once(json.encode(plan), `"gas_factor":2`, spelling)
  expect run("-", input: source) == saved_report("factor_two.out", exit_code: 1)
}

test "a schedule corrects its gas and its feeds, and says by how much" with scenarios {
  var plan = Plan { ..village(), tank_sizes_m3: [10.0], gas_factor: 0.85 }
  plan.feed.dung_kg_per_day =
    :by_month([200.0, 250.0, 220.0, 180.0, 150.0, 150.0, 130.0, 170.0, 190.0, 220.0, 240.0, 240.0])
  expect run_plan(plan, "--schedule 10") == saved_report("schedule_factor.out", exit_code: 1)
}

test "--solutions gives the model's own gas, on the corrected feeds" with scenarios {
  plan = Plan { ..village(), tank_sizes_m3: [8.0], gas_factor: 1.1 }
  expect run_plan(plan, "--schedule 10 --solutions")
    == saved_report("schedule_factor_solutions.out")
}

test "a factor of 1 changes neither report" with scenarios {
  var plenty = Plan { ..village(), tank_sizes_m3: [8.0, 10.0, 14.0] }
  plenty.feed.dung_kg_per_day = :all_year(400.0)
  (plan, args, name) = each(
    (Plan { ..village(), tank_sizes_m3: [10.0] }, "-", "factor_one.out"),
    (plenty, "--schedule 10 -", "schedule_plenty.out"),
  )
  spelling = each("", `,"gas_factor":1`, `,"gas_factor":1.0`)
  source = replace_once(json.encode(plan), `,"gas_factor":1`, spelling)
  expect run(args, input: source) == saved_report(name)
}

test "the months whose gas is limited are named under each tank's table" with scenarios {
  var plan = Plan { ..village(), tank_sizes_m3: [10.0, 14.0], gas_factor: 1.5 }
  plan.wash_water.litres_per_day = :all_year(560.0)
  expect run_plan(plan) == saved_report("limited.out", exit_code: 1)
}

test "a schedule names them on its own feeds, before its solutions" with scenarios {
  plan = Plan { ..village(), tank_sizes_m3: [10.0], gas_factor: 1.25 }
  expect run_plan(plan, "--schedule 10 --solutions") == saved_report("schedule_limited.out")
}

// Warnings

test "the report gives the feed on which a working tank would miss demand" with scenarios {
  plan = Plan { ..hardy_village(), tank_sizes_m3: [8.0] }
  expect run_plan(plan) == saved_report("missed_demand.out")
}

test "a tank that a colder January would stop is recommended with a warning" with scenarios {
  plan = Plan { ..village(), tank_sizes_m3: [8.0], gas_factor: 1.1 }
  expect run_plan(plan) == saved_report("weather_cold.out")
}

test "a hot month is warned of too, and so is a rise from December to January" with scenarios {
  var plan = Plan { ..village(), tank_sizes_m3: [10.0] }
  plan.feed.dung_kg_per_day =
    :by_month([201.0, 200.0, 160.0, 200.0, 200.0, 160.0, 200.5, 200.0, 200.0, 200.0, 200.0, 160.0])
  plan.temperatures_c[4] = 42.5
  expect run_plan(plan) == saved_report("weather_hot.out")
}

test "a rise of exactly a quarter isn't named, and one just over it is" with scenarios {
  var plan = Plan { ..village(), tank_sizes_m3: [10.0] }
  plan.feed.dung_kg_per_day = :by_month([
    100.32, 125.4, 156.76, 120.0, 120.0, 120.0, 120.0, 120.0, 120.0, 120.0, 120.0, 120.0,
  ])
  plan.wash_water.litres_per_day = :all_year(150.0)
  expect run_plan(plan) == saved_report("quarter_rise.out")
}

test "a schedule warns of a sudden rise and of the weather, on its own feeds" with scenarios {
  var plan = Plan { ..village(), tank_sizes_m3: [14.0], acid_inhibition_g_per_l: 1.0 }
  plan.wash_water.litres_per_day =
    :by_month([300.0, 300.0, 300.0, 150.0, 150.0, 150.0, 150.0, 150.0, 150.0, 150.0, 150.0, 300.0])
  expect run_plan(plan, "--schedule 10") == saved_report("schedule_rise.out")
}

test "a report with every warning has them in order" with scenarios {
  var plan = Plan { ..hardy_village(), tank_sizes_m3: [8.0], gas_factor: 1.3 }
  plan.feed.dung_kg_per_day =
    :by_month([200.0, 200.0, 200.0, 200.0, 200.0, 200.0, 200.0, 200.0, 200.0, 200.0, 200.0, 270.0])
  plan.temperatures_c[4] = 43.5
  expect run_plan(plan) == saved_report("every_warning.out")
}

// Errors

test "the exit code is 2 if the plan can't be used" with scenarios {
  expect run("x")
    == CommandResult { exit_code: 2, stderr: "digester: \"x\": no such file or folder\n" }
  expect run("-", input: replace_once(village_json(), "[2, 6, 8, 10, 14]", "[0]"))
    == CommandResult {
      exit_code: 2,
      stderr: "digester: bad plan: \"tank_sizes_m3[0]\": must be above 0\n",
    }

  expect run("-", input: "\{") == CommandResult {
    exit_code: 2,
    stderr: "digester: bad plan: must be JSON, but ends too soon\n",
  }

  expect run("").exit_code == 2
}

test "a comment that's never closed exits with 2, and is called that" with scenarios {
  ran = run("-", input: village_json() + "/* last year's figures")
  expect ran.exit_code == 2 and ran.stdout == ""
  expect ran.stderr.contains("never closed")
}

test "a misspelled name exits with 2, and the right one is offered" with scenarios {
  expect run("-", input: replace_once(village_json(), "hot_c", "hot")) == CommandResult {
    exit_code: 2,
    stderr: "digester: bad plan: \"wash_water.hot\": isn't allowed here. Did you mean hot_c?\n",
  }
}

test "a bad list of monthly figures exits with 2, and is named" with scenarios {
  too_few = replace_once(village_json(), ": 300", ": [300{", 300".repeat(10)}]")
  expect run("-", input: too_few) == CommandResult {
    exit_code: 2,
    stderr: "digester: bad plan: \"wash_water.litres_per_day\": must list 12 months\n",
  }

  ends_in_zero = replace_once(village_json(), ": 200", ": [{"200, ".repeat(11)}0]")
  expect run("--schedule 10 -", input: ends_in_zero) == CommandResult {
    exit_code: 2,
    stderr: "digester: bad plan: \"feed.dung_kg_per_day[11]\": must be above 0\n",
  }
}

test "a bad gas factor exits with 2, and is named" with scenarios {
  (command, factor) = each(("-", "0"), ("--schedule 10 -", "2.01"))
  source = replace_once(village_json(), `// "gas_factor": 0.85`, `"gas_factor": ` + factor)
  expect run(command, input: source) == CommandResult {
    exit_code: 2,
    stderr: "digester: bad plan: \"gas_factor\": must be above 0 and at most 2\n",
  }
}

test "a null gas factor exits with 2, and isn't taken as left out" with scenarios {
  source = replace_once(village_json(), `// "gas_factor": 0.85`, `"gas_factor": null`)
  ran = run("-", input: source)
  expect ran.exit_code == 2 and ran.stdout == "" and ran.stderr.contains("gas_factor")
}

test "the slack is a whole number from 0 to 100,000" with scenarios {
  expect run_plan(Plan { ..village(), tank_sizes_m3: [2.0] }, "--schedule 100000").exit_code == 1
  for slack in ["2.5", "-1", "100001", "99999999999999999999", "1e2", "ten", ""] {
    ran = run("village.json --schedule {slack}")
    expect ran.exit_code == 2 and ran.stdout == "" and ran.stderr.contains("--schedule")
  }
}

test "a reader that goes away ends the tool with 141" with scenarios {
  with_tool(() => {
    process = start_command("village.json")
    process.close_output()
    expect process.wait_for_exit(1m) == 141
  })
}

// These tests run the real main on a simulated machine.
import server/scenarios { CommandResult, run_command, start_command }
import ./samples { village_json, village_json_with, with_gas_factor }

fn with_tool(scene: fn()) {
  scenarios.run(main, autostart: false, files: [("village.json", village_json())], scene)
}

fn with_sizes(sizes: Str) -> Text { village_json().replace("[2, 6, 8, 10, 14]", sizes) }

const village_report: [u8] = embed "../test/village.out"

test "the example's whole report, from a file or from standard input" with scenarios {
  expected = CommandResult { stdout: village_report.utf8_lossy() }
  with_tool(() => {
    expect run_command("village.json") == expected
    expect run_command("-", input: village_json()) == expected
    expect run_command("-", input: with_sizes("[14, 8, 2, 10, 8, 6]")) == expected
  })
}

const seasons_report: [u8] = embed "../test/seasons.out"

test "each month of the report has its own dung and washing" with scenarios {
  source = village_json_with(
    dung: "[180, 250, 220, 180, 150, 150, 160, 170, 190, 220, 240, 240]",
    litres: "[280, 300, 300, 260, 240, 240, 260, 280, 300, 320, 340, 340]",
  )
  with_tool(() => {
    expect run_command("-", input: source) == CommandResult { stdout: seasons_report.utf8_lossy() }
  })
}

test "--solutions lists an unstable solution's gas, and still doesn't count it" with scenarios {
  january = """
    Month      Undigested  Acid formers   Acids  Methane formers  Gas/day  Stability
    January        10.591         1.961   0.970            1.100     3.66  stable
    January        10.591         1.961   8.248            0.809     2.69  unstable
    January        10.591         1.961  28.468            0.000     0.00  stable
    January        40.000         0.000   0.970            0.041     0.14  unstable
    January        40.000         0.000   2.000            0.000     0.00  unstable
    February
    """
  with_tool(() => {
    report = run_command("--solutions -", input: with_sizes("[10]")).stdout
    expect report.contains(january)
    expect report.contains("January    20.0  working      113.4     3.66        3.19  yes")
  })
}

test "the exit code is 1 if no tank is adequate" with scenarios {
  with_tool(() => {
    ran = run_command("-", input: with_sizes("[6, 2]"))
    expect ran.exit_code == 1 and not ran.stdout.contains("Recommended")
    expect ran.stdout.ends_with("The largest, 6 m³, doesn't in January, December.\n")
    expect run_command("-", input: with_sizes("[2]")).stdout.ends_with("doesn't in any month.\n")
  })
}

test "the exit code is 2 if the plan can't be used" with scenarios {
  with_tool(() => {
    expect run_command("x")
      == CommandResult { exit_code: 2, stderr: "digester: \"x\": no such file or folder\n" }
    expect run_command("-", input: with_sizes("[0]")) == CommandResult {
      exit_code: 2,
      stderr: "digester: bad plan: \"tank_sizes_m3[0]\": must be above 0\n",
    }

    expect run_command("-", input: "\{") == CommandResult {
      exit_code: 2,
      stderr: "digester: bad plan: must be JSON, but ends too soon\n",
    }

    expect run_command("").exit_code == 2
  })
}

test "a comment that's never closed exits with 2, and is called that" with scenarios {
  with_tool(() => {
    ran = run_command("-", input: village_json() + "/* last year's figures")
    expect ran.exit_code == 2 and ran.stdout == ""
    expect ran.stderr.contains("never closed")
  })
}

const plenty_schedule: [u8] = embed "../test/schedule_plenty.out"
const no_slack_schedule: [u8] = embed "../test/schedule_no_slack.out"
const short_schedule: [u8] = embed "../test/schedule_short.out"
const two_runs_schedule: [u8] = embed "../test/schedule_two_runs.out"

test "--schedule finds a tank that all of the dung would overfeed" with scenarios {
  source = village_json_with(dung: "400", sizes: "[14, 8, 10, 8]")
  with_tool(() => {
    expect run_command("-", input: source).exit_code == 1
    expect run_command("--schedule 10 -", input: source)
      == CommandResult { stdout: plenty_schedule.utf8_lossy() }
  })
}

test "a schedule with no slack may use every kilogram, or just one" with scenarios {
  source = village_json_with(
    dung: "[162, 200, 200, 200, 1, 200.5, 200, 200, 200, 200, 200, 200]",
    litres: "[300, 300, 300, 300, 1, 300, 300, 300, 300, 300, 300, 300]",
  )
  with_tool(() => {
    expect run_command("--schedule 0 -", input: source)
      == CommandResult { stdout: no_slack_schedule.utf8_lossy() }
  })
}

test "a schedule that recommends no tank says what each month lacks" with scenarios {
  source = village_json_with(dung: "[200, 200, 200, 200, 200, 200, 120.5, 200, 200, 200, 200, 200]")
  with_tool(() => {
    expect run_command("--schedule 48 -", input: source)
      == CommandResult { exit_code: 1, stdout: short_schedule.utf8_lossy() }
  })
}

test "a schedule moves to a second run of good feeds when the first is too short" with scenarios {
  source = village_json_with(
    dung: "1200",
    litres: "[700, 740, 760, 780, 790, 800, 805, 810, 900, 1100, 1300, 1400]",
  )
    .replace("[20, 23, 27, 31, 34, 33, 30, 29, 29, 28, 25, 21]", "[35{", 35".repeat(11)}]")
    .replace(`"acids_g_per_kg": 4`, `"acids_g_per_kg": 20`)
    .replace(`"max_growth_per_day": 0.4`, `"max_growth_per_day": 0.15`)
    .replace(`"max_growth_per_day": 0.35`, `"max_growth_per_day": 0.6`)
  with_tool(() => {
    expect run_command("--schedule 30 -", input: source)
      == CommandResult { exit_code: 1, stdout: two_runs_schedule.utf8_lossy() }
  })
}

test "the slack is a whole number from 0 to 100,000" with scenarios {
  with_tool(() => {
    expect run_command("--schedule 100000 -", input: with_sizes("[2]")).exit_code == 1
    for slack in ["2.5", "-1", "100001", "99999999999999999999", "1e2", "ten", ""] {
      ran = run_command("village.json --schedule {slack}")
      expect ran.exit_code == 2 and ran.stdout == "" and ran.stderr.contains("--schedule")
    }
  })
}

test "a bad list of monthly figures exits with 2, and is named" with scenarios {
  with_tool(() => {
    expect run_command("-", input: village_json_with(litres: "[300{", 300".repeat(10)}]"))
      == CommandResult {
        exit_code: 2,
        stderr: "digester: bad plan: \"wash_water.litres_per_day\": must list 12 months\n",
      }

    source = village_json_with(dung: "[{"200, ".repeat(11)}0]")
    expect run_command("--schedule 10 -", input: source) == CommandResult {
      exit_code: 2,
      stderr: "digester: bad plan: \"feed.dung_kg_per_day[11]\": must be above 0\n",
    }
  })
}

const low_factor_report: [u8] = embed "../test/factor_low.out"
const high_factor_report: [u8] = embed "../test/factor_high.out"
const factor_one_report: [u8] = embed "../test/factor_one.out"
const factor_two_report: [u8] = embed "../test/factor_two.out"
const corrected_schedule: [u8] = embed "../test/factor_schedule.out"
const corrected_solutions: [u8] = embed "../test/factor_solutions.out"

test "the report corrects its gas, and says by how much" with scenarios {
  low = with_gas_factor(with_sizes("[10, 14]"), "0.85")
  high = with_gas_factor(with_sizes("[8, 10]"), "1.1")
  with_tool(() => {
    expect run_command("-", input: low) == CommandResult { stdout: low_factor_report.utf8_lossy() }
    expect run_command("-", input: high)
      == CommandResult { stdout: high_factor_report.utf8_lossy() }
  })
}

test "the largest factor gives no gas to a month that doesn't work" with scenarios {
  source = with_gas_factor(village_json_with(dung: "190", sizes: "[2]"), each("2", "2.0"))
  with_tool(() => {
    expect run_command("-", input: source)
      == CommandResult { exit_code: 1, stdout: factor_two_report.utf8_lossy() }
  })
}

test "a schedule corrects its gas and its feeds, and says by how much" with scenarios {
  source = village_json_with(dung: "[200, 250, 220, 180, 150, 150, 130, 170, 190, 220, 240, 240]")
  with_tool(() => {
    expect run_command("--schedule 10 -", input: with_gas_factor(source, "0.85"))
      == CommandResult { exit_code: 1, stdout: corrected_schedule.utf8_lossy() }
  })
}

test "--solutions gives the model's own gas, on the corrected feeds" with scenarios {
  source = with_gas_factor(with_sizes("[8]"), "1.1")
  with_tool(() => {
    expect run_command("--schedule 10 --solutions -", input: source)
      == CommandResult { stdout: corrected_solutions.utf8_lossy() }
  })
}

const limited_report: [u8] = embed "../test/limited.out"
const limited_schedule: [u8] = embed "../test/limited_schedule.out"

test "the months whose gas is limited are named under each tank's table" with scenarios {
  source = with_gas_factor(village_json_with(litres: "560", sizes: "[10, 14]"), "1.5")
  with_tool(() => {
    expect run_command("-", input: source)
      == CommandResult { exit_code: 1, stdout: limited_report.utf8_lossy() }
  })
}

test "a schedule names them on its own feeds, before its solutions" with scenarios {
  source = with_gas_factor(with_sizes("[10]"), "1.25")
  with_tool(() => {
    expect run_command("--schedule 10 --solutions -", input: source)
      == CommandResult { stdout: limited_schedule.utf8_lossy() }
  })
}

test "a factor of 1 changes neither report" with scenarios {
  plenty = village_json_with(dung: "400", sizes: "[8, 10, 14]")
  with_tool(() => {
    expect run_command("-", input: with_gas_factor(with_sizes("[10]"), "1"))
      == CommandResult { stdout: factor_one_report.utf8_lossy() }
    expect run_command("--schedule 10 -", input: with_gas_factor(plenty, "1.0"))
      == CommandResult { stdout: plenty_schedule.utf8_lossy() }
  })
}

test "a bad gas factor exits with 2, and is named" with scenarios {
  (command, factor) = each(("-", "0"), ("--schedule 10 -", "2.01"))
  with_tool(() => {
    expect run_command(command, input: with_gas_factor(with_sizes("[10]"), factor))
      == CommandResult {
        exit_code: 2,
        stderr: "digester: bad plan: \"gas_factor\": must be above 0 and at most 2\n",
      }
  })
}

const rising_schedule: [u8] = embed "../test/rise_schedule.out"
const cold_month_report: [u8] = embed "../test/weather_cold.out"
const hot_month_report: [u8] = embed "../test/weather_hot.out"

test "a schedule warns of a sudden rise and of the weather, on its own feeds" with scenarios {
  source = village_json_with(litres: "[300, 300, 300{", 150".repeat(8)}, 300]", sizes: "[14]")
    .replace(`"acid_inhibition_g_per_l": 10`, `"acid_inhibition_g_per_l": 1`)
  with_tool(() => {
    expect run_command("--schedule 10 -", input: source)
      == CommandResult { stdout: rising_schedule.utf8_lossy() }
  })
}

test "a tank that a colder January would stop is recommended with a warning" with scenarios {
  with_tool(() => {
    expect run_command("-", input: with_gas_factor(with_sizes("[8]"), "1.1"))
      == CommandResult { stdout: cold_month_report.utf8_lossy() }
  })
}

test "a hot month is warned of too, and so is a rise from December to January" with scenarios {
  source = village_json_with(dung: "[201, 200, 160, 200, 200, 160, 200.5, 200, 200, 200, 200, 160]")
    .replace("31, 34, 33", "31, 42.5, 33")
  with_tool(() => {
    expect run_command("-", input: source)
      == CommandResult { stdout: hot_month_report.utf8_lossy() }
  })
}

const missed_demand_report: [u8] = embed "../test/missed_demand.out"
const every_warning_report: [u8] = embed "../test/every_warning.out"

test "the report gives the feed on which a working tank would miss demand" with scenarios {
  source = with_sizes("[8]").replace(`"max_growth_per_day": 0.35`, `"max_growth_per_day": 1`)
  with_tool(() => {
    expect run_command("-", input: source)
      == CommandResult { stdout: missed_demand_report.utf8_lossy() }
  })
}

test "a report with every warning has them in order" with scenarios {
  source = village_json_with(dung: "[{"200, ".repeat(11)}270]", sizes: "[8]")
    .replace("31, 34, 33", "31, 43.5, 33")
    .replace(`"max_growth_per_day": 0.35`, `"max_growth_per_day": 1`)
  with_tool(() => {
    expect run_command("-", input: with_gas_factor(source, "1.3"))
      == CommandResult { stdout: every_warning_report.utf8_lossy() }
  })
}

test "a reader that goes away ends the tool with 141" with scenarios {
  with_tool(() => {
    process = start_command("village.json")
    process.close_output()
    expect process.wait_for_exit(1m) == 141
  })
}

test "a tank at its tipping point is printed as unsolved, and isn't recommended" with scenarios {
  // At 35 °C methane formers grow by at most 0.04 a day, which is just the rate that flushes 10 m³.
  source = with_sizes("[10]")
    .replace("[20, 23, 27, 31, 34, 33, 30, 29, 29, 28, 25, 21]", "[35{", 35".repeat(11)}]")
    .replace(`"max_growth_per_day": 0.35`, `"max_growth_per_day": 0.12`)
    .replace(`"half_saturation_g_per_l": 0.8`, `"half_saturation_g_per_l": 10`)
    .replace(`"decay_per_day": 0.01`, `"decay_per_day": 0`)
    .replace(`"hot_c": 70`, `"hot_c": 35`)
  with_tool(() => {
    ran = run_command("-", input: source)
    expect ran.exit_code == 1
    expect ran.stdout.count("35.0  unsolved        0.0     0.00        0.00  NO") == 12
    expect run_command("-", input: source.replace("[10]", "[10.01]")).exit_code == 0
  })
}

test "a tipping tank is unsolved even if its microbes need very little acid" with scenarios {
  // As above, 200 kg is the tipping point.
  source = with_sizes("[10]")
    .replace("[20, 23, 27, 31, 34, 33, 30, 29, 29, 28, 25, 21]", "[35{", 35".repeat(11)}]")
    .replace(`"dung_kg_per_day": 200`, `"dung_kg_per_day": ` + each("200", "200.00000005"))
    .replace(`"max_growth_per_day": 0.35`, `"max_growth_per_day": 0.12`)
    .replace(`"half_saturation_g_per_l": 0.8`, `"half_saturation_g_per_l": 6e-7`)
    .replace(`"acid_inhibition_g_per_l": 10`, `"acid_inhibition_g_per_l": 6e-7`)
    .replace(`"decay_per_day": 0.01`, `"decay_per_day": 0`)
  with_tool(() => {
    ran = run_command("-", input: source)
    expect ran.exit_code == 1
    expect ran.stdout.count("35.0  unsolved        0.0     0.00        2.23  NO") == 12
  })
}

// digester [--solutions] [--schedule SLACK] PLAN
//
// Reads an adviser's plan, and prints each tank's year and the smallest adequate size.
import cli
import io
import json
import system
import ./feed_range { Slack }
import ./plan { Plan, parse_plan }
import ./report { write_report }
import ./schedule { can_be_fed_all_year, schedule_tanks }
import ./schedule_report { write_schedules }
import ./sizing { assess_tanks, heats_water_all_year }

// Sizes a dung digester that can heat a milk collection point's wash water all year.
// Exits with 0 if a tank is recommended, 1 if none is adequate, 2 if the plan can't be used, and 3
// if the report can't be written.
data Options {
  plan: cli.FileOrDash,  // a JSON file like examples/village.json, or - for standard input
  solutions: Bool,       // also list every steady solution, stable or not
  schedule: Slack?,      // print a feeding schedule instead, for feeds that may be SLACK kg off
}

Options is cli.Cli { plan as "PLAN", schedule as "--schedule SLACK" }

fn read_plan(file: cli.FileOrDash) -> Plan {
  reader = io.reader_or_stdin(file.path())
  parse_plan(reader.read_all())
}

data Advice { report: Text, recommends_tank: Bool }

fn advise(plan: Plan, schedule: Slack?, shows_solutions: Bool) -> Advice {
  // The report is the one that was asked for, and a tank is recommended if any listed size will do.
  claim if schedule is some(slack) {
    result.report == write_schedules(plan, schedule_tanks(plan, slack), shows_solutions)
      and result.recommends_tank
        == any size in plan.tank_sizes_m3 { can_be_fed_all_year(plan, size, slack) }
  } else {
    result.report == write_report(plan, assess_tanks(plan), shows_solutions)
      and result.recommends_tank
        == any size in plan.tank_sizes_m3 { heats_water_all_year(plan, size) }
  }

  if schedule is some(slack) {
    schedules = schedule_tanks(plan, slack)
    report = write_schedules(plan, schedules, shows_solutions)
    Advice { report, recommends_tank: schedules.recommended() is not none }
  } else {
    sizing = assess_tanks(plan)
    report = write_report(plan, sizing, shows_solutions)
    Advice { report, recommends_tank: sizing.recommended() is not none }
  }
}

fn main() -> u8 {
  // Unless output is lost, it prints just the report for the plan that it read, and the exit
  // code says whether a tank is recommended.
  claim every cli.read<Options>(_, _, _, _, _) returned options {
    every read_plan(_) returned plan {
      advised = advise(plan, options.schedule, options.solutions)
      exit_code = if advised.recommends_tank { 0 } else { 1 }
      result == 3 or (io.printed() == advised.report.bytes and result == exit_code)
    }
  }

  claim (result == 3) == (io.with_stdout failed _)
  claim if read_plan failed _ { result == 2 and io.with_stdout never called }

  // A usable command line always has its plan read, and nothing else can print.
  claim cli.read failed _ or (cli.read returned _ and read_plan.calls.size == 1)
  claim never uses programs

  options = cli.read<Options>("digester") catch e { return cli.report(e) }
  plan = read_plan(options.plan) catch e {
    return match e {
      io.Error(error) => io.report(2, "digester: {error}")
      json.Error(error) =>
        io.report(2, "digester: bad plan: {system.unquoted_line(error.public_message())}")
    }
  }

  advice = advise(plan, options.schedule, options.solutions)
  io.with_stdout(print => print(advice.report)) catch e {
    return io.report(3, "digester: the output is incomplete: {e}")
  }

  if advice.recommends_tank { 0 } else { 1 }
}

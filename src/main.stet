// digester [--solutions] PLAN
//
// Reads an adviser's plan, and prints each tank's year and the smallest adequate size.
import cli
import io
import json
import system
import ./plan { Plan, parse_plan }
import ./report { write_report }
import ./sizing { heats_water_all_year, recommend }

// Sizes a dung digester that can heat a milk collection point's wash water all year.
// Exits with 0 if a tank is recommended, 1 if none is adequate, 2 if the plan can't be used, and 3
// if the report can't be written.
data Options {
  plan: cli.FileOrDash,  // a JSON file like examples/village.json, or - for standard input
  solutions: Bool,       // also list every steady solution, stable or not
}

Options is cli.Cli { plan as "PLAN" }

fn read_plan(file: cli.FileOrDash) -> Plan {
  reader = io.reader_or_stdin(file.path())
  parse_plan(reader.read_all())
}

fn main() -> u8 {
  // Unless output is lost, it prints just the report for the plan that it read, with the size that
  // `recommend` chose.
  claim every cli.read<Options>(_, _, _, _, _) returned options {
    every read_plan(_) returned plan {
      result == 3 or io.printed() == write_report(plan, recommend(plan), options.solutions).bytes
    }
  }

  // The exit code says whether any listed size heats the water all year.
  claim every read_plan(_) returned plan {
    is_adequate = any size in plan.tank_sizes_m3 { heats_water_all_year(plan, size) }
    result == 3 or result == if is_adequate { 0 } else { 1 }
  }

  claim (result == 3) == (io.with_stdout failed _)
  claim if read_plan failed _ { result == 2 and io.with_stdout never called }

  // A usable command line always has its plan read, and nothing else can print.
  claim cli.read failed _ or (cli.read returned _ and read_plan.calls.size == 1)
  claim never uses programs

  options = cli.read<Options>("digester") catch e { return cli.report(e) }
  plan = read_plan(options.plan) catch e {
    return match e {
      io.Error(error) => io.report(2, "digester: {error}")
      json.Error(error) =>
        io.report(2, "digester: bad plan: {system.unquoted_line(error.public_message())}")
    }
  }

  recommended_m3 = recommend(plan)
  report = write_report(plan, recommended_m3, shows_solutions: options.solutions)
  io.with_stdout(print => print(report)) catch e {
    return io.report(3, "digester: the output is incomplete: {e}")
  }

  if recommended_m3 is none { 1 } else { 0 }
}

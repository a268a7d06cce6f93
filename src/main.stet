// digester [--solutions] PLAN
//
// Reads an adviser's plan, and prints each tank's year and the smallest adequate size.
import cli
import io
import json
import system
import ./plan { Plan, parse_plan }
import ./report { write_report }
import ./sizing { recommend }

// Sizes a dung digester that can heat a milk collection point's wash water all year.
// Exits with 0 if a tank is recommended, 1 if none is adequate, and 2 if the plan can't be used.
data Options {
  plan: cli.FileOrDash,  // a JSON file like examples/village.json, or - for standard input
  solutions: Bool,       // also list every steady solution, stable or not
}

Options is cli.Cli { plan as "PLAN" }

fn read_plan(file: cli.FileOrDash) -> Plan {
  reader = io.reader_or_stdin(file.path())
  parse_plan(reader.read_all())
}

fn main() -> u8 {
  options = cli.read<Options>("digester") catch e { return cli.report(e) }
  plan = read_plan(options.plan) catch e {
    return match e {
      io.Error(error) => io.report(2, "digester: {error}")
      json.Error(error) =>
        io.report(2, "digester: bad plan: {system.unquoted_line(error.public_message())}")
    }
  }

  recommended_m3 = recommend(plan)
  report = write_report(plan, recommended_m3, shows_solutions: options.solutions)
  io.with_stdout(print => print(report)) catch e {
    return io.report(3, "digester: the output is incomplete: {e}")
  }

  if recommended_m3 is none { 1 } else { 0 }
}

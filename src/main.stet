// dispatch TABLES CASES
//
// Exits with 0 once every case has been judged, whatever the verdicts. It exits with 1 for a
// mistake in either file, with 2 if one can't be read, and with 3 if the report can't be written.
import cli
import io
import system
import /dispatch
import ./report
import ./tables { Tables }

// Judges engine fault histories against dispatch tables.
data Options {
  tables: cli.File,  // the components, functions, conditions and entries, as JSON
  cases: cli.File,   // a list of fault histories, as JSON
}

Options is cli.Cli { tables as "TABLES", cases as "CASES" }

type Failure { exit_code: u8, message: Text }

fn read_file(file: cli.File) -> List<u8> {
  io.read(file.path()) catch e { fail Failure { exit_code: 2, message: "{e}" } }
}

fn mistake(place: Str, problem: Str) -> Failure {
  Failure { exit_code: 1, message: "in {place}: {problem}" }
}

// Prints nothing unless every case could be judged, so that no case goes missing unnoticed.
fn run(options: Options) {
  tables_json = read_file(options.tables)
  cases_json = read_file(options.cases)
  rules = Tables.from_json(tables_json) catch e { fail mistake("the tables", "{e}") }
  cases = dispatch.cases_from_json(cases_json) catch e { fail mistake("the cases", "{e}") }

  reports = cases.map(case => {
    found = dispatch.assess(rules, case) catch e { fail mistake("case {case.name}", "{e}") }
    report.render(case.name, found)
  })

  io.with_stdout(add => add(reports.join("\n"))) catch e {
    fail Failure { exit_code: 3, message: "the report is incomplete: {e}" }
  }
}

fn main() -> u8 {
  options = cli.read<Options>("dispatch") catch e { return cli.report(e) }
  run(options) catch failure {
    return io.report(failure.exit_code, "dispatch: {system.unquoted_line(failure.message)}")
  }

  0
}

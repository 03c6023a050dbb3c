// dispatch TABLES CASES
// dispatch TABLES --survey N [--met NAME]...
//
// Exits with 0 once every case or set has been judged, whatever the verdicts. It exits with 1 for a
// mistake in either file or a survey that's refused, with 2 for a usage error or a file that can't
// be read, and with 3 if the report can't be written.
import cli
import io
import system
import /dispatch
import ./report
import ./survey { SetSize }
import ./tables { Tables }

// Judges engine fault histories against dispatch tables, or surveys the tables.
data Options {
  tables: cli.File,  // the components, functions, conditions and entries, as JSON
  cases: cli.File?,  // a list of fault histories, as JSON
  survey: SetSize?,  // in place of CASES, judge every set of 1 to N faults, where N is from 1 to 4
  met: List<Text>,   // a relief condition that's met in the survey
}
  where (cases is none) != (survey is none), "give either CASES or --survey, but not both",
    met.is_empty() or survey is not none, "--met is only for --survey"

Options is cli.Cli {
  tables as "TABLES", cases as "CASES", survey as "--survey N", met as "--met NAME"
}

type Failure { exit_code: u8, message: Text }

fn read_file(file: cli.File) -> List<u8> {
  io.read(file.path()) catch e { fail Failure { exit_code: 2, message: "{e}" } }
}

fn mistake(place: Str, problem: Str) -> Failure {
  Failure { exit_code: 1, message: "in {place}: {problem}" }
}

fn load_tables(source: [u8]) -> Tables {
  Tables.from_json(source) catch e { fail mistake("the tables", "{e}") }
}

fn report_on_cases(tables_json: [u8], cases_json: [u8]) -> Text {
  rules = load_tables(tables_json)
  cases = dispatch.cases_from_json(cases_json) catch e { fail mistake("the cases", "{e}") }

  reports = cases.map(case => {
    found = dispatch.assess(rules, case) catch e { fail mistake("case {case.name}", "{e}") }
    report.render(case.name, found)
  })

  reports.join("\n")
}

fn report_on_survey(tables_json: [u8], largest: SetSize, met: [Text]) -> Text {
  rules = load_tables(tables_json)
  found = dispatch.survey(rules, largest, met) catch e { fail mistake("the survey", "{e}") }
  report.render_survey(found)
}

// Prints nothing unless everything could be judged, so that nothing goes missing unnoticed.
fn run(options: Options) {
  tables_json = read_file(options.tables)
  text = if options.survey is some(largest) {
    report_on_survey(tables_json, largest, options.met)
  } else {
    cases = options.cases else panic("there are cases unless there's a survey")
    report_on_cases(tables_json, read_file(cases))
  }

  io.with_stdout(add => add(text)) catch e {
    fail Failure { exit_code: 3, message: "the report is incomplete: {e}" }
  }
}

fn main() -> u8 {
  options = cli.read<Options>("dispatch") catch e { return cli.report(e) }
  run(options) catch failure {
    return io.report(failure.exit_code, "dispatch: {system.unquoted_line(failure.message)}")
  }

  0
}

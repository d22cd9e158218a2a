// leaveplan SCHEME PLAN
//
// Reads both files, passes them to the library in leave/, and prints its overview.
import cli
import io
import system
import ./leave/files
import ./leave/overview { Overview }
import ./leave/timeline { OutsideCalendar }
import ./report

// Lays two parents' leave over their work calendars, and shows what it comes to.
data Options {
  scheme: cli.File,  // the personnel office's rules, as JSON
  plan: cli.File,    // the parents' work patterns and weekly plans, as JSON
}

Options is cli.Cli { scheme as "SCHEME", plan as "PLAN" }

// The ways that a run can fail. Each one holds the message for the user.
type Failure = invalid(Text) | read_failed(Text) | write_failed(Text)

fn read_text(file: cli.File) -> Text {
  io.read_text(file.path()) catch e { fail Failure.read_failed("{e}") }
}

fn run(options: Options) {
  scheme_text = read_text(options.scheme)
  plan_text = read_text(options.plan)
  output = report_on(scheme_text, plan_text)
  io.with_stdout(printer => printer(output)) catch e {
    fail Failure.write_failed("the output is incomplete: {e.text()}")
  }
}

fn report_on(scheme_text: Str, plan_text: Str) -> Text {
  scheme = files.read_scheme(scheme_text) catch e { fail Failure.invalid("scheme: {e.message}") }
  plan = files.read_plan(plan_text, scheme) catch e { fail Failure.invalid("plan: {e.message}") }
  overview = Overview(scheme, plan) catch OutsideCalendar(_) {
    fail Failure.invalid("an age limit or a notice falls outside the years 0 to 9999")
  }

  report.render(scheme, plan, overview)
}

// Prints the message on standard error, with any control characters escaped, and returns the code.
fn report_error(exit_code: u8, message: Str) -> u8 {
  io.report(exit_code, "leaveplan: {system.unquoted_line(message)}")
}

fn main() -> u8 {
  options = cli.read<Options>("leaveplan") catch e { return cli.report(e) }
  run(options) catch failure {
    return match failure {
      :invalid(message) => report_error(1, message)
      :read_failed(message) => report_error(2, message)
      :write_failed(message) => report_error(3, message)
    }
  }

  0
}

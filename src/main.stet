// tablet-press PLAN
import cli
import io
import system
import ./answer { answer_for }
import ./plan { Plan }
import ./plan_file
import ./report { report_text }

// Finds a range of press settings in which every tablet test passes.
data Options {
  plan: cli.FileOrDash,  // the file of settings and tests, or - for standard input
}

Options is cli.Cli { plan as "PLAN" }

const exit_no_range = 1
const exit_bad_plan = 2
const exit_output_lost = 3

// Prints the message on standard error, with any control characters escaped, and returns the code.
fn report_error(exit_code: u8, message: Str) -> u8 {
  io.report(exit_code, "tablet-press: {system.unquoted_line(message)}")
}

// Returns the exit code and the report.
fn run_plan(plan: Plan) -> (u8, Text) {
  claim result.0 == if plan.is_safe(plan.preferred()) { 0 } else { exit_no_range }

  answer = answer_for(plan)
  exit_code: u8 = match answer.verdict {
    :range(_) => 0
    :no_range(..) => exit_no_range
  }

  (exit_code, report_text(plan, answer))
}

fn main() -> u8 {
  options = cli.read<Options>("tablet-press") catch e { return cli.report(e) }
  bytes = io.reader_or_stdin(options.plan.path()).read_all() catch e {
    return report_error(exit_bad_plan, "{e}")
  }

  plan = plan_file.parse(bytes) catch e {
    return report_error(exit_bad_plan, "line {e.line}, column {e.column}: {e.message}")
  }

  (exit_code, text) = run_plan(plan)
  io.write_stdout(text) catch e {
    return report_error(exit_output_lost, "the output is incomplete: {e.text()}")
  }

  exit_code
}

// tablet-press PLAN
import cli
import io
import parallel
import system
import ./counts { Counts }
import ./grid { Point }
import ./margin { Margin }
import ./nearest { is_nearest_safe_point, nearest_safe_point }
import ./plan { Plan }
import ./plan_file
import ./range { operating_range }
import ./report
import ./sweep

// Finds a range of press settings in which every tablet test passes.
data Options {
  plan: cli.FileOrDash,  // the file of settings and tests, or - for standard input
}

Options is cli.Cli { plan as "PLAN" }

const exit_no_range = 1
const exit_bad_plan = 2
const exit_output_lost = 3

// Prints the message on standard error, with any control characters escaped, and returns the code.
fn report_error(exit_code: u8, message: Str) -> u8 {
  io.report(exit_code, "tablet-press: {system.unquoted_line(message)}")
}

// Returns the exit code, and the part of the report that follows the counts.
fn find_range(plan: Plan, margins: [Margin]) -> (u8, Text) {
  proved require plan.has_margins(margins)
  claim result.0 == if plan.is_safe(plan.preferred()) { 0 } else { exit_no_range }

  match operating_range(plan, margins) {
    some(range) => (0, report.range_text(plan, margins, range))
    none => (exit_no_range, report.no_range_text(plan, margins))
  }
}

// Where no point passes, the counts show that far sooner than a search can.
fn find_set_point(plan: Plan, margins: [Margin], counts: Counts) -> Point? {
  proved require plan.has_margins(margins)
  claim if result is some(point) { is_nearest_safe_point(point, plan) }
  claim if result is none and counts.passing > 0 {
    every point: Point { not plan.is_safe(point) }
  }

  if counts.passing == 0 { none } else { nearest_safe_point(plan, margins) }
}

fn main() -> u8 {
  options = cli.read<Options>("tablet-press") catch e { return cli.report(e) }
  bytes = io.reader_or_stdin(options.plan.path()).read_all() catch e {
    return report_error(exit_bad_plan, "{e}")
  }

  plan = plan_file.parse(bytes) catch e {
    return report_error(exit_bad_plan, "line {e.line}, column {e.column}: {e.message}")
  }

  margins = plan.margins()
  (counts, (exit_code, verdict)) =
    parallel.both_complete(() => sweep.sweep(margins, plan.grid()), () => find_range(plan, margins))

  var text = "{report.counts_text(plan, counts)}\n{verdict}"
  if exit_code == exit_no_range {
    text += "\n{report.nearest_text(plan, margins, find_set_point(plan, margins, counts))}"
  }

  io.write_stdout(text) catch e {
    return report_error(exit_output_lost, "the output is incomplete: {e.text()}")
  }

  exit_code
}

// The command: reads the options and the curve, and prints the report.
import cli
import io
import system
import ./curve_file
import ./report

// Plans a two-liquid distillation column by the McCabe-Thiele method.
data Options {
  curve: cli.File,  // CSV of mole fractions, with the liquid in column x and the vapor in y
}

Options is cli.Cli { curve as "CURVE" }

// Each case holds the message for the user.
type Failure = bad_input(Text) | lost_output(Text)

fn run(options: Options) {
  text = io.read_text(options.curve.path()) catch e { fail Failure.bad_input(e.unquoted()) }
  curve = curve_file.parse(text) catch e { fail Failure.bad_input("{options.curve.text()}: {e}") }
  output = report.text(curve)
  io.with_stdout(add => add(output)) catch e {
    fail Failure.lost_output("the output is incomplete: {e}")
  }
}

fn report_error(exit_code: u8, message: Str) -> u8 {
  io.report(exit_code, "trays: {system.unquoted_line(message)}")
}

fn main() -> u8 {
  options = cli.read<Options>("trays") catch e { return cli.report(e) }
  run(options) catch failure {
    return match failure {
      :bad_input(message) => report_error(2, message)
      :lost_output(message) => report_error(3, message)
    }
  }

  0
}

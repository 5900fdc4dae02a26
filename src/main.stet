// The command: reads the options and the curve, and prints the report.
import cli
import io
import system
import ./curve { Curve, Fraction }
import ./curve_file
import ./feed { Feed }
import ./minimum_reflux
import ./report
import ./separation { Separation }

// Plans a two-liquid distillation column by the McCabe-Thiele method. Compositions are mole
// fractions of the liquid that's recovered at the top.
data Options {
  curve: cli.File,  // CSV with the liquid's composition in column x and the vapor's in column y
  feeds: Feeds,  // kmol/h, composition, and liquid share (1 if left out); one for each feed
  distillate: Fraction,  // the composition wanted at the top
  bottoms: Fraction,  // the composition wanted at the bottom
} where bottoms < distillate, "--distillate has to be above --bottoms"

type Feeds = List<Feed> where it.size > 0

Options is cli.Cli {
  curve as "CURVE"
  feeds as "-f --feed FLOW,Z,Q"
  distillate as "-d --distillate X"
  bottoms as "-b --bottoms X"
}

// Each case holds the message for the user.
type Failure = no_design(Text) | bad_input(Text) | lost_output(Text)

fn run(options: Options) {
  text = io.read_text(options.curve.path()) catch e { fail Failure.bad_input(e.unquoted()) }
  curve = curve_file.parse(text) catch e { fail Failure.bad_input("{options.curve.text()}: {e}") }
  output = report_on(curve, options) catch e { fail Failure.no_design("{e}") }
  io.with_stdout(add => add(output)) catch e {
    fail Failure.lost_output("the output is incomplete: {e}")
  }
}

fn report_on(take curve: Curve, options: Options) -> Text {
  separation = Separation(curve, options.feeds, options.distillate, options.bottoms)
  report.text(separation, minimum_reflux.find(separation))
}

fn report_error(exit_code: u8, message: Str) -> u8 {
  io.report(exit_code, "trays: {system.unquoted_line(message)}")
}

fn main() -> u8 {
  options = cli.read<Options>("trays") catch e { return cli.report(e) }
  run(options) catch failure {
    return match failure {
      :no_design(message) => report_error(1, message)
      :bad_input(message) => report_error(2, message)
      :lost_output(message) => report_error(3, message)
    }
  }

  0
}

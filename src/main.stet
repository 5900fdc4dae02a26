// The command: reads the options and the curve, and prints the report.
import cli
import io
import system
import ./column { Column }
import ./comparison { Reflux, TrayLimit }
import ./costs { Hours, LatentHeat, Price, Rates }
import ./curve { Fraction }
import ./curve_file
import ./efficiency { Efficiency }
import ./feed { Feed }
import ./plan { Plan, Request }
import ./report
import ./separation { Separation }

// Plans a two-liquid distillation column by the McCabe-Thiele method. Compositions are mole
// fractions of the liquid that's recovered at the top.
data Options {
  curve: cli.File,  // CSV with the liquid's composition in column x and the vapor's in y
  feeds: Feeds,  // kmol/h, composition and q, which is 1 if left out
  distillate: Fraction,  // the composition wanted at the top
  bottoms: Fraction,  // the composition wanted at the bottom
  refluxes: List<Reflux>,  // a ratio to compare, such as 2.5, or 1.3x for 1.3 times the minimum
  efficiency: Efficiency?,  // the trays' Murphree efficiency: 0.7, or 0.7,0.5 for top and bottom
  max_trays: TrayLimit?,  // the most trays that there's room for, not counting the reboiler
  tray_price: Price = 5000.0,  // the yearly cost of one tray
  heating_price: Price = 10.0,  // the cost of a GJ at the reboiler
  cooling_price: Price = 0.5,  // the cost of a GJ at the condenser
  latent_heat: LatentHeat = 35.0,  // the heat that boils the mixture, in kJ/mol
  hours: Hours = 8000.0,  // the hours of running in a year
} where bottoms < distillate, "--distillate has to be above --bottoms"

type Feeds = List<Feed> where it.size > 0

Options is cli.Cli {
  curve as "CURVE"
  feeds as "-f --feed FLOW,Z,Q"
  distillate as "-d --distillate X"
  bottoms as "-b --bottoms X"
  refluxes as "-r --reflux R"
  efficiency as "--efficiency E"
}

fn Options.request(self) -> Request {
  rates = Rates {
    tray_price: @tray_price,
    heating_price: @heating_price,
    cooling_price: @cooling_price,
    latent_heat: @latent_heat,
    hours: @hours,
  }

  Request { refluxes: @refluxes, rates, efficiency: @efficiency, max_trays: @max_trays }
}

// Each case holds the message for the user.
type Failure = no_design(Text) | bad_input(Text) | lost_output(Text)

fn run(options: Options) {
  // The column that's reported never has more trays than the user's limit.
  claim before report.text(plan: shown) {
    if options.max_trays is some(limit) { shown.best.design.trays.size <= limit }
  }

  file = io.read(options.curve.path()) catch e { fail Failure.bad_input(e.unquoted()) }
  curve = curve_file.parse(file) catch e { fail Failure.bad_input("{options.curve.text()}: {e}") }
  column = Column(Separation(curve, options.feeds, options.distillate, options.bottoms)) catch e {
    fail Failure.no_design("{e}")
  }

  plan = Plan(column, options.request()) catch no_plan {
    fail Failure.no_design(report.no_design(column, no_plan))
  }

  output = report.text(plan)
  io.with_stdout(add => add(output)) catch e {
    fail Failure.lost_output("the output is incomplete: {e}")
  }
}

fn report_error(exit_code: u8, message: Str) -> u8 {
  io.report(exit_code, "trays: {system.unquoted_line(message)}")
}

fn main() -> u8 {
  options = cli.read<Options>("trays", reject_repeats: true) catch e { return cli.report(e) }
  run(options) catch failure {
    return match failure {
      :no_design(message) => report_error(1, message)
      :bad_input(message) => report_error(2, message)
      :lost_output(message) => report_error(3, message)
    }
  }

  0
}

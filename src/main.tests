// These tests run the real main on a simulated machine, and check the command as a whole. Its rules
// are tested in the same way in command/, a subject to a file, and those for reading the curve in
// curve_file.tests.
import server/scenarios { CommandResult, run_command, start_command, write_file }
import ./samples { Job, Percent, default_rates }

pub const ethanol_water: Str = embed "../examples/ethanol-water.csv"
const one_feed_report: Str = embed "../test/one-feed.out"
pub const two_feeds_report: Str = embed "../test/two-feeds.out"
pub const high_boiling = "x,y\n0.2,0.15\n0.35,0.35\n0.6,0.7\n"
pub const job = "--feed 100,0.3 --distillate 0.8 --bottoms 0.02"

// Runs the scene on a machine that has ethanol.csv, and three.csv with three round-number mixtures.
pub fn with_tool(scene: fn()) {
  scenarios.run(
    main,
    autostart: false,
    files: [("ethanol.csv", ethanol_water), ("three.csv", "x,y\n0.2,0.4\n0.5,0.7\n0.8,0.9\n")],
    scene,
  )
}

pub fn refusal(exit_code: u8, message: Str) -> CommandResult {
  CommandResult { exit_code, stderr: "trays: {message}\n" }
}

test "the whole report, for the README's first example" with scenarios {
  with_tool(() => {
    expect run_command("ethanol.csv {job}") == CommandResult { stdout: one_feed_report }
  })
}

test "the whole report, for two feeds" with scenarios {
  with_tool(() => {
    expect run_command("ethanol.csv -f 60,0.15 -f 40,0.5,0 -d 0.75 -b 0.02 -r 0.5 -r 1.5x -r 3")
      == CommandResult { stdout: two_feeds_report }
  })
}

test "whatever else it says, the command gives the design, cost and exit code that it worked out" (
  sample: Job,
  share: Percent,
) with scenarios {
  column = Column(sample.separation())
  separation = column.separation
  ratios = [25.0, 50.0].map(scale => Reflux.ratio(column.minimum.ratio * F64(share) / scale))
  best = comparison.cheapest(comparison.compare(column, ratios, default_rates))

  rows = separation.curve.segments.map(segment => "{segment.end.liquid},{segment.end.vapor}\n")
  options = separation.feeds.map(feed => "-f {feed}") + ratios.map(ratio => "-r {ratio}")
  purities = "-d {separation.distillate.fraction} -b {separation.bottoms.fraction}"
  with_tool(() => {
    write_file("curve.csv", "x,y\n{rows.join("")}")
    outcome = run_command("curve.csv {options.join(" ")} {purities}")
    expect outcome.exit_code == if best is none { 1 } else { 0 }
    if best is some(priced) {
      expect outcome.stdout.contains(" {priced.cost.total().with_commas()}  cheapest\n")
      expect outcome.stdout.contains(", {priced.design.trays.size.with_noun("ideal tray")} between")
    }
  })
}

test "a reader that goes away ends the tool with 141" with scenarios {
  with_tool(() => {
    process = start_command("ethanol.csv {job}")
    process.close_output()
    expect process.wait_for_exit(1m) == 141
  })
}

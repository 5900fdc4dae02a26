// These tests run the real main on a simulated machine.
import server/scenarios { CommandResult, run_command, start_command, write_file }

const ethanol_water: Str = embed "../examples/ethanol-water.csv"

fn with_tool(scene: fn()) {
  scenarios.run(main, autostart: false, files: [("ethanol.csv", ethanol_water)], scene)
}

fn refusal(exit_code: u8, message: Str) -> CommandResult {
  CommandResult { exit_code, stderr: "trays: {message}\n" }
}

test "the report describes the curve" with scenarios {
  with_tool(() => {
    expect run_command("ethanol.csv").stdout
      .starts_with("Curve  15 measured mixtures, with an azeotrope at 0.8943\n")
  })
}

test "a curve that can't be used is explained" with scenarios {
  with_tool(() => {
    write_file("percent.csv", "x,y\n40,70\n")
    write_file("falls.csv", "x,y\n0.4,0.7\n0.5,0.6\n")
    write_file("short.csv", "x,y\n0.4\n")
    expect run_command("missing.csv") == refusal(2, "missing.csv: no such file or folder")
    expect run_command("percent.csv")
      == refusal(2, "percent.csv: line 2: x must be a mole fraction from 0 to 1")
    expect run_command("falls.csv") == refusal(
      2,
      "falls.csv: y can't fall as x rises, but it does from (x 0.4, y 0.7) to (x 0.5, y 0.6)",
    )
    expect run_command("short.csv")
      == refusal(2, "short.csv: a row has a different number of cells than the header, on line 2")
  })
}

test "a reader that goes away ends the tool with 141" with scenarios {
  with_tool(() => {
    process = start_command("ethanol.csv")
    process.close_output()
    expect process.wait_for_exit(1m) == 141
  })
}

// These tests run the real main on a simulated machine.
import server/scenarios { CommandResult, run_command, start_command, write_file }

const ethanol_water: Str = embed "../examples/ethanol-water.csv"
const job = "--feed 100,0.3 --distillate 0.8 --bottoms 0.02"

fn with_tool(scene: fn()) {
  scenarios.run(main, autostart: false, files: [("ethanol.csv", ethanol_water)], scene)
}

fn refusal(exit_code: u8, message: Str) -> CommandResult {
  CommandResult { exit_code, stderr: "trays: {message}\n" }
}

test "the report begins with the curve and the streams" with scenarios {
  with_tool(() => {
    expect run_command("ethanol.csv {job} -f 20,0.1,0").stdout.starts_with("""
      Curve           15 measured mixtures, with an azeotrope at 0.8943
      Feed 1          100.0 kmol/h at 0.3000, q = 1
      Feed 2          20.0 kmol/h at 0.1000, q = 0
      Distillate      37.9 kmol/h at 0.8000
      Bottoms         82.1 kmol/h at 0.0200
      """)
  })
}

test "the report says what sets the minimum reflux" with scenarios {
  with_tool(() => {
    for (options, line) in [
      ("-f 100,0.1238 -d 0.7 -b 0.02", "0.6624, pinched by feed 1 at x = 0.1238, y = 0.4704"),
      ("-f 100,0.3 -d 0.85 -b 0.02", ", a tangent pinch at x = 0.7"),
      ("-f 100,0.3,0 -d 0.7 -b 0.2", "4.0000, where the reboiler would make no vapor"),
      ("-f 100,0.3 -d 0.5 -b 0.02", "0.0000, so any reflux will do"),
    ] {
      expect run_command("ethanol.csv {options}").stdout.contains(line)
    }
  })
}

test "a purity beyond the azeotrope is refused with its composition" with scenarios {
  with_tool(() => {
    expect run_command("ethanol.csv -f 100,0.3 -d 0.95 -b 0.02") == refusal(
      1,
      "the distillate purity is at or beyond the azeotrope at 0.8943, "
        + "where vapor and liquid have the same makeup",
    )
  })
}

test "a wrong option is named" with scenarios {
  with_tool(() => {
    for (options, complaint) in [
      ("-d 0.8 -b 0.02", "--feed"),
      ("-f 100,30 -d 0.8 -b 0.02", "must be FLOW,Z or FLOW,Z,Q"),
      ("-f 100,0.3 -d 80 -b 0.02", "must be a mole fraction from 0 to 1"),
      ("-f 100,0.3 -d 0.02 -b 0.8", "--distillate has to be above --bottoms"),
    ] {
      outcome = run_command("ethanol.csv {options}")
      expect outcome.exit_code == 2 and outcome.stdout == ""
      expect outcome.stderr.contains(complaint)
    }
  })
}

test "a curve that can't be used is explained" with scenarios {
  with_tool(() => {
    write_file("percent.csv", "x,y\n40,70\n")
    write_file("falls.csv", "x,y\n0.4,0.7\n0.5,0.6\n")
    write_file("short.csv", "x,y\n0.4\n")
    expect run_command("missing.csv {job}") == refusal(2, "missing.csv: no such file or folder")
    expect run_command("percent.csv {job}")
      == refusal(2, "percent.csv: line 2: x must be a mole fraction from 0 to 1")
    expect run_command("falls.csv {job}") == refusal(
      2,
      "falls.csv: y can't fall as x rises, but it does from (x 0.4, y 0.7) to (x 0.5, y 0.6)",
    )
    expect run_command("short.csv {job}")
      == refusal(2, "short.csv: a row has a different number of cells than the header, on line 2")
  })
}

test "a reader that goes away ends the tool with 141" with scenarios {
  with_tool(() => {
    process = start_command("ethanol.csv {job}")
    process.close_output()
    expect process.wait_for_exit(1m) == 141
  })
}

// The minimum reflux, what sets it, and the refluxes that get a design.
import server/scenarios { CommandResult, run_command, write_file }
import ../main { high_boiling, job, refusal, with_tool }

const no_minimum_report: Str = embed "../../test/no-minimum.out"
const no_boilup_report: Str = embed "../../test/no-boilup.out"

test "reflux at or below the minimum gets no design" with scenarios {
  with_tool(() => {
    // The minimum is (0.7 - 0.4704) / (0.4704 - 0.1238), which is 0.66244.
    expect run_command("ethanol.csv -f 100,0.1238 -d 0.7 -b 0.02 -r 1x -r 0.5") == refusal(
      1,
      "no design at reflux 0.5000 (at or below the minimum) or 0.6624 (at or below the minimum); "
        + "the minimum reflux is 0.6624",
    )
  })
}

test "the minimum that's printed is refused, and the next figure up isn't" with scenarios {
  with_tool(() => {
    for distillate in ["0.6", "0.65", "0.7", "0.75", "0.8", "0.85"] {
      command = "ethanol.csv -f 100,0.3 -d {distillate} -b 0.02"
      printed = run_command("{command} -r 0").stderr.trim().cut_last(' ').1 else panic("it's last")
      minimum = printed.to_float() else panic("it's a number")
      expect run_command("{command} -r {minimum}").exit_code == 1
      expect run_command("{command} -r {minimum + 0.0001}").exit_code == 0
    }
  })
}

test "a reflux is never printed on the wrong side of the minimum" with scenarios {
  with_tool(() => {
    // These minimums are 0.65567 and 1.05382.
    expect run_command("ethanol.csv -f 100,0.3 -d 0.75 -b 0.02 -r 1x") == refusal(
      1,
      "no design at reflux 0.6556 (at or below the minimum); the minimum reflux is 0.6556",
    )
    expect run_command("ethanol.csv {job} -r 1.05384").stdout.contains("At reflux 1.05384,")
    expect run_command("ethanol.csv {job} -r 1.00002x").stdout.contains("At reflux 1.0538384,")
  })
}

test "a minimum of 0 isn't divided by, however it was rounded" with scenarios {
  with_tool(() => {
    // The feed brings 50 kmol/h of vapor, which is just the distillate.
    report = run_command("ethanol.csv -f 100,0.3,0.5 -d 0.4 -b 0.2 -r 0.5").stdout
    row = report.lines().first_where(line => line.ends_with("cheapest")) else panic("one is")
    expect row.words().list()[..2] == ["0.5000", "-"]
    expect report.contains("0.0000, so any reflux will do")
  })
}

test "a cold trace feed's minimum doesn't move as the feed gets leaner" with scenarios {
  with_tool(() => {
    // The q-line meets the curve at (0.1031, 0.4466), so the minimum is 0.0534 / 0.3435.
    for decades in [8, 13, 14, 20, 300] {
      command = "ethanol.csv -f 100,1e-{decades},1.3 -d 0.5 -b 1e-{decades + 1} -r 0.154"
      expect run_command(command).stderr
        .contains("(at or below the minimum); the minimum reflux is 0.1553;")
    }
  })
}

test "the report says what sets the minimum reflux" with scenarios {
  with_tool(() => {
    for (options, line) in [
      ("-f 100,0.1238 -d 0.7 -b 0.02", "0.6624, pinched by feed 1 at x = 0.1238, y = 0.4704"),
      ("-f 100,0.3 -d 0.85 -b 0.02", ", a tangent pinch at x = 0.7"),
      ("-f 100,0.3,0 -d 0.7 -b 0.2", "4.0000, where the reboiler would make no vapor"),
      ("-f 100,0.3 -d 0.5 -b 0.02", "0.0000, so any reflux will do"),
    ] {
      expect run_command("ethanol.csv {options}").stdout.contains(line)
    }
  })
}

test "the whole report, when nothing pinches" with scenarios {
  with_tool(() => {
    expect run_command("three.csv -f 100,0.5 -d 0.65 -b 0.2")
      == CommandResult { stdout: no_minimum_report }

    options = "-r 3 -r 4 -r 5 --latent-heat 36 --hours 1000"
    expect run_command("three.csv -f 100,0.5,0 -d 0.8 -b 0.4 {options}")
      == CommandResult { stdout: no_boilup_report }
  })
}

test "a pinch is named for the feed that makes it, however lean or rich that is" with scenarios {
  with_tool(() => {
    for feed in ["2e-8", "1e-8"] {
      expect run_command("ethanol.csv -f 100,{feed},1.2 -d 0.5 -b 1e-10").stdout
        .contains("0.5244, pinched by feed 1 at x = 0.0580, y = 0.3479\n")
    }

    feeds = "-f 1,0.9999999995 -f 100,0.9999999991"
    expect run_command("three.csv {feeds} -d 0.99999999999 -b 0.2").stdout
      .contains("pinched by feed 2 at x = 0.999999999100,")
  })
}

test "with no reflux given, the usual choices are compared" with scenarios {
  with_tool(() => {
    multiples = "-r 1.02x -r 1.05x -r 1.1x -r 1.2x -r 1.3x -r 1.5x -r 2x -r 3x"
    ratios = "-r 0.02 -r 0.05 -r 0.1 -r 0.2 -r 0.5 -r 1 -r 2"

    // The minimum is (distillate - 0.4704) / 0.3466, which passes 0.01 at 0.47387.
    for (distillate, usual) in [
      ("0.7", multiples),
      ("0.4739", multiples),
      ("0.4738", ratios),
      ("0.4", ratios),
    ] {
      command = "ethanol.csv -f 100,0.1238 -d {distillate} -b 0.02"
      outcome = run_command(command)
      expect outcome.exit_code == 0 and not outcome.stdout.contains("no design")
      expect outcome == run_command("{command} {usual}")
    }
  })
}

test "a column is designed at the very reflux that's printed" with scenarios {
  with_tool(() => {
    // 1.05 times the minimum is 0.60074, which takes 23 trays.
    command = "ethanol.csv -f 1000,0.45 -d 0.74 -b 0.001"
    report = run_command("{command} -r 1.05x").stdout
    expect report.contains("At reflux 0.6007, 24 ideal trays")
    expect run_command("{command} -r 0.6007").stdout == report
    expect run_command(command).stdout.contains("At reflux 0.6007, 24 ideal trays")
    expect run_command("{command} -r 0.60074").stdout.contains("At reflux 0.60074, 23 ideal trays")
  })
}

test "steps that are too small to calculate get no design" with scenarios {
  with_tool(() => {
    write_file("high-boiling.csv", high_boiling)
    command = "high-boiling.csv -f 100,0.35000000002 -d 0.9 -b 0.35000000001"
    outcome = run_command("{command} -r 1.0000001x")
    expect outcome.exit_code == 1 and outcome.stdout == ""
    expect outcome.stderr.contains(
      " (the steps are too small to calculate); the minimum reflux is "
    )
    expect run_command("{command} -r 2x").exit_code == 0
  })
}

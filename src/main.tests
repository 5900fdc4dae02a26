// These tests run the real main on a simulated machine.
import server/scenarios { CommandResult, run_command, start_command, write_file }
import ./report { blurred, hint }
import ./samples { Job, Percent, default_rates }

const ethanol_water: Str = embed "../examples/ethanol-water.csv"
const one_feed_report: Str = embed "../test/one-feed.out"
const two_feeds_report: Str = embed "../test/two-feeds.out"
const out_of_reach_top_report: Str = embed "../test/out-of-reach-top.out"
const out_of_reach_bottom_report: Str = embed "../test/out-of-reach-bottom.out"
const within_reach_report: Str = embed "../test/within-reach.out"
const blank_rows_report: Str = embed "../test/blank-rows.out"
const highest_cheapest_report: Str = embed "../test/highest-cheapest.out"
const real_trays_report: Str = embed "../test/real-trays.out"
const real_trays_at_1_report: Str = embed "../test/real-trays-at-1.out"
const real_trays_equal_report: Str = embed "../test/real-trays-equal.out"
const real_trays_better_top_report: Str = embed "../test/real-trays-better-top.out"
const real_trays_two_feeds_report: Str = embed "../test/real-trays-two-feeds.out"
const real_trays_ethanol_report: Str = embed "../test/real-trays-ethanol.out"
const limit_ideal_report: Str = embed "../test/limit-ideal.out"
const limit_real_report: Str = embed "../test/limit-real.out"
const limit_warnings_report: Str = embed "../test/limit-warnings.out"
const limit_ethanol_report: Str = embed "../test/limit-ethanol.out"
const limit_dearer_report: Str = embed "../test/limit-dearer.out"
const small_totals_report: Str = embed "../test/small-totals.out"
const quoted_notes_report: Str = embed "../test/quoted-notes.out"
const high_boiling = "x,y\n0.2,0.15\n0.35,0.35\n0.6,0.7\n"
const job = "--feed 100,0.3 --distillate 0.8 --bottoms 0.02"

// Runs the scene on a machine that has ethanol.csv, and three.csv with three round-number mixtures.
fn with_tool(scene: fn()) {
  scenarios.run(
    main,
    autostart: false,
    files: [("ethanol.csv", ethanol_water), ("three.csv", "x,y\n0.2,0.4\n0.5,0.7\n0.8,0.9\n")],
    scene,
  )
}

fn refusal(exit_code: u8, message: Str) -> CommandResult {
  CommandResult { exit_code, stderr: "trays: {message}\n" }
}

test "the whole report, for the README's first example" with scenarios {
  with_tool(() => {
    expect run_command("ethanol.csv {job}") == CommandResult { stdout: one_feed_report }
  })
}

test "with no reflux given, the usual choices are compared" with scenarios {
  with_tool(() => {
    multiples = "-r 1.02x -r 1.05x -r 1.1x -r 1.2x -r 1.3x -r 1.5x -r 2x -r 3x"
    ratios = "-r 0.02 -r 0.05 -r 0.1 -r 0.2 -r 0.5 -r 1 -r 2"

    // The minimum is (distillate - 0.4704) / 0.3466, which passes 0.01 at 0.47387.
    for (distillate, usual) in [
      ("0.7", multiples),
      ("0.4739", multiples),
      ("0.4738", ratios),
      ("0.4", ratios),
    ] {
      command = "ethanol.csv -f 100,0.1238 -d {distillate} -b 0.02"
      outcome = run_command(command)
      expect outcome.exit_code == 0 and not outcome.stdout.contains("no design")
      expect outcome == run_command("{command} {usual}")
    }
  })
}

test "the whole report, for two feeds" with scenarios {
  with_tool(() => {
    expect run_command("ethanol.csv -f 60,0.15 -f 40,0.5,0 -d 0.75 -b 0.02 -r 0.5 -r 1.5x -r 3")
      == CommandResult { stdout: two_feeds_report }
  })
}

test "the whole report, for real trays" with scenarios {
  with_tool(() => {
    for (options, report) in [
      ("-f 100,0.5 --efficiency 0.7", real_trays_report),
      ("-f 100,0.5 -r 1 -r 2 --efficiency 1", real_trays_at_1_report),
      ("-f 20,0.5 -r 0.4 -r 0.6 -r 0.8 -r 1 --efficiency 0.5,0.5", real_trays_equal_report),
      ("-f 100,0.5 -r 1.5 -r 3 --efficiency 0.8,0.4", real_trays_better_top_report),
      ("-f 60,0.35 -f 40,0.65,0 -r 1.5 -r 2 --efficiency 0.5,0.775", real_trays_two_feeds_report),
    ] {
      expect run_command("three.csv -d 0.8 -b 0.2 {options}") == CommandResult { stdout: report }
    }

    refused = run_command("three.csv -f 100,0.5 -d 0.8 -b 0.2 -r 0.5 --efficiency 0.7")
    expect refused == refusal(
      1,
      "no design at reflux 0.5000 (at or below the minimum); the minimum reflux is 0.5000",
    )
  })
}

test "the whole report, for the README's example of real trays" with scenarios {
  with_tool(() => {
    expect run_command("ethanol.csv {job} --efficiency 0.7,0.5")
      == CommandResult { stdout: real_trays_ethanol_report }
  })
}

test "an efficiency that isn't one or two fractions is refused" with scenarios {
  with_tool(() => {
    for figure in [
      "70", "70%", "", "0.7,", ",0.7", "0.7,0.6,0.5", "0.7,70", "0", "0.0099", "1.0001", "-0.7",
      "nan",
    ] {
      outcome = run_command("ethanol.csv {job} --efficiency={figure}")
      expect outcome.exit_code == 2 and outcome.stdout == ""
      expect outcome.stderr.contains("--efficiency")
      expect outcome.stderr.contains("a fraction such as 0.7")
    }

    expect run_command("--help").stdout.contains("--efficiency E")
  })
}

test "the hint and the heading go by real trays" with scenarios {
  with_tool(() => {
    // One ideal tray does this job at either reflux.
    command = "ethanol.csv -f 1,0.3 -d 0.5 -b 0.03 -r 0.1 -r 1 --efficiency"
    single = run_command("{command} 1").stdout
    expect single.contains("At reflux 1.0000, 1 real tray between") and not single.contains(hint)
    expect run_command("{command} 0.3").stdout.contains("  cheapest\n{hint}\n")
  })
}

test "a row with too many real trays has no ideal count either" with scenarios {
  with_tool(() => {
    command = "ethanol.csv {job} -r 1.0539 -r 2"
    expect not run_command(command).stdout.contains("no design")

    report = run_command("{command} --efficiency 0.01").stdout
    row = report.lines().first_where(line => line.starts_with("1.0539")) else panic("it's there")
    expect row.words().list()[2..].join(" ")
      == "- - - - - - - - no design: needs over 100,000 trays"
  })
}

test "an efficiency changes no refusal, and nothing else in the summary" with scenarios {
  with_tool(() => {
    write_file("top.csv", "x,y\n0.2,0.53\n0.4,0.62\n0.6,0.7\n")
    for command in [
      "ethanol.csv -f 100,0.3 -d 0.95 -b 0.02",
      "ethanol.csv -f 100,0.95 -d 0.8 -b 0.02",
      "ethanol.csv -f 100,0.3 -d 1 -b 0.92",
      "top.csv -f 100,0.3 -d 0.77 -b 0.2 -r 1x",
    ] {
      refused = run_command(command)
      expect refused.exit_code == 1 and run_command("{command} --efficiency 0.7,0.5") == refused
    }

    command = "top.csv -f 100,0.3 -d 0.77 -b 0.2"
    summary = run_command(command).stdout.cut_text("Yearly").0
    row = "Efficiency      0.70 above the feeds, 0.50 below\n"
    expect run_command("{command} --efficiency 0.7,0.5").stdout
      .starts_with(summary.replace("Minimum reflux", "{row}Minimum reflux"))
  })
}

test "the whole report, with a tray limit" with scenarios {
  with_tool(() => {
    for (options, report) in [
      ("-f 100,0.5 -d 0.8 -b 0.2 --max-trays 7", limit_ideal_report),
      ("-f 100,0.5 -d 0.8 -b 0.2 -r 0.6 -r 0.75 -r 1 --max-trays 5", limit_dearer_report),
      (
        "-f 20,0.5 -d 0.8 -b 0.2 -r 0.4 -r 0.6 -r 0.8 -r 1 --efficiency 0.5 --max-trays 9",
        limit_real_report,
      ),
      (
        "-f 60,0.35 -f 40,0.65,0 -d 0.85 -b 0.1 -r 1.05x -r 1.5x -r 3x --max-trays 100000",
        limit_warnings_report,
      ),
    ] {
      expect run_command("three.csv {options}") == CommandResult { stdout: report }
    }
  })
}

test "the whole report, for the README's example of a tray limit" with scenarios {
  with_tool(() => {
    command = "ethanol.csv {job} --efficiency 0.7,0.5 --max-trays"
    expect run_command("{command} 20") == CommandResult { stdout: limit_ethanol_report }
    expect run_command("{command} 10")
      == refusal(1, "no design fits --max-trays 10: the shortest needs 13 trays, at reflux 3.1615")
  })
}

test "a design isn't called the cheapest when one that's too tall costs less" with scenarios {
  with_tool(() => {
    report = run_command("ethanol.csv {job} --max-trays 8").stdout
    expect report.contains(" 335,126  too tall\n")
    expect report.contains(" 479,198  cheapest that fits\n\nAt reflux 3.1615, 8 ideal trays")

    // Here every design costs the same.
    free = "--tray-price 0 --heating-price 0 --cooling-price 0"
    expect run_command("ethanol.csv {job} {free} --max-trays 13").stdout.contains(" 0  cheapest\n")
  })
}

test "when no design fits, the shortest is named at its lowest reflux" with scenarios {
  with_tool(() => {
    command = "three.csv -f 100,0.5 -d 0.8 -b 0.2 --max-trays 6"
    for (options, shortest) in [
      ("-r 0.6 -r 1 --efficiency 0.5", "9 trays, at reflux 1.0000"),
      ("-r 0.65 -r 0.6 -r 0.55 -r 0.4", "7 trays, at reflux 0.6000"),
      ("-r 0.6 -r 1e30", "7 trays, at reflux 0.6000"),  // The second is too costly to count.
    ] {
      expect run_command("{command} {options}")
        == refusal(1, "no design fits --max-trays 6: the shortest needs {shortest}")
    }

    write_file("top.csv", "x,y\n0.2,0.53\n0.4,0.62\n0.6,0.7\n")
    expect run_command("top.csv -f 100,0.3 -d 0.77 -b 0.2 -r 5 --max-trays 1") == refusal(
      1,
      "no design fits --max-trays 1: the shortest needs 4 trays, at reflux 5.0000; "
        + "no mixture above x = 0.6000 was measured, so the curve there is a guess; "
        + "the measurements head for an azeotrope near x = 0.7667, "
        + "so the distillate purity may be out of reach",
    )
  })
}

test "a tray limit changes no other refusal" with scenarios {
  with_tool(() => {
    for (command, reason) in [
      ("three.csv -f 100,0.5 -d 0.8 -b 0.2 -r 0.5", "at or below the minimum"),
      ("ethanol.csv {job} -r 1.0539 --efficiency 0.01", "needs over 100,000 trays"),
      ("ethanol.csv {job} -r 2 --tray-price 1e18", "too large to count"),
      ("ethanol.csv -f 100,0.3 -d 0.95 -b 0.02", "beyond the azeotrope"),
    ] {
      refused = run_command(command)
      expect refused.exit_code == 1 and refused.stderr.contains(reason)
      expect run_command("{command} --max-trays 6") == refused
    }
  })
}

test "a tray limit that isn't a whole number from 1 to 100000 is refused" with scenarios {
  with_tool(() => {
    for figure in [
      "0", "20.5", "-1", "100001", "99999999999999999999", "", "1,000", "1e2", "many",
    ] {
      outcome = run_command("ethanol.csv {job} --max-trays={figure}")
      expect outcome.exit_code == 2 and outcome.stdout == ""
      expect outcome.stderr.contains("--max-trays")
    }

    expect run_command("--help").stdout.contains("--max-trays N")
  })
}

test "each price and rate is used" with scenarios {
  with_tool(() => {
    prices = "--tray-price 100 --heating-price 2 --cooling-price 1 --latent-heat 36 --hours 1000"
    report = run_command("ethanol.csv -f 100,0.3,0.5 -d 0.5 -b 0.1 -r 3 {prices}").stdout

    // 200 kmol/h is condensed and 150 boiled, and each kmol/h takes 36 GJ a year.
    row = report.lines().first_where(line => line.ends_with("cheapest")) else panic("one is")
    expect row.words().list()[2..]
      == ["1", "1", "1500.0", "100", "10,800", "7,200", "18,100", "cheapest"]
  })
}

test "when the highest reflux is the cheapest, a higher one is suggested" with scenarios {
  with_tool(() => {
    write_file("curve.csv", "x,y,T\n0.2,0.4,90\n0.5,0.7,80\n0.8,0.9,70\n")
    expect run_command("curve.csv -f 1,0.5 -d 0.8 -b 0.2 -r 0.4 -r 0.6 -r 1")
      == CommandResult { stdout: highest_cheapest_report }

    small_plant = "ethanol.csv -f 1,0.3 -d 0.6 -b 0.02"
    expect run_command(small_plant).stdout.contains("  cheapest\n{hint}\n\nAt reflux")

    // A row that has no design, as when its cost is too large to count, isn't among those priced.
    expect run_command("{small_plant} -r 1 -r 2 -r 1e30").stdout.contains("to count\n{hint}\n")
    for options in ["-r 2", "-r 2 -r 2.0", "-r 1x -r 2", "-r 2 -r 1e30"] {
      outcome = run_command("{small_plant} {options}")
      expect outcome.exit_code == 0 and not outcome.stdout.contains(hint)
    }
  })
}

test "no higher reflux is suggested for a column of one tray" with scenarios {
  with_tool(() => {
    report = run_command("ethanol.csv -f 1,0.3 -d 0.5 -b 0.03 -r 0.1 -r 1").stdout
    expect report.contains("At reflux 1.0000, 1 ideal tray ") and not report.contains(hint)
  })
}

test "prices in a large unit get a warning, after any hint" with scenarios {
  with_tool(() => {
    millions = "--tray-price 0.005 --heating-price 0.00001 --cooling-price 0.0000005"
    expect run_command("ethanol.csv {job} {millions}").stdout
      .contains(" 0\n{blurred}\n\nAt reflux 1.0749, 73 ideal trays")

    prices = "--tray-price 1 --heating-price 0.002 --cooling-price 0.0001"
    expect run_command("three.csv -f 100,0.5 -d 0.8 -b 0.2 -r 0.51 -r 0.6 {prices}")
      == CommandResult { stdout: small_totals_report }
  })
}

test "that warning takes two designs, of any height, and a picked total under 100" with scenarios {
  with_tool(() => {
    // These refluxes take 7 trays at 0.6, and 5 at 1.
    command = "three.csv -f 100,0.5 -d 0.8 -b 0.2 --cooling-price 0"
    for (options, is_due) in [
      ("-r 0.6 -r 1 --heating-price 0 --tray-price 19.8", true),
      ("-r 0.6 -r 1 --heating-price 0 --tray-price 19.95", false),
      ("-r 0.6 -r 1 --heating-price 0 --tray-price 1 --max-trays 5", true),
      ("-r 0.4 -r 1 -r 1.0 --heating-price 0 --tray-price 1", false),
      ("-r 0.6 -r 1 --heating-price 0.003 --tray-price 0 --max-trays 5", true),
      ("-r 0.6 -r 1 --heating-price 0.004 --tray-price 0", true),
      ("-r 0.6 -r 1 --heating-price 0.004 --tray-price 0 --max-trays 5", false),
    ] {
      outcome = run_command("{command} {options}")
      expect outcome.exit_code == 0 and outcome.stdout.contains(blurred) == is_due
    }
  })
}

test "reflux at or below the minimum gets no design" with scenarios {
  with_tool(() => {
    // The minimum is (0.7 - 0.4704) / (0.4704 - 0.1238), which is 0.66244.
    expect run_command("ethanol.csv -f 100,0.1238 -d 0.7 -b 0.02 -r 1x -r 0.5") == refusal(
      1,
      "no design at reflux 0.5000 (at or below the minimum) or 0.6624 (at or below the minimum); "
        + "the minimum reflux is 0.6624",
    )
  })
}

test "the minimum that's printed is refused, and the next figure up isn't" with scenarios {
  with_tool(() => {
    for distillate in ["0.6", "0.65", "0.7", "0.75", "0.8", "0.85"] {
      command = "ethanol.csv -f 100,0.3 -d {distillate} -b 0.02"
      printed = run_command("{command} -r 0").stderr.trim().cut_last(' ').1 else panic("it's last")
      minimum = printed.to_float() else panic("it's a number")
      expect run_command("{command} -r {minimum}").exit_code == 1
      expect run_command("{command} -r {minimum + 0.0001}").exit_code == 0
    }
  })
}

test "a column is designed at the very reflux that's printed" with scenarios {
  with_tool(() => {
    // 1.05 times the minimum is 0.60074, which takes 23 trays.
    command = "ethanol.csv -f 1000,0.45 -d 0.74 -b 0.001"
    report = run_command("{command} -r 1.05x").stdout
    expect report.contains("At reflux 0.6007, 24 ideal trays")
    expect run_command("{command} -r 0.6007").stdout == report
    expect run_command(command).stdout.contains("At reflux 0.6007, 24 ideal trays")
    expect run_command("{command} -r 0.60074").stdout.contains("At reflux 0.60074, 23 ideal trays")
  })
}

test "a reflux is never printed on the wrong side of the minimum" with scenarios {
  with_tool(() => {
    // These minimums are 0.65567 and 1.05382.
    expect run_command("ethanol.csv -f 100,0.3 -d 0.75 -b 0.02 -r 1x") == refusal(
      1,
      "no design at reflux 0.6556 (at or below the minimum); the minimum reflux is 0.6556",
    )
    expect run_command("ethanol.csv {job} -r 1.05384").stdout.contains("At reflux 1.05384,")
    expect run_command("ethanol.csv {job} -r 1.00002x").stdout.contains("At reflux 1.0538384,")
  })
}

test "the report says what sets the minimum reflux" with scenarios {
  with_tool(() => {
    for (options, line) in [
      ("-f 100,0.1238 -d 0.7 -b 0.02", "0.6624, pinched by feed 1 at x = 0.1238, y = 0.4704"),
      ("-f 100,0.3 -d 0.85 -b 0.02", ", a tangent pinch at x = 0.7"),
      ("-f 100,0.3,0 -d 0.7 -b 0.2", "4.0000, where the reboiler would make no vapor"),
      ("-f 100,0.3 -d 0.5 -b 0.02", "0.0000, so any reflux will do"),
    ] {
      expect run_command("ethanol.csv {options}").stdout.contains(line)
    }
  })
}

test "a pinch is named for the feed that makes it, however lean or rich that is" with scenarios {
  with_tool(() => {
    for feed in ["2e-8", "1e-8"] {
      expect run_command("ethanol.csv -f 100,{feed},1.2 -d 0.5 -b 1e-10").stdout
        .contains("0.5244, pinched by feed 1 at x = 0.0580, y = 0.3479\n")
    }

    feeds = "-f 1,0.9999999995 -f 100,0.9999999991"
    expect run_command("three.csv {feeds} -d 0.99999999999 -b 0.2").stdout
      .contains("pinched by feed 2 at x = 0.999999999100,")
  })
}

test "a cold trace feed's minimum doesn't move as the feed gets leaner" with scenarios {
  with_tool(() => {
    // The q-line meets the curve at (0.1031, 0.4466), so the minimum is 0.0534 / 0.3435.
    for decades in [8, 13, 14, 20, 300] {
      command = "ethanol.csv -f 100,1e-{decades},1.3 -d 0.5 -b 1e-{decades + 1} -r 0.154"
      expect run_command(command).stderr
        .contains("(at or below the minimum); the minimum reflux is 0.1553;")
    }
  })
}

test "a cold trace feed enters the tray that makes the shortest column" with scenarios {
  with_tool(() => {
    for (options, trays, feed_tray) in [
      ("-f 100,1e-12,1.4 -b 1e-13 --efficiency 0.7 -r 0.04212", 44, 3),
      ("-f 100,1e-12,1.4 -b 1e-13 --efficiency 0.7,0.69 -r 0.04212", 44, 3),
      ("-f 100,1e-9,1.15 -b 1e-10 -r 1.31302947", 104, 9),
      ("-f 100,1e-12,1.4 -b 1e-13 --efficiency 0.5 -r 0.041504", 62, 4),
      ("-f 100,1e-20,1.4 -b 1e-21 -r 0.05", 47, 2),
      ("-f 100,2e-21,1.4 -f 100,1e-20,1.4 -b 1e-21 -r 0.05", 47, 2),
    ] {
      command = "ethanol.csv -d 0.5 {options}"
      fed = run_command(command).stdout.lines().filter(line => line.contains("<- feed"))
      expect fed.map(line => line.trim().cut(' ').0.to_int()) == [some(feed_tray)]

      refused = run_command("{command} --max-trays {trays - 1}")
      expect refused.exit_code == 1 and refused.stdout == ""
      expect refused.stderr.contains("needs {trays} trays")
    }
  })
}

test "a minimum of 0 isn't divided by, however it was rounded" with scenarios {
  with_tool(() => {
    // The feed brings 50 kmol/h of vapor, which is just the distillate.
    report = run_command("ethanol.csv -f 100,0.3,0.5 -d 0.4 -b 0.2 -r 0.5").stdout
    row = report.lines().first_where(line => line.ends_with("cheapest")) else panic("one is")
    expect row.words().list()[..2] == ["0.5000", "-"]
    expect report.contains("0.0000, so any reflux will do")
  })
}

test "a purity outside the measured mixtures gets a warning" with scenarios {
  with_tool(() => {
    write_file("middle.csv", "x,y\n0.2,0.4\n0.7,0.85\n")
    for (purities, is_above, is_below) in [
      ("-d 0.7 -b 0.2", false, false),
      ("-d 0.9 -b 0.2", true, false),
      ("-d 0.7 -b 0.1", false, true),
    ] {
      report = run_command("middle.csv -f 100,0.4 {purities}").stdout
      expect report.contains("no mixture above x = 0.7000 was measured") == is_above
      expect report.contains("no mixture below x = 0.2000 was measured") == is_below
    }
  })
}

test "a minimum that rests on a guess says so, even with no design" with scenarios {
  with_tool(() => {
    // These measurements stop short of the azeotrope, so the fit can't know that 0.95 is beyond it.
    write_file("short.csv", ethanol_water.replace("0.8943,0.8943,78.15\n", ""))
    expect run_command("short.csv -f 100,0.3 -d 0.95 -b 0.02 -r 2") == refusal(
      1,
      "no design at reflux 2.0000 (at or below the minimum); the minimum reflux is 10.2904; "
        + "no mixture above x = 0.7472 was measured, so the curve there is a guess; "
        + "the measurements head for an azeotrope near x = 0.8344, "
        + "so the distillate purity may be out of reach",
    )
  })
}

test "a purity that the measurements put out of reach gets a second warning" with scenarios {
  with_tool(() => {
    write_file("top.csv", "x,y\n0.2,0.53\n0.4,0.62\n0.6,0.7\n")
    expect run_command("top.csv -f 100,0.3 -d 0.77 -b 0.2 -r 5")
      == CommandResult { stdout: out_of_reach_top_report }
    expect run_command("top.csv -f 100,0.3 -d 0.76 -b 0.2 -r 5")
      == CommandResult { stdout: within_reach_report }

    write_file("bottom.csv", "x,y\n0.4,0.5\n0.6,0.78\n0.8,0.93\n")
    expect run_command("bottom.csv -f 100,0.6 -d 0.8 -b 0.14 -r 8")
      == CommandResult { stdout: out_of_reach_bottom_report }
  })
}

test "ethanol past its unmeasured azeotrope is warned of, with a design or without" with scenarios {
  with_tool(() => {
    write_file(
      "short.csv",
      "x,y\n0.05,0.30\n0.1,0.42\n0.2,0.53\n0.3,0.58\n0.5,0.66\n0.7,0.755\n0.8,0.82\n",
    )
    command = "short.csv -f 100,0.3 -d 0.95 -b 0.05"
    warning = "the measurements head for an azeotrope near x = 0.8571, "
      + "so the distillate purity may be out of reach\n"

    designed = run_command(command)
    expect designed.exit_code == 0 and designed.stdout.contains(" 125 ideal trays")
    expect designed.stdout.contains("is a guess\nWarning         {warning}")

    refused = run_command("{command} -r 2")
    expect refused.exit_code == 1 and refused.stdout == ""
    expect refused.stderr.ends_with("is a guess; {warning}")
  })
}

test "the azeotrope that's warned of is printed on its own side of the purity" with scenarios {
  with_tool(() => {
    write_file("top.csv", "x,y\n0.4,0.62\n0.6,0.7\n")  // These head for 0.766667.
    expect run_command("top.csv -f 100,0.5 -d 0.76668 -b 0.4").stdout.contains("near x = 0.76667,")
  })
}

test "whatever else it says, the command gives the design, cost and exit code that it worked out" (
  sample: Job,
  share: Percent,
) with scenarios {
  column = Column(sample.separation())
  separation = column.separation
  ratios = [25.0, 50.0].map(scale => Reflux.ratio(column.minimum.ratio * F64(share) / scale))
  best = comparison.cheapest(comparison.compare(column, ratios, default_rates))

  rows = separation.curve.segments.map(segment => "{segment.end.liquid},{segment.end.vapor}\n")
  options = separation.feeds.map(feed => "-f {feed}") + ratios.map(ratio => "-r {ratio}")
  purities = "-d {separation.distillate.fraction} -b {separation.bottoms.fraction}"
  with_tool(() => {
    write_file("curve.csv", "x,y\n{rows.join("")}")
    outcome = run_command("curve.csv {options.join(" ")} {purities}")
    expect outcome.exit_code == if best is none { 1 } else { 0 }
    if best is some(priced) {
      expect outcome.stdout.contains(" {priced.cost.total().with_commas()}  cheapest\n")
      expect outcome.stdout.contains(", {priced.design.trays.size.with_noun("ideal tray")} between")
    }
  })
}

test "a purity beyond the azeotrope is refused with its composition" with scenarios {
  with_tool(() => {
    expect run_command("ethanol.csv -f 100,0.3 -d 0.95 -b 0.02") == refusal(
      1,
      "the distillate purity is at or beyond the azeotrope at 0.8943, "
        + "where vapor and liquid have the same makeup",
    )
  })
}

test "an azeotrope that parts a feed from the purities is named" with scenarios {
  with_tool(() => {
    write_file("curve.csv", "x,y\n0.2,0.5\n0.5,0.7\n0.8,0.8\n0.9,0.87\n")
    for (command, number, azeotrope) in [
      ("ethanol.csv -f 100,0.95 -d 0.8 -b 0.02", 1, "0.8943"),
      ("ethanol.csv -f 100,0.3 -d 0.97 -b 0.92", 1, "0.8943"),
      ("curve.csv -f 50,0.01 -f 100,0.95 -d 0.7 -b 0.05", 2, "0.8000"),
    ] {
      expect run_command(command) == refusal(
        1,
        "feed {number} has to be richer than the bottoms and leaner than the distillate, "
          + "and the azeotrope at {azeotrope} is in the way",
      )
    }
  })
}

test "an azeotrope is never printed on the wrong side of the purity" with scenarios {
  with_tool(() => {
    write_file("above.csv", "x,y\n0.2,0.5\n0.6,0.7\n0.89434,0.89434\n")
    expect run_command("above.csv -f 100,0.3 -d 0.89432 -b 0.2").stdout
      .contains("with an azeotrope at 0.89434\n")

    write_file("below.csv", "x,y\n0.2,0.5\n0.6,0.7\n0.89426,0.89426\n")
    expect run_command("below.csv -f 100,0.3 -d 0.89428 -b 0.2").stderr
      .contains("beyond the azeotrope at 0.89426,")
  })
}

test "a warning gives the last measurement as it was written" with scenarios {
  with_tool(() => {
    write_file("middle.csv", "x,y\n0.20004,0.4\n0.69996,0.85\n")
    report = run_command("middle.csv -f 100,0.4 -d 0.69998 -b 0.20002").stdout
    expect report.contains("no mixture above x = 0.69996 was measured")
    expect report.contains("no mixture below x = 0.20004 was measured")
  })
}

test "any other job that no column can do is refused with the reason" with scenarios {
  with_tool(() => {
    write_file("high-boiling.csv", high_boiling)
    write_file("hugging.csv", "x,y\n0.2,0.7\n0.8,0.81\n")
    for (command, message) in [
      ("ethanol.csv -f 100,0.3 -d 0.8 -b 0", "no number of trays makes the bottoms perfectly pure"),
      (
        "hugging.csv -f 100,0.3 -d 1 -b 0.1",
        "no number of trays makes the distillate perfectly pure",
      ),
      (
        "ethanol.csv {job} -f 5,0.85",
        "feed 2 has to be richer than the bottoms and leaner than the distillate",
      ),
      (
        "hugging.csv -f 100,0.3 -d 0.99999999 -b 0.1",
        "the compositions are too close together to calculate with",
      ),
    ] {
      expect run_command(command) == refusal(1, message)
    }

    expect run_command("high-boiling.csv -f 100,0.6 -d 0.9 -b 0.3") == refusal(
      1,
      "the bottoms purity is at or beyond the azeotrope at 0.3500, "
        + "where vapor and liquid have the same makeup",
    )
    expect run_command("high-boiling.csv -f 100,0.2 -d 0.3 -b 0.1") == refusal(
      1,
      "the vapor is no richer than the liquid at 0.2000; give the curve, feeds and purities as "
        + "fractions of the liquid that's more volatile there",
    )
  })
}

test "a cost that's too large to count gets no design" with scenarios {
  with_tool(() => {
    expect run_command("ethanol.csv {job} -r 2 --tray-price 1e18") == refusal(
      1,
      "no design at reflux 2.0000 (the cost is too large to count); the minimum reflux is 1.0538",
    )

    // The 11 trays at this price can be counted, but not the 73 that 1.02x takes.
    report = run_command("ethanol.csv {job} -r 1.02x -r 2 --tray-price 1e17").stdout
    expect report.lines().any(line => {
      line.starts_with("1.0749") and line.ends_with("no design: the cost is too large to count")
    })

    expect report.contains("At reflux 2.0000, 11 ideal trays")
  })
}

test "steps that are too small to calculate get no design" with scenarios {
  with_tool(() => {
    write_file("high-boiling.csv", high_boiling)
    command = "high-boiling.csv -f 100,0.35000000002 -d 0.9 -b 0.35000000001"
    outcome = run_command("{command} -r 1.0000001x")
    expect outcome.exit_code == 1 and outcome.stdout == ""
    expect outcome.stderr.contains(
      " (the steps are too small to calculate); the minimum reflux is "
    )
    expect run_command("{command} -r 2x").exit_code == 0
  })
}

test "a wrong option is named" with scenarios {
  with_tool(() => {
    for (options, complaint) in [
      ("-d 0.8 -b 0.02", "--feed"),
      ("-f 100,30 -d 0.8 -b 0.02", "must be FLOW,Z or FLOW,Z,Q"),
      ("-f 100,0.3 -d 80 -b 0.02", "must be a mole fraction from 0 to 1"),
      ("-f 100,0.3 -d 0.02 -b 0.8", "--distillate has to be above --bottoms"),
      ("{job} -r lots", "must be a ratio such as 2.5"),
      ("{job} --tray-price -1", "can't be negative"),
      ("{job} --hours 9000", "at most a leap year's 8784"),
    ] {
      outcome = run_command("ethanol.csv {options}")
      expect outcome.exit_code == 2 and outcome.stdout == ""
      expect outcome.stderr.contains(complaint)
    }
  })
}

test "an efficiency that's given twice is refused" with scenarios {
  with_tool(() => {
    expect run_command("ethanol.csv {job} --efficiency 0.5 --efficiency 0.7")
      == refusal(2, "--efficiency was given twice (see --help)")
  })
}

test "of the options in the help, only the feed and the reflux can be repeated" with scenarios {
  with_tool(() => {
    rows = run_command("--help").stdout.lines().filter(line => line.starts_with("  -"))
    expect rows.size == 12
    for row in rows {
      names = row.words().map(word => word.trim_suffix(",")).filter(word => word[0] == '-')
      long = names[names.size - 1]
      if long is "--feed" | "--reflux" | "--help" { continue }

      for first in names {
        for second in names {
          for twice in ["{first} 1 {second} 1", "{first} 1 -r 2 {long}=0.5"] {
            expect run_command("ethanol.csv {twice} {job}")
              == refusal(2, "{long} was given twice (see --help)")
          }
        }
      }
    }

    mixed = "-f 60,0.15 --feed 40,0.5,0 -d 0.75 -b 0.02 --reflux 0.5 -r 1.5x -r 3 -r 3"
    expect run_command("ethanol.csv {mixed}") == CommandResult { stdout: two_feeds_report }
  })
}

test "a curve that can't be used is explained" with scenarios {
  with_tool(() => {
    write_file("percent.csv", "x,y\n40,70\n")
    write_file("falls.csv", "x,y\n0.4,0.7\n0.5,0.6\n")
    write_file("short.csv", "x,y\n0.4\n")
    expect run_command("missing.csv {job}") == refusal(2, "missing.csv: no such file or folder")
    expect run_command("percent.csv {job}")
      == refusal(2, "percent.csv: line 2: x must be a mole fraction from 0 to 1")
    expect run_command("falls.csv {job}") == refusal(
      2,
      "falls.csv: y can't fall as x rises, but it does from (x 0.4, y 0.7) to (x 0.5, y 0.6)",
    )
    expect run_command("short.csv {job}")
      == refusal(2, "short.csv: a row has a different number of cells than the header, on line 2")
  })
}

test "other columns are ignored, even if they share a name or aren't UTF-8" with scenarios {
  with_tool(() => {
    write_file("plain.csv", "x,y\n0.2,0.5\n0.6,0.8\n")
    write_file("errors.csv", "x,error,y,error\n0.2,0.01,0.5,0.02\n0.6,0.01,0.8,0.02\n")

    // Excel on Windows saves the degree sign as this one byte.
    write_file("excel.csv", concat(["x,y,T ", [0xb0], "C\r\n0.2,0.5,83\r\n0.6,0.8,79\r\n"]))
    plain = run_command("plain.csv {job}")
    expect plain.exit_code == 0
    expect run_command("{each("errors", "excel")}.csv {job}") == plain
  })
}

fn swallowed(file: Str, line: Int) -> CommandResult {
  refusal(
    2,
    "{file}: line {line}: a quote may have swallowed rows; remove any ditto marks, "
      + "and keep a cell that has a comma on one line",
  )
}

test "ditto marks that would swallow rows are refused" with scenarios {
  with_tool(() => {
    write_file("curve.csv", "x,y,source\n0.2,0.4,lab\n0.5,0.7,\"\n0.65,0.72,\"\n0.8,0.9,book\n")
    expect run_command("curve.csv -f 100,0.5 -d 0.8 -b 0.2") == swallowed("curve.csv", 3)

    // These are on the six rows from x = 0.5079 to the azeotrope.
    var marked = ""
    for at, line in ethanol_water.lines() {
      marked.add("{line},{if 11 <= at <= 16 { `"` } else { "source" }}\n")
    }

    write_file("marked.csv", marked)
    for options in ["-f 100,0.52 -d 0.74 -b 0.02 -r 0.6", "-f 100,0.3 -d 0.9 -b 0.02"] {
      expect run_command("marked.csv {options}") == swallowed("marked.csv", 12)
    }
  })
}

test "ditto marks that would make one measurement of two are refused" with scenarios {
  with_tool(() => {
    // No one cell has a line break and a comma, and as CSV this has the mixture (0.4, 0.5).
    write_file("curve.csv", "run,x,error,y,source\n\",0.2,\",0.4,\"\n\",0.5,\",0.7,\"\n")
    expect run_command("curve.csv {job}") == swallowed("curve.csv", 2)
  })
}

test "a cell with a line break and a comma is refused at the start of any row" with scenarios {
  with_tool(() => {
    for (text, line) in [
      ("\nx,y,\"source,\nif any\"\n0.4,0.7,lab\n", 2),
      ("x,y,source\n0.4,0.7,lab\n,,\"at 1 bar,\nby hand\"\n", 3),
      ("x,y,a,b\n0.2,0.4,\"run\n1\",\n0.4,0.7,\"run\n2\",\"lab,\nbook\"\n", 4),
      ("x,y,source\n0.4,0.7,lab\n\"too,\nshort\"\n", 3),
      ("x,y,source\r\n0.4,0.7,\"lab,\r\nbook\"\r\n", 2),
      ("x,y,source\n0.4,0.7,\"lab,\rbook\"\n", 2),
    ] {
      write_file("curve.csv", text)
      expect run_command("curve.csv {job}") == swallowed("curve.csv", line)
    }
  })
}

test "a cell with only a line break or only a comma is read" with scenarios {
  with_tool(() => {
    for text in [
      "x,y,\"source\nof the figure\"\n0.2,0.4,\"lab, run 2\"\n0.5,0.7,\"lab\nrun 3\"\n0.8,0.9,book\n",
      "a,x,y,b\n\"lab\nrun 2\",0.2,0.4,\"book, page 3\"\n\"a, b\",0.5,0.7,\"c\nd\"\n,0.8,0.9,\n",
    ] {
      write_file("curve.csv", text)
      expect run_command("curve.csv -f 100,0.5 -d 0.8 -b 0.2 -r 1")
        == CommandResult { stdout: quoted_notes_report }
    }
  })
}

// A column that isn't x or y. Its `place` is how many of those two come before it.
data OtherColumn { place: Place, name: List<u8>, cell: List<u8> }
type Place = Int where 0 <= it <= 2

fn csv_line(x: Str, y: Str, others: [(Place, List<u8>)]) -> List<u8> {
  var cells = List<List<u8>>()
  for place in 0..=2 {
    for (other_place, cell) in others {
      if other_place == place { cells.push(concat([`"`, cell.replace(`"`, `""`), `"`])) }
    }

    if place < 2 {
      cells.push(concat([if place == 0 { x } else { y }]))
    }
  }

  concat([cells.join(","), "\n"])
}

fn has_break_and_comma(cells: [(Place, List<u8>)]) -> Bool {
  cells.any(((_, cell)) => cell.has(',') and cell.any(byte => byte is '\n' | '\r'))
}

test "no other column changes the report, unless a cell has a line break and a comma" (
  columns: List<OtherColumn>,
) with scenarios {
  others = columns.filter(column => column.name.trim().lower_ascii() is not ['x'] | ['y'])
  names = others.map(column => (column.place, column.name))
  cells = others.map(column => (column.place, column.cell))
  with_tool(() => {
    write_file("plain.csv", "x,y\n0.4,0.7\n")
    header = csv_line("x", "y", names)
    write_file("wide.csv", concat([header, csv_line("0.4", "0.7", cells)]))
    plain = run_command("plain.csv {job} -r 3")
    due = if has_break_and_comma(names) {
      swallowed("wide.csv", 1)
    } else if has_break_and_comma(cells) {
      swallowed("wide.csv", 1 + header.count(byte => byte == '\n'))
    } else {
      plain
    }

    expect plain.exit_code == 0 and run_command("wide.csv {job} -r 3") == due
  })
}

test "a spreadsheet's blank rows are skipped, but count as lines" with scenarios {
  with_tool(() => {
    options = "-f 100,0.5 -d 0.8 -b 0.2"
    write_file("blanks.csv", ",,\nx,y,T\n0.2,0.4,90\n , \n0.5,0.7,80\n0.8,0.9,70\n,,\n,,at 1 bar\n")
    expect run_command("blanks.csv {options} -r 1 -r 2")
      == CommandResult { stdout: blank_rows_report }

    write_file("half.csv", "x,y,T\n0.2,0.4,90\n,,\n0.5,,80\n0.8,0.9,70\n")
    expect run_command("half.csv {options}")
      == refusal(2, "half.csv: line 4: y must be a mole fraction from 0 to 1")
  })
}

table Blank      | cell: Str {
  empty          | ""
  spaces         | "  "
  tab            | "\t"
  no_break_space | "\u{a0}"
  quoted         | `" "`
}

// A row for a file whose columns are T, x and y. A note has text only under T.
type BlankRow = cells(List<Blank>) | note(x: Blank, y: Blank)

// Puts each blank row above the line with its index, or at the end. A note stays below the header.
fn with_blank_rows(lines: [Str], blanks: [(LineIndex, BlankRow)]) -> List<Text> {
  var all_lines = List<Text>()
  for at in 0..=lines.size {
    for (index, row) in blanks {
      if index != at { continue }
      match row {
        :cells(cells) => all_lines.push(cells.map(blank => blank.cell).join(","))
        :note(x, y) => if at > 0 { all_lines.push("at 1 bar,{x.cell},{y.cell}") }
      }
    }

    if at < lines.size { all_lines.push(lines[at]) }
  }

  all_lines
}

type LineIndex = Int where 0 <= it <= 3

test "blank rows change no report, and only move a bad row's line number" (
  blanks: List<(LineIndex, BlankRow)>,
) with scenarios {
  good: [Str] = ["T,x,y", "83,0.2,0.5", "79,0.6,0.8"]
  with_tool(() => {
    write_file("plain.csv", good.join("\n"))
    write_file("gaps.csv", with_blank_rows(good, blanks).join(each("\n", "\r\n")))
    plain = run_command("plain.csv {job} -r 3")
    expect plain.exit_code == 0 and run_command("gaps.csv {job} -r 3") == plain

    for bad in ["79,0.6,", ", ,0.8", "note,", "note,,,", ",,,note", `,,"`, `, "",`] {
      lines = with_blank_rows([good[0], good[1], bad], blanks)
      number = 1 + (lines.find_where(line => line == bad) else panic("it's kept"))
      write_file("bad.csv", "{good[0]}\n{good[1]}\n{bad}")
      message = run_command("bad.csv {job}").stderr
      expect message.contains("line 3")

      write_file("bad.csv", lines[..number].join("\n"))
      expect run_command("bad.csv {job}")
        == CommandResult { exit_code: 2, stderr: message.replace("line 3", "line {number}") }
    }
  })
}

test "measurements that can't be fitted are named" with scenarios {
  with_tool(() => {
    for (text, message) in [
      ("0.4,0.7\n", "the first line has to name the columns x and y"),
      ("x,y\n1,1\n", "the curve needs a point with x between 0 and 1"),
      ("x,y\n0,0.1\n", "a pure liquid boils to a pure vapor, but (x 0, y 0.1) doesn't"),
      (
        "x,y\n0.4,0.6\n0.4,0.7\n",
        "(x 0.4, y 0.6) and (x 0.4, y 0.7) give one liquid two vapors; average them",
      ),
      (
        "x,y\n1e-320,0.5\n",
        "(x 0, y 0) and (x 1e-320, y 0.5) are too close together to fit a curve through",
      ),
    ] {
      write_file("bad.csv", text)
      expect run_command("bad.csv {job}") == refusal(2, "bad.csv: {message}")
    }
  })
}

test "a reader that goes away ends the tool with 141" with scenarios {
  with_tool(() => {
    process = start_command("ethanol.csv {job}")
    process.close_output()
    expect process.wait_for_exit(1m) == 141
  })
}

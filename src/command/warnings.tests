// The warnings for a purity that lies outside the measured mixtures.
import server/scenarios { CommandResult, run_command, write_file }
import ../main { ethanol_water, refusal, with_tool }

const out_of_reach_top_report: Str = embed "../../test/out-of-reach-top.out"
const out_of_reach_bottom_report: Str = embed "../../test/out-of-reach-bottom.out"
const within_reach_report: Str = embed "../../test/within-reach.out"

test "a purity outside the measured mixtures gets a warning" with scenarios {
  with_tool(() => {
    write_file("middle.csv", "x,y\n0.2,0.4\n0.7,0.85\n")
    for (purities, is_above, is_below) in [
      ("-d 0.7 -b 0.2", false, false),
      ("-d 0.9 -b 0.2", true, false),
      ("-d 0.7 -b 0.1", false, true),
    ] {
      report = run_command("middle.csv -f 100,0.4 {purities}").stdout
      expect report.contains("no mixture above x = 0.7000 was measured") == is_above
      expect report.contains("no mixture below x = 0.2000 was measured") == is_below
    }
  })
}

test "a warning gives the last measurement as it was written" with scenarios {
  with_tool(() => {
    write_file("middle.csv", "x,y\n0.20004,0.4\n0.69996,0.85\n")
    report = run_command("middle.csv -f 100,0.4 -d 0.69998 -b 0.20002").stdout
    expect report.contains("no mixture above x = 0.69996 was measured")
    expect report.contains("no mixture below x = 0.20004 was measured")
  })
}

test "a minimum that rests on a guess says so, even with no design" with scenarios {
  with_tool(() => {
    // These measurements stop short of the azeotrope, so the fit can't know that 0.95 is beyond it.
    write_file("short.csv", ethanol_water.replace("0.8943,0.8943,78.15\n", ""))
    expect run_command("short.csv -f 100,0.3 -d 0.95 -b 0.02 -r 2") == refusal(
      1,
      "no design at reflux 2.0000 (at or below the minimum); the minimum reflux is 10.2904; "
        + "no mixture above x = 0.7472 was measured, so the curve there is a guess; "
        + "the measurements head for an azeotrope near x = 0.8344, "
        + "so the distillate purity may be out of reach",
    )
  })
}

test "a purity that the measurements put out of reach gets a second warning" with scenarios {
  with_tool(() => {
    write_file("top.csv", "x,y\n0.2,0.53\n0.4,0.62\n0.6,0.7\n")
    expect run_command("top.csv -f 100,0.3 -d 0.77 -b 0.2 -r 5")
      == CommandResult { stdout: out_of_reach_top_report }
    expect run_command("top.csv -f 100,0.3 -d 0.76 -b 0.2 -r 5")
      == CommandResult { stdout: within_reach_report }

    write_file("bottom.csv", "x,y\n0.4,0.5\n0.6,0.78\n0.8,0.93\n")
    expect run_command("bottom.csv -f 100,0.6 -d 0.8 -b 0.14 -r 8")
      == CommandResult { stdout: out_of_reach_bottom_report }
  })
}

test "ethanol past its unmeasured azeotrope is warned of, with a design or without" with scenarios {
  with_tool(() => {
    write_file(
      "short.csv",
      "x,y\n0.05,0.30\n0.1,0.42\n0.2,0.53\n0.3,0.58\n0.5,0.66\n0.7,0.755\n0.8,0.82\n",
    )
    command = "short.csv -f 100,0.3 -d 0.95 -b 0.05"
    warning = "the measurements head for an azeotrope near x = 0.8571, "
      + "so the distillate purity may be out of reach\n"

    designed = run_command(command)
    expect designed.exit_code == 0 and designed.stdout.contains(" 125 ideal trays")
    expect designed.stdout.contains("is a guess\nWarning         {warning}")

    refused = run_command("{command} -r 2")
    expect refused.exit_code == 1 and refused.stdout == ""
    expect refused.stderr.ends_with("is a guess; {warning}")
  })
}

test "the azeotrope that's warned of is printed on its own side of the purity" with scenarios {
  with_tool(() => {
    write_file("top.csv", "x,y\n0.4,0.62\n0.6,0.7\n")  // These head for 0.766667.
    expect run_command("top.csv -f 100,0.5 -d 0.76668 -b 0.4").stdout.contains("near x = 0.76667,")
  })
}

// What --max-trays picks, marks and refuses.
import server/scenarios { CommandResult, run_command, write_file }
import ../main { job, refusal, with_tool }

const limit_ideal_report: Str = embed "../../test/limit-ideal.out"
const limit_real_report: Str = embed "../../test/limit-real.out"
const limit_warnings_report: Str = embed "../../test/limit-warnings.out"
const limit_ethanol_report: Str = embed "../../test/limit-ethanol.out"
const limit_tangent_report: Str = embed "../../test/limit-tangent.out"
const limit_dearer_report: Str = embed "../../test/limit-dearer.out"

test "the whole report, with a tray limit" with scenarios {
  with_tool(() => {
    for (options, report) in [
      ("-f 100,0.5 -d 0.8 -b 0.2 --max-trays 7", limit_ideal_report),
      ("-f 100,0.5 -d 0.8 -b 0.2 -r 0.6 -r 0.75 -r 1 --max-trays 5", limit_dearer_report),
      (
        "-f 20,0.5 -d 0.8 -b 0.2 -r 0.4 -r 0.6 -r 0.8 -r 1 --efficiency 0.5 --max-trays 9",
        limit_real_report,
      ),
      (
        "-f 60,0.35 -f 40,0.65,0 -d 0.85 -b 0.1 -r 1.05x -r 1.5x -r 3x --max-trays 100000",
        limit_warnings_report,
      ),
    ] {
      expect run_command("three.csv {options}") == CommandResult { stdout: report }
    }
  })
}

test "the whole report, for the README's example of a tray limit" with scenarios {
  with_tool(() => {
    command = "ethanol.csv {job} --efficiency 0.7,0.5 --max-trays"
    expect run_command("{command} 20") == CommandResult { stdout: limit_ethanol_report }
    expect run_command("{command} 10")
      == refusal(1, "no design fits --max-trays 10: the shortest needs 13 trays, at reflux 3.1615")
  })
}

test "the whole report, for one reflux whose real trays fit" with scenarios {
  with_tool(() => {
    options = "-r 1.5x --efficiency 0.9 --max-trays 40"
    expect run_command("ethanol.csv -f 100,0.3 -d 0.85 -b 0.02 {options}")
      == CommandResult { stdout: limit_tangent_report }
  })
}

test "a design isn't called the cheapest when one that's too tall costs less" with scenarios {
  with_tool(() => {
    report = run_command("ethanol.csv {job} --max-trays 8").stdout
    expect report.contains(" 335,126  too tall\n")
    expect report.contains(" 479,198  cheapest that fits\n\nAt reflux 3.1615, 8 ideal trays")

    // Here every design costs the same.
    free = "--tray-price 0 --heating-price 0 --cooling-price 0"
    expect run_command("ethanol.csv {job} {free} --max-trays 13").stdout.contains(" 0  cheapest\n")
  })
}

test "when no design fits, the shortest is named at its lowest reflux" with scenarios {
  with_tool(() => {
    command = "three.csv -f 100,0.5 -d 0.8 -b 0.2 --max-trays 6"
    for (options, shortest) in [
      ("-r 0.6 -r 1 --efficiency 0.5", "9 trays, at reflux 1.0000"),
      ("-r 0.65 -r 0.6 -r 0.55 -r 0.4", "7 trays, at reflux 0.6000"),
      ("-r 0.6 -r 1e30", "7 trays, at reflux 0.6000"),  // The second is too costly to count.
    ] {
      expect run_command("{command} {options}")
        == refusal(1, "no design fits --max-trays 6: the shortest needs {shortest}")
    }

    write_file("top.csv", "x,y\n0.2,0.53\n0.4,0.62\n0.6,0.7\n")
    expect run_command("top.csv -f 100,0.3 -d 0.77 -b 0.2 -r 5 --max-trays 1") == refusal(
      1,
      "no design fits --max-trays 1: the shortest needs 4 trays, at reflux 5.0000; "
        + "no mixture above x = 0.6000 was measured, so the curve there is a guess; "
        + "the measurements head for an azeotrope near x = 0.7667, "
        + "so the distillate purity may be out of reach",
    )
  })
}

test "a reflux that isn't among the choices may fit, as the README says" with scenarios {
  with_tool(() => {
    command = "ethanol.csv {job} --efficiency 0.7,0.5 --max-trays"
    expect run_command("{command} 20 -r 1.65").stdout
      .contains(" 379,677  cheapest\n\nAt reflux 1.6500, 20 real trays")
    expect run_command("{command} 12").exit_code == 1
    expect run_command("{command} 12 -r 4").exit_code == 0
  })
}

test "a tray limit changes no other refusal" with scenarios {
  with_tool(() => {
    for (command, reason) in [
      ("three.csv -f 100,0.5 -d 0.8 -b 0.2 -r 0.5", "at or below the minimum"),
      ("ethanol.csv {job} -r 1.0539 --efficiency 0.01", "needs over 100,000 trays"),
      ("ethanol.csv {job} -r 2 --tray-price 1e18", "too large to count"),
      ("ethanol.csv -f 100,0.3 -d 0.95 -b 0.02", "beyond the azeotrope"),
    ] {
      refused = run_command(command)
      expect refused.exit_code == 1 and refused.stderr.contains(reason)
      expect run_command("{command} --max-trays 6") == refused
    }
  })
}

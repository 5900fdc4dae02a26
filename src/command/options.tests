// Which options the command takes, and what it says of a wrong one.
import server/scenarios { CommandResult, run_command }
import ../column { full_step_budget }
import ../main { job, refusal, two_feeds_report, with_tool }

test "a wrong option is named" with scenarios {
  with_tool(() => {
    for (options, complaint) in [
      ("-d 0.8 -b 0.02", "--feed"),
      ("-f 100,30 -d 0.8 -b 0.02", "must be FLOW,Z or FLOW,Z,Q"),
      ("-f 100,0.3 -d 80 -b 0.02", "must be a mole fraction from 0 to 1"),
      ("-f 100,0.3 -d 0.02 -b 0.8", "--distillate has to be above --bottoms"),
      ("{job} -r lots", "must be a ratio such as 2.5"),
      ("{job} --tray-price -1", "can't be negative"),
      ("{job} --hours 9000", "at most a leap year's 8784"),
    ] {
      outcome = run_command("ethanol.csv {options}")
      expect outcome.exit_code == 2 and outcome.stdout == ""
      expect outcome.stderr.contains(complaint)
    }
  })
}

test "an efficiency that isn't one or two fractions is refused" with scenarios {
  with_tool(() => {
    for figure in [
      "70", "70%", "", "0.7,", ",0.7", "0.7,0.6,0.5", "0.7,70", "0", "0.0099", "1.0001", "-0.7",
      "nan",
    ] {
      outcome = run_command("ethanol.csv {job} --efficiency={figure}")
      expect outcome.exit_code == 2 and outcome.stdout == ""
      expect outcome.stderr.contains("--efficiency")
      expect outcome.stderr.contains("a fraction such as 0.7")
    }

    expect run_command("--help").stdout.contains("--efficiency E")
  })
}

test "a tray limit that isn't a whole number from 1 to 100000 is refused" with scenarios {
  with_tool(() => {
    for figure in [
      "0", "20.5", "-1", "100001", "99999999999999999999", "", "1,000", "1e2", "many",
    ] {
      outcome = run_command("ethanol.csv {job} --max-trays={figure}")
      expect outcome.exit_code == 2 and outcome.stdout == ""
      expect outcome.stderr.contains("--max-trays")
    }

    // The message spells its figure out, so it could be left behind by a new step budget.
    expect run_command("ethanol.csv {job} --max-trays {full_step_budget + 1}")
      == refusal(2, "--max-trays: must be a whole number from 1 to {full_step_budget} (see --help)")
    expect run_command("--help").stdout.contains("--max-trays N")
  })
}

test "an efficiency that's given twice is refused" with scenarios {
  with_tool(() => {
    expect run_command("ethanol.csv {job} --efficiency 0.5 --efficiency 0.7")
      == refusal(2, "--efficiency was given twice (see --help)")
  })
}

test "of the options in the help, only the feed and the reflux can be repeated" with scenarios {
  with_tool(() => {
    rows = run_command("--help").stdout.lines().filter(line => line.starts_with("  -"))
    expect rows.size == 12
    for row in rows {
      names = row.words().map(word => word.trim_suffix(",")).filter(word => word[0] == '-')
      long = names[names.size - 1]
      if long is "--feed" | "--reflux" | "--help" { continue }

      for first in names {
        for second in names {
          for twice in ["{first} 1 {second} 1", "{first} 1 -r 2 {long}=0.5"] {
            expect run_command("ethanol.csv {twice} {job}")
              == refusal(2, "{long} was given twice (see --help)")
          }
        }
      }
    }

    mixed = "-f 60,0.15 --feed 40,0.5,0 -d 0.75 -b 0.02 --reflux 0.5 -r 1.5x -r 3 -r 3"
    expect run_command("ethanol.csv {mixed}") == CommandResult { stdout: two_feeds_report }
  })
}

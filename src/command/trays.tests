// Ideal and real trays, and the tray that a feed enters.
import server/scenarios { CommandResult, run_command, write_file }
import ../main { job, refusal, with_tool }
import ../report { hint }

const real_trays_report: Str = embed "../../test/real-trays.out"
const real_trays_at_1_report: Str = embed "../../test/real-trays-at-1.out"
const real_trays_equal_report: Str = embed "../../test/real-trays-equal.out"
const real_trays_better_top_report: Str = embed "../../test/real-trays-better-top.out"
const real_trays_two_feeds_report: Str = embed "../../test/real-trays-two-feeds.out"
const real_trays_ethanol_report: Str = embed "../../test/real-trays-ethanol.out"

test "a cold trace feed enters the tray that makes the shortest column" with scenarios {
  with_tool(() => {
    for (options, trays, feed_tray) in [
      ("-f 100,1e-12,1.4 -b 1e-13 --efficiency 0.7 -r 0.04212", 44, 3),
      ("-f 100,1e-12,1.4 -b 1e-13 --efficiency 0.7,0.69 -r 0.04212", 44, 3),
      ("-f 100,1e-9,1.15 -b 1e-10 -r 1.31302947", 104, 9),
      ("-f 100,1e-12,1.4 -b 1e-13 --efficiency 0.5 -r 0.041504", 62, 4),
      ("-f 100,1e-20,1.4 -b 1e-21 -r 0.05", 47, 2),
      ("-f 100,2e-21,1.4 -f 100,1e-20,1.4 -b 1e-21 -r 0.05", 47, 2),
    ] {
      command = "ethanol.csv -d 0.5 {options}"
      fed = run_command(command).stdout.lines().filter(line => line.contains("<- feed"))
      expect fed.map(line => line.trim().cut(' ').0.to_int()) == [some(feed_tray)]

      refused = run_command("{command} --max-trays {trays - 1}")
      expect refused.exit_code == 1 and refused.stdout == ""
      expect refused.stderr.contains("needs {trays} trays")
    }
  })
}

test "the whole report, for real trays" with scenarios {
  with_tool(() => {
    for (options, report) in [
      ("-f 100,0.5 --efficiency 0.7", real_trays_report),
      ("-f 100,0.5 -r 1 -r 2 --efficiency 1", real_trays_at_1_report),
      ("-f 20,0.5 -r 0.4 -r 0.6 -r 0.8 -r 1 --efficiency 0.5,0.5", real_trays_equal_report),
      ("-f 100,0.5 -r 1.5 -r 3 --efficiency 0.8,0.4", real_trays_better_top_report),
      ("-f 60,0.35 -f 40,0.65,0 -r 1.5 -r 2 --efficiency 0.5,0.775", real_trays_two_feeds_report),
    ] {
      expect run_command("three.csv -d 0.8 -b 0.2 {options}") == CommandResult { stdout: report }
    }

    refused = run_command("three.csv -f 100,0.5 -d 0.8 -b 0.2 -r 0.5 --efficiency 0.7")
    expect refused == refusal(
      1,
      "no design at reflux 0.5000 (at or below the minimum); the minimum reflux is 0.5000",
    )
  })
}

test "the whole report, for the README's example of real trays" with scenarios {
  with_tool(() => {
    expect run_command("ethanol.csv {job} --efficiency 0.7,0.5")
      == CommandResult { stdout: real_trays_ethanol_report }
  })
}

test "the hint and the heading go by real trays" with scenarios {
  with_tool(() => {
    // One ideal tray does this job at either reflux.
    command = "ethanol.csv -f 1,0.3 -d 0.5 -b 0.03 -r 0.1 -r 1 --efficiency"
    single = run_command("{command} 1").stdout
    expect single.contains("At reflux 1.0000, 1 real tray between") and not single.contains(hint)
    expect run_command("{command} 0.3").stdout.contains("  cheapest\n{hint}\n")
  })
}

test "a row with too many real trays has no ideal count either" with scenarios {
  with_tool(() => {
    command = "ethanol.csv {job} -r 1.0539 -r 2"
    expect not run_command(command).stdout.contains("no design")

    report = run_command("{command} --efficiency 0.01").stdout
    row = report.lines().first_where(line => line.starts_with("1.0539")) else panic("it's there")
    expect row.words().list()[2..].join(" ")
      == "- - - - - - - - no design: needs over 100,000 trays"
  })
}

test "an efficiency changes no refusal, and nothing else in the summary" with scenarios {
  with_tool(() => {
    write_file("top.csv", "x,y\n0.2,0.53\n0.4,0.62\n0.6,0.7\n")
    for command in [
      "ethanol.csv -f 100,0.3 -d 0.95 -b 0.02",
      "ethanol.csv -f 100,0.95 -d 0.8 -b 0.02",
      "ethanol.csv -f 100,0.3 -d 1 -b 0.92",
      "top.csv -f 100,0.3 -d 0.77 -b 0.2 -r 1x",
    ] {
      refused = run_command(command)
      expect refused.exit_code == 1 and run_command("{command} --efficiency 0.7,0.5") == refused
    }

    command = "top.csv -f 100,0.3 -d 0.77 -b 0.2"
    summary = run_command(command).stdout.cut_text("Yearly").0
    row = "Efficiency      0.70 above the feeds, 0.50 below\n"
    expect run_command("{command} --efficiency 0.7,0.5").stdout
      .starts_with(summary.replace("Minimum reflux", "{row}Minimum reflux"))
  })
}

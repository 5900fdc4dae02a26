// The yearly costs, and the two notices that may follow their table.
import server/scenarios { CommandResult, run_command, write_file }
import ../main { job, refusal, with_tool }
import ../report { blurred, hint }

const highest_cheapest_report: Str = embed "../../test/highest-cheapest.out"
const small_totals_report: Str = embed "../../test/small-totals.out"

test "each price and rate is used" with scenarios {
  with_tool(() => {
    prices = "--tray-price 100 --heating-price 2 --cooling-price 1 --latent-heat 36 --hours 1000"
    report = run_command("ethanol.csv -f 100,0.3,0.5 -d 0.5 -b 0.1 -r 3 {prices}").stdout

    // 200 kmol/h is condensed and 150 boiled, and each kmol/h takes 36 GJ a year.
    row = report.lines().first_where(line => line.ends_with("cheapest")) else panic("one is")
    expect row.words().list()[2..]
      == ["1", "1", "1500.0", "100", "10,800", "7,200", "18,100", "cheapest"]
  })
}

test "a cost that's too large to count gets no design" with scenarios {
  with_tool(() => {
    expect run_command("ethanol.csv {job} -r 2 --tray-price 1e18") == refusal(
      1,
      "no design at reflux 2.0000 (the cost is too large to count); the minimum reflux is 1.0538",
    )

    // The 11 trays at this price can be counted, but not the 73 that 1.02x takes.
    report = run_command("ethanol.csv {job} -r 1.02x -r 2 --tray-price 1e17").stdout
    expect report.lines().any(line => {
      line.starts_with("1.0749") and line.ends_with("no design: the cost is too large to count")
    })

    expect report.contains("At reflux 2.0000, 11 ideal trays")
  })
}

test "when the highest reflux is the cheapest, a higher one is suggested" with scenarios {
  with_tool(() => {
    write_file("curve.csv", "x,y,T\n0.2,0.4,90\n0.5,0.7,80\n0.8,0.9,70\n")
    expect run_command("curve.csv -f 1,0.5 -d 0.8 -b 0.2 -r 0.4 -r 0.6 -r 1")
      == CommandResult { stdout: highest_cheapest_report }

    small_plant = "ethanol.csv -f 1,0.3 -d 0.6 -b 0.02"
    expect run_command(small_plant).stdout.contains("  cheapest\n{hint}\n\nAt reflux")

    // A row that has no design, as when its cost is too large to count, isn't among those priced.
    expect run_command("{small_plant} -r 1 -r 2 -r 1e30").stdout.contains("to count\n{hint}\n")
    for options in ["-r 2", "-r 2 -r 2.0", "-r 1x -r 2", "-r 2 -r 1e30"] {
      outcome = run_command("{small_plant} {options}")
      expect outcome.exit_code == 0 and not outcome.stdout.contains(hint)
    }
  })
}

test "no higher reflux is suggested for a column of one tray" with scenarios {
  with_tool(() => {
    report = run_command("ethanol.csv -f 1,0.3 -d 0.5 -b 0.03 -r 0.1 -r 1").stdout
    expect report.contains("At reflux 1.0000, 1 ideal tray ") and not report.contains(hint)
  })
}

test "prices in a large unit get a warning, after any hint" with scenarios {
  with_tool(() => {
    millions = "--tray-price 0.005 --heating-price 0.00001 --cooling-price 0.0000005"
    expect run_command("ethanol.csv {job} {millions}").stdout
      .contains(" 0\n{blurred}\n\nAt reflux 1.0749, 73 ideal trays")

    prices = "--tray-price 1 --heating-price 0.002 --cooling-price 0.0001"
    expect run_command("three.csv -f 100,0.5 -d 0.8 -b 0.2 -r 0.51 -r 0.6 {prices}")
      == CommandResult { stdout: small_totals_report }
  })
}

test "that warning takes two designs, of any height, and a picked total under 100" with scenarios {
  with_tool(() => {
    // These refluxes take 7 trays at 0.6, and 5 at 1.
    command = "three.csv -f 100,0.5 -d 0.8 -b 0.2 --cooling-price 0"
    for (options, is_due) in [
      ("-r 0.6 -r 1 --heating-price 0 --tray-price 19.8", true),
      ("-r 0.6 -r 1 --heating-price 0 --tray-price 19.95", false),
      ("-r 0.6 -r 1 --heating-price 0 --tray-price 1 --max-trays 5", true),
      ("-r 0.4 -r 1 -r 1.0 --heating-price 0 --tray-price 1", false),
      ("-r 0.6 -r 1 --heating-price 0.003 --tray-price 0 --max-trays 5", true),
      ("-r 0.6 -r 1 --heating-price 0.004 --tray-price 0", true),
      ("-r 0.6 -r 1 --heating-price 0.004 --tray-price 0 --max-trays 5", false),
    ] {
      outcome = run_command("{command} {options}")
      expect outcome.exit_code == 0 and outcome.stdout.contains(blurred) == is_due
    }
  })
}

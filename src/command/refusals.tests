// Purities and feeds that no column can meet, and how their azeotropes are named.
import server/scenarios { run_command, write_file }
import ../main { high_boiling, job, refusal, with_tool }

test "a purity beyond the azeotrope is refused with its composition" with scenarios {
  with_tool(() => {
    expect run_command("ethanol.csv -f 100,0.3 -d 0.95 -b 0.02") == refusal(
      1,
      "the distillate purity is at or beyond the azeotrope at 0.8943, "
        + "where vapor and liquid have the same makeup",
    )
  })
}

test "an azeotrope is named even when it's the last mixture measured" with scenarios {
  with_tool(() => {
    write_file("curve.csv", "x,y\n0.2,0.5\n0.5,0.7\n0.8,0.8\n")
    expect run_command("curve.csv -f 100,0.3 -d 0.9 -b 0.2") == refusal(
      1,
      "the distillate purity is at or beyond the azeotrope at 0.8000, "
        + "where vapor and liquid have the same makeup",
    )
  })
}

test "an azeotrope that parts a feed from the purities is named" with scenarios {
  with_tool(() => {
    write_file("curve.csv", "x,y\n0.2,0.5\n0.5,0.7\n0.8,0.8\n0.9,0.87\n")
    for (command, number, azeotrope) in [
      ("ethanol.csv -f 100,0.95 -d 0.8 -b 0.02", 1, "0.8943"),
      ("ethanol.csv -f 100,0.3 -d 0.97 -b 0.92", 1, "0.8943"),
      ("curve.csv -f 50,0.01 -f 100,0.95 -d 0.7 -b 0.05", 2, "0.8000"),
    ] {
      expect run_command(command) == refusal(
        1,
        "feed {number} has to be richer than the bottoms and leaner than the distillate, "
          + "and the azeotrope at {azeotrope} is in the way",
      )
    }
  })
}

test "an azeotrope is never printed on the wrong side of the purity" with scenarios {
  with_tool(() => {
    write_file("above.csv", "x,y\n0.2,0.5\n0.6,0.7\n0.89434,0.89434\n")
    expect run_command("above.csv -f 100,0.3 -d 0.89432 -b 0.2").stdout
      .contains("with an azeotrope at 0.89434\n")

    write_file("below.csv", "x,y\n0.2,0.5\n0.6,0.7\n0.89426,0.89426\n")
    expect run_command("below.csv -f 100,0.3 -d 0.89428 -b 0.2").stderr
      .contains("beyond the azeotrope at 0.89426,")
  })
}

test "any other job that no column can do is refused with the reason" with scenarios {
  with_tool(() => {
    write_file("high-boiling.csv", high_boiling)
    write_file("hugging.csv", "x,y\n0.2,0.7\n0.8,0.81\n")
    for (command, message) in [
      ("ethanol.csv -f 100,0.3 -d 0.8 -b 0", "no number of trays makes the bottoms perfectly pure"),
      (
        "hugging.csv -f 100,0.3 -d 1 -b 0.1",
        "no number of trays makes the distillate perfectly pure",
      ),
      (
        "ethanol.csv {job} -f 5,0.85",
        "feed 2 has to be richer than the bottoms and leaner than the distillate",
      ),
      (
        "hugging.csv -f 100,0.3 -d 0.99999999 -b 0.1",
        "the compositions are too close together to calculate with",
      ),
    ] {
      expect run_command(command) == refusal(1, message)
    }

    expect run_command("high-boiling.csv -f 100,0.6 -d 0.9 -b 0.3") == refusal(
      1,
      "the bottoms purity is at or beyond the azeotrope at 0.3500, "
        + "where vapor and liquid have the same makeup",
    )
    expect run_command("high-boiling.csv -f 100,0.2 -d 0.3 -b 0.1") == refusal(
      1,
      "the vapor is no richer than the liquid at 0.2000; give the curve, feeds and purities as "
        + "fractions of the liquid that's more volatile there",
    )
  })
}

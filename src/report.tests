// These tests go by the printed figures alone, as an engineer would.
import ./comparison { Reflux }
import ./samples { Job, Percent }

const rates = Rates {
  tray_price: 5000.0,
  heating_price: 10.0,
  cooling_price: 0.5,
  latent_heat: 35.0,
  hours: 8000.0,
}

// The report, or the message if no choice has a design.
fn printed(column: Column, given: [Reflux]) -> Text {
  choices = comparison.compare(column, given, rates)
  best = comparison.cheapest(choices) else return no_design(column, choices)
  text(column, rates, choices, best)
}

// The words in each row of the table that has this heading.
fn table_rows(report: Str, heading: Str) -> List<List<Text>> {
  lines = report.lines()
  top = lines.find_where(line => line.contains(heading)) else return []
  count = lines[top..].find_where(line => line.is_empty()) else panic("a blank line ends a table")
  lines[top + 1..top + count].map(line => line.words().map(word => "{word}"))
}

fn number(word: Str) -> F64 { word.to_float() else panic("it's a number") }

test "each row's reflux, given back as it's printed, gives the same row" (
  job: Job,
  excess: Percent,
) {
  column = Column(job.separation())
  multiples = [0.999999, 1.0, 1.0 + F64(excess * excess) / 1e5, 2.0]
  close = multiples.map(multiple => Reflux.times_minimum(multiple)) + [:ratio(F64(excess) / 7.0)]
  for report in [printed(column, []), printed(column, close)] {
    rows = table_rows(report, "R/Rmin")
    if rows.is_empty() { continue }
    expect printed(column, rows.map(row => Reflux.ratio(number(row[0])))) == report
  }
}

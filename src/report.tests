// These tests go by the printed figures alone, as an engineer would.
import ./comparison { Reflux, TrayLimit }
import ./curve { Curve }
import ./efficiency { ideal }
import ./feed { Feed }
import ./samples {
  Decades, HardJob, Hundredths, Job, Percent, TraceJob, default_rates, efficiency_of, ethanol_water,
  least_lift, rough_points,
}

// The two lines that may follow the cost table.
pub const hint = "The cheapest is the highest reflux priced, so a higher one may cost less."

pub const blurred =
  "Totals this small are blurred by rounding, so give the prices in a smaller unit."

// The report, or the message if no choice has a design.
fn printed(
  column: Column,
  given: [Reflux],
  efficiency: Efficiency? = none,
  max_trays: TrayLimit? = none,
) -> Text {
  request = Request { refluxes: given, rates: default_rates, efficiency, max_trays }
  text(Plan(column, request) catch no_plan { return no_design(column, no_plan) })
}

// The top of the report, for a column that needn't have any design.
fn printed_summary(column: Column) -> Text {
  request = Request { refluxes: [], rates: default_rates, efficiency: none, max_trays: none }
  summary(column, request, spare_vapor: 1.0)
}

// The words in each row of the table that has this heading.
fn table_rows(report: Str, heading: Str) -> List<List<Text>> {
  lines = report.lines()
  top = lines.find_where(line => line.contains(heading)) else return []
  count = lines[top..].find_where(line => line.is_empty() or line == hint or line == blurred)
    else panic("it ends")
  lines[top + 1..top + count].map(line => line.words().map(word => "{word}"))
}

fn number(word: Str) -> F64 { word.to_float() else panic("it's a number") }

test "each row's reflux, given back as it's printed, gives the same row" (
  job: Job,
  excess: Percent,
) {
  column = Column(job.separation())
  multiples = [0.999999, 1.0, 1.0 + F64(excess * excess) / 1e5, 2.0]
  close = multiples.map(multiple => Reflux.times_minimum(multiple)) + [:ratio(F64(excess) / 7.0)]
  for report in [printed(column, []), printed(column, close)] {
    rows = table_rows(report, "R/Rmin")
    if rows.is_empty() { continue }
    expect printed(column, rows.map(row => Reflux.ratio(number(row[0])))) == report
  }
}

type FewPercents = List<Percent> where 1 <= it.size <= 4

// Ratios on both sides of the minimum. A share of `par` gives one that's just above it.
fn refluxes_around_minimum(column: Column, shares: FewPercents, par: F64) -> List<Reflux> {
  shares.map(share => Reflux.ratio((column.minimum.ratio + 0.1) * F64(share) / par))
}

test "more reflux is suggested just when the costs fall to the last design, with trays to save" (
  job: Job,
  shares: FewPercents,
) {
  column = Column(job.separation())
  ratios = refluxes_around_minimum(column, shares, par: 40.0)
  report = printed(column, ratios + each([], [Reflux.ratio(1e30)]))
  rows = table_rows(report, "R/Rmin")
  designs = rows.filter(row => row[2] != "-")
  is_due =
    designs.size >= 2 and designs.last() is some(last) and last.has("cheapest") and last[2] != "1"
  expect report.count(hint) == if is_due { 1 } else { 0 }
  if is_due {
    expect report.contains("\n{hint}\n\nAt reflux") and not report.contains("\n\n{hint}")
  }
}

// The numbers on the summary's line with this label.
fn figures(report: Str, label: Str) -> List<F64> {
  line = report.lines().first_where(line => line.starts_with(label)) else panic("it's there")
  line[label.size..].words().filter_map(word => word.trim_suffix(",").to_float())
}

fn printed_feeds(report: Str, count: Int) -> List<Feed> {
  List.filled_by(count, at => {
    [flow, fraction, q] = figures(report, "Feed {at + 1}") else panic("a feed has three figures")
    Feed { flow, fraction, q }
  })
}

// The efficiencies above and below the feeds.
fn printed_efficiencies(report: Str) -> (F64, F64) {
  if not report.contains("\nEfficiency") { return (1.0, 1.0) }
  shown = figures(report, "Efficiency")
  (shown[0], shown[shown.size - 1])
}

// A column as a row of the report describes it.
data Built {
  feeds: List<Feed>,
  reflux: F64,
  count: Int,
  feed_trays: List<Int>,
  efficiencies: (F64, F64),
}

fn Built.efficiency(self, tray: Int) -> F64 {
  (top, bottom) = @efficiencies
  if @feed_trays.all(entered => tray < entered) { return top }
  if @feed_trays.all(entered => tray >= entered) { bottom } else { min(top, bottom) }
}

// Balances each stage from the reboiler up, with this distillate flow and these bottoms. Returns
// the stages from the top down.
fn Built.stages(self, curve: Curve, top_flow: F64, bottoms: F64) -> List<Point> {
  bottom_flow = @feeds.sum(feed => feed.flow) - top_flow
  var up = (@reflux + 1.0) * top_flow - @feeds.sum(feed => (1.0 - feed.q) * feed.flow)
  var down = up + bottom_flow, light = bottom_flow * bottoms
  var stages: List<Point> = [curve.point_at(bottoms)]
  for tray in reverse 1..@count + 1 {
    expect up > 0.0 and down > 0.0

    // With bottoms that are richer than need be, the steps run off the top.
    below = stages[stages.size - 1].vapor
    liquid = min((up * below + light) / down, 1.0)
    shortfall = (1.0 - @efficiency(tray)) * (curve.vapor_over(liquid) - below)
    stages.push(Point { liquid, vapor: curve.vapor_over(liquid) - shortfall })
    for at, feed in @feeds {
      if @feed_trays[at] != tray { continue }
      down -= feed.q * feed.flow
      up += (1.0 - feed.q) * feed.flow
      light -= feed.flow * feed.fraction
    }
  }

  stages.reversed()
}

// The stages, with the products split just as these purities need.
fn Built.stages_for(self, curve: Curve, distillate: F64, bottoms: F64) -> List<Point> {
  top_flow = @feeds.sum(feed => feed.flow * (feed.fraction - bottoms)) / (distillate - bottoms)
  @stages(curve, top_flow, bottoms)
}

// Whether both products are at least this pure when this much distillate is drawn off. The flow
// ties one purity to the other, so it's enough to try the richest bottoms that would satisfy both.
fn Built.makes(self, curve: Curve, top_flow: F64, distillate: F64, bottoms: F64) -> Bool {
  (fed, light) = (@feeds.sum(feed => feed.flow), @feeds.sum(feed => feed.flow * feed.fraction))
  richest = min(bottoms, (light - top_flow * distillate) / (fed - top_flow))
  richest > 0.0
    and @stages(curve, top_flow, richest)[0].vapor
      >= (light - (fed - top_flow) * richest) / top_flow
}

// Half a unit in the last place of the figure that ends this line of the summary.
fn half_digit(report: Str, label: Str) -> F64 {
  line = report.lines().first_where(line => line.starts_with(label)) else panic("it's there")
  0.5 / 10.0.powi((line.cut_last('.').1 else panic("it has places")).size)
}

fn whole_number(word: Str) -> Int {
  word.replace(",", "").to_int() else panic("it's a whole number")
}

// The cost table's rows, without any column of ideal counts.
fn cost_rows(report: Str) -> List<List<Text>> {
  rows = table_rows(report, "R/Rmin")
  if report.contains("  Ideal  ") { rows.map(row => row[..2] + row[3..]) } else { rows }
}

fn check_as_printed(column: Column, given: [Reflux], efficiency: Efficiency? = none) {
  separation = column.separation
  (top, bottom) = (separation.distillate, separation.bottoms)
  report = printed(column, given, efficiency)
  rows = cost_rows(report).filter(row => row[2] != "-")
  if rows.is_empty() {
    expect report.contains("(needs over 100,000 trays); the minimum")
    return
  }

  expect figures(report, "Distillate")[1] == top.fraction
  expect figures(report, "Bottoms")[1] == bottom.fraction

  // Drawing off the flows that are printed leaves each impurity close to what was asked for.
  for slip in [
    figures(report, "Distillate")[0] - top.flow,
    figures(report, "Bottoms")[0] - bottom.flow,
  ] {
    expect slip.abs() / bottom.flow < 0.051 * bottom.fraction
    expect slip.abs() / top.flow < 0.051 * (1.0 - top.fraction)
  }

  feeds = printed_feeds(report, separation.feeds.size)
  feeds_end = 3 + feeds.size
  total_at = feeds_end + 4
  expect rows.count(row => row.has("cheapest")) == 1
  for row in rows {
    feed_trays = row[3..feeds_end].map(word => whole_number(word))
    built = Built {
      feeds,
      reflux: number(row[0]),
      count: whole_number(row[2]),
      feed_trays,
      efficiencies: printed_efficiencies(report),
    }

    stages = built.stages_for(separation.curve, top.fraction, bottom.fraction)

    // Where a tray lands right on the purity, the two calculations may round it to either side.
    expect stages[0].vapor >= top.fraction - 1e-14
    expect stages.size == 2 or stages[1].vapor < top.fraction + 1e-14

    // Whichever product is drawn off at its printed flow, both are as pure as they're printed.
    for top_flow in [
      figures(report, "Distillate")[0],
      feeds.sum(feed => feed.flow) - figures(report, "Bottoms")[0],
    ] {
      expect built.makes(
        separation.curve,
        top_flow,
        top.fraction - half_digit(report, "Distillate"),
        bottom.fraction + half_digit(report, "Bottoms"),
      )
    }

    costs = row[total_at - 3..total_at].map(word => whole_number(word))
    expect costs[0] == 5000 * whole_number(row[2]) and costs.sum() == whole_number(row[total_at])
    if row.has("cheapest") {
      expect rows.all(other => costs.sum() <= whole_number(other[total_at]))
      kind = if efficiency is none { "ideal" } else { "real" }
      expect report.contains("At reflux {row[0]}, {built.count.with_commas()} {kind} tray")
      check_tray_table(report, stages, built, efficiency is not none)
    }
  }
}

fn check_tray_table(report: Str, stages: [Point], built: Built, is_real: Bool) {
  rows = table_rows(report, "Liquid x")
  expect rows.size == stages.size
  expect number(rows[0][2]) >= figures(report, "Distillate")[1]
  expect number(rows[rows.size - 1][1]) == figures(report, "Bottoms")[1]
  for at, row in rows {
    expect row[0] == if at == rows.size - 1 { "Reboiler" } else { "{at + 1}" }
    expect number(row[1]).is_near(stages[at].liquid, 6e-5)
    expect number(row[2]).is_near(stages[at].vapor, 6e-5)
    if is_real {
      expect number(row[3]) == if at == built.count { 1.0 } else { built.efficiency(at + 1) }
    }

    var marks = List<Text>()
    for index, tray in built.feed_trays {
      if tray == at + 1 { marks.push("<- feed {index + 1}") }
    }

    expect row[if is_real { 4 } else { 3 }..].join(" ") == marks.join(" ")
  }
}

test "each column that's built as printed, from ideal or real trays, gives the purities" (
  job: HardJob,
  top: Hundredths,
  bottom: Hundredths,
) {
  separation = job.separation()

  // Any closer to the diagonal, rounding moves one calculation's trays away from another's.
  if least_lift(separation) < 1e-9 { return }
  column = Column(separation)
  given: List<Reflux> = [:times_minimum(1.05), :ratio(1.5 * column.minimum.ratio + 0.5)]
  check_as_printed(column, given)
  check_as_printed(column, given, efficiency_of(top, bottom))
}

test "the ideal counts are those without an efficiency, and at 1 so is all the rest" (
  job: Job,
  top: Hundredths,
  bottom: Hundredths,
) {
  column = Column(job.separation())
  given: List<Reflux> = [
    :times_minimum(1.0),
    :times_minimum(1.3),
    :ratio(column.minimum.ratio + 2.0),
  ]
  (plain, at_one) = (printed(column, given), printed(column, given, ideal))
  expect cost_rows(at_one) == cost_rows(plain)
  expect table_rows(at_one, "Liquid x").map(row => row[..3] + row[4..])
    == table_rows(plain, "Liquid x")

  for at, row in table_rows(printed(column, given, efficiency_of(top, bottom)), "R/Rmin") {
    ideal_row = cost_rows(plain)[at]
    expect row[..2] == ideal_row[..2]
    expect row[2] == if row[3] == "-" { "-" } else { ideal_row[2] }
  }
}

// A row of a cost table that has a design.
data Listed { reflux: Text, trays: Int, total: Int }

fn listed_designs(report: Str) -> List<Listed> {
  cost_rows(report).filter(row => row[2] != "-").map(row => {
    total = row.last_where(word => word[0].is_digit()) else panic("it has figures")
    Listed { reflux: row[0], trays: whole_number(row[2]), total: whole_number(total) }
  })
}

// Edits a report that has no limit into the one that's due, as far as the end of the cost table.
fn with_limit(plain: Str, limit: Int, chosen: Listed) -> Text {
  designs = listed_designs(plain)
  is_cheapest = designs.all(other => chosen.total <= other.total)
  var due = ""
  for line in plain.cut_text("\nAt reflux").0.lines() {
    if line == hint { continue }
    due.add(line.trim_suffix("  cheapest"))
    if designs.first_where(row => line.trim().starts_with("{row.reflux} ")) is some(row) {
      if row.trays > limit { due.add("  too tall") }
      if row == chosen {
        due.add(if is_cheapest { "  cheapest" } else { "  cheapest that fits" })
      }
    }

    due.add("\n")
    if line.starts_with("Minimum reflux") { due.add("Tray limit      {limit}\n") }
  }

  if is_cheapest and designs.size >= 2 and designs.last() == chosen and chosen.trays > 1 {
    due.add("{hint}\n")
  }

  due
}

test "a limit only marks the cost table, and picks the lowest total that fits" (
  job: Job,
  shares: FewPercents,
  efficiencies: (Hundredths, Hundredths)?,
) {
  column = Column(job.separation())
  given = refluxes_around_minimum(column, shares, par: 20.0)
  efficiency = efficiencies.map(((top, bottom)) => efficiency_of(top, bottom))
  plain = printed(column, given, efficiency)
  designs = listed_designs(plain)
  if designs.is_empty() { expect printed(column, given, efficiency, 1) == plain }

  for limit in designs.flat_map(row => [max(row.trays - 1, 1), row.trays]) {
    report = printed(column, given, efficiency, limit)
    fitting = designs.filter(row => row.trays <= limit)
    chosen = fitting.min_by(row => (row.total, number(row.reflux))) else {
      shortest = designs.min_by(row => (row.trays, number(row.reflux))) else panic("there's one")
      expect report.cut(';').0
        == "no design fits --max-trays {limit}: "
          + "the shortest needs {shortest.trays} trays, at reflux {shortest.reflux}"
      continue
    }

    alone = printed(column, [:ratio(number(chosen.reflux))], efficiency)
    trays = alone.cut_text("\nAt reflux").1 else panic("it has a design")
    expect report == "{with_limit(plain, limit, chosen)}\nAt reflux{trays}"
    expect table_rows(report, "Liquid x").count(row => row[0] != "Reboiler") <= limit
  }
}

// What a design costs, in units of `unit`, before any rounding.
fn exact_cost(separation: Separation, design: Design, unit: F64) -> F64 {
  condensed = (design.reflux + 1.0) * separation.distillate.flow
  boiled = condensed - separation.feeds.sum(feed => (1.0 - feed.q) * feed.flow)
  (5000.0 * F64(design.trays.size) + 280.0 * (10.0 * boiled + 0.5 * condensed)) / unit
}

test "in any unit of money, the pick is within rounding of the cheapest, or there's a warning" (
  job: Job,
  shares: FewPercents,
  decades: Decades,
  limit: Percent?,
) {
  column = Column(job.separation())
  unit = 10.0.powi(decades)
  scaled = Rates {
    ..default_rates,
    tray_price: 5000.0 / unit,
    heating_price: 10.0 / unit,
    cooling_price: 0.5 / unit,
  }

  given = refluxes_around_minimum(column, shares, par: 20.0)
  choices = comparison.compare(column, given, scaled)
  max_trays = limit.map(most => TrayLimit(most))
  best = comparison.cheapest(choices, max_trays) else return
  plan = Plan(column, Request { refluxes: given, rates: scaled, efficiency: none, max_trays })
  expect plan.best == best
  report = text(plan)

  // Rounding three parts moves each total by up to 1.5, which between two of 100 is about 3%.
  cost = exact_cost(column.separation, best.design, unit)
  for choice in choices {
    if choice.outcome is :priced(other) and other.fits(max_trays) {
      expect report.contains(blurred)
        or cost <= 1.031 * exact_cost(column.separation, other.design, unit)
    }
  }

  designs = choices.count(choice => choice.outcome is :priced(_))
  expect report.count(blurred) == if designs >= 2 and best.cost.total() < 100 { 1 } else { 0 }
  if report.contains(blurred) { expect report.contains("\n{blurred}\n\nAt reflux") }
  expect table_rows(report, "R/Rmin").size == choices.size
}

test "ethanol's usual choices, built as printed, give the purities" {
  feed = Feed { flow: each(1000.0, 100.04), fraction: each(0.45, 0.33333) }
  (distillate, bottoms) = (each(0.74, 0.80004, 0.89429), each(0.001, 0.020049, 1e-5))
  column = Column(Separation(ethanol_water(), [feed], distillate, bottoms))
  check_as_printed(column, [])
  check_as_printed(column, [], Efficiency { top: 0.7125, bottom: 0.5 })
}

test "a column whose reboiler barely boils, built as printed, gives the purities" (
  place: Percent,
  decades: Decades,
) {
  feed = Feed { flow: 100.0, fraction: 0.3 + F64(place) / 700.0, q: each(0.0, -1.0) }
  column = Column(Separation(ethanol_water(), [feed], 0.77, 0.3))
  expect column.minimum.bottleneck == :no_boilup
  efficiency = each(none, some(efficiency_of(70, 50)), some(efficiency_of(50, 70)))
  check_as_printed(column, [:times_minimum(1.0 + 1.0 / 10.0.powi(decades))], efficiency)
}

test "the distillate that's printed draws off enough ethanol to clean the bottoms" {
  column = Column(Separation(ethanol_water(), [Feed { flow: 100.0, fraction: 0.3 }], 0.89429, 0.02))
  drawn = figures(printed(column, []), "Distillate")[0]

  // No column can do better than to draw it off as the azeotrope.
  expect ((30.0 - drawn * 0.8943) / (100.0 - drawn)).to_fixed(4) == "0.0200"
}

test "a report's azeotropes and last measurements are on the right sides of its purities" (
  job: HardJob,
) {
  separation = job.separation()
  column = Column(separation) catch :beyond_precision { return }
  (low, high) = (separation.bottoms.fraction, separation.distillate.fraction)
  report = printed_summary(column)

  // The first figure on the line counts the mixtures.
  shown = figures(report, "Curve")[1..]
  expect shown.size == separation.curve.azeotropes.size
  for at, azeotrope in separation.curve.azeotropes {
    expect shown[at].is_near(azeotrope, 5.1e-5)
    expect if azeotrope < low { shown[at] < low } else { shown[at] > high }
  }

  for line in report.lines() {
    if line.contains("no mixture above") { expect figures(line, "Warning")[0] < high }
    if line.contains("no mixture below") { expect figures(line, "Warning")[0] > low }
  }
}

// Whether the feed's q-line meets the curve within a trillionth of this liquid.
fn meets_curve_at(feed: Feed, curve: Curve, liquid: F64) -> Bool {
  mixes = [liquid * (1.0 - 1e-12), liquid, liquid * (1.0 + 1e-12)].map(
    near => feed.q * near + (1.0 - feed.q) * curve.vapor_over(near)
  )
  mixes.any(mix => mix <= feed.fraction) and mixes.any(mix => mix >= feed.fraction)
}

fn check_pinch_name(separation: Separation) {
  column = Column(separation) catch :beyond_precision { return }
  :pinch(point, _) = column.minimum.bottleneck else return
  are_met = separation.feeds.map(feed => meets_curve_at(feed, separation.curve, point.liquid))
  report = printed_summary(column)
  expect report.contains("a tangent pinch") == not are_met.has(true)
  if report.cut_text("pinched by feed ").1 is some(rest) {
    expect are_met[whole_number(rest.cut(' ').0) - 1]
  }
}

test "a pinch is a feed's just when it's on that feed's q-line" (lean: TraceJob, hard: HardJob) {
  check_pinch_name(lean.separation())
  check_pinch_name(hard.separation())
}

test "whatever gives the minimum warns of each purity outside the measurements" (job: Job) {
  column = Column(job.separation())
  liquids = rough_points(job.first_point, job.more_points).map(point => point.liquid)
  (low, high) = (column.separation.bottoms.fraction, column.separation.distillate.fraction)
  output = printed(column, [:ratio(each(0.0, 0.9, 2.0) * column.minimum.ratio)])
  expect output.contains("no mixture above") == liquids.all(liquid => liquid < high)
  expect output.contains("no mixture below") == liquids.all(liquid => liquid > low)
}

// A measured mixture in whole percents, so that ties are exact.
data Measured { liquid: Int, lift: Int }

// Where the line from `inner` through `outer` meets the diagonal, if it gets there by the purity.
fn meeting(inner: Measured, outer: Measured, purity: Int) -> F64? {
  if not (0 < outer.lift < inner.lift) { return none }
  (run, drop) = (outer.liquid - inner.liquid, inner.lift - outer.lift)
  if outer.lift * run.abs() > drop * (purity - outer.liquid) * run.sign() { return none }
  F64(outer.liquid * drop + outer.lift * run) / F64(100 * drop)
}

// Takes one end's warnings off the front of the list. The mixtures are in order toward that end.
fn check_end(edit left: List<Text>, mixtures: [Measured], product: Str, purity: Int) {
  (side, outward) = if product == "distillate" { ("above", 1) } else { ("below", -1) }
  outer = mixtures[mixtures.size - 1]
  if (purity - outer.liquid) * outward > 0 { expect left.remove(0).contains("no mixture {side}") }

  exact = meeting(mixtures.get(mixtures.size - 2) else return, outer, purity) else return
  expect not left.is_empty()
  warning = left.remove(0)
  expect warning.ends_with(", so the {product} purity may be out of reach")
  shown = figures(warning, "the measurements head for an azeotrope near x =")[0]
  expect shown.is_near(exact, 5.1e-5)
  expect (F64(purity) / 100.0 - shown).sign() == (F64(purity) / 100.0 - exact).sign()
}

test "a purity gets a second warning just when the measurements meet the diagonal by then" (
  first: (Percent, Percent),
  more: List<(Percent, Percent)>,
) {
  points = rough_points(first, more)
  curve = Curve.fit(points)
  mixtures = points.map(point => Measured {
    liquid: percent(point.liquid),
    lift: percent(point.vapor) - percent(point.liquid),
  })

  for start in 1..99 {
    for (low, high) in [(start, start + 1), (start, 99), (1, start + 1)] {
      feed = Feed { flow: 1.0, fraction: F64(low + high) / 200.0 }
      separation = Separation(curve, [feed], F64(high) / 100.0, F64(low) / 100.0) catch _ {
        continue
      }

      var left = warnings(separation)
      check_end(edit left, mixtures, "distillate", high)
      check_end(edit left, mixtures.reversed(), "bottoms", low)
      expect left.is_empty()
    }
  }
}

fn percent(fraction: F64) -> Int { whole_number((100.0 * fraction).to_fixed(0)) }

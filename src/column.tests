import ./balance_model { model_carried }
import ./feed { Feed }
import ./samples {
  Decades, HardJob, Hundredths, Job, Percent, TraceJob, curve_of, efficiency_of, ethanol_water,
  ideal_column, ideal_curve, ideal_vapor, least_lift,
}

const half_and_half = Feed { flow: 100.0, fraction: 0.5 }

test "a textbook column, stepped down from the top on the exact curve, has as many stages" {
  reflux = each(1.11, 1.2, 1.5, 2.0, 3.0, 10.0)
  var vapor = 0.95, stages = 1
  loop {
    liquid = ideal_vapor(1.0 / 2.5, vapor)
    if liquid <= 0.05 { break }
    rectifying = (reflux * liquid + 0.95) / (reflux + 1.0)
    stripping = ((reflux + 2.0) * liquid - 0.05) / (reflux + 1.0)
    vapor = min(rectifying, stripping)
    stages += 1
  }

  expect ideal_column([half_and_half], 0.95, 0.05).design(reflux).trays.size == stages - 1
}

test "at total reflux, the count is Fenske's, rounded up" {
  impurity = each(0.1, 0.01, 0.001, 1e-6)
  stages = 2.0 * ((1.0 - impurity) / impurity).ln() / 2.5.ln()
  design = ideal_column([half_and_half], 1.0 - impurity, impurity).design(1e12)
  expect F64(design.trays.size + 1) == stages.ceil()
}

test "reflux at or below the minimum gets no design, whichever way the minimum was rounded" {
  for percent in 71..100 {
    // On paper, the minimum is (distillate - 0.7) / (0.7 - 0.5).
    (distillate, minimum) = (F64(percent) / 100.0, F64(percent - 70) / 20.0)
    curve = curve_of([(0.2, 0.45), (0.5, 0.7), (0.8, 0.95)])
    column = Column(Separation(curve, [half_and_half], distillate, 0.05))
    for reflux in [minimum, minimum * 0.999, 0.0, -1.0, F64.nan()] {
      expect column.design(reflux) fails :too_little_reflux
    }

    expect column.design(minimum + 1e-6).trays[0].vapor >= distillate
  }
}

test "a feed still enters a tray when the reboiler alone would do" {
  design = ideal_column([half_and_half], 0.6, 0.45).design(1.0)
  expect design.reboiler.vapor > 0.6
  expect design.trays.size == 1 and design.feed_trays == [1]
}

test "a feed that's barely richer than the bottoms enters the lowest tray" {
  feeds = [Feed { flow: 100.0, fraction: 0.051 }, half_and_half]
  design = ideal_column(feeds, 0.95, 0.05).design(3.0)
  expect design.feed_trays[0] == design.trays.size
}

test "a feed that's split in two gives the same column" {
  half = Feed { flow: 50.0, fraction: 0.5 }
  whole = ideal_column([half_and_half], 0.95, 0.05).design(1.5)
  split = ideal_column([half, half], 0.95, 0.05).design(1.5)
  expect split.trays.size == whole.trays.size
  expect split.feed_trays == whole.feed_trays + whole.feed_trays
}

test "a lean liquid enters above a richer vapor" {
  feeds = [Feed { flow: 100.0, fraction: 0.5, q: 0.0 }, Feed { flow: 100.0, fraction: 0.48 }]
  design = ideal_column(feeds, 0.98, 0.02).design(2.2)
  expect design.feed_trays[1] < design.feed_trays[0]
}

test "stepping stops when there would be no end of trays" {
  column = Column(Separation(ideal_curve(1.00001), [half_and_half], 0.99, 0.01))
  expect column.design(1e9) fails :too_many_trays(100_000)
}

test "the step budget counts real trays" {
  column = Column(Separation(ideal_curve(1.002), [half_and_half], 0.99, 0.01))
  expect column.design(1e9).trays.size < 5000
  expect column.design(1e9, efficiency_of(1, each(1, 2))) fails :too_many_trays(100_000)
}

test "a column that outruns the step budget says so, even if an early feed would get it stuck" {
  curve = curve_of([(0.01, 0.03), (0.02, 0.03), (0.03, ideal_vapor(1.5, 0.03))])
  feed = Feed { flow: 1.0, fraction: 0.040224, q: 0.0 }
  column = Column(Separation(curve, [feed], 0.996, 0.0004))
  expect column.design(82.3, efficiency_of(9, 1), step_budget: 500) fails :too_many_trays(500)
}

test "a real tray's step that's lost in rounding gets no design" {
  curve = curve_of([(0.051, 0.0742), (0.0595, 0.1105)])
  column = Column(Separation(curve, [Feed { flow: 1.0, fraction: 0.006 }], 0.6, 5e-9))
  expect least_lift(column.separation) < 1e-14
  expect column.design(1e17, efficiency_of(each(1, 2), 1)) fails :beyond_precision
}

test "a column may have just as many trays as the step budget" {
  column = ideal_column([half_and_half], 0.95, 0.05)
  efficiency = each(efficiency_of(90, 30), efficiency_of(30, 90))
  design = column.design(3.0, efficiency)
  expect column.design(3.0, efficiency, design.trays.size) == design
  expect column.design(3.0, efficiency, design.trays.size - 1) fails :too_many_trays(_)
}

// The vapor that leaves each stage of this column, when the stages hold these liquids.
fn vapors_over(separation: Separation, design: Design, liquids: [F64]) -> List<F64> {
  var vapors = liquids.map(liquid => F64(separation.curve.vapor_over(liquid)))
  for at in reverse 0..design.trays.size {
    share = design.efficiency_of(at + 1)
    vapors[at] = share * vapors[at] + (1.0 - share) * vapors[at + 1]
  }

  vapors
}

// Starts the column up full of feed, with the design's flows, and runs it until it settles. Returns
// the distillate and the bottoms. It knows nothing of operating lines.
fn run_column(separation: Separation, design: Design) -> (F64, F64) {
  count = design.trays.size
  returned = design.reflux * separation.distillate.flow
  var liquids = List.filled(count + 1, separation.feeds[0].fraction)
  loop {
    before = liquids
    vapors = vapors_over(separation, design, liquids)
    var down = returned, up = returned + separation.distillate.flow, above = vapors[0]
    for at in 0..count {
      var gain = down * above - up * vapors[at]
      for index, feed in separation.feeds {
        if design.feed_trays[index] != at + 1 { continue }
        gain += feed.flow * feed.fraction
        down += feed.q * feed.flow
        up -= (1.0 - feed.q) * feed.flow
      }

      above = liquids[at]
      liquids[at] += (gain + up * vapors[at + 1] - down * liquids[at]) / 5000.0
    }

    liquids[count] += (down * above - up * vapors[count] - (down - up) * liquids[count]) / 5000.0
    changes = List.filled_by(count + 1, at => (liquids[at] - before[at]).abs())
    if changes.all(change => change < 1e-8) { break }
  }

  (vapors_over(separation, design, liquids)[0], liquids[count])
}

test "a column that's built and run as designed makes both purities, and one tray less doesn't" {
  feeds = [
    Feed { flow: 60.0, fraction: 0.15, q: each(1.3, 0.5) },
    Feed { flow: 40.0, fraction: 0.5, q: each(1.0, -0.2) },
  ]
  column = Column(Separation(ethanol_water(), feeds, 0.8, 0.02))
  efficiency = each(ideal, efficiency_of(90, 50), efficiency_of(60, 90))
  design = column.design(1.5 * column.minimum.ratio, efficiency)
  (distillate, bottoms) = run_column(column.separation, design)
  expect distillate >= 0.8 and bottoms <= 0.02

  feed_trays = design.feed_trays.map(tray => tray - 1)
  shorter = Design { ..design, trays: design.trays[1..], feed_trays }
  expect run_column(column.separation, shorter).0 < 0.8
}

// The model: the liquid that passes this vapor, when the feeds in the bits of `above` enter higher
// up. It's none if a flow would be negative.
fn model_liquid(separation: Separation, reflux: F64, above: Int, vapor: F64) -> F64? {
  var down = reflux * separation.distillate.flow, up = down + separation.distillate.flow
  for at, feed in separation.feeds {
    if ((above >> at) & 1) == 1 {
      down += feed.q * feed.flow
      up -= (1.0 - feed.q) * feed.flow
    }
  }

  if down > 0.0 and up > 0.0 {
    vapor - model_carried(separation, above, vapor) / down
  } else {
    none
  }
}

// The model of a tray's vapor, when the feeds in the bits of `above` enter that tray or a higher
// one.
fn model_vapor(
  separation: Separation,
  efficiency: Efficiency,
  above: Int,
  below: F64,
  liquid: F64,
) -> F64 {
  share = match above.count_ones() {
    0 => efficiency.top
    count if count == separation.feeds.size => efficiency.bottom
    else => min(efficiency.top, efficiency.bottom)
  }

  equilibrium = separation.curve.vapor_over(liquid)
  if share == 1.0 { equilibrium } else { below + share * (equilibrium - below) }
}

// The richest vapor that this many trays can give, over every choice of feed trays.
fn best_vapor(separation: Separation, reflux: F64, efficiency: Efficiency, tray_count: Int) -> F64 {
  all_feeds = (1 << separation.feeds.size) - 1

  // For each set of feeds that's still to enter, this is the richest vapor so far.
  var best = List.filled(all_feeds + 1, 0.0)
  best[all_feeds] = separation.curve.vapor_over(separation.bottoms.fraction)
  for _ in 0..tray_count {
    var next = List.filled(all_feeds + 1, 0.0)
    for above, vapor in best {
      liquid = model_liquid(separation, reflux, above, vapor) else continue
      if vapor == 0.0 or liquid < 0.0 { continue }
      leaving = model_vapor(separation, efficiency, above, vapor, min(liquid, 1.0))
      for left in 0..=all_feeds {
        if (left & above) != left { continue }
        next[left] = max(next[left], leaving)
      }
    }

    best = next
  }

  best[0]
}

fn reflux_above_minimum(column: Column, excess: Percent) -> F64 {
  column.minimum.ratio + (1.0 + column.minimum.ratio) * F64(excess * excess) / 2000.0
}

// `drift` is how far rounding in the lowest trays may have moved the top vapor.
fn check_design(separation: Separation, excess: Percent, efficiency: Efficiency, drift: F64 = 0.0) {
  column = Column(separation) catch :beyond_precision {
    expect least_lift(separation) < 3e-15
    return
  }

  reflux = reflux_above_minimum(column, excess)
  design = column.design(reflux, efficiency, step_budget: 500) catch reason {
    // A real tray's share of a tiny step can be lost in rounding, where the whole step isn't.
    step = least_lift(separation) * min(efficiency.top, efficiency.bottom)
    expect reason == :too_many_trays(500)
      or (reason == :beyond_precision and efficiency != ideal and step < 1e-13)
    expect best_vapor(separation, reflux, efficiency, 500) < separation.distillate.fraction
    return
  }

  count = design.trays.size
  expect design.feed_trays.size == separation.feeds.size
  expect design.feed_trays.all(tray => 1 <= tray <= count)

  stages = design.trays + [design.reboiler]
  for at, tray in design.trays {
    var above = 0
    for index, entered in design.feed_trays {
      if entered <= at + 1 { above += 1 << index }
    }

    liquid = model_liquid(separation, reflux, above, stages[at + 1].vapor)
    expect liquid is some(expected) and tray.liquid.is_near(expected, 1e-12 * expected)
    expect tray.vapor
      == model_vapor(separation, efficiency, above, stages[at + 1].vapor, tray.liquid)
  }

  expect design.trays[0].vapor >= separation.distillate.fraction

  // At high purity, a whole tray gains less than any fixed tolerance.
  sliver = (stages[0].vapor - stages[1].vapor) / 1000.0 + 1e-14
  expect design.trays[0].vapor.is_near(
    best_vapor(separation, reflux, efficiency, count),
    min(1e-7 + drift, sliver),
  )
  if count > 1 {
    expect best_vapor(separation, reflux, efficiency, count - 1)
      < separation.distillate.fraction + min(1e-9 + drift, sliver)
  }
}

test "every tray balances, and no other feed trays do better" (job: Job, excess: Percent) {
  check_design(job.separation(), excess, ideal)
}

test "every real tray balances, and no other feed trays do better" (
  job: Job,
  excess: Percent,
  top: Hundredths,
  bottom: Hundredths,
) {
  check_design(job.separation(), excess, efficiency_of(top, each(top, bottom)))
}

test "the feed trays are the best near an azeotrope and at high purity" (
  job: HardJob,
  excess: Percent,
  top: Hundredths,
  bottom: Hundredths,
) {
  // Just above an azeotrope the first steps are tiny, and their last bit grows as the steps do.
  separation = job.separation()
  start = separation.curve.point_at(separation.bottoms.fraction)
  drift = 1e-13 * start.liquid / (start.vapor - start.liquid)
  check_design(separation, excess, each(ideal, efficiency_of(top, bottom)), drift)
}

test "no other feed trays save a tray, however lean or cold the feeds are" (
  job: TraceJob,
  closeness: Decades,
  efficiencies: (Hundredths, Hundredths)?,
) {
  column = Column(job.separation())
  reflux = column.minimum.ratio + (1.0 + column.minimum.ratio) / 10.0.powi(closeness)
  efficiency = efficiencies.map(((top, bottom)) => efficiency_of(top, each(top, bottom))) else ideal
  (separation, purity) = (column.separation, column.separation.distillate.fraction)
  design = column.design(reflux, efficiency, step_budget: 500) catch reason {
    expect reason == :too_many_trays(500)
    expect best_vapor(separation, reflux, efficiency, 500) < purity
    return
  }

  count = design.trays.size
  expect best_vapor(separation, reflux, efficiency, count - 1) < purity
  expect best_vapor(separation, reflux, efficiency, count) >= purity
}

test "the better section is stretched past where the operating lines cross" {
  column = ideal_column([half_and_half], 0.95, 0.05)

  // The lines cross at the feed's liquid of 0.5, so a feed would enter the tray just under that.
  early = column.design(3.0, efficiency_of(90, 30))
  feed_at = early.feed_trays[0] - 1
  expect early.trays[feed_at - 1].liquid < early.trays[feed_at].liquid < 0.4

  late = column.design(3.0, efficiency_of(30, 90))
  expect late.trays[late.feed_trays[0]].liquid > 0.5
}

test "lowering an efficiency never saves a tray" (
  job: Job,
  excess: Percent,
  figures: (Hundredths, Hundredths, Hundredths),
) {
  column = Column(job.separation())
  reflux = reflux_above_minimum(column, excess)
  (low, high, other) = (min(figures.0, figures.1), max(figures.0, figures.1), figures.2)
  for (worse, better) in [
    (efficiency_of(low, other), efficiency_of(high, other)),
    (efficiency_of(other, low), efficiency_of(other, high)),
    (efficiency_of(low, low), efficiency_of(high, low)),
    (efficiency_of(high, low), efficiency_of(high, high)),
    (efficiency_of(high, other), ideal),
  ] {
    design = column.design(reflux, worse, step_budget: 2000) catch :too_many_trays(_) { continue }
    expect column.design(reflux, better).trays.size <= design.trays.size
  }
}

test "a curve that hugs the diagonal really needs more trays than the step budget" {
  curve = curve_of([(0.01, 0.02), (0.02, ideal_vapor(1.5, 0.02))])
  column = Column(Separation(curve, [Feed { flow: 1.0, fraction: 0.01392, q: 0.0 }], 0.996, 0.004))
  reflux = 1.0005 * column.minimum.ratio
  expect column.design(reflux) fails :too_many_trays(_)
  expect best_vapor(column.separation, reflux, ideal, full_step_budget) < 0.996
}

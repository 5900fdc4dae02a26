import ./balance_model { model_carried }
import ./feed { Feed }
import ./samples {
  HardJob, Job, Percent, TraceJob, curve_of, ethanol_water, ideal_curve, least_lift,
}

fn ideal_minimum(feeds: [Feed], distillate: F64, bottoms: F64) -> Minimum {
  find(Separation(ideal_curve(2.5), feeds, distillate, bottoms))
}

// Underwood's equations, which are exact for an ideal mixture with one feed.
fn underwood(volatility: F64, feed: Feed, distillate: F64) -> F64 {
  var low = 1.0, high = volatility
  for _ in 0..60 {
    root = (low + high) / 2.0
    total = volatility * feed.fraction / (volatility - root) + (1.0 - feed.fraction) / (1.0 - root)
    if total > 1.0 - feed.q { high = root } else { low = root }
  }

  volatility * distillate / (volatility - low) + (1.0 - distillate) / (1.0 - low) - 1.0
}

test "an ideal mixture's minimum is Underwood's, for cold, boiling and superheated feeds" {
  feed = Feed { flow: 100.0, fraction: each(0.2, 0.443, 0.7), q: each(1.4, 1.0, 0.6, 0.0, -0.5) }
  expect ideal_minimum([feed], 0.98, 0.02).ratio.is_near(underwood(2.5, feed, 0.98), 1e-4)
}

test "a boiling feed pinches at its own composition" {
  feeds = [Feed { flow: 1.0, fraction: 0.5 }]
  minimum = find(Separation(curve_of([(0.5, 0.75)]), feeds, 0.875, 0.125))
  expect minimum
    == Minimum { ratio: 0.5, bottleneck: :pinch(Point { liquid: 0.5, vapor: 0.75 }, 1) }
}

test "near its azeotrope, ethanol pinches far above the feed" {
  minimum = find(Separation(ethanol_water(), [Feed { flow: 100.0, fraction: 0.2337 }], 0.86, 0.02))
  expect minimum.ratio > 1.5 * (0.86 - 0.5445) / (0.5445 - 0.2337)
  expect minimum.bottleneck is :pinch(point, none) and 0.7 < point.liquid < 0.86
}

test "a curve that sags can pinch below the feed" {
  curve = curve_of([(0.1, 0.11), (0.2, 0.3), (0.5, 0.85)])
  minimum = find(Separation(curve, [Feed { flow: 100.0, fraction: 0.5 }], 0.9, 0.01))
  expect minimum.bottleneck is :pinch(point, none) and point.liquid < 0.2
}

test "with a vapor feed, the reboiler can stop before anything pinches" {
  minimum = ideal_minimum([Feed { flow: 100.0, fraction: 0.5, q: 0.0 }], 0.9, 0.4)
  expect minimum.bottleneck == :no_boilup and minimum.ratio.is_near(4.0, 1e-12)
}

expect ideal_minimum([Feed { flow: 100.0, fraction: 0.5 }], 0.7, 0.1)
  == Minimum { ratio: 0.0, bottleneck: :no_reflux }

test "a job that's just on the edge of needing reflux has no minimum" (vapor_share: Percent) {
  curve = curve_of([(0.2, 0.45), (0.5, 0.7), (0.8, 0.95)])
  share = F64(vapor_share) / 100.0

  // The feed flashes to a liquid of 0.5 and a vapor of 0.7, which is the distillate. That's a
  // pinch, and with bottoms of 0.5 it also leaves the reboiler nothing to do.
  feed = Feed { flow: each(100.0, 37.0), fraction: 0.5 + 0.2 * share, q: 1.0 - share }
  expect find(Separation(curve, [feed], 0.7, each(0.5, 0.1)))
    == Minimum { ratio: 0.0, bottleneck: :no_reflux }
}

expect ideal_minimum([Feed { flow: 100.0, fraction: 2e-320 }], 0.7, 1e-320) fails :beyond_precision

test "a pinch that's lost in rounding is refused, and not overlooked" {
  // This fit closes on the diagonal as 1.25 (1 - x)³, so the minimum is 4 / (27 × 1.25 ×
  // impurity²).
  (curve, feeds) = (curve_of([(0.2, 0.7), (0.8, 0.81)]), [Feed { flow: 100.0, fraction: 0.3 }])
  expect find(Separation(curve, feeds, 0.999, 0.1)).ratio.is_near(118_518.0, 1.0)
  expect find(
    Separation(curve, feeds, each(0.999999, 0.9999999, 0.99999999), 0.1)
  ) fails :beyond_precision
}

// The model: how far the curve is above the lowest operating line at this liquid, over every choice
// of feeds above.
fn clearance(separation: Separation, reflux: F64, liquid: F64) -> F64 {
  lift = separation.curve.vapor_over(liquid) - liquid
  var most = -F64.infinity()
  for choice in 0..(1 << separation.feeds.size) {
    var up = (reflux + 1.0) * separation.distillate.flow
    for at, feed in separation.feeds {
      if ((choice >> at) & 1) == 1 { up -= (1.0 - feed.q) * feed.flow }
    }

    if up > 0.0 {
      most = max(most, lift - model_carried(separation, choice, liquid) / up)
    }
  }

  most
}

// `blur` is the share of a composition that's put down to rounding in the curve itself.
fn check_minimum(separation: Separation, blur: F64) {
  minimum = find(separation)
  (low, high) = (separation.bottoms.fraction, separation.distillate.fraction)
  margin = 1e-7 * (1.0 + minimum.ratio)

  // A pinch next to a product is far narrower than the even steps.
  even = List.filled_by(1001, step => low + (high - low) * F64(step) / 1000.0)
  gaps = List.filled_by(400, step => (high - low) * 0.93.powi(step + 1))
  var liquids = even + gaps.map(gap => low + gap) + gaps.map(gap => high - gap)

  // So is the stretch that a minimum that's slightly low would cut off.
  if minimum.bottleneck is :pinch(point, _) {
    near = gaps.flat_map(gap => [point.liquid - gap, point.liquid + gap])
    liquids.append(near.filter(liquid => low < liquid < high))
  }

  for liquid in liquids {
    expect clearance(separation, minimum.ratio + margin, liquid) > -blur * liquid
  }

  vapor_fed = separation.feeds.sum(feed => (1.0 - feed.q) * feed.flow)
  match minimum.bottleneck {
    :pinch(point, _) =>
      expect clearance(separation, minimum.ratio - margin, point.liquid) <= blur * point.liquid
    :no_boilup => expect (minimum.ratio - margin + 1.0) * separation.distillate.flow < vapor_fed
    :no_reflux => expect minimum.ratio == 0.0
  }
}

test "just above the minimum the lines clear the whole curve, and just below it they don't" (
  job: Job,
) {
  check_minimum(job.separation(), 0.0)
}

test "the minimum is the real one near an azeotrope and at high purity" (job: HardJob) {
  separation = job.separation()
  check_minimum(separation, 2.0 * F64.epsilon()) catch :beyond_precision {
    expect least_lift(separation) < 3e-15
  }
}

test "the minimum is the real one, however lean or cold the feeds are" (job: TraceJob) {
  // Of two q-lines that are within rounding of each other, the pinch may be given on either. And a
  // cliff rises by up to a billion times the liquid's last digit.
  check_minimum(job.separation(), if job.mixture is :cliff(_) { 1e-6 } else { 1e-12 })
}

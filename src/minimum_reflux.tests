import ./feed { Feed }
import ./samples { Job, curve_of, ethanol_water, ideal_curve }

fn ideal_minimum(feeds: [Feed], distillate: F64, bottoms: F64) -> Minimum {
  find(Separation(ideal_curve(2.5), feeds, distillate, bottoms))
}

// Underwood's equations, which are exact for an ideal mixture with one feed.
fn underwood(volatility: F64, feed: Feed, distillate: F64) -> F64 {
  var low = 1.0, high = volatility
  for _ in 0..60 {
    root = (low + high) / 2.0
    total = volatility * feed.fraction / (volatility - root) + (1.0 - feed.fraction) / (1.0 - root)
    if total > 1.0 - feed.q { high = root } else { low = root }
  }

  volatility * distillate / (volatility - low) + (1.0 - distillate) / (1.0 - low) - 1.0
}

test "an ideal mixture's minimum is Underwood's, for cold, boiling and superheated feeds" {
  feed = Feed { flow: 100.0, fraction: each(0.2, 0.443, 0.7), q: each(1.4, 1.0, 0.6, 0.0, -0.5) }
  expect ideal_minimum([feed], 0.98, 0.02).ratio.is_near(underwood(2.5, feed, 0.98), 1e-4)
}

test "a boiling feed pinches at its own composition" {
  feeds = [Feed { flow: 1.0, fraction: 0.5 }]
  minimum = find(Separation(curve_of([(0.5, 0.75)]), feeds, 0.875, 0.125))
  expect minimum == Minimum { ratio: 0.5, limit: :pinch(Point { liquid: 0.5, vapor: 0.75 }) }
}

test "near its azeotrope, ethanol pinches far above the feed" {
  minimum = find(Separation(ethanol_water(), [Feed { flow: 100.0, fraction: 0.2337 }], 0.86, 0.02))
  expect minimum.ratio > 1.5 * (0.86 - 0.5445) / (0.5445 - 0.2337)
  expect minimum.limit is :pinch(point) and 0.7 < point.liquid < 0.86
}

test "a curve that sags can pinch below the feed" {
  curve = curve_of([(0.1, 0.11), (0.2, 0.3), (0.5, 0.85)])
  minimum = find(Separation(curve, [Feed { flow: 100.0, fraction: 0.5 }], 0.9, 0.01))
  expect minimum.limit is :pinch(point) and point.liquid < 0.2
}

test "with a vapor feed, the reboiler can stop before anything pinches" {
  minimum = ideal_minimum([Feed { flow: 100.0, fraction: 0.5, q: 0.0 }], 0.9, 0.4)
  expect minimum.limit == :no_boilup and minimum.ratio.is_near(4.0, 1e-12)
}

expect ideal_minimum([Feed { flow: 100.0, fraction: 0.5 }], 0.7, 0.1)
  == Minimum { ratio: 0.0, limit: :no_reflux }

expect ideal_minimum([Feed { flow: 100.0, fraction: 2e-320 }], 0.7, 1e-320) fails :beyond_precision

// The model: whether some choice of feeds above puts an operating line below this liquid's vapor.
fn can_pass(separation: Separation, reflux: F64, liquid: F64) -> Bool {
  top = separation.distillate
  for choice in 0..(1 << separation.feeds.size) {
    var down = reflux * top.flow, up = down + top.flow, light = top.flow * top.fraction
    for at, feed in separation.feeds {
      if ((choice >> at) & 1) == 0 { continue }
      down += feed.q * feed.flow
      up -= (1.0 - feed.q) * feed.flow
      light -= feed.flow * feed.fraction
    }

    if up > 0.0 and (down * liquid + light) / up < separation.curve.vapor_over(liquid) {
      return true
    }
  }

  false
}

test "just above the minimum the lines clear the whole curve, and just below it they don't" (
  job: Job,
) {
  separation = job.separation()
  minimum = find(separation)
  (low, high) = (separation.bottoms.fraction, separation.distillate.fraction)
  margin = 1e-7 * (1.0 + minimum.ratio)
  for step in 0..=1000 {
    expect can_pass(separation, minimum.ratio + margin, low + (high - low) * F64(step) / 1000.0)
  }

  vapor_fed = separation.feeds.sum(feed => (1.0 - feed.q) * feed.flow)
  match minimum.limit {
    :pinch(point) => expect not can_pass(separation, minimum.ratio - margin, point.liquid)
    :no_boilup => expect (minimum.ratio - margin + 1.0) * separation.distillate.flow < vapor_fed
    :no_reflux => expect minimum.ratio == 0.0
  }
}

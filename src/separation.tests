import ./samples { Decades, End, HardJob, Job, Percent, curve_of, ethanol_water, ideal_curve }

fn split(curve: Curve, bottoms: F64, feed: F64, distillate: F64) -> Separation {
  Separation(curve, [Feed { flow: 100.0, fraction: feed }], distillate, bottoms)
}

fn why_impossible(curve: Curve, bottoms: F64, feed: F64, distillate: F64) -> Impossible? {
  _ = split(curve, bottoms, feed, distillate) catch e { return e }
  none
}

test "the products carry off all of each liquid" {
  feeds = [Feed { flow: 200.0, fraction: 0.4 }, Feed { flow: 100.0, fraction: 0.3, q: 0.0 }]
  separation = Separation(ethanol_water(), feeds, 0.72, 0.02)
  expect separation.distillate.flow.is_near(104.0 / 0.7, 1e-12)
  expect separation.bottoms.flow.is_near(106.0 / 0.7, 1e-12)
}

test "a distillate at or beyond the azeotrope is refused" {
  purity = each(0.8943, 0.8944, 0.99, 1.0)
  expect why_impossible(ethanol_water(), 0.01, 0.3, purity)
    == :beyond_azeotrope(:distillate, purity, 0.8943)
  expect split(ethanol_water(), 0.01, 0.3, 0.8942).distillate.fraction == 0.8942
}

test "an azeotrope between two measurements is refused, however it was rounded" {
  curve = curve_of([(0.2, 0.3), (0.4, 0.45), (0.6, 0.55), (0.8, 0.7)])  // It's symmetric about 0.5.
  expect split(curve, 0.1, 0.3, each(0.5, 0.4999999999999999, 0.55)) fails :beyond_azeotrope(
    :distillate, _, _,
  )
}

test "bottoms beyond a high-boiling azeotrope are refused" {
  curve = curve_of([(0.2, 0.15), (0.35, 0.35), (0.6, 0.7)])
  purity = each(0.0, 0.1, 0.35)
  expect why_impossible(curve, purity, 0.6, 0.9) == :beyond_azeotrope(:bottoms, purity, 0.35)
  expect split(curve, 0.36, 0.6, 0.9).bottoms.fraction == 0.36
}

test "a curve that only touches the diagonal has an azeotrope too" {
  expect why_impossible(curve_of([(0.2, 0.4), (0.5, 0.5), (0.7, 0.9)]), 0.1, 0.3, 0.9)
    == :beyond_azeotrope(:distillate, 0.9, 0.5)
}

test "of two azeotropes, the one nearer the feed is named" {
  curve = curve_of([(0.2, 0.4), (0.5, 0.5), (0.6, 0.55), (0.7, 0.7), (0.8, 0.9)])
  expect why_impossible(curve, 0.1, 0.3, 0.9) == :beyond_azeotrope(:distillate, 0.9, 0.5)
  expect why_impossible(curve, 0.1, 0.8, 0.9) == :beyond_azeotrope(:bottoms, 0.1, 0.7)
}

test "with several feeds, the larger flow decides which azeotrope is named" {
  curve = curve_of([(0.2, 0.4), (0.5, 0.5), (0.6, 0.55), (0.7, 0.7), (0.8, 0.9)])
  (lean, rich) = (Feed { flow: 1.0, fraction: 0.3 }, Feed { flow: 1.0, fraction: 0.8 })

  // These mix to 0.425 and 0.675.
  expect Separation(curve, [rich, Feed { ..lean, flow: 3.0 }], 0.9, 0.1) fails :beyond_azeotrope(
    :distillate, _, named,
  ) and named == 0.5
  expect Separation(curve, [lean, Feed { ..rich, flow: 3.0 }], 0.9, 0.1) fails :beyond_azeotrope(
    :distillate, _, named,
  ) and named == 0.7
}

test "measurements that head straight for a pure liquid suggest no azeotrope" (
  outer: Percent,
  inner: Percent,
) {
  (near, far) = (F64(outer) / 1000.0, F64(outer + inner) / 1000.0)
  curve = curve_of([(near, 3.0 * near), (far, 3.0 * far)])
  expect split(curve, 1e-20, 0.5, 0.9).suspected_azeotrope(:bottoms) is none
}

// The composition that a refusal's message gives.
fn named_azeotrope(refused: Impossible?) -> F64 {
  message = "{refused else panic("it's refused")}"
  figures = message.words().filter_map(word => word.trim_suffix(",").to_float())
  figures.first() else panic("it has a figure")
}

test "a purity that's refused is past the azeotrope as it's printed" (
  job: Job,
  excess: Percent,
  decades: Decades,
) {
  end = End { barrier: :crossing }
  curve = HardJob { job, top: end, bottom: end }.separation().curve
  [low, high] = curve.azeotropes else panic("there's one at each end")
  (feed, past) = ((low + high) / 2.0, F64(excess) / 10.0.powi(4 + decades))

  top = named_azeotrope(why_impossible(curve, (low + feed) / 2.0, feed, high + past))
  expect top.is_near(high, 5.1e-5) and top <= high + past
  bottom = named_azeotrope(why_impossible(curve, low - past, feed, (feed + high) / 2.0))
  expect bottom.is_near(low, 5.1e-5) and bottom >= low - past
}

test "a feed that's at an azeotrope isn't parted by it, however it was rounded" {
  curve = curve_of([(0.2, 0.3), (0.4, 0.45), (0.6, 0.55), (0.8, 0.7)])  // It's symmetric about 0.5.
  feed = each(0.4999999999999999, 0.5, 0.5000000000000002)
  expect why_impossible(curve, 0.1, feed, 0.4) == :feed_not_between(1)
  expect why_impossible(curve, 0.6, feed, 0.9) == :feed_not_between(1)
}

type Twentieths = Int where 0 <= it <= 20

// Walks from the feed toward the purities, and returns the first azeotrope that it passes.
fn first_passed(azeotropes: [Twentieths], feed: Int, bottoms: Int, distillate: Int) -> Int? {
  for place in feed + 1..bottoms {
    if azeotropes.has(place) { return place }
  }

  for place in reverse distillate + 1..feed {
    if azeotropes.has(place) { return place }
  }

  none
}

test "feeds are refused with the first azeotrope that parts one from the purities" (
  places: List<Twentieths>,
  first_feed: Twentieths,
  more_feeds: List<Twentieths>,
) {
  (bottoms, distillate) = (8, 12)
  azeotropes = places.filter(place => 0 < place < bottoms or distillate < place < 20)
  curve = curve_of(azeotropes.map(place => (F64(place) / 20.0, F64(place) / 20.0)) + [(0.5, 0.55)])
  feeds = [first_feed] + more_feeds
  parted = feeds.find_where(feed => first_passed(azeotropes, feed, bottoms, distillate) is not none)
  at = parted else feeds.find_where(feed => feed <= bottoms or feed >= distillate) else return

  var message = "feed {at + 1} has to be richer than the bottoms and leaner than the distillate"
  if first_passed(azeotropes, feeds[at], bottoms, distillate) is some(place) {
    message.add(", and the azeotrope at {(F64(place) / 20.0).to_fixed(4)} is in the way")
  }

  given = feeds.map(feed => Feed { flow: 1.0, fraction: F64(feed) / 20.0 })
  expect Separation(curve, given, 0.6, 0.4) fails refused and "{refused}" == message
}

test "an azeotrope that's in a feed's way is printed between it and the purities" (
  job: Job,
  excess: Percent,
  decades: Decades,
) {
  end = End { barrier: :crossing }
  curve = HardJob { job, top: end, bottom: end }.separation().curve
  [low, high] = curve.azeotropes else panic("there's one at each end")
  hair = F64(excess) / 10.0.powi(4 + decades)
  (outside, inside) = each((hair, 0.02), (0.02, hair))

  for (azeotrope, feed) in [(low, low - outside), (high, high + outside)] {
    message =
      "{why_impossible(curve, low + inside, feed, high - inside) else panic("it's refused")}"
    expect message.ends_with(" is in the way")
    shown = message.words().filter_map(word => word.to_float())[1]
    expect shown.is_near(azeotrope, 5.1e-5)
    expect feed < shown < low + inside or high - inside < shown < feed
  }
}

expect split(ideal_curve(2.5), 0.1, 0.5, 1.0) fails :pure(:distillate)
expect split(ideal_curve(2.5), 0.0, 0.5, 0.9) fails :pure(:bottoms)
expect split(ideal_curve(2.5), 0.1, 0.9, 0.9) fails :feed_not_between(1)
expect split(ideal_curve(2.5), 0.1, 0.1, 0.9) fails :feed_not_between(1)
expect split(ideal_curve(2.5), 0.9, 0.5, 0.1) fails :feed_not_between(1)
expect why_impossible(ideal_curve(0.4), 0.1, 0.5, 0.9) == :not_volatile(0.5)
expect why_impossible(curve_of([(0.2, 0.2), (0.8, 0.8)]), 0.3, 0.5, 0.7) == :not_volatile(0.5)

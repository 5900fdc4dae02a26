// Boiling curves and jobs that several modules' tests use.
import ./curve { Curve, Point }
import ./feed { Feed }
import ./separation { Separation }

pub fn curve_of(pairs: [(F64, F64)]) -> Curve {
  Curve.fit(pairs.map(((liquid, vapor)) => Point { liquid, vapor }))
}

// An ideal mixture's vapor, at a constant relative volatility.
pub fn ideal_vapor(volatility: F64, liquid: F64) -> F64 {
  volatility * liquid / (volatility * liquid + (1.0 - liquid))
}

pub fn ideal_curve(volatility: F64) -> Curve {
  curve_of(List.filled_by(201, at => (F64(at) / 200.0, ideal_vapor(volatility, F64(at) / 200.0))))
}

// At one atmosphere, with its azeotrope at 0.8943.
pub fn ethanol_water() -> Curve {
  curve_of([
    (0.019, 0.17),
    (0.0721, 0.3891),
    (0.0966, 0.4375),
    (0.1238, 0.4704),
    (0.1661, 0.5089),
    (0.2337, 0.5445),
    (0.2608, 0.558),
    (0.3273, 0.5826),
    (0.3965, 0.6122),
    (0.5079, 0.6564),
    (0.5198, 0.6599),
    (0.5732, 0.6841),
    (0.6763, 0.7385),
    (0.7472, 0.7815),
    (0.8943, 0.8943),
  ])
}

pub type Percent = Int where 1 <= it <= 99

// Pairs sorted liquids with sorted vapors. That gives uneven, flat and steep curves, which often
// touch or cross the diagonal.
pub fn rough_points(first: (Percent, Percent), more: [(Percent, Percent)]) -> List<Point> {
  var liquids = (more.map(pair => pair.0) + [first.0]).sorted()
  liquids.dedup()
  vapors = (more.map(pair => pair.1) + [first.1]).sorted()
  List.filled_by(liquids.size, at => {
    Point { liquid: F64(liquids[at]) / 100.0, vapor: F64(vapors[at]) / 100.0 }
  })
}

// A feed's `place` is how far its composition is from the bottoms toward the distillate.
pub data SampleFeed { flow: Percent, place: Percent, tenths_of_q: Tenths }
pub type Tenths = Int where -30 <= it <= 40

// A separation that can be made, with one to four feeds and a rough curve above the diagonal.
pub data Job {
  first_point: (Percent, Percent),
  more_points: List<(Percent, Percent)>,
  first_feed: SampleFeed,
  more_feeds: (SampleFeed?, SampleFeed?, SampleFeed?),
  impurities: (Percent, Percent),
}

pub fn Job.separation(self) -> Separation {
  points = rough_points(@first_point, @more_points).map(point => {
    Point { ..point, vapor: max(point.vapor, ideal_vapor(1.5, point.liquid)) }
  })

  (distillate, bottoms) = (1.0 - F64(@impurities.0) / 250.0, F64(@impurities.1) / 250.0)
  samples = [some(@first_feed), @more_feeds.0, @more_feeds.1, @more_feeds.2].filter_map(it => it)
  feeds = samples.map(sample => Feed {
    flow: F64(sample.flow),
    fraction: bottoms + (distillate - bottoms) * F64(sample.place) / 100.0,
    q: F64(sample.tenths_of_q) / 10.0,
  })

  Separation(Curve.fit(points), feeds, distillate, bottoms)
}

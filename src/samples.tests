// Boiling curves, jobs and prices that several modules' tests use.
import ./column { Column }
import ./costs { Rates }
import ./curve { Curve, Point }
import ./efficiency { Efficiency }
import ./feed { Feed }
import ./separation { Separation }

pub fn curve_of(pairs: [(F64, F64)]) -> Curve {
  Curve.fit(pairs.map(((liquid, vapor)) => Point { liquid, vapor }))
}

// An ideal mixture's vapor, at a constant relative volatility.
pub fn ideal_vapor(volatility: F64, liquid: F64) -> F64 {
  volatility * liquid / (volatility * liquid + (1.0 - liquid))
}

pub fn ideal_curve(volatility: F64) -> Curve {
  curve_of(List.filled_by(201, at => (F64(at) / 200.0, ideal_vapor(volatility, F64(at) / 200.0))))
}

pub fn ideal_column(feeds: [Feed], distillate: F64, bottoms: F64) -> Column {
  Column(Separation(ideal_curve(2.5), feeds, distillate, bottoms))
}

// At one atmosphere, with its azeotrope at 0.8943.
pub fn ethanol_water() -> Curve {
  curve_of([
    (0.019, 0.17),
    (0.0721, 0.3891),
    (0.0966, 0.4375),
    (0.1238, 0.4704),
    (0.1661, 0.5089),
    (0.2337, 0.5445),
    (0.2608, 0.558),
    (0.3273, 0.5826),
    (0.3965, 0.6122),
    (0.5079, 0.6564),
    (0.5198, 0.6599),
    (0.5732, 0.6841),
    (0.6763, 0.7385),
    (0.7472, 0.7815),
    (0.8943, 0.8943),
  ])
}

// The prices that README.md gives for options that are left out.
pub const default_rates = Rates {
  tray_price: 5000.0,
  heating_price: 10.0,
  cooling_price: 0.5,
  latent_heat: 35.0,
  hours: 8000.0,
}

pub type Percent = Int where 1 <= it <= 99

pub type Hundredths = Int where 1 <= it <= 100

pub fn efficiency_of(top: Hundredths, bottom: Hundredths) -> Efficiency {
  Efficiency { top: F64(top) / 100.0, bottom: F64(bottom) / 100.0 }
}

// Pairs sorted liquids with sorted vapors. That gives uneven, flat and steep curves, which often
// touch or cross the diagonal.
pub fn rough_points(first: (Percent, Percent), more: [(Percent, Percent)]) -> List<Point> {
  var liquids = (more.map(pair => pair.0) + [first.0]).sorted()
  liquids.dedup()
  vapors = (more.map(pair => pair.1) + [first.1]).sorted()
  List.filled_by(liquids.size, at => {
    Point { liquid: F64(liquids[at]) / 100.0, vapor: F64(vapors[at]) / 100.0 }
  })
}

// A feed's `place` is how far its composition is from the bottoms toward the distillate.
pub data SampleFeed { flow: Percent, place: Percent, tenths_of_q: Tenths }
pub type Tenths = Int where -30 <= it <= 40

// A separation that can be made, with one to four feeds and a rough curve above the diagonal.
pub data Job {
  first_point: (Percent, Percent),
  more_points: List<(Percent, Percent)>,
  first_feed: SampleFeed,
  more_feeds: (SampleFeed?, SampleFeed?, SampleFeed?),
  impurities: (Percent, Percent),
}

// What a product can't get past. A crossing is an azeotrope between two measurements.
pub type Barrier = pure_liquid | measured_azeotrope | crossing

// Each decade brings the product ten times closer to its barrier.
pub data End { barrier: Barrier = :pure_liquid, decades: Decades = 0 }
pub type Decades = Int where 0 <= it <= 7

// A job whose products may be very pure, or close to an azeotrope.
pub data HardJob { job: Job, top: End, bottom: End }

pub fn Job.separation(self) -> Separation { @between(End {}, End {}) }

pub fn HardJob.separation(self) -> Separation { @job.between(@top, @bottom) }

// Squeezes the rough curve, to leave room for a stretch below the diagonal past each azeotrope.
fn Job.curve(self, top: Barrier, bottom: Barrier) -> Curve {
  low = if bottom == :pure_liquid { 0.0 } else { 0.25 }
  high = if top == :pure_liquid { 1.0 } else { 0.85 }
  var pairs = rough_points(@first_point, @more_points).map(point => {
    vapor = max(point.vapor, ideal_vapor(1.5, point.liquid))
    (low + (high - low) * point.liquid, low + (high - low) * vapor)
  })

  if bottom != :pure_liquid { pairs.push((0.2, 0.15)) }
  if bottom == :measured_azeotrope { pairs.push((low, low)) }
  if top != :pure_liquid { pairs.push((0.95, 0.9)) }
  if top == :measured_azeotrope { pairs.push((high, high)) }
  curve_of(pairs)
}

fn Job.between(self, top: End, bottom: End) -> Separation {
  curve = @curve(top.barrier, bottom.barrier)
  low = if bottom.barrier == :pure_liquid { 0.0 } else { curve.azeotropes[0] }
  high = if top.barrier == :pure_liquid { 1.0 } else { curve.azeotropes[curve.azeotropes.size - 1] }
  distillate = high - (high - low) * F64(@impurities.0) / 250.0 / 10.0.powi(top.decades)
  bottoms = low + (high - low) * F64(@impurities.1) / 250.0 / 10.0.powi(bottom.decades)
  samples = [some(@first_feed), @more_feeds.0, @more_feeds.1, @more_feeds.2].filter_map(it => it)
  feeds = samples.map(sample => Feed {
    flow: F64(sample.flow),
    fraction: bottoms + (distillate - bottoms) * F64(sample.place) / 100.0,
    q: F64(sample.tenths_of_q) / 10.0,
  })

  Separation(curve, feeds, distillate, bottoms)
}

// A job whose bottoms have only a trace of the liquid that's recovered, as do most of its feeds. So
// the distillate may be smaller than the last digit of a feed's flow.
pub data TraceJob {
  mixture: Mixture,
  decades: TraceDecades,
  distillate: Percent,
  first_feed: TraceFeed,
  more_feeds: (TraceFeed?, TraceFeed?),
}

pub type Mixture = ethanol | ideal(volatility: Volatility) | cliff(decades: Decades)
pub type Volatility = Int where 2 <= it <= 30
pub type TraceDecades = Int where 4 <= it <= 40

// A feed that isn't a trace has next to no flow, so that the distillate stays small.
pub data TraceFeed { is_trace: Bool, flow: Decades, place: Percent, chill: Chill }

// Few choices, so that feeds often share one.
pub table Chill | q: F64 {
  cold          | 1.4
  cool          | 1.15
  colder        | 2.3
  coldest       | 10.0
  boiling       | 1.0
  vapor         | 0.0
}

fn Mixture.curve(self) -> Curve {
  match self {
    :ethanol => ethanol_water()
    :ideal(volatility) => ideal_curve(F64(volatility))

    // The cold feeds' q-lines meet this one where it's all but vertical.
    :cliff(decades) => {
      edge = 0.1 + 0.01 / 10.0.powi(decades)
      curve_of([(0.05, 0.08), (0.1, 0.15), (edge, 0.8), (0.5, 0.9)])
    }
  }
}

pub fn TraceJob.separation(self) -> Separation {
  (distillate, bottoms) = (0.4 + F64(@distillate) / 220.0, 1.0 / 10.0.powi(@decades))
  samples = [some(@first_feed), @more_feeds.0, @more_feeds.1].filter_map(it => it)
  feeds = samples.map(sample => {
    (scale, place) = (10.0.powi(sample.flow), F64(sample.place))
    if sample.is_trace {
      Feed { flow: 100.0 * scale, fraction: bottoms * (1.0 + place), q: sample.chill.q }
    } else {
      Feed { flow: 1e-9 * scale, fraction: distillate * place / 100.0, q: sample.chill.q }
    }
  })

  Separation(@mixture.curve(), feeds, distillate, bottoms)
}

// How much richer a product's vapor is than the product, as a share of it, at the worse end.
pub fn least_lift(separation: Separation) -> F64 {
  (low, high) = (separation.bottoms.fraction, separation.distillate.fraction)
  curve = separation.curve
  min((curve.vapor_over(low) - low) / low, (curve.vapor_over(high) - high) / high)
}

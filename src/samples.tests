// Boiling curves that several modules' tests use.
import ./curve { Curve, Point }

pub fn curve_of(pairs: [(F64, F64)]) -> Curve {
  Curve.fit(pairs.map(((liquid, vapor)) => Point { liquid, vapor }))
}

// An ideal mixture's vapor, at a constant relative volatility.
pub fn ideal_vapor(volatility: F64, liquid: F64) -> F64 {
  volatility * liquid / (volatility * liquid + (1.0 - liquid))
}

pub fn ideal_curve(volatility: F64) -> Curve {
  curve_of(List.filled_by(201, at => (F64(at) / 200.0, ideal_vapor(volatility, F64(at) / 200.0))))
}

// At one atmosphere, with its azeotrope at 0.8943.
pub fn ethanol_water() -> Curve {
  curve_of([
    (0.019, 0.17),
    (0.0721, 0.3891),
    (0.0966, 0.4375),
    (0.1238, 0.4704),
    (0.1661, 0.5089),
    (0.2337, 0.5445),
    (0.2608, 0.558),
    (0.3273, 0.5826),
    (0.3965, 0.6122),
    (0.5079, 0.6564),
    (0.5198, 0.6599),
    (0.5732, 0.6841),
    (0.6763, 0.7385),
    (0.7472, 0.7815),
    (0.8943, 0.8943),
  ])
}

pub type Percent = Int where 1 <= it <= 99

// Pairs sorted liquids with sorted vapors. That gives uneven, flat and steep curves, which often
// touch or cross the diagonal.
pub fn rough_points(first: (Percent, Percent), more: [(Percent, Percent)]) -> List<Point> {
  var liquids = (more.map(pair => pair.0) + [first.0]).sorted()
  liquids.dedup()
  vapors = (more.map(pair => pair.1) + [first.1]).sorted()
  List.filled_by(liquids.size, at => {
    Point { liquid: F64(liquids[at]) / 100.0, vapor: F64(vapors[at]) / 100.0 }
  })
}

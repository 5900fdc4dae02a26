// The boiling curve: which vapor is in equilibrium with each liquid.
//
// It's a monotone piecewise cubic (PCHIP) through the measured points, which also crosses the
// diagonal only where they do.
part proofs/curve

import ./cubic { Cubic, bisect }

// The fit's slope can be three times a chord's, and mustn't overflow.
const steepest_chord = F64.max_value() / 4.0

// Rounding moves a composition that's worked out from the curve by less than this share of it.
const blur_share = 1e-14

// A mole fraction of the liquid that's recovered at the top of the column.
pub type Fraction = F64 where 0.0 <= it <= 1.0, "must be a mole fraction from 0 to 1"

// A liquid, and the vapor that boils off it.
pub data Point { liquid: Fraction, vapor: Fraction }

// How far rounding may have moved a point's liquid and its vapor.
pub data Blur { liquid: F64, vapor: F64 }

// The curve between two neighboring points. `vapor` is a cubic in t, which goes from 0 to 1.
pub data Segment { start: Point, end: Point, vapor: Cubic }

pub type Curve {
  pub readonly segments: List<Segment>,
  pub readonly azeotropes: List<F64>,  // These are in order.
}
  // The segments join up, cover the liquids from 0 to 1, and never fall.
  claim @segments.size >= 2
    and @segments[0].start.liquid == 0.0
    and @segments[@segments.size - 1].end.liquid == 1.0
  claim every at in 1..@segments.size { identical(@segments[at].start, @segments[at - 1].end) }
  claim every segment in @segments { rises(segment.start, segment.end) }

  // Each azeotrope that the points show is listed, and no other is.
  claim every segment in @segments {
    if is_azeotropic(segment.end) or are_opposite(segment.start, segment.end) {
      any azeotrope in @azeotropes { segment.has_azeotrope_at(azeotrope) }
    }
  }
  claim every azeotrope in @azeotropes {
    any segment in @segments { segment.has_azeotrope_at(azeotrope) }
  }

spec fn rises(start: Point, end: Point) -> Bool {
  start.liquid < end.liquid and start.vapor <= end.vapor
}

pub spec fn is_mixture(point: Point) -> Bool { 0.0 < point.liquid < 1.0 }

pub spec fn is_azeotropic(point: Point) -> Bool {
  is_mixture(point) and point.vapor == point.liquid
}

// Whether the points are on opposite sides of the diagonal.
pub spec fn are_opposite(a: Point, b: Point) -> Bool {
  (a.vapor > a.liquid and b.vapor < b.liquid) or (a.vapor < a.liquid and b.vapor > b.liquid)
}

// Whether the mixtures from `low` to `high` include one on the diagonal, or two on opposite sides.
pub spec fn shows_azeotrope(measured: [Point], low: F64, high: F64) -> Bool {
  any lean in measured {
    any rich in measured {
      low <= lean.liquid <= rich.liquid <= high
        and is_mixture(lean)
        and is_mixture(rich)
        and (is_azeotropic(lean) or are_opposite(lean, rich))
    }
  }
}

spec fn Segment.has_azeotrope_at(self, liquid: F64) -> Bool {
  (is_azeotropic(@end) and liquid == @end.liquid)
    or (are_opposite(@start, @end) and @start.liquid < liquid <= @end.liquid)
}

// Whether this is a measured mixture or a pure liquid.
spec fn is_given(measured: [Point], point: Point) -> Bool {
  if is_mixture(point) { measured.has(point) } else { point.vapor == point.liquid }
}

// The segments meet at the measured mixtures, and nowhere else.
pub spec fn Curve.is_fit_of(self, measured: [Point]) -> Bool {
  (every point in measured {
    if is_mixture(point) {
      any segment in @segments { segment.end == point }
    }
  })
    and (every segment in @segments {
      is_given(measured, segment.start) and is_given(measured, segment.end)
    })
}

pub type BadCurve =
  | no_mixture
  | impure_end(Point)
  | two_vapors(Point, Point)
  | too_close(Point, Point)
  | falls(Point, Point)

BadCurve is Shown {
  fn text(self) -> Text {
    match self {
      :no_mixture => "the curve needs a point with x between 0 and 1"
      :impure_end(point) => "a pure liquid boils to a pure vapor, but {point} doesn't"
      :two_vapors(a, b) => "{a} and {b} give one liquid two vapors; average them"
      :too_close(a, b) => "{a} and {b} are too close together to fit a curve through"
      :falls(a, b) => "y can't fall as x rises, but it does from {a} to {b}"
    }
  }
}

Point is Shown {
  fn text(self) -> Text { "(x {@liquid}, y {@vapor})" }
}

// The points may be in any order. The two pure liquids are added if they're missing.
pub fn Curve.fit(measured: [Point]) -> Curve {
  claim if succeeds { result.is_fit_of(measured) }

  points = checked_points(measured)
  segments = List.filled_by(points.size - 1, at => {
    fit_segment(points[at], points[at + 1], slope_at(points, at), slope_at(points, at + 1))
  })

  prove every at in 1..points.size { identical(segments[at - 1].end, points[at]) }
  Curve { segments, azeotropes: segments.filter_map(segment => segment.azeotrope()) }
}

pub fn Curve.vapor_over(self, liquid: Fraction) -> Fraction {
  // Between two neighboring points, the vapor stays between theirs.
  claim every segment in @segments {
    if segment.start.liquid < liquid <= segment.end.liquid {
      segment.start.vapor <= result <= segment.end.vapor
    }
  }

  claim every segment in @segments {
    if liquid == segment.end.liquid { result == segment.end.vapor }
  }

  proof segments_in_order(self)
  at = @segments.partition_point(segment => segment.end.liquid < liquid)
  @segments[at].vapor_over(liquid)
}

pub fn Curve.point_at(self, liquid: Fraction) -> Point {
  Point { liquid, vapor: @vapor_over(liquid) }
}

// Where the curve is steep, the liquid's last digit moves the vapor by far more than its own.
pub fn Curve.blur_at(self, point: Point) -> Blur {
  drop = point.vapor - @vapor_over(point.liquid * (1.0 - blur_share))
  Blur { liquid: blur_share * point.liquid, vapor: blur_share * point.vapor + drop.abs() }
}

// The segment's liquid, as a cubic in the same t as its vapor.
pub fn Segment.liquid(self) -> Cubic {
  Cubic { c0: @start.liquid, c1: @end.liquid - @start.liquid }
}

pub fn Segment.liquid_at(self, t: F64) -> Fraction {
  if t == 1.0 { @end.liquid } else { @liquid().at(t) }
}

// Sorts the points, and refuses any that no real mixture could give.
fn checked_points(measured: [Point]) -> List<Point> {
  claim if succeeds {
    result.size >= 3 and result[0].liquid == 0.0 and result[result.size - 1].liquid == 1.0
  }

  claim if succeeds {
    every at in 1..result.size { rises(result[at - 1], result[at]) }
  }

  // No mixture is lost, and only pure liquids are added.
  claim if succeeds {
    every point in measured {
      if is_mixture(point) { result.has(point) }
    }
  }

  claim if succeeds {
    every point in result { is_given(measured, point) }
  }

  unsorted = with_pure_liquids(measured)
  points = sorted_without_repeats(unsorted)
  prove points.has(unsorted[0]) and points.has(unsorted[1])
  if points.size < 3 { fail BadCurve.no_mixture }

  for at in 1..points.size {
    (before, after) = (points[at - 1], points[at])
    if before.liquid == after.liquid { fail BadCurve.two_vapors(before, after) }
    if after.vapor < before.vapor { fail BadCurve.falls(before, after) }
    if Chord.of(before, after).slope > steepest_chord { fail BadCurve.too_close(before, after) }
  }

  points
}

fn with_pure_liquids(measured: [Point]) -> List<Point> {
  claim if succeeds {
    result.size >= 2 and result[0].liquid == 0.0 and result[1].liquid == 1.0
  }

  claim if succeeds {
    every point in measured {
      if is_mixture(point) { result.has(point) }
    }
  }

  claim if succeeds {
    every point in result { is_given(measured, point) }
  }

  var points: List<Point> = [Point { liquid: 0.0, vapor: 0.0 }, Point { liquid: 1.0, vapor: 1.0 }]
  for point in measured {
    if 0.0 < point.liquid < 1.0 {
      points.push(point)
    } else if point.vapor != point.liquid {
      fail BadCurve.impure_end(point)
    }
  }

  points
}

fn sorted_without_repeats(points: [Point]) -> List<Point> {
  claim every point in points { result.has(point) }
  claim every point in result { points.has(point) }
  claim every later in 0..result.size {
    every earlier in 0..later { result[earlier].liquid <= result[later].liquid }
  }

  var sorted = points.sorted_by(point => point.liquid)
  prove every point in points { sorted.has(point) }
  sorted.dedup()
  sorted
}

// The straight line between two neighboring points.
data Chord { width: F64, slope: F64 }

fn Chord.of(start: Point, end: Point) -> Chord {
  width = end.liquid - start.liquid
  Chord { width, slope: (end.vapor - start.vapor) / width }
}

fn slope_at(points: [Point], at: Int) -> F64 {
  if at == 0 {
    end_slope(Chord.of(points[0], points[1]), Chord.of(points[1], points[2]))
  } else if at == points.size - 1 {
    end_slope(Chord.of(points[at - 1], points[at]), Chord.of(points[at - 2], points[at - 1]))
  } else {
    inner_slope(Chord.of(points[at - 1], points[at]), Chord.of(points[at], points[at + 1]))
  }
}

// Fritsch and Butland's weighted harmonic mean, which is never over three times either slope.
fn inner_slope(left: Chord, right: Chord) -> F64 {
  if left.slope == 0.0 or right.slope == 0.0 { return 0.0 }
  left_weight = (left.width + 2.0 * right.width) / (3.0 * (left.width + right.width))
  1.0 / (left_weight / left.slope + (1.0 - left_weight) / right.slope)
}

// The slope of the parabola through the three points at an end, or 0 if that parabola falls.
fn end_slope(outer: Chord, inner: Chord) -> F64 {
  share = outer.width / (outer.width + inner.width)
  max(outer.slope + share * (outer.slope - inner.slope), 0.0)
}

// A Bézier cubic crosses a straight line no more often than its control points do. So placing those
// keeps it from inventing an azeotrope, which plain PCHIP can do where it runs near the diagonal.
fn fit_segment(start: Point, end: Point, start_slope: F64, end_slope: F64) -> Segment {
  third = (end.liquid - start.liquid) / 3.0
  (first_liquid, second_liquid) = (start.liquid + third, end.liquid - third)
  var first = start.vapor + third * start_slope, second = end.vapor - third * end_slope

  if start.vapor >= start.liquid and end.vapor >= end.liquid {
    first = max(first, first_liquid)
    second = max(second, second_liquid)
  }

  if start.vapor <= start.liquid and end.vapor <= end.liquid {
    first = min(first, first_liquid)
    second = min(second, second_liquid)
  }

  // Between points on opposite sides, a zigzag could cross three times. The chord crosses once.
  side = (start.vapor - start.liquid).sign()
  if side * (first - first_liquid) < 0.0 and side * (second - second_liquid) > 0.0 {
    first = start.vapor + (end.vapor - start.vapor) / 3.0
    second = end.vapor - (end.vapor - start.vapor) / 3.0
  }

  Segment { start, end, vapor: Cubic.bezier(start.vapor, first, second, end.vapor) }
}

fn Segment.vapor_over(self, liquid: F64) -> Fraction {
  // Rounding mustn't move a measured point, or carry the cubic past one.
  if liquid >= @end.liquid { return @end.vapor }
  @vapor.at((liquid - @start.liquid) / (@end.liquid - @start.liquid))
    .clamp(@start.vapor, @end.vapor)
}

// The mixture in this segment whose vapor has the same makeup. One at its start belongs to the
// segment before.
fn Segment.azeotrope(self) -> F64? {
  claim if is_azeotropic(@end) or are_opposite(@start, @end) { result is not none }
  claim if @start.liquid < @end.liquid and result is some(found) { @has_azeotrope_at(found) }

  if @end.vapor == @end.liquid {
    return if @end.liquid < 1.0 { @end.liquid } else { none }
  }

  starts_above = @start.vapor > @start.liquid
  if @start.vapor == @start.liquid or starts_above == (@end.vapor > @end.liquid) { return none }
  bisect(@start.liquid, @end.liquid, liquid => @vapor_over(liquid) > liquid)
}

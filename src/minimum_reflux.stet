// The least reflux that can make a separation, with any number of trays.
//
// Each point of the curve needs a certain reflux for the operating lines to pass below it, and the
// minimum is the most that any point needs. That can peak only where the curve meets a feed's
// q-line, where it's tangent to an operating line, or at the end of a segment. Those places are the
// roots of cubics, so they're solved for, and no narrow pinch can slip between samples.
import ./cubic { Cubic }
import ./curve { Point, Segment }
import ./section { Section }
import ./separation { Impossible, Separation }

// Where the vapor is no richer than the liquid by this share, a pinch could be lost in rounding.
const rounding_error = 2e-15

// Rounding can leave this much of a minimum that's really 0. It's well inside the margin of reflux
// that a column refuses anyway.
const negligible_ratio = 1e-10

// What goes wrong at the minimum.
pub type Bottleneck =
  | pinch(Point, feed: Int?)  // An operating line touches the curve, on a q-line or at a tangent.
  | no_boilup                 // The feeds bring all the vapor, and the reboiler makes none.
  | no_reflux                 // Nothing does, as any reflux at all will work.

pub type Ratio = F64 where 0.0 <= it <= F64.max_value()
pub data Minimum { ratio: Ratio, bottleneck: Bottleneck }

pub fn find(separation: Separation) -> Minimum {
  var minimum = Minimum { ratio: 0.0, bottleneck: :no_reflux }
  minimum.raise_to(Section.stripping(separation).reflux_for(0.0), :no_boilup)

  for liquid in possible_pinches(separation) {
    point = separation.curve.point_at(liquid)
    if point.vapor - point.liquid <= rounding_error * point.liquid {
      fail Impossible.beyond_precision
    }

    if point.vapor >= separation.distillate.fraction { continue }  // This needs no reflux.
    minimum.raise_to(best_section(separation, point).reflux_through(point), :pinch(point, none))
  }

  // Only the pinch that's left standing is worth naming.
  if minimum.bottleneck is :pinch(point, _) {
    minimum.bottleneck = :pinch(point, pinching_feed(separation, point))
  }

  minimum
}

fn Minimum.raise_to(edit self, ratio: F64, bottleneck: Bottleneck) {
  if not ratio.is_finite() { fail Impossible.beyond_precision }
  if ratio > max(@ratio, negligible_ratio) { self = Minimum { ratio, bottleneck } }
}

// The section whose operating line is furthest below this point, whatever the reflux.
//
// On a feed's q-line, the lines on its two sides meet. The upper one is taken, since under a cold,
// lean feed the reflux barely moves the lower one, and can't be worked back from it.
fn best_section(separation: Separation, point: Point) -> Section {
  blur = separation.curve.blur_at(point)
  Section(separation, separation.feeds.map(feed => feed.belongs_above(point, blur)))
}

// The number of the first feed whose q-line goes through this point.
fn pinching_feed(separation: Separation, point: Point) -> Int? {
  blur = separation.curve.blur_at(point)
  separation.feeds.find_where(feed => feed.has_on_q_line(point, blur)).map(at => at + 1)
}

fn possible_pinches(separation: Separation) -> List<F64> {
  (low, high) = (separation.bottoms.fraction, separation.distillate.fraction)
  var inner = separation.curve.segments
    .flat_map(segment => peaks_in(separation, segment).map(t => segment.liquid_at(t)))
    .filter(liquid => low < liquid < high)
  inner.dedup()  // One segment's end is the next one's start.
  inner + [low, high]
}

// The values of t at which the reflux that this segment needs may peak.
fn peaks_in(separation: Separation, segment: Segment) -> List<F64> {
  liquid = segment.liquid()
  var corners: List<F64> = [0.0, 1.0]
  for feed in separation.feeds {
    surplus = Cubic { c0: feed.fraction }.plus(liquid, -feed.q).plus(segment.vapor, feed.q - 1.0)
    corners.append(surplus.roots(0.0, 1.0))
  }

  corners.sort()

  // Between two corners, one section applies, and its vapor flow is `carried / lift`.
  lift = segment.vapor.plus(liquid, -1.0)
  var tangents = List<F64>()
  for at in 1..corners.size {
    middle = separation.curve.point_at(segment.liquid_at((corners[at - 1] + corners[at]) / 2.0))
    section = best_section(separation, middle)
    carried = Cubic { c0: section.net_light() }.plus(liquid, -section.net_flow())
    tangents.append(quotient_slope(carried, lift).roots(corners[at - 1], corners[at]))
  }

  corners + tangents
}

// The numerator of the derivative of `line / divisor`, where `line` is straight.
fn quotient_slope(line: Cubic, divisor: Cubic) -> Cubic {
  Cubic {
    c0: line.c1 * divisor.c0 - line.c0 * divisor.c1,
    c1: -2.0 * line.c0 * divisor.c2,
    c2: -line.c1 * divisor.c2 - 3.0 * line.c0 * divisor.c3,
    c3: -2.0 * line.c1 * divisor.c3,
  }
}

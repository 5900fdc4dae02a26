// What the claims on a curve's segments mean for the measurements that it was fitted to.
part of curve

pub proof fn goes_through_each_mixture(curve: Curve, measured: [Point], point: Point) {
  require curve.is_fit_of(measured), measured.has(point), is_mixture(point)

  claim curve.vapor_over(point.liquid) == point.vapor
}

pub proof fn lists_what_is_shown(curve: Curve, measured: [Point], low: F64, high: F64) {
  require curve.is_fit_of(measured), shows_azeotrope(measured, low, high)

  claim any azeotrope in curve.azeotropes { low <= azeotrope <= high }

  prove every point in measured {
    if is_azeotropic(point) { curve.azeotropes.has(point.liquid) }
  }

  prove every lean in measured {
    every rich in measured {
      if 0.0 < lean.liquid <= rich.liquid < 1.0 and are_opposite(lean, rich) {
        any azeotrope in curve.azeotropes { lean.liquid < azeotrope <= rich.liquid }
      }
    }
  } by {
    lists_a_crossing(curve, measured, lean, rich)
  }
}

// The two measurements needn't be neighbors.
proof fn lists_a_crossing(curve: Curve, measured: [Point], lean: Point, rich: Point) {
  require curve.is_fit_of(measured), measured.has(lean), measured.has(rich)
  require 0.0 < lean.liquid <= rich.liquid < 1.0, are_opposite(lean, rich)

  claim any azeotrope in curve.azeotropes { lean.liquid < azeotrope <= rich.liquid }

  segments_in_order(curve)
  if curve.segments.find_where(segment => segment.end == lean) is some(first)
      and curve.segments.find_where(segment => segment.end == rich) is some(last) {
    crosses_between(curve, first, last)
  }
}

pub proof fn lists_no_other_azeotrope(curve: Curve, measured: [Point], azeotrope: F64) {
  require curve.is_fit_of(measured), curve.azeotropes.has(azeotrope)

  claim (any point in measured { is_azeotropic(point) and point.liquid == azeotrope })
    or (any lean in measured {
      any rich in measured {
        are_opposite(lean, rich) and lean.liquid < azeotrope <= rich.liquid
      }
    })
}

proof fn crosses_between(curve: Curve, first: Int, last: Int) {
  require 0 <= first < last < curve.segments.size
  require are_opposite(curve.segments[first].end, curve.segments[last].end)

  claim any azeotrope in curve.azeotropes {
    curve.segments[first].end.liquid < azeotrope <= curve.segments[last].end.liquid
  }

  segments_in_order(curve)
  if are_opposite(curve.segments[first].end, curve.segments[last - 1].end) {
    crosses_between(curve, first, last - 1)
  }
}

proof fn segments_in_order(curve: Curve) {
  claim every later in 0..curve.segments.size {
    every earlier in 0..later {
      curve.segments[earlier].end.liquid <= curve.segments[later].start.liquid
    }
  }
}

import ./samples { Percent, curve_of, ethanol_water, ideal_curve, ideal_vapor, rough_points }

test "the fit goes through every point, and never falls" (
  first: (Percent, Percent),
  more: List<(Percent, Percent)>,
) {
  points = rough_points(first, more)
  curve = Curve.fit(points)
  for point in points { expect curve.vapor_over(point.liquid) == point.vapor }

  // This reads the cubics themselves, since `vapor_over` would hide an overshoot.
  for segment in curve.segments {
    expect segment.vapor.at(1.0).is_near(segment.end.vapor, 1e-14)
    for step in 0..50 {
      expect segment.vapor.at(F64(step) / 50.0) <= segment.vapor.at(F64(step + 1) / 50.0) + 1e-15
    }
  }
}

test "the fit crosses the diagonal only at the azeotropes, which the points show" (
  first: (Percent, Percent),
  more: List<(Percent, Percent)>,
) {
  points = rough_points(first, more)
  curve = Curve.fit(points)
  sides = points.map(point => (point.vapor - point.liquid).sign())
  crossings = List.filled_by(sides.size - 1, at => sides[at] * sides[at + 1]).count(it => it < 0.0)
  expect curve.azeotropes.size == crossings + points.count(point => point.vapor == point.liquid)
  for azeotrope in curve.azeotropes { expect curve.vapor_over(azeotrope).is_near(azeotrope, 1e-12) }

  for step in 0..1000 {
    (low, high) = (F64(step) / 1000.0, F64(step + 1) / 1000.0)
    if (curve.vapor_over(low) - low) * (curve.vapor_over(high) - high) < -1e-15 {
      expect curve.azeotropes.any(azeotrope => low <= azeotrope <= high)
    }
  }
}

test "the fit follows an ideal mixture between its points" {
  curve = ideal_curve(2.5)
  for step in 0..=999 {
    liquid = F64(step) / 999.0
    expect curve.vapor_over(liquid).is_near(ideal_vapor(2.5, liquid), 1e-6)
  }
}

test "the fit is PCHIP, as worked by hand" {
  // The chords' slopes are 3 and 1/3, so the points' slopes are 11/3, 9/13 and 0.
  curve = curve_of([(0.25, 0.75)])
  expect curve.vapor_over(0.125).is_near(0.375 + 0.25 * (11.0 / 3.0 - 9.0 / 13.0) / 8.0, 1e-15)
  expect curve.vapor_over(0.625).is_near(0.875 + 0.75 * (9.0 / 13.0) / 8.0, 1e-15)
}

test "a curve that hugs the diagonal gets no false azeotrope" {
  curve = curve_of([(0.2, 0.7), (0.8, 0.81)])  // Plain PCHIP dips below the diagonal after 0.83.
  expect curve.azeotropes.is_empty()
  for step in 801..1000 {
    expect curve.vapor_over(F64(step) / 1000.0) > F64(step) / 1000.0
  }
}

test "a zigzag across the diagonal has one azeotrope" {
  curve = curve_of([(0.1, 0.3), (0.3, 0.301), (0.7, 0.699), (0.9, 0.7)])
  expect curve.azeotropes.size == 1
  expect curve.vapor_over(0.4) > 0.4 and curve.vapor_over(0.6) < 0.6
}

expect ethanol_water().azeotropes == [0.8943]

expect curve_of([(0.6, 0.8), (0.2, 0.5), (0.6, 0.8), (1.0, 1.0)]).segments
  == curve_of([(0.2, 0.5), (0.6, 0.8)]).segments

test "points that no mixture could give are refused" {
  expect curve_of([]) fails :no_mixture
  expect curve_of([(0.0, 0.0), (1.0, 1.0)]) fails :no_mixture
  expect curve_of([(0.0, 0.1), (0.5, 0.7)]) fails :impure_end(_)
  expect curve_of([(0.5, 0.7), (0.5, 0.71)]) fails :two_vapors(_, _)
  expect curve_of([(0.4, 0.7), (0.5, 0.69)]) fails :falls(_, _)
  expect curve_of([(1e-320, 0.5)]) fails :too_close(_, _)
}

test "a chord so steep that the fit would overflow is refused" {
  expect curve_of([(6e-309, 0.9), (7e-309, 0.9), (0.6, 0.95)]) fails :too_close(_, _)
}

test "however far a curve is squeezed toward 0, it's refused or its fit stays between its points" (
  first: (Percent, Percent),
  second: (Percent, Percent),
  third: (Percent, Percent),
) {
  var points = rough_points(first, [second, third])
  while points[0].liquid > 0.0 {
    for edit point in points { point.liquid /= 2.0 }
    curve = Curve.fit(points) catch BadCurve(_) { continue }
    for segment in curve.segments {
      expect segment.start.vapor - 1e-14 <= segment.vapor.at(0.3) <= segment.end.vapor + 1e-14
    }
  }
}

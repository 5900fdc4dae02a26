// Cubic polynomials and their roots.

// The polynomial c0 + c1 t + c2 t² + c3 t³.
pub data Cubic { c0: F64 = 0.0, c1: F64 = 0.0, c2: F64 = 0.0, c3: F64 = 0.0 }

// The cubic that goes from `start` at 0 to `end` at 1, with these two Bézier control values.
pub fn Cubic.bezier(start: F64, first: F64, second: F64, end: F64) -> Cubic {
  (a, b, c) = (first - start, second - first, end - second)
  Cubic { c0: start, c1: 3.0 * a, c2: 3.0 * (b - a), c3: a - 2.0 * b + c }
}

pub fn Cubic.at(self, t: F64) -> F64 { @c0 + t * (@c1 + t * (@c2 + t * @c3)) }

// This cubic, plus `other` times `factor`.
pub fn Cubic.plus(self, other: Cubic, factor: F64) -> Cubic {
  Cubic {
    c0: @c0 + factor * other.c0,
    c1: @c1 + factor * other.c1,
    c2: @c2 + factor * other.c2,
    c3: @c3 + factor * other.c3,
  }
}

// The places between `low` and `high` where the cubic changes sign, in order.
pub fn Cubic.roots(self, low: F64, high: F64) -> List<F64> {
  if @c1 == 0.0 and @c2 == 0.0 and @c3 == 0.0 { return [] }

  // Between two turning points, there's at most one root.
  derivative = Cubic { c0: @c1, c1: 2.0 * @c2, c2: 3.0 * @c3 }
  var roots = List<F64>(), start = low
  for end in derivative.roots(low, high) + [high] {
    if (@at(start) > 0.0) != (@at(end) > 0.0) { roots.push(bisect(start, end, t => @at(t) > 0.0)) }
    start = end
  }

  roots
}

// Finds where `test` changes its answer between `low` and `high`, to the last bit. It has to give
// different answers at those two.
pub fn bisect(low: F64, high: F64, test: fn(F64) -> Bool) -> F64 {
  claim if low < high { low < result <= high }

  answer_at_low = test(low)
  var below = low, above = high
  loop {
    invariant if low < high { low <= below < above <= high }

    middle = (below + above) / 2.0
    if not (below < middle < above) { return above }
    if test(middle) == answer_at_low { below = middle } else { above = middle }
  }
}

expect Cubic.bezier(1.0, 5.0, -3.0, 2.0).at(0.0) == 1.0
expect Cubic.bezier(1.0, 5.0, -3.0, 2.0).at(0.5) == 1.125
expect Cubic.bezier(1.0, 5.0, -3.0, 2.0).at(1.0) == 2.0
expect bisect(0.0, 1.0, t => t >= 0.3) == 0.3
expect bisect(0.0, 1.0, t => t < 1e-200) == 1e-200
expect Cubic { c0: 1.0, c2: 1.0 }.roots(-5.0, 5.0).is_empty()

test "each root in the range is found" {
  cubic = Cubic { c0: -6.0, c1: 11.0, c2: -6.0, c3: 1.0 }
  expect cubic.roots(0.0, 4.0).map(root => root.round_to(12)) == [1.0, 2.0, 3.0]
  expect cubic.roots(1.5, 2.5).map(root => root.round_to(12)) == [2.0]
}

// Cubic polynomials and their roots.

// The polynomial c0 + c1 t + c2 t² + c3 t³.
pub data Cubic { c0: F64 = 0.0, c1: F64 = 0.0, c2: F64 = 0.0, c3: F64 = 0.0 }

// The cubic that goes from `start` at 0 to `end` at 1, with these two Bézier control values.
pub fn Cubic.bezier(start: F64, first: F64, second: F64, end: F64) -> Cubic {
  (a, b, c) = (first - start, second - first, end - second)
  Cubic { c0: start, c1: 3.0 * a, c2: 3.0 * (b - a), c3: a - 2.0 * b + c }
}

pub fn Cubic.at(self, t: F64) -> F64 { @c0 + t * (@c1 + t * (@c2 + t * @c3)) }

// Finds where `test` changes its answer between `low` and `high`, to the last bit. It has to give
// different answers at those two.
pub fn bisect(low: F64, high: F64, test: fn(F64) -> Bool) -> F64 {
  answer_at_low = test(low)
  var below = low, above = high
  loop {
    middle = (below + above) / 2.0
    if not (below < middle < above) { return above }
    if test(middle) == answer_at_low { below = middle } else { above = middle }
  }
}

expect Cubic.bezier(1.0, 5.0, -3.0, 2.0).at(0.0) == 1.0
expect Cubic.bezier(1.0, 5.0, -3.0, 2.0).at(0.5) == 1.125
expect Cubic.bezier(1.0, 5.0, -3.0, 2.0).at(1.0) == 2.0
expect bisect(0.0, 1.0, t => t >= 0.3) == 0.3
expect bisect(0.0, 1.0, t => t < 1e-200) == 1e-200

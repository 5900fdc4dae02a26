// How numbers are written for people.

const ratio_places = 4

// Enough decimal places to show three digits of the scarcer liquid, and at least four.
fn places_for(fraction: F64) -> Int { places_to_show(min(fraction, 1.0 - fraction), 4) }

pub fn fraction_text(fraction: F64) -> Text { fraction.to_fixed(places_for(fraction)) }

// Has enough places to stay on its own side of a purity that's this far away. Digits past the
// thirteenth are only rounding.
pub fn fraction_text_apart(fraction: F64, distance: F64) -> Text {
  places = places_for(fraction)
  exact_text(round_within(fraction, places, max(distance / 2.0, 1e-13)), places)
}

// A composition that the user gave keeps all its digits.
pub fn given_fraction_text(fraction: F64) -> Text { exact_text(fraction, places_for(fraction)) }

// The decimal places in that text, up to the most that `to_fixed` can write.
pub fn given_places(fraction: F64) -> Int {
  min(given_fraction_text(fraction).size - "0.".size, 100)
}

// A ratio is written in full, since its last digit can cost a tray.
pub fn ratio_text(ratio: F64) -> Text { exact_text(ratio, ratio_places) }

// An efficiency has two places, or as many as the longer of the two that were given.
pub fn share_text(share: F64, top: F64, bottom: F64) -> Text {
  exact_text(share, max(exact_text(top, 2).size, exact_text(bottom, 2).size) - "0.".size)
}

// The highest ratio of four places that isn't above this one.
pub fn round_ratio_down(ratio: F64) -> F64 {
  claim ratio.is_nan() or result <= ratio

  nearest = ratio.round_to(ratio_places)
  if nearest <= ratio { return nearest }
  lower = (nearest - 10.0.powi(-ratio_places)).round_to(ratio_places)
  if lower <= ratio { lower } else { ratio }  // A huge ratio has no such places.
}

// Rounds to four places, or to as many more as it takes to stay within `tolerance`.
pub fn round_ratio_within(ratio: F64, tolerance: F64) -> F64 {
  claim identical(result, ratio) or result.is_near(ratio, tolerance)

  round_within(ratio, ratio_places, tolerance)
}

// Rounds to `at_least` places, or to as many more as it takes to stay within `tolerance`.
fn round_within(number: F64, at_least: Int, tolerance: F64) -> F64 {
  claim identical(result, number) or result.is_near(number, tolerance)

  for places in at_least..=15 {
    rounded = number.round_to(places)
    if rounded.is_near(number, tolerance) { return rounded }
  }

  number
}

// A flow or a heat duty, with three digits and at least one decimal place.
pub fn amount_text(amount: F64) -> Text { amount.to_fixed(places_to_show(amount, 1)) }

pub fn given_amount_text(amount: F64) -> Text { exact_text(amount, places_to_show(amount, 1)) }

pub fn amount_text_within(amount: F64, tolerance: F64) -> Text {
  given_amount_text(round_within(amount, places_to_show(amount, 1), tolerance))
}

// Every digit that it takes to read the same number back, and zeros to make up `places`.
fn exact_text(number: F64, places: Int) -> Text {
  digits = number.without_exponent()
  if not number.is_finite() { return digits }
  (whole, decimals) = digits.cut('.')
  "{whole}.{(decimals else "").pad_end(places, '0')}"
}

fn places_to_show(number: F64, at_least: Int) -> Int {
  var places = at_least
  while places < 100 and 0.0 < number < 99.95 * 10.0.powi(-places) { places += 1 }
  places
}

expect fraction_text(0.8943) == "0.8943"
expect fraction_text(0.99) == "0.9900"
expect fraction_text(0.999) == "0.99900"
expect fraction_text(0.00001234) == "0.0000123"
expect fraction_text(1.0) == "1.0000"
expect fraction_text_apart(0.894341, 0.1) == "0.8943"
expect fraction_text_apart(0.894341, 0.00002) == "0.89434"
expect fraction_text_apart(0.5000000000000001, 0.0) == "0.5000"
expect amount_text(1234.56) == "1234.6"
expect amount_text(0.012345) == "0.0123"
expect given_fraction_text(0.8) == "0.8000" and given_fraction_text(0.89429) == "0.89429"
expect given_places(0.89429) == 5 and given_places(1e-300) == 100
expect given_amount_text(60.0) == "60.0" and given_amount_text(100.04) == "100.04"
expect amount_text_within(41.661771, 0.05) == "41.7"
expect amount_text_within(41.661771, 0.000005) == "41.66177"
expect amount_text_within(49.99999999999999, 0.000005) == "50.0"
expect ratio_text(3.0) == "3.0000" and ratio_text(1.23456) == "1.23456"
expect ratio_text(F64.infinity()) == "Infinity"
expect share_text(0.7, 0.7, 1.0) == "0.70" and share_text(1.0, 0.5, 0.775) == "1.000"
expect share_text(0.7, 0.30000000000000004, 0.7) == "0.70000000000000000"
expect round_ratio_down(each(1.2345, 1.23451, 1.23459)) == 1.2345
expect round_ratio_within(1.234567, 0.1) == 1.2346 and round_ratio_within(1.234567, 1e-5) == 1.23457
expect round_ratio_within(1e-20, 1e-23) == 1e-20

test "a ratio reads back as it prints" (ratio: F64) {
  if ratio.is_finite() { expect ratio_text(ratio).to_float() == ratio }
}

// How numbers are written for people.

// Enough decimal places to show three digits of the scarcer liquid, and at least four.
pub fn places_for(fraction: F64) -> Int { places_to_show(min(fraction, 1.0 - fraction), 4) }

pub fn fraction_text(fraction: F64) -> Text { fraction.to_fixed(places_for(fraction)) }

pub fn ratio_text(ratio: F64) -> Text { ratio.to_fixed(4) }

pub fn ratio_text_down(ratio: F64) -> Text {
  whole = ratio.floor()
  ratio_text(whole + ((ratio - whole) * 1e4).floor() / 1e4)
}

// A flow or a heat duty, with three digits and at least one decimal place.
pub fn amount_text(amount: F64) -> Text { amount.to_fixed(places_to_show(amount, 1)) }

fn places_to_show(number: F64, at_least: Int) -> Int {
  var places = at_least
  while places < 100 and 0.0 < number < 99.95 * 10.0.powi(-places) { places += 1 }
  places
}

expect fraction_text(0.8943) == "0.8943"
expect fraction_text(0.99) == "0.9900"
expect fraction_text(0.999) == "0.99900"
expect fraction_text(0.00001234) == "0.0000123"
expect fraction_text(1.0) == "1.0000"
expect amount_text(1234.56) == "1234.6"
expect amount_text(0.012345) == "0.0123"
expect ratio_text(1.23456) == "1.2346" and ratio_text_down(1.23456) == "1.2345"

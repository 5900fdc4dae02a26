// How numbers are written for people.

// Enough decimal places to show three digits of the scarcer liquid, and at least four.
pub fn places_for(fraction: F64) -> Int {
  scarce = min(fraction, 1.0 - fraction)
  var places = 4
  while places < 100 and 0.0 < scarce < 99.95 * 10.0.powi(-places) { places += 1 }
  places
}

pub fn fraction_text(fraction: F64) -> Text { fraction.to_fixed(places_for(fraction)) }

expect fraction_text(0.8943) == "0.8943"
expect fraction_text(0.99) == "0.9900"
expect fraction_text(0.999) == "0.99900"
expect fraction_text(0.00001234) == "0.0000123"
expect fraction_text(1.0) == "1.0000"

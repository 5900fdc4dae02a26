// How far real trays fall short of equilibrium.
import ./curve { Fraction }

// A Murphree vapor efficiency: the share of the way to the curve that a tray takes its vapor.
pub type Share = F64 where 0.01 <= it <= 1.0

// The efficiencies of the trays above the feeds, and of those below.
pub data Efficiency { top: Share, bottom: Share }

pub const ideal = Efficiency { top: 1.0, bottom: 1.0 }

pub Efficiency is Shown {
  fn text(self) -> Text { "{@top},{@bottom}" }
}

pub Efficiency is FromText {
  misfit = "must be a fraction such as 0.7, from 0.01 to 1, or two such as 0.7,0.5"

  fn read(text: Str) -> Efficiency? {
    (top, bottom) = text.cut(',')
    Efficiency { top: try read_share(top), bottom: try read_share(bottom else top) }
  }
}

fn read_share(text: Str) -> Share? { Share.of(try text.trim().to_float()) }

// `is_above` says of each feed whether it enters this tray or a higher one.
pub fn Efficiency.of_tray(self, is_above: [Bool]) -> Share {
  if not is_above.has(true) { return @top }
  if not is_above.has(false) { return @bottom }
  min(@top, @bottom)
}

// What leaves a tray, given the vapor from below and the one in equilibrium with the tray's liquid.
pub fn vapor_leaving(share: Share, below: Fraction, equilibrium: Fraction) -> Fraction {
  claim result == if share == 1.0 { equilibrium } else { below + share * (equilibrium - below) }

  // A tray whose liquid could enrich the vapor never makes it leaner.
  claim if below <= equilibrium { below <= result }

  // Rounding mustn't move an ideal tray off the curve.
  if share == 1.0 { equilibrium } else { below + share * (equilibrium - below) }
}

expect Efficiency.read("0.7") == Efficiency { top: 0.7, bottom: 0.7 }
expect Efficiency.read("1, 0.01") == Efficiency { top: 1.0, bottom: 0.01 }
expect vapor_leaving(0.25, 0.5, 1.0) == 0.625
expect vapor_leaving(1.0, 0.03, 0.3) == 0.3 and 0.03 + (0.3 - 0.03) != 0.3

test "an efficiency reads back as it prints" (efficiency: Efficiency) {
  expect Efficiency.read("{efficiency}") == efficiency
}

test "a tray between the feeds has the lower efficiency" {
  (top, bottom) = each((0.7, 0.5), (0.5, 0.7))
  efficiency = Efficiency { top, bottom }
  expect efficiency.of_tray([false, false]) == top
  expect efficiency.of_tray([true, false]) == 0.5 and efficiency.of_tray([false, true]) == 0.5
  expect efficiency.of_tray([true, true]) == bottom
}

test "no tray's vapor gets past the curve" (share: Share, below: Fraction, equilibrium: Fraction) {
  vapor = vapor_leaving(share, below, equilibrium)
  expect min(below, equilibrium) <= vapor <= max(below, equilibrium)
}

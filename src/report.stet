// The text that the command prints.
import unicode
import ./curve { Curve }
import ./numbers { fraction_text }

pub fn text(curve: Curve) -> Text { unicode.format_table([["Curve", curve_summary(curve)]], []) }

fn curve_summary(curve: Curve) -> Text {
  places = curve.azeotropes.map(azeotrope => fraction_text(azeotrope)).join(", ")
  azeotropes = match curve.azeotropes.size {
    0 => "no azeotrope"
    1 => "an azeotrope at {places}"
    else => "azeotropes at {places}"
  }

  mixtures = (curve.segments.size - 1).with_noun("measured mixture")
  "{mixtures}, with {azeotropes}"
}

// The text that the command prints.
import unicode
import ./curve { Curve }
import ./numbers { amount_text, fraction_text }
import ./separation { Separation, Stream }

pub fn text(separation: Separation) -> Text { summary(separation) }

fn summary(separation: Separation) -> Text {
  var rows: List<List<Text>> = [["Curve", curve_summary(separation.curve)]]
  for at, feed in separation.feeds {
    stream = stream_text(Stream { flow: feed.flow, fraction: feed.fraction })
    rows.push(["Feed {at + 1}", "{stream}, q = {feed.q}"])
  }

  rows.push(["Distillate", stream_text(separation.distillate)])
  rows.push(["Bottoms", stream_text(separation.bottoms)])
  unicode.format_table(rows, [])
}

fn stream_text(stream: Stream) -> Text {
  "{amount_text(stream.flow)} kmol/h at {fraction_text(stream.fraction)}"
}

fn curve_summary(curve: Curve) -> Text {
  places = curve.azeotropes.map(azeotrope => fraction_text(azeotrope)).join(", ")
  azeotropes = match curve.azeotropes.size {
    0 => "no azeotrope"
    1 => "an azeotrope at {places}"
    else => "azeotropes at {places}"
  }

  mixtures = (curve.segments.size - 1).with_noun("measured mixture")
  "{mixtures}, with {azeotropes}"
}

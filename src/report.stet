// The text that the command prints.
import unicode
import ./curve { Curve }
import ./minimum_reflux { Minimum }
import ./numbers { amount_text, fraction_text }
import ./separation { Separation, Stream }

pub fn text(separation: Separation, minimum: Minimum) -> Text { summary(separation, minimum) }

fn summary(separation: Separation, minimum: Minimum) -> Text {
  var rows: List<List<Text>> = [["Curve", curve_summary(separation.curve)]]
  for at, feed in separation.feeds {
    stream = stream_text(Stream { flow: feed.flow, fraction: feed.fraction })
    rows.push(["Feed {at + 1}", "{stream}, q = {feed.q}"])
  }

  rows.push(["Distillate", stream_text(separation.distillate)])
  rows.push(["Bottoms", stream_text(separation.bottoms)])
  rows.push(["Minimum reflux", "{minimum.ratio.to_fixed(4)}, {limit_text(separation, minimum)}"])
  unicode.format_table(rows, [])
}

fn limit_text(separation: Separation, minimum: Minimum) -> Text {
  match minimum.limit {
    :no_reflux => "so any reflux will do"
    :no_boilup => "where the reboiler would make no vapor"
    :pinch(point) => {
      place = "x = {fraction_text(point.liquid)}, y = {fraction_text(point.vapor)}"
      feed = separation.feeds.find_where(feed => feed.surplus(point).abs() <= 1e-9 * feed.fraction)
      if feed is some(at) {
        "pinched by feed {at + 1} at {place}"
      } else {
        "a tangent pinch at {place}"
      }
    }
  }
}

fn stream_text(stream: Stream) -> Text {
  "{amount_text(stream.flow)} kmol/h at {fraction_text(stream.fraction)}"
}

fn curve_summary(curve: Curve) -> Text {
  places = curve.azeotropes.map(azeotrope => fraction_text(azeotrope)).join(", ")
  azeotropes = match curve.azeotropes.size {
    0 => "no azeotrope"
    1 => "an azeotrope at {places}"
    else => "azeotropes at {places}"
  }

  mixtures = (curve.segments.size - 1).with_noun("measured mixture")
  "{mixtures}, with {azeotropes}"
}

// The tests' own material balance. It's kept apart from section.stet, which it checks.
import ./separation { Separation }

// The net flow of the recovered liquid up a section, less what it would be at this composition. The
// bits of `above` are the feeds that enter higher up.
pub fn model_carried(separation: Separation, above: Int, fraction: F64) -> F64 {
  (top, bottom) = (separation.distillate, separation.bottoms)
  (to_top, to_bottom) = (top.fraction - fraction, fraction - bottom.fraction)
  var by_top: List<F64> = [top.flow * to_top], by_bottom: List<F64> = [bottom.flow * to_bottom]
  var by_feeds = 0.0
  for at, feed in separation.feeds {
    if ((above >> at) & 1) == 0 {
      by_bottom.push(feed.flow * (feed.fraction - fraction))
      by_feeds += feed.flow * (feed.fraction - bottom.fraction) * to_top
    } else {
      by_top.push(feed.flow * (fraction - feed.fraction))
      by_feeds += feed.flow * (top.fraction - feed.fraction) * to_bottom
    }
  }

  // A balance around either product will do, unless its terms all but cancel.
  for terms in [by_top, by_bottom] {
    if terms.sum(term => term.abs()) < 10.0 * terms.sum().abs() { return terms.sum() }
  }

  by_feeds / (top.fraction - bottom.fraction)
}

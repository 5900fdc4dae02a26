// The job that a column has to do: split these feeds into two products of these purities.
import ./curve { Curve, Fraction, Point, lists_what_is_shown, shows_azeotrope }
import ./feed { Feed }
import ./numbers { fraction_text_apart, given_fraction_text }

// A purity or a feed this close to an azeotrope is at it. Only rounding could tell them apart.
const azeotrope_margin = 1e-12

// The same margin, as NOTES.md promises it. Only the claims use this one, so that a slip in the
// code's figure fails a proof, and doesn't move the claims along with it.
const promised_margin = 1e-12

pub data Stream { flow: F64, fraction: Fraction }

// How much of a feed's flow leaves as each product.
pub data Split { to_top: F64, to_bottom: F64 }

pub type Separation {
  pub readonly curve: Curve,
  pub readonly feeds: List<Feed>,
  pub readonly splits: List<Split>,  // One for each feed.
  pub readonly distillate: Stream,
  pub readonly bottoms: Stream,
}
  // No column is ever asked to reach or cross an azeotrope, or to make a perfectly pure product.
  claim every azeotrope in @curve.azeotropes {
    not (@bottoms.fraction <= azeotrope <= @distillate.fraction)
  }
  claim 0.0 < @bottoms.fraction and @distillate.fraction < 1.0
  claim every feed in @feeds { @bottoms.fraction < feed.fraction < @distillate.fraction }

pub type Product = distillate | bottoms

// Why no column can do the job, at any reflux.
pub type Impossible =
  | beyond_azeotrope(Product, purity: F64, azeotrope: F64)
  | pure(Product)
  | feed_not_between(number: Int)
  | feed_cut_off(number: Int, azeotrope: F64, clearance: F64)  // from the feed or a purity
  | not_volatile(liquid: F64)
  | beyond_precision

pub Impossible is Shown {
  fn text(self) -> Text {
    match self {
      :beyond_azeotrope(product, purity, azeotrope) => {
        place = fraction_text_apart(azeotrope, (azeotrope - purity).abs())
        "the {product.name} purity is at or beyond the azeotrope at {place}, "
          + "where vapor and liquid have the same makeup"
      }
      :pure(product) => "no number of trays makes the {product.name} perfectly pure"
      :feed_not_between(number) => not_between_text(number)
      :feed_cut_off(number, azeotrope, clearance) => {
        place = fraction_text_apart(azeotrope, clearance)
        "{not_between_text(number)}, and the azeotrope at {place} is in the way"
      }
      :not_volatile(liquid) =>
        "the vapor is no richer than the liquid at {given_fraction_text(liquid)}; give the curve, "
          + "feeds and purities as fractions of the liquid that's more volatile there"
      :beyond_precision => "the compositions are too close together to calculate with"
    }
  }
}

fn not_between_text(number: Int) -> Text {
  "feed {number} has to be richer than the bottoms and leaner than the distillate"
}

pub fn Separation.new(
  take curve: Curve,
  take feeds: List<Feed>,
  distillate: Fraction,
  bottoms: Fraction,
) -> Separation {
  require not feeds.is_empty()

  claim if succeeds {
    result.distillate.fraction == distillate and result.bottoms.fraction == bottoms
  }

  claim if succeeds {
    identical(result.curve, old curve) and identical(result.feeds, old feeds)
  }

  // This goes by the measurements, so it would fail if the fit overlooked an azeotrope.
  claim every measured: List<Point> {
    if (old curve).is_fit_of(measured) and shows_azeotrope(measured, bottoms, distillate) {
      fails Impossible.beyond_azeotrope(_, _, _)
    }
  }

  // The refusal names one of the curve's azeotropes.
  claim if (old curve).azeotropes.any(azeotrope => bottoms <= azeotrope <= distillate) {
    fails Impossible.beyond_azeotrope(_, _, named) and (old curve).azeotropes.has(named)
  }

  // That one is in the way, and none that's in the way is nearer the feeds.
  claim if fails Impossible.beyond_azeotrope(_, _, named) {
    is_nearest_in_the_way(
      named,
      (old curve).azeotropes,
      bottoms,
      distillate,
      mixed_fraction(old feeds),
    )
  }

  // A feed is never blamed alone while an azeotrope parts any of them from the purities.
  claim if fails Impossible.feed_not_between(_) {
    is_none_parted(old feeds, (old curve).azeotropes, bottoms, distillate)
  }

  // The refusal names the first such feed, and the nearest azeotrope that parts it.
  claim if fails Impossible.feed_cut_off(number, named, _) {
    1 <= number <= (old feeds).size
      and is_nearest_parting(
        named,
        (old curve).azeotropes,
        (old feeds)[number - 1].fraction,
        bottoms,
        distillate,
      )
      and is_none_parted((old feeds)[..number - 1], (old curve).azeotropes, bottoms, distillate)
  }

  // A job with nothing wrong is accepted.
  claim if 0.0 < bottoms
      and distillate < 1.0
      and (old feeds).all(feed => bottoms < feed.fraction < distillate)
      and (old curve).vapor_over((old feeds)[0].fraction) > (old feeds)[0].fraction
      and not (old curve).azeotropes.any(
        azeotrope => bottoms - promised_margin <= azeotrope <= distillate + promised_margin
      ) {
    succeeds
  }

  prove every measured: List<Point> {
    if curve.is_fit_of(measured) and shows_azeotrope(measured, bottoms, distillate) {
      curve.azeotropes.any(azeotrope => bottoms <= azeotrope <= distillate)
    }
  } by {
    lists_what_is_shown(curve, measured, bottoms, distillate)
  }

  check_purities(curve.azeotropes, feeds, bottoms, distillate)
  check_feeds(curve.azeotropes, feeds, bottoms, distillate)
  check_volatile(curve, feeds[0].fraction)

  splits = feeds.map(feed => split_by_lever_rule(feed, bottoms, distillate))
  top = Stream { flow: splits.sum(split => split.to_top), fraction: distillate }
  bottom = Stream { flow: splits.sum(split => split.to_bottom), fraction: bottoms }
  Separation { curve, feeds, splits, distillate: top, bottoms: bottom }
}

// Refuses a purity that's at or beyond an azeotrope, or else one that's perfect.
fn check_purities(azeotropes: [F64], feeds: [Feed], bottoms: Fraction, distillate: Fraction) {
  mixed = mixed_fraction(feeds)
  if azeotrope_in_the_way(azeotropes, bottoms, distillate, mixed) is some(azeotrope) {
    if azeotrope >= mixed {
      fail Impossible.beyond_azeotrope(:distillate, distillate, azeotrope)
    }

    fail Impossible.beyond_azeotrope(:bottoms, bottoms, azeotrope)
  }

  if distillate == 1.0 { fail Impossible.pure(:distillate) }
  if bottoms == 0.0 { fail Impossible.pure(:bottoms) }
}

// Refuses a feed that isn't between the purities. One that an azeotrope cuts off is named first.
fn check_feeds(azeotropes: [F64], feeds: [Feed], bottoms: Fraction, distillate: Fraction) {
  for at, feed in feeds {
    if bottoms < feed.fraction < distillate { continue }  // This spares a good job the search.
    azeotrope = parting_azeotrope(feed.fraction, azeotropes, bottoms, distillate) else continue
    to_purities = max(bottoms - azeotrope, azeotrope - distillate)
    clearance = min(to_purities, (azeotrope - feed.fraction).abs())
    fail Impossible.feed_cut_off(at + 1, azeotrope, clearance)
  }

  if feeds.find_where(feed => not (bottoms < feed.fraction < distillate)) is some(at) {
    fail Impossible.feed_not_between(at + 1)
  }
}

// With no azeotrope between the products, the curve stays on one side of the diagonal there. So any
// one liquid between them shows which side that is.
fn check_volatile(curve: Curve, liquid: Fraction) {
  if curve.vapor_over(liquid) <= liquid { fail Impossible.not_volatile(liquid) }
}

fn split_by_lever_rule(feed: Feed, bottoms: Fraction, distillate: Fraction) -> Split {
  span = distillate - bottoms
  Split {
    to_top: feed.flow * ((feed.fraction - bottoms) / span),
    to_bottom: feed.flow * ((distillate - feed.fraction) / span),
  }
}

// The outermost mixture at this product's end, if its purity lies past that. From there the fit
// just heads for the pure liquid, and could miss an azeotrope.
pub fn Separation.last_measured_before(self, product: Product) -> F64? {
  segments = @curve.segments
  (leanest, richest) = (segments[0].end.liquid, segments[segments.size - 1].start.liquid)
  match product {
    :distillate => if @distillate.fraction > richest { richest } else { none }
    :bottoms => if @bottoms.fraction < leanest { leanest } else { none }
  }
}

// Where the two outermost mixtures at this product's end head for an azeotrope, if that's at or
// before its purity. It's only a guess, so no job is refused for it.
pub fn Separation.suspected_azeotrope(self, product: Product) -> F64? {
  segments = @curve.segments
  if segments.size < 3 { return none }  // There's only one mixture.

  (lean, rich) = (segments[1], segments[segments.size - 2])
  match product {
    :distillate => {
      meeting = try meets_diagonal(inner: rich.start, outer: rich.end)
      if meeting <= @distillate.fraction + azeotrope_margin { meeting } else { none }
    }
    :bottoms => {
      meeting = try meets_diagonal(inner: lean.end, outer: lean.start)
      if meeting >= @bottoms.fraction - azeotrope_margin { meeting } else { none }
    }
  }
}

// The mixture where the line from `inner` on past `outer` comes down to the diagonal.
fn meets_diagonal(inner: Point, outer: Point) -> F64? {
  (inner_lift, outer_lift) = (inner.vapor - inner.liquid, outer.vapor - outer.liquid)
  if not (0.0 < outer_lift < inner_lift) { return none }
  meeting = outer.liquid + (outer.liquid - inner.liquid) * outer_lift / (inner_lift - outer_lift)

  // A dilute mixture's line often runs straight to the pure liquid, give or take rounding.
  if azeotrope_margin < meeting < 1.0 - azeotrope_margin { meeting } else { none }
}

fn mixed_fraction(feeds: [Feed]) -> F64 {
  feeds.sum(feed => feed.flow * feed.fraction) / feeds.sum(feed => feed.flow)
}

// Whether `named` lies between the purities, and no azeotrope that does is nearer the feed.
spec fn is_nearest_in_the_way(
  named: F64,
  azeotropes: [F64],
  bottoms: F64,
  distillate: F64,
  feed: F64,
) -> Bool {
  bottoms - promised_margin <= named <= distillate + promised_margin and every other in azeotropes {
    not (bottoms <= other <= distillate and (other - feed).abs() < (named - feed).abs())
  }
}

// Of the azeotropes between the two products, the one that's met first on the way from the feed.
fn azeotrope_in_the_way(
  azeotropes: [F64],
  bottoms: Fraction,
  distillate: Fraction,
  feed: F64,
) -> F64? {
  claim if azeotropes.any(azeotrope => bottoms <= azeotrope <= distillate) { result is not none }
  claim if result is some(nearest) {
    azeotropes.has(nearest)
      and is_nearest_in_the_way(nearest, azeotropes, bottoms, distillate, feed)
  }

  azeotropes
    .filter(azeotrope => bottoms - azeotrope_margin <= azeotrope <= distillate + azeotrope_margin)
    .min_by(azeotrope => (azeotrope - feed).abs())
}

// Whether the azeotrope lies between the feed and the purities, and the feed isn't at it.
spec fn parts(azeotrope: F64, feed: F64, bottoms: F64, distillate: F64) -> Bool {
  feed + promised_margin < azeotrope < bottoms or distillate < azeotrope < feed - promised_margin
}

spec fn is_none_parted(feeds: [Feed], azeotropes: [F64], bottoms: F64, distillate: F64) -> Bool {
  every feed in feeds {
    not azeotropes.any(it => parts(it, feed.fraction, bottoms, distillate))
  }
}

// Whether `named` is an azeotrope that parts the feed from the purities, and no nearer one does.
spec fn is_nearest_parting(
  named: F64,
  azeotropes: [F64],
  feed: F64,
  bottoms: F64,
  distillate: F64,
) -> Bool {
  azeotropes.has(named) and parts(named, feed, bottoms, distillate) and every other in azeotropes {
    not (parts(other, feed, bottoms, distillate) and (other - feed).abs() < (named - feed).abs())
  }
}

// The first azeotrope that's passed on the way from a feed to the purities.
fn parting_azeotrope(
  feed: F64,
  azeotropes: [F64],
  bottoms: Fraction,
  distillate: Fraction,
) -> F64? {
  claim (result is not none) == azeotropes.any(it => parts(it, feed, bottoms, distillate))
  claim if result is some(nearest) {
    is_nearest_parting(nearest, azeotropes, feed, bottoms, distillate)
  }

  azeotropes
    .filter(azeotrope => {
      feed + azeotrope_margin < azeotrope < bottoms
        or distillate < azeotrope < feed - azeotrope_margin
    })
    .min_by(azeotrope => (azeotrope - feed).abs())
}

// A stream that enters the column.
import ./curve { Blur, Fraction, Point }

// These ranges are far wider than any plant's, and keep the balances within a float's precision.
pub type Flow = F64 where 1e-9 <= it <= 1e12
pub type Quality = F64 where -10.0 <= it <= 10.0

// `q` is the share of the flow that joins the liquid on its tray. It's 1 for a boiling liquid and 0
// for a saturated vapor. It's above 1 for a cold liquid, and below 0 for a superheated vapor.
pub data Feed { flow: Flow, fraction: Fraction, q: Quality = 1.0 }

pub Feed is Shown {
  fn text(self) -> Text { "{@flow},{@fraction},{@q}" }
}

pub Feed is FromText {
  misfit =
    "must be FLOW,Z or FLOW,Z,Q, with FLOW from 1e-9 to 1e12, Z from 0 to 1 and Q from -10 to 10"

  fn read(text: Str) -> Feed? {
    (flow, rest) = text.cut(',')
    (fraction, q) = (try rest).cut(',')
    Feed {
      flow: try Flow.of(try flow.trim().to_float()),
      fraction: try Fraction.of(try fraction.trim().to_float()),
      q: if q is some(given) { try Quality.of(try given.trim().to_float()) } else { 1.0 },
    }
  }
}

// Whether the feed belongs higher in the column than this point, which rounding may have moved by
// `blur`. It doesn't if the point is on its q-line.
pub fn Feed.belongs_above(self, point: Point, blur: Blur) -> Bool {
  @surplus(point) > @surplus_error(blur)
}

pub fn Feed.has_on_q_line(self, point: Point, blur: Blur) -> Bool {
  @surplus(point).abs() <= @surplus_error(blur)
}

// How much richer the feed is than its own share of this liquid and vapor. It's 0 on the q-line.
fn Feed.surplus(self, point: Point) -> F64 {
  @fraction - @q * point.liquid - (1.0 - @q) * point.vapor
}

// The most surplus that rounding can leave at a point on the q-line. The feed's own composition is
// no guide to it, as a lean feed's q-line may meet the curve at a rich mixture.
fn Feed.surplus_error(self, blur: Blur) -> F64 {
  @q.abs() * blur.liquid + (1.0 - @q).abs() * blur.vapor
}

expect Feed.read("100,0.4") == Feed { flow: 100.0, fraction: 0.4, q: 1.0 }
expect Feed.read("2.5, 0.4, -0.2") == Feed { flow: 2.5, fraction: 0.4, q: -0.2 }

test "a feed that's incomplete or out of range isn't read" {
  text = each("", "100", "100,", "0,0.4", "100,40", "100,0.4,", "100,0.4,80", "1,0.4,1,1", "inf,0")
  expect Feed.read(text) is none
}

test "a feed reads back as it prints" (feed: Feed) { expect Feed.read("{feed}") == feed }

test "a point within rounding of a feed's q-line is on it" {
  (feed, blur) = (Feed { flow: 1.0, fraction: 0.5 }, Blur { liquid: 0.125, vapor: 0.0 })
  point = Point { liquid: each(0.25, 0.375, 0.5, 0.625, 0.75), vapor: 0.8 }
  expect feed.belongs_above(point, blur) == (point.liquid < 0.375)
  expect feed.has_on_q_line(point, blur) == (0.375 <= point.liquid <= 0.625)
}

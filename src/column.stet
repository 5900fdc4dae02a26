// Steps off trays by the McCabe-Thiele method.
//
// The staircase climbs from the reboiler. That takes as many stages as coming down from the top,
// but its last, partial step is always a tray, so no feed is ever left for the reboiler.
import ./curve { Fraction, Point }
import ./efficiency { Efficiency, Share, ideal, vapor_leaving }
import ./minimum_reflux { Minimum }
import ./section { Section }
import ./separation { Separation }

// The count grows without bound near a pinch, so stepping gives up after this many trays. The
// user's --max-trays plays no part in that, as a design that's too tall is still priced.
pub const full_step_budget = 100_000

// The minimum has rounding errors, so a reflux that's this close to it counts as equal.
const reflux_margin = 1e-9

pub type Column { pub readonly separation: Separation, pub readonly minimum: Minimum }

pub data Design {
  reflux: F64,
  efficiency: Efficiency,
  trays: List<Point>,  // What leaves each tray. Tray 1, at the top, comes first.
  reboiler: Point,
  feed_trays: List<Int>,  // For each feed, the number of the tray that it enters.
}

pub fn Design.efficiency_of(self, number: Int) -> Share {
  // Trays above the highest feed tray have the first figure. The lowest feed tray and those under
  // it have the second, and any other has the lower of the two.
  claim result
    == if @feed_trays.all(entered => number < entered) {
      @efficiency.top
    } else if @feed_trays.all(entered => entered <= number) {
      @efficiency.bottom
    } else {
      min(@efficiency.top, @efficiency.bottom)
    }

  // That's the efficiency that the tray was stepped off with.
  claim result == @efficiency.of_tray(@feed_trays.map(entered => entered <= number))

  @efficiency.of_tray(@feed_trays.map(entered => entered <= number))
}

// The reboiler comes after the lowest tray.
spec fn Design.stage(self, number: Int) -> Point { @trays.get(number - 1) else @reboiler }

spec fn is_on_curve(separation: Separation, stage: Point) -> Bool {
  stage.vapor == separation.curve.vapor_over(stage.liquid)
}

// `is_above` says of each feed whether it enters `tray` or a higher one.
spec fn is_step(
  separation: Separation,
  reflux: F64,
  efficiency: Efficiency,
  is_above: [Bool],
  below: Point,
  tray: Point,
) -> Bool {
  equilibrium = separation.curve.vapor_over(tray.liquid)
  is_above.size == separation.feeds.size
    and tray.liquid == Section(separation, is_above).liquid_passing(below.vapor, reflux)
    and tray.vapor == vapor_leaving(efficiency.of_tray(is_above), below.vapor, equilibrium)
    and (tray.liquid > below.liquid or (efficiency != ideal and tray.vapor > below.vapor))
}

pub type NoDesign = too_little_reflux | too_many_trays(step_budget: Int) | beyond_precision

pub NoDesign is Shown {
  fn text(self) -> Text {
    match self {
      :too_little_reflux => "at or below the minimum"
      :too_many_trays(step_budget) => "needs over {step_budget.with_commas()} trays"
      :beyond_precision => "the steps are too small to calculate"
    }
  }
}

pub fn Column.new(take separation: Separation) -> Column {
  minimum = minimum_reflux.find(separation)
  Column { separation, minimum }
}

// Every reflux up to this one is refused.
pub fn Column.highest_refused(self) -> F64 {
  claim result >= @minimum.ratio and result >= 9e-10

  // The margin is only about a billionth. The prover follows rounding for ratios up to this size.
  claim if @minimum.ratio <= 1e50 { result - @minimum.ratio <= 1.001e-9 * (1.0 + @minimum.ratio) }

  @minimum.ratio + reflux_margin * (1.0 + @minimum.ratio)
}

pub fn Column.design(
  self,
  reflux: F64,
  efficiency: Efficiency = ideal,
  step_budget: Int = full_step_budget,
) -> Design {
  // Reflux at or below the minimum gets no design, and none beyond the margin is called too little.
  claim if reflux <= @minimum.ratio { fails NoDesign.too_little_reflux }
  claim if reflux > @highest_refused() { never fails NoDesign.too_little_reflux }

  // The count is rounded up: the top tray reaches the purity, and no lower one does.
  claim if succeeds {
    result.trays.size >= 1 and result.trays[0].vapor >= @separation.distillate.fraction
  }

  claim if succeeds {
    every at in 1..result.trays.size { result.trays[at].vapor < @separation.distillate.fraction }
  }

  claim if succeeds { result.reboiler.liquid == @separation.bottoms.fraction }

  // Each feed enters exactly one tray, and it's one that the column has.
  claim if succeeds { result.feed_trays.size == @separation.feeds.size }
  claim if succeeds {
    every tray in result.feed_trays { 1 <= tray <= result.trays.size }
  }

  // The reboiler and ideal trays are on the curve. Each tray is one step up from the stage below
  // it, for the reflux, the efficiency and the feed trays that are given.
  claim if succeeds {
    result.reflux == reflux
      and result.efficiency == efficiency
      and is_on_curve(@separation, result.reboiler)
  }

  claim if succeeds and efficiency == ideal {
    every tray in result.trays { is_on_curve(@separation, tray) }
  }

  claim if succeeds {
    every number in 1..=result.trays.size {
      is_step(
        @separation,
        reflux,
        efficiency,
        result.feed_trays.map(entered => entered <= number),
        result.stage(number + 1),
        result.stage(number),
      )
    }
  }

  if not (reflux > @highest_refused()) { fail NoDesign.too_little_reflux }

  entries = entry_vapors(@separation, reflux)
  reboiler = @separation.curve.point_at(@separation.bottoms.fraction)
  zone = best_zone(@separation, reflux, efficiency, entries, reboiler, step_budget)

  // Trays are counted from the bottom here. Each feed starts on the lowest, and moves up with the
  // staircase until it enters or reaches the top.
  var trays = List<Point>(), levels = List.filled(@separation.feeds.size, 1), below = reboiler
  loop {
    invariant every level in levels { 1 <= level <= trays.size + 1 }
    invariant every tray in trays { tray.vapor < @separation.distillate.fraction }
    invariant efficiency != ideal or every tray in trays { is_on_curve(@separation, tray) }
    invariant levels.size == @separation.feeds.size
    invariant identical(below, trays.last() else reboiler)
    invariant every at, tray in trays {
      is_step(
        @separation,
        reflux,
        efficiency,
        levels.map(level => level > at),
        trays.get(at - 1) else reboiler,
        tray,
      )
    }

    tray = step_up(@separation, reflux, efficiency, levels.map(level => level > trays.size), below)
    trays.push(tray)
    if tray.vapor >= @separation.distillate.fraction { break }
    if trays.size >= step_budget { fail NoDesign.too_many_trays(step_budget) }

    spec before = levels
    for at in 0..levels.size {
      if levels[at] == trays.size and not zone.admits(trays.size, tray.vapor, entries[at]) {
        levels[at] += 1
      }
    }

    // A feed that moves up was already above every step so far.
    prove every at in 0..trays.size {
      levels.map(level => level > at) == before.map(level => level > at)
    }

    below = tray
  }

  feed_trays = levels.map(level => trays.size + 1 - level)
  design = Design { reflux, efficiency, trays: trays.reversed(), reboiler, feed_trays }
  prove every number in 1..=trays.size {
    is_step(
      @separation,
      reflux,
      efficiency,
      design.feed_trays.map(entered => entered <= number),
      design.stage(number + 1),
      design.stage(number),
    )
  } by {
    spec at = trays.size - number
    prove design.feed_trays.map(entered => entered <= number) == levels.map(level => level > at)
    prove identical(design.stage(number), trays[at])
    prove identical(design.stage(number + 1), trays.get(at - 1) else reboiler)
  }

  design
}

// One step of the staircase: across to the operating line, and up toward the curve.
fn step_up(
  separation: Separation,
  reflux: F64,
  efficiency: Efficiency,
  is_above: [Bool],
  below: Point,
) -> Point {
  passing = Section(separation, is_above).liquid_passing(below.vapor, reflux)
  liquid = Fraction.of(passing) else fail NoDesign.beyond_precision
  equilibrium = separation.curve.vapor_over(liquid)
  vapor = vapor_leaving(efficiency.of_tray(is_above), below.vapor, equilibrium)

  // Vapor that left the tray below short of the curve can gain even from a leaner liquid.
  gains = liquid > below.liquid or (efficiency != ideal and vapor > below.vapor)
  if not gains { fail NoDesign.beyond_precision }
  Point { liquid, vapor }
}

// The trays that feeds may enter, counted from the bottom.
data FeedZone { lowest: Int, highest: Int }

// A feed enters where its operating lines cross, or on the zone's nearest tray to that.
fn FeedZone.admits(self, level: Int, vapor: F64, entry: F64) -> Bool {
  level >= @highest or (level >= @lowest and vapor >= entry)
}

// A column that's been stepped off as far as its `top` tray.
data Climb { top: Point, zone: FeedZone }

// The zone that reaches the distillate in the fewest trays, and then with the richest vapor.
//
// Feeds that enter where the lines cross give each tray its richest liquid. With two efficiencies,
// it can pay to stretch the better section past there, which moves just the two ends of the zone.
// A richer vapor from below never gives a leaner one above, so at each height it's enough to keep
// the richest column whose feeds are yet to enter, are entering, and have all entered.
fn best_zone(
  separation: Separation,
  reflux: F64,
  efficiency: Efficiency,
  entries: [F64],
  reboiler: Point,
  step_budget: Int,
) -> FeedZone {
  claim never fails NoDesign.too_little_reflux

  anywhere = FeedZone { lowest: 1, highest: step_budget }
  if efficiency.top == efficiency.bottom { return anywhere }

  (all_above, none_above) = (entries.map(_ => true), entries.map(_ => false))
  var unfed = step_up(separation, reflux, efficiency, all_above, reboiler)
  var feeding = Climb { top: unfed, zone: anywhere }
  var fed = Climb { top: unfed, zone: FeedZone { lowest: 1, highest: 1 } }
  var level = 1
  while fed.top.vapor < separation.distillate.fraction {
    // No column will do. This one shows why, where `fed` may just be stuck at a pinch of its own.
    if level >= step_budget { return feeding.zone }

    level += 1
    is_above = entries.map(entry => feeding.top.vapor < entry)
    unfed = step_or_stay(separation, reflux, efficiency, all_above, unfed)
    feeding.top = step_or_stay(separation, reflux, efficiency, is_above, feeding.top)
    fed.top = step_or_stay(separation, reflux, efficiency, none_above, fed.top)

    if unfed.vapor > feeding.top.vapor {
      feeding = Climb { top: unfed, zone: FeedZone { ..anywhere, lowest: level } }
    }

    if feeding.top.vapor > fed.top.vapor {
      fed = Climb { top: feeding.top, zone: FeedZone { ..feeding.zone, highest: level } }
    }
  }

  fed.zone
}

// A section that's stretched too far stops gaining. Its column then waits to be overtaken.
fn step_or_stay(
  separation: Separation,
  reflux: F64,
  efficiency: Efficiency,
  is_above: [Bool],
  below: Point,
) -> Point {
  tray = step_up(separation, reflux, efficiency, is_above, below) catch _ { return below }
  if tray.vapor > below.vapor { tray } else { below }
}

// For each feed, the vapor composition at which the operating lines on its two sides cross. Above
// that, the line that has the feed below it makes the longer step. The feeds' order depends on the
// reflux when their q-lines cross, so this follows the lines down to see which comes next.
//
// The two lines cross on the feed's q-line, so it's enough to find where the upper one meets that.
// Take a section with liquid flow L and net flow N, and a feed of composition z:
//
//   its operating line is  L (y - x) = carried_past(y) = carried_past(z) - N (y - z)
//   the feed's q-line is   y - z = q (y - x)
//   so they meet at        y = z + q carried_past(z) / (L + q N)
//
// The divisor, L + q N, is the feed's approach. It's positive if the operating line, followed down
// the column, is heading across the q-line to the side where the feed belongs above it.
fn entry_vapors(separation: Separation, reflux: F64) -> List<F64> {
  claim never fails NoDesign.too_little_reflux

  feeds = separation.feeds
  var entries = List.filled(feeds.size, 0.0), is_above = List.filled(feeds.size, false)

  // In the top section, L is the reflux times the distillate's flow, and N is that flow itself.
  var approaches = feeds.map(feed => (reflux + feed.q) * separation.distillate.flow)
  var ceiling = F64.infinity()
  for _ in feeds {
    section = Section(separation, is_above)
    var next: Int? = none, highest = -F64.infinity()
    for at, feed in feeds {
      if is_above[at] or approaches[at] <= 0.0 { continue }
      vapor = feed.fraction + feed.q * (section.carried_past(feed.fraction) / approaches[at])
      if vapor > highest {
        next = at
        highest = vapor
      }
    }

    entering = next else fail NoDesign.beyond_precision

    // Rounding can swap two feeds whose q-lines all but coincide. They then enter together.
    ceiling = min(ceiling, highest)
    entries[entering] = ceiling
    is_above[entering] = true

    // Under a feed of flow F, L is greater by its own q times F, and N is less by F. Those two
    // changes cancel for a feed with the same q, and here they do so exactly. Working L + q N out
    // afresh would lose it to rounding under a cold, lean feed, whose F dwarfs the distillate.
    for at, feed in feeds {
      approaches[at] += (feeds[entering].q - feed.q) * feeds[entering].flow
    }
  }

  entries
}

// The material balance over a stretch of the column that no feed enters. Molar overflow is
// constant, so its flows are the same between any two of its trays.
import ./curve { Point }
import ./separation { Separation, Stream }

pub type Section {
  rising: Stream,   // What the feeds below the section send to the distillate.
  falling: Stream,  // What the feeds above it send to the bottoms.
  distillate_flow: F64,
  vapor_fed_above: F64,
}

// `is_above` says of each feed whether it enters above the section.
pub fn Section.new(separation: Separation, is_above: [Bool]) -> Section {
  (distillate, bottoms) = (separation.distillate, separation.bottoms)
  var section = Section {
    rising: Stream { flow: 0.0, fraction: distillate.fraction },
    falling: Stream { flow: 0.0, fraction: bottoms.fraction },
    distillate_flow: distillate.flow,
    vapor_fed_above: 0.0,
  }

  // Taking whole feeds from a product's flow would lose a small distillate to rounding.
  for at, feed in separation.feeds {
    if is_above[at] {
      section.falling.flow += separation.splits[at].to_bottom
      section.vapor_fed_above += (1.0 - feed.q) * feed.flow
    } else {
      section.rising.flow += separation.splits[at].to_top
    }
  }

  section
}

// The vapor going up, less the liquid coming down.
pub fn Section.net_flow(self) -> F64 { @rising.flow - @falling.flow }

// The same, counting just the liquid that's recovered at the top.
pub fn Section.net_light(self) -> F64 {
  @rising.flow * @rising.fraction - @falling.flow * @falling.fraction
}

// The section between the lowest feed and the reboiler.
pub fn Section.stripping(separation: Separation) -> Section {
  Section(separation, List.filled(separation.feeds.size, true))
}

pub fn Section.vapor_flow(self, reflux: F64) -> F64 {
  (reflux + 1.0) * @distillate_flow - @vapor_fed_above
}

fn Section.liquid_flow(self, reflux: F64) -> F64 { @vapor_flow(reflux) - @net_flow() }

// The operating line: the liquid that comes down past this vapor on its way up.
pub fn Section.liquid_passing(self, vapor: F64, reflux: F64) -> F64 {
  vapor - @carried_past_from_net(vapor) / @liquid_flow(reflux)
}

// How much more of the recovered liquid goes up than if the net flow had this composition. At a
// point (x, y) on the operating line, the balance makes that L (y - x) for the composition y, and
// V (y - x) for the composition x, where L and V are the liquid and vapor flows.
//
// Between the two purities neither term is negative, so no digits are lost in adding them.
pub fn Section.carried_past(self, fraction: F64) -> F64 {
  @rising.flow * (@rising.fraction - fraction) + @falling.flow * (fraction - @falling.fraction)
}

// On paper this is `carried_past`, multiplied out. It rounds differently, and no better, since its
// terms all but cancel near a purity. It's kept because the trays and the minimum reflux are
// printed from it, and the other form would change their last digits, which can tip an exact tie.
fn Section.carried_past_from_net(self, fraction: F64) -> F64 {
  @net_light() - @net_flow() * fraction
}

// The reflux ratio at which this much vapor rises through the section.
pub fn Section.reflux_for(self, vapor_flow: F64) -> F64 {
  (vapor_flow + @vapor_fed_above) / @distillate_flow - 1.0
}

// The reflux ratio at which the section's operating line goes through this point.
pub fn Section.reflux_through(self, point: Point) -> F64 {
  @reflux_for(@carried_past_from_net(point.liquid) / (point.vapor - point.liquid))
}

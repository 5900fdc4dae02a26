// The text that the command prints.
import unicode
import ./column { Column, Design }
import ./comparison { Priced }
import ./costs { Rates }
import ./curve { Point }
import ./efficiency { Efficiency }
import ./minimum_reflux { Bottleneck }
import ./numbers {
  amount_text, amount_text_within, fraction_text, fraction_text_apart, given_amount_text,
  given_fraction_text, given_places, ratio_text, round_ratio_down, share_text,
}
import ./plan { Mark, NoPlan, Notice, Plan, Request, Row }
import ./separation { Product, Separation, Stream }

const ideal_trays_hint =
  "Real trays fall short of equilibrium, so give --efficiency to count them.\n"

pub fn text(plan: Plan) -> Text {
  [summary(plan.column, plan.request, plan.spare_vapor), cost_table(plan), tray_table(plan)].join(
    "\n"
  )
}

// Says why none of the choices has a design that fits.
pub fn no_design(column: Column, no_plan: NoPlan) -> Text {
  reason = match no_plan {
    :none_fits(limit, shortest) =>
      "no design fits --max-trays {limit}: the shortest needs {shortest.design.trays.size} trays, "
        + "at reflux {ratio_text(shortest.design.reflux)}"
    :none_priced(choices) => {
      reasons = choices.map(((ratio, why)) => "{ratio_text(ratio)} ({why})")
      "no design at reflux {reasons.join(" or ")}; the minimum reflux is {minimum_text(column)}"
    }
  }

  ([reason] + warnings(column.separation)).join("; ")
}

fn summary(column: Column, request: Request, spare_vapor: F64) -> Text {
  separation = column.separation
  var rows: List<List<Text>> = [["Curve", curve_summary(separation)]]
  for at, feed in separation.feeds {
    stream = stream_text(given_amount_text(feed.flow), feed.fraction)
    rows.push(["Feed {at + 1}", "{stream}, q = {feed.q}"])
  }

  tolerance = flow_tolerance(separation, spare_vapor)
  rows.push(["Distillate", product_text(separation.distillate, tolerance)])
  rows.push(["Bottoms", product_text(separation.bottoms, tolerance)])
  if request.efficiency is some(given) { rows.push(["Efficiency", efficiency_text(given)]) }
  bottleneck = bottleneck_text(column.minimum.bottleneck)
  rows.push(["Minimum reflux", "{minimum_text(column)}, {bottleneck}"])
  if request.max_trays is some(limit) { rows.push(["Tray limit", "{limit}"]) }
  for warning in warnings(separation) { rows.push(["Warning", warning]) }
  unicode.format_table(rows, [])
}

fn efficiency_text(efficiency: Efficiency) -> Text {
  (top, bottom) = (efficiency.top, efficiency.bottom)
  if top == bottom { return share_text(top, top, bottom) }
  "{share_text(top, top, bottom)} above the feeds, {share_text(bottom, top, bottom)} below"
}

fn warnings(separation: Separation) -> List<Text> {
  var found = List<Text>()
  for (product, side) in [(Product.distillate, "above"), (Product.bottoms, "below")] {
    last = separation.last_measured_before(product) else continue
    found.push(unmeasured_text(side, last))
    if out_of_reach_text(separation, product) is some(warning) { found.push(warning) }
  }

  found
}

fn unmeasured_text(side: Str, last: F64) -> Text {
  "no mixture {side} x = {given_fraction_text(last)} was measured, so the curve there is a guess"
}

fn out_of_reach_text(separation: Separation, product: Product) -> Text? {
  place = azeotrope_text(separation, try separation.suspected_azeotrope(product))
  "the measurements head for an azeotrope near x = {place}, "
    + "so the {product.name} purity may be out of reach"
}

// This rounds down, so that the figure that's printed is itself refused.
fn minimum_text(column: Column) -> Text { ratio_text(round_ratio_down(column.highest_refused())) }

fn bottleneck_text(bottleneck: Bottleneck) -> Text {
  match bottleneck {
    :no_reflux => "so any reflux will do"
    :no_boilup => "where the reboiler would make no vapor"
    :pinch(point, some(number)) => "pinched by feed {number} at {point_text(point)}"
    :pinch(point, none) => "a tangent pinch at {point_text(point)}"
  }
}

fn point_text(point: Point) -> Text {
  "x = {fraction_text(point.liquid)}, y = {fraction_text(point.vapor)}"
}

fn cost_table(plan: Plan) -> Text {
  var headings: List<Text> = [
    "Reflux", "R/Rmin", "Trays", "Feed tray", "Reboiler kW", "Tray cost", "Heating", "Cooling",
    "Total",
  ]
  if plan.request.efficiency is not none { headings.insert(2, "Ideal") }
  var rows: List<List<Text>> = [headings]
  for row in plan.rows { rows.push(row_cells(row, plan.request, headings.size)) }

  rates = plan.request.rates
  "Yearly costs, at {rates.tray_price} a tray, {rates.heating_price} a GJ of heating and "
    + "{rates.cooling_price} a GJ of cooling,\n"
    + "for {rates.hours} hours with a latent heat of {rates.latent_heat} kJ/mol:\n\n"
    + unicode.format_table(rows, List.filled(headings.size, unicode.Align.right))
    + plan.notices.map(notice => "{notice_text(notice)}\n").join("")
}

// A cell under each of `width` headings, and then any remark.
fn row_cells(row: Row, request: Request, width: Int) -> List<Text> {
  var cells: List<Text> = [
    ratio_text(row.choice.ratio),
    row.multiple.map(multiple => multiple.to_fixed(2)) else "-",
  ]
  match row.choice.outcome {
    :priced(priced) => {
      if request.efficiency is not none {
        cells.push(row.ideal_count.map(count => "{count}") else "-")
      }

      cells.append(cost_cells(priced, request.rates))
      if row.mark is some(mark) { cells.push(mark_text(mark)) }
    }
    :unpriced(reason) => {
      cells.grow_to(width, "-")
      cells.push("no design: {reason}")
    }
  }

  cells
}

table mark_text(mark: Mark) -> Str {
  :too_tall           => "too tall"
  :cheapest           => "cheapest"
  :cheapest_that_fits => "cheapest that fits"
}

fn notice_text(notice: Notice) -> Str {
  match notice {
    :higher_may_cost_less =>
      "The cheapest is the highest reflux priced, so a higher one may cost less."
    :small_totals =>
      "Totals this small are blurred by rounding, so give the prices in a smaller unit."
  }
}

fn cost_cells(priced: Priced, rates: Rates) -> List<Text> {
  [
    "{priced.design.trays.size}",
    priced.design.feed_trays.map(tray => "{tray}").join(", "),
    amount_text(rates.kilowatts(priced.boiled)),
    priced.cost.trays.with_commas(),
    priced.cost.heating.with_commas(),
    priced.cost.cooling.with_commas(),
    priced.cost.total().with_commas(),
  ]
}

fn tray_table(plan: Plan) -> Text {
  (design, efficiency) = (plan.best.design, plan.request.efficiency)
  places = purity_places(plan.column.separation)
  var rows: List<List<Text>> = [["Tray", "Liquid x", "Vapor y"]]
  for at, tray in design.trays { rows.push(stage_cells("{at + 1}", tray, places)) }
  rows.push(stage_cells("Reboiler", design.reboiler, places))
  if efficiency is some(given) {
    for at, cell in efficiency_column(design, given) { rows[at].push(cell) }
  }

  for at, tray in design.feed_trays { rows[tray].push("<- feed {at + 1}") }

  count = design.trays.size.with_noun(if efficiency is none { "ideal tray" } else { "real tray" })
  "At reflux {ratio_text(design.reflux)}, {count} between a total condenser and the reboiler:\n\n"
    + unicode.format_table(rows, List.filled(rows[0].size, unicode.Align.right))
    + "\nThe count is rounded up, so tray 1's vapor may be richer than was asked for.\n"
    + if efficiency is none { ideal_trays_hint } else { "" }
}

// The heading, and then each stage from the top down. The reboiler is ideal.
fn efficiency_column(design: Design, given: Efficiency) -> List<Text> {
  shares = List.filled_by(design.trays.size, at => design.efficiency_of(at + 1)) + [1.0]
  ["Efficiency"] + shares.map(share => share_text(share, given.top, given.bottom))
}

fn stage_cells(name: Str, stage: Point, places: Int) -> List<Text> {
  [name, stage.liquid.to_fixed(places), stage.vapor.to_fixed(places)]
}

fn purity_places(separation: Separation) -> Int {
  max(given_places(separation.distillate.fraction), given_places(separation.bottoms.fraction))
}

// How far a product's flow may be rounded, and still leave each column working as it's printed.
fn flow_tolerance(separation: Separation, spare_vapor: F64) -> F64 {
  (top, bottom) = (separation.distillate, separation.bottoms)

  // What's rounded off one product ends up in the other, where it mustn't show in the purity.
  for_purity = min(top.flow, bottom.flow) / 10.0.powi(purity_places(separation) + 1)

  // The vapor is in proportion to the distillate, and a column near the minimum has little to
  // spare.
  min(for_purity, top.flow * spare_vapor / 100.0)
}

fn product_text(product: Stream, tolerance: F64) -> Text {
  stream_text(amount_text_within(product.flow, tolerance), product.fraction)
}

fn stream_text(flow: Str, fraction: F64) -> Text {
  "{flow} kmol/h at {given_fraction_text(fraction)}"
}

fn azeotrope_text(separation: Separation, azeotrope: F64) -> Text {
  (low, high) = (separation.bottoms.fraction, separation.distillate.fraction)
  fraction_text_apart(azeotrope, min((azeotrope - low).abs(), (azeotrope - high).abs()))
}

fn curve_summary(separation: Separation) -> Text {
  curve = separation.curve
  places = curve.azeotropes.map(azeotrope => azeotrope_text(separation, azeotrope)).join(", ")
  azeotropes = match curve.azeotropes.size {
    0 => "no azeotrope"
    1 => "an azeotrope at {places}"
    else => "azeotropes at {places}"
  }

  mixtures = (curve.segments.size - 1).with_noun("measured mixture")
  "{mixtures}, with {azeotropes}"
}

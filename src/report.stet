// The text that the command prints.
import unicode
import ./column { Column, Design }
import ./comparison { Choice, Priced, TrayLimit }
import ./costs { Rates }
import ./curve { Point }
import ./efficiency { Efficiency }
import ./minimum_reflux { Bottleneck }
import ./numbers {
  amount_text, amount_text_within, fraction_text, fraction_text_apart, given_amount_text,
  given_fraction_text, given_places, ratio_text, round_ratio_down, share_text,
}
import ./separation { Product, Separation, Stream }

const ideal_trays_hint =
  "Real trays fall short of equilibrium, so give --efficiency to count them.\n"

// With an efficiency, even one of 1, the report speaks of real trays.
pub fn text(
  column: Column,
  rates: Rates,
  choices: [Choice],
  best: Priced,
  efficiency: Efficiency?,
  max_trays: TrayLimit?,
) -> Text {
  is_real = efficiency is not none
  [
    summary(column, choices, efficiency, max_trays),
    cost_table(column, rates, choices, best, is_real, max_trays),
    tray_table(column.separation, best.design, is_real),
  ].join("\n")
}

// Says why none of the choices has a design that fits.
pub fn no_design(column: Column, choices: [Choice], max_trays: TrayLimit?) -> Text {
  reason = if max_trays is some(limit) and comparison.shortest(choices) is some(shortest) {
    "no design fits --max-trays {limit}: the shortest needs {shortest.design.trays.size} trays, "
      + "at reflux {ratio_text(shortest.design.reflux)}"
  } else {
    reasons = choices.filter_map(choice => {
      :unpriced(why) = choice.outcome else return none
      "{ratio_text(choice.ratio)} ({why})"
    })

    "no design at reflux {reasons.join(" or ")}; the minimum reflux is {minimum_text(column)}"
  }

  ([reason] + warnings(column.separation)).join("; ")
}

fn summary(
  column: Column,
  choices: [Choice],
  efficiency: Efficiency?,
  max_trays: TrayLimit?,
) -> Text {
  separation = column.separation
  var rows: List<List<Text>> = [["Curve", curve_summary(separation)]]
  for at, feed in separation.feeds {
    stream = stream_text(given_amount_text(feed.flow), feed.fraction)
    rows.push(["Feed {at + 1}", "{stream}, q = {feed.q}"])
  }

  tolerance = flow_tolerance(column, choices)
  rows.push(["Distillate", product_text(separation.distillate, tolerance)])
  rows.push(["Bottoms", product_text(separation.bottoms, tolerance)])
  if efficiency is some(given) { rows.push(["Efficiency", efficiency_text(given)]) }
  bottleneck = bottleneck_text(column.minimum.bottleneck)
  rows.push(["Minimum reflux", "{minimum_text(column)}, {bottleneck}"])
  if max_trays is some(limit) { rows.push(["Tray limit", "{limit}"]) }
  for warning in warnings(separation) { rows.push(["Warning", warning]) }
  unicode.format_table(rows, [])
}

fn efficiency_text(efficiency: Efficiency) -> Text {
  (top, bottom) = (efficiency.top, efficiency.bottom)
  if top == bottom { return share_text(top, top, bottom) }
  "{share_text(top, top, bottom)} above the feeds, {share_text(bottom, top, bottom)} below"
}

// Past the outermost mixtures, the fit just heads for the pure liquid, and could miss an azeotrope.
fn warnings(separation: Separation) -> List<Text> {
  segments = separation.curve.segments
  (leanest, richest) = (segments[0].end.liquid, segments[segments.size - 1].start.liquid)
  var found = List<Text>()
  if separation.distillate.fraction > richest {
    found.push(unmeasured_text("above", richest))
    if out_of_reach_text(separation, :distillate) is some(warning) { found.push(warning) }
  }

  if separation.bottoms.fraction < leanest {
    found.push(unmeasured_text("below", leanest))
    if out_of_reach_text(separation, :bottoms) is some(warning) { found.push(warning) }
  }

  found
}

fn unmeasured_text(side: Str, last: F64) -> Text {
  "no mixture {side} x = {given_fraction_text(last)} was measured, so the curve there is a guess"
}

fn out_of_reach_text(separation: Separation, product: Product) -> Text? {
  place = azeotrope_text(separation, try separation.suspected_azeotrope(product))
  "the measurements head for an azeotrope near x = {place}, "
    + "so the {product.name} purity may be out of reach"
}

// This rounds down, so that the figure that's printed is itself refused.
fn minimum_text(column: Column) -> Text { ratio_text(round_ratio_down(column.highest_refused())) }

fn bottleneck_text(bottleneck: Bottleneck) -> Text {
  match bottleneck {
    :no_reflux => "so any reflux will do"
    :no_boilup => "where the reboiler would make no vapor"
    :pinch(point, some(number)) => "pinched by feed {number} at {point_text(point)}"
    :pinch(point, none) => "a tangent pinch at {point_text(point)}"
  }
}

fn point_text(point: Point) -> Text {
  "x = {fraction_text(point.liquid)}, y = {fraction_text(point.vapor)}"
}

fn cost_table(
  column: Column,
  rates: Rates,
  choices: [Choice],
  best: Priced,
  is_real: Bool,
  max_trays: TrayLimit?,
) -> Text {
  // A design that's too tall may cost less, and then the best mustn't be called the cheapest.
  is_cheapest = comparison.cheapest(choices)?.cost.total() == best.cost.total()
  var rows: List<List<Text>> = [
    [
      "Reflux", "R/Rmin", "Trays", "Feed tray", "Reboiler kW", "Tray cost", "Heating", "Cooling",
      "Total",
    ],
  ]
  if is_real { rows[0].insert(2, "Ideal") }
  for choice in choices {
    multiple = choice.ratio / column.minimum.ratio
    var row: List<Text> = [
      ratio_text(choice.ratio),
      if multiple.is_finite() { multiple.to_fixed(2) } else { "-" },
    ]
    match choice.outcome {
      :priced(priced) => {
        if is_real { row.push(ideal_count_text(column, choice.ratio)) }
        row.append(cost_cells(priced, rates))
        if not priced.fits(max_trays) { row.push("too tall") }
        if choice.ratio == best.design.reflux {
          row.push(if is_cheapest { "cheapest" } else { "cheapest that fits" })
        }
      }
      :unpriced(reason) => {
        row.grow_to(rows[0].size, "-")
        row.push("no design: {reason}")
      }
    }

    rows.push(row)
  }

  "Yearly costs, at {rates.tray_price} a tray, {rates.heating_price} a GJ of heating and "
    + "{rates.cooling_price} a GJ of cooling,\n"
    + "for {rates.hours} hours with a latent heat of {rates.latent_heat} kJ/mol:\n\n"
    + unicode.format_table(rows, List.filled(rows[0].size, unicode.Align.right))
    + (if is_cheapest { higher_reflux_hint(choices, best) } else { "" })
    + small_totals_warning(choices, best)
}

// Where real trays have a design, only rounding could leave ideal ones without.
fn ideal_count_text(column: Column, ratio: F64) -> Text {
  design = column.design(ratio) catch _ { return "-" }
  "{design.trays.size}"
}

// More reflux only pays by saving trays, and every column needs one.
fn higher_reflux_hint(choices: [Choice], best: Priced) -> Text {
  ratios =
    choices.filter_map(choice => if choice.outcome is :priced(_) { choice.ratio } else { none })
  if ratios.size < 2 or ratios.max() != best.design.reflux or best.design.trays.size == 1 {
    return ""
  }

  "The cheapest is the highest reflux priced, so a higher one may cost less.\n"
}

// Each part of a cost is rounded to a whole unit, which can reorder totals of only a few units.
fn small_totals_warning(choices: [Choice], best: Priced) -> Text {
  design_count = choices.count(choice => choice.outcome is :priced(_))
  if design_count < 2 or best.cost.total() >= 100 { return "" }

  "Totals this small are blurred by rounding, so give the prices in a smaller unit.\n"
}

fn cost_cells(priced: Priced, rates: Rates) -> List<Text> {
  [
    "{priced.design.trays.size}",
    priced.design.feed_trays.map(tray => "{tray}").join(", "),
    amount_text(rates.kilowatts(priced.boiled)),
    priced.cost.trays.with_commas(),
    priced.cost.heating.with_commas(),
    priced.cost.cooling.with_commas(),
    priced.cost.total().with_commas(),
  ]
}

fn tray_table(separation: Separation, design: Design, is_real: Bool) -> Text {
  places = purity_places(separation)
  var rows: List<List<Text>> = [["Tray", "Liquid x", "Vapor y"]]
  for at, tray in design.trays { rows.push(stage_cells("{at + 1}", tray, places)) }
  rows.push(stage_cells("Reboiler", design.reboiler, places))
  if is_real {
    for at, cell in efficiency_column(design) { rows[at].push(cell) }
  }

  for at, tray in design.feed_trays { rows[tray].push("<- feed {at + 1}") }

  count = design.trays.size.with_noun(if is_real { "real tray" } else { "ideal tray" })
  "At reflux {ratio_text(design.reflux)}, {count} between a total condenser and the reboiler:\n\n"
    + unicode.format_table(rows, List.filled(rows[0].size, unicode.Align.right))
    + "\nThe count is rounded up, so tray 1's vapor may be richer than was asked for.\n"
    + if is_real { "" } else { ideal_trays_hint }
}

// The heading, and then each stage from the top down. The reboiler is ideal.
fn efficiency_column(design: Design) -> List<Text> {
  shares = List.filled_by(design.trays.size, at => design.efficiency_of(at + 1)) + [1.0]
  ["Efficiency"]
    + shares.map(share => share_text(share, design.efficiency.top, design.efficiency.bottom))
}

fn stage_cells(name: Str, stage: Point, places: Int) -> List<Text> {
  [name, stage.liquid.to_fixed(places), stage.vapor.to_fixed(places)]
}

fn purity_places(separation: Separation) -> Int {
  max(given_places(separation.distillate.fraction), given_places(separation.bottoms.fraction))
}

// How far a product's flow may be rounded, and still leave each column working as it's printed.
fn flow_tolerance(column: Column, choices: [Choice]) -> F64 {
  (top, bottom) = (column.separation.distillate, column.separation.bottoms)

  // What's rounded off one product ends up in the other, where it mustn't show in the purity.
  var tolerance = min(top.flow, bottom.flow) / 10.0.powi(purity_places(column.separation) + 1)

  // The vapor is in proportion to the distillate, and a column near the minimum has little to
  // spare.
  for choice in choices {
    if choice.outcome is not :priced(_) { continue }
    spare_share = (choice.ratio - column.minimum.ratio) / (choice.ratio + 1.0)
    tolerance = min(tolerance, top.flow * spare_share / 100.0)
  }

  tolerance
}

fn product_text(product: Stream, tolerance: F64) -> Text {
  stream_text(amount_text_within(product.flow, tolerance), product.fraction)
}

fn stream_text(flow: Str, fraction: F64) -> Text {
  "{flow} kmol/h at {given_fraction_text(fraction)}"
}

fn azeotrope_text(separation: Separation, azeotrope: F64) -> Text {
  (low, high) = (separation.bottoms.fraction, separation.distillate.fraction)
  fraction_text_apart(azeotrope, min((azeotrope - low).abs(), (azeotrope - high).abs()))
}

fn curve_summary(separation: Separation) -> Text {
  curve = separation.curve
  places = curve.azeotropes.map(azeotrope => azeotrope_text(separation, azeotrope)).join(", ")
  azeotropes = match curve.azeotropes.size {
    0 => "no azeotrope"
    1 => "an azeotrope at {places}"
    else => "azeotropes at {places}"
  }

  mixtures = (curve.segments.size - 1).with_noun("measured mixture")
  "{mixtures}, with {azeotropes}"
}

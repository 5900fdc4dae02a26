// Designs and prices a column at each choice of reflux.
import ./column { Column, Design, NoDesign, full_step_budget }
import ./costs { Rates, TooCostly, YearlyCost, rounds_to }
import ./efficiency { Efficiency, ideal }
import ./numbers { round_ratio_down, round_ratio_within }
import ./section { Section }

// A reflux as the user gives it: 2.5 for a ratio, or 1.3x for a multiple of the minimum.
pub type Reflux = ratio(F64) | times_minimum(F64)

pub Reflux is Shown {
  fn text(self) -> Text {
    match self {
      :ratio(ratio) => "{ratio}"
      :times_minimum(multiple) => "{multiple}x"
    }
  }
}

pub Reflux is FromText {
  misfit = "must be a ratio such as 2.5, or a multiple of the minimum such as 1.3x"

  fn read(text: Str) -> Reflux? {
    if text.strip_suffix("x") is some(multiple) { return :times_minimum(try multiple.to_float()) }
    :ratio(try text.to_float())
  }
}

pub data Priced { design: Design, boiled: F64, cost: YearlyCost }
pub type Outcome = priced(Priced) | unpriced(Reason)
pub data Choice { ratio: F64, outcome: Outcome }

// Why a choice has no price.
pub type Reason = no_design(NoDesign) | too_costly

pub Reason is Shown {
  fn text(self) -> Text {
    match self {
      :no_design(reason) => "{reason}"
      :too_costly => "the cost is too large to count"
    }
  }
}

// The most trays that the user has room for. The reboiler isn't one.
//
// Its range ends at the step budget on purpose. If it ended lower, the count that a refusal names
// couldn't always be given back. If it ended higher, it would promise columns that stepping gives
// up on.
pub type TrayLimit = Int
  where 1 <= it <= full_step_budget, "must be a whole number from 1 to 100000"

pub fn Priced.fits(self, limit: TrayLimit?) -> Bool {
  claim result == if limit is some(most) { @design.trays.size <= most } else { true }

  @design.trays.size <= (limit else return true)
}

const usual_multiples = [1.02, 1.05, 1.1, 1.2, 1.3, 1.5, 2.0, 3.0]
const usual_ratios = [0.02, 0.05, 0.1, 0.2, 0.5, 1.0, 2.0]

// Returns the choices from the least reflux to the most. With none given, it tries the usual ones.
pub fn compare(
  column: Column,
  given: [Reflux],
  rates: Rates,
  efficiency: Efficiency = ideal,
) -> List<Choice> {
  // Each reflux that was asked for gets a row. The command line can't give one that isn't a number.
  claim every reflux in given {
    reflux.ratio_for(column).is_nan()
      or any choice in result { choice.ratio == reflux.ratio_for(column) }
  }

  claim given.is_empty() or every choice in result {
    any reflux in given { identical(choice.ratio, reflux.ratio_for(column)) }
  }

  claim every at in 1..result.size { not (result[at - 1].ratio >= result[at].ratio) }
  claim every choice in result {
    is_outcome_at(column, choice.ratio, efficiency, rates, choice.outcome)
  }

  // Whatever else changes, no row is a tray short, or is charged for another row's trays.
  claim every choice in result {
    if choice.outcome is :priced(priced) {
      is_sound(column, choice.ratio, efficiency, rates, priced)
    }
  }

  ratios = if given.is_empty() {
    usual_refluxes(column.minimum.ratio).map(reflux => reflux.ratio_for(column))
  } else {
    given.map(reflux => reflux.ratio_for(column))
  }

  sorted_without_repeats(ratios)
    .map(ratio => Choice { ratio, outcome: outcome_at(column, ratio, efficiency, rates) })
}

// Whether the outcome is what comes of designing the column at this ratio, and pricing that design.
spec fn is_outcome_at(
  column: Column,
  ratio: F64,
  efficiency: Efficiency,
  rates: Rates,
  outcome: Outcome,
) -> Bool {
  opaque

  boiled = Section.stripping(column.separation).vapor_flow(ratio)
  condensed = (ratio + 1.0) * column.separation.distillate.flow
  match outcome {
    :unpriced(:no_design(reason)) =>
      column.design(ratio, efficiency) fails actual and actual == reason
    :unpriced(:too_costly) => column.design(ratio, efficiency) returns design
      and rates.yearly_cost(design.trays.size, boiled, condensed) fails _
    :priced(priced) => column.design(ratio, efficiency) returns design
      and identical(priced.design, design)
      and identical(priced.boiled, boiled)
      and rates.yearly_cost(design.trays.size, boiled, condensed) returns cost
      and priced.cost == cost
  }
}

spec fn is_sound(
  column: Column,
  ratio: F64,
  efficiency: Efficiency,
  rates: Rates,
  priced: Priced,
) -> Bool {
  trays = priced.design.trays
  priced.design.reflux == ratio
    and priced.design.efficiency == efficiency
    and ratio > column.minimum.ratio
    and trays.size >= 1
    and trays[0].vapor >= column.separation.distillate.fraction
    and rounds_to(F64(trays.size) * rates.tray_price, priced.cost.trays)
}

fn sorted_without_repeats(ratios: [F64]) -> List<F64> {
  claim every ratio in ratios { ratio.is_nan() or result.has(ratio) }
  claim every kept in result {
    any ratio in ratios { identical(kept, ratio) }
  }

  claim every at in 1..result.size { not (result[at - 1] >= result[at]) }

  var sorted = ratios.sorted()
  prove every ratio in ratios { ratio.is_nan() or sorted.has(ratio) }
  sorted.dedup()
  sorted
}

// Multiples of a minimum that's next to nothing would all be much the same.
fn usual_refluxes(minimum: F64) -> List<Reflux> {
  if minimum < 0.01 { return usual_ratios.map(ratio => Reflux.ratio(ratio)) }
  usual_multiples.map(multiple => Reflux.times_minimum(multiple))
}

// A multiple is rounded before its column is designed, so that the figure that's printed is the one
// that the trays were counted for. Rounding never carries it across the minimum.
fn Reflux.ratio_for(self, column: Column) -> F64 {
  claim if self is :ratio(ratio) { identical(result, ratio) }
  claim if self is :times_minimum(multiple) {
    if multiple * column.minimum.ratio <= column.highest_refused() {
      result <= column.highest_refused()
    }
  }

  claim if self is :times_minimum(multiple)
      and is_clearly_above(multiple * column.minimum.ratio, column.highest_refused()) {
    result > column.highest_refused()
      and result.is_near(multiple * column.minimum.ratio, multiple * column.minimum.ratio / 1000.0)
  }

  match self {
    :ratio(ratio) => ratio
    :times_minimum(multiple) => {
      (exact, refused) = (multiple * column.minimum.ratio, column.highest_refused())
      if exact <= refused { return round_ratio_down(exact) }

      // Near the minimum, it's the excess over it that sets the tray count.
      rounded = round_ratio_within(exact, min(exact / 1000.0, (exact - refused) / 100.0))
      prove if is_clearly_above(exact, refused) { rounded > refused } by {
        stays_above(refused, exact, rounded)
      }

      rounded
    }
  }
}

proof fn stays_above(refused: F64, exact: F64, rounded: F64) {
  require 9e-10 <= refused < exact, is_clearly_above(exact, refused)
  require rounded.is_near(exact, (exact - refused) / 100.0)

  claim rounded > refused

  prove if rounded < 0.0 { rounded - exact <= -exact / 2.0 }
}

// The prover follows rounding only for numbers that aren't huge, and are more than a few bits
// apart.
spec fn is_clearly_above(ratio: F64, refused: F64) -> Bool {
  refused < ratio <= 1e50 and refused * (1.0 + 1e-14) < ratio
}

fn outcome_at(column: Column, ratio: F64, efficiency: Efficiency, rates: Rates) -> Outcome {
  claim is_outcome_at(column, ratio, efficiency, rates, result)
  claim if result is :priced(priced) { is_sound(column, ratio, efficiency, rates, priced) }

  design = column.design(ratio, efficiency) catch reason { return :unpriced(:no_design(reason)) }
  boiled = Section.stripping(column.separation).vapor_flow(ratio)
  condensed = (ratio + 1.0) * column.separation.distillate.flow
  cost = rates.yearly_cost(design.trays.size, boiled, condensed) catch TooCostly(_) {
    return :unpriced(:too_costly)
  }

  :priced(Priced { design, boiled, cost })
}

// The design with the lowest yearly cost, among those that fit. Of equal ones, it's the first.
pub fn cheapest(choices: [Choice], limit: TrayLimit? = none) -> Priced? {
  claim (result is none)
    == not choices.any(choice => choice.outcome is :priced(priced) and priced.fits(limit))
  claim if result is some(chosen) {
    chosen.fits(limit) and any at, choice in choices {
      choice.outcome is :priced(priced)
        and identical(priced, chosen)
        and every earlier in choices[..at] {
          if earlier.outcome is :priced(other) and other.fits(limit) {
            chosen.cost.total() < other.cost.total()
          }
        }
    }
  }

  claim if result is some(chosen) {
    every choice in choices {
      if choice.outcome is :priced(other) and other.fits(limit) {
        chosen.cost.trays + chosen.cost.heating + chosen.cost.cooling
          <= other.cost.trays + other.cost.heating + other.cost.cooling
      }
    }
  }

  var best: Priced? = none
  for choice in choices {
    :priced(priced) = choice.outcome else continue
    if not priced.fits(limit) { continue }
    if best is some(so_far) and so_far.cost.total() <= priced.cost.total() { continue }
    best = priced
  }

  best
}

// The design with the fewest trays. Of equal ones, it's the first.
pub fn shortest(choices: [Choice]) -> Priced? {
  claim (result is none) == not choices.any(choice => choice.outcome is :priced(_))
  claim if result is some(chosen) {
    any at, choice in choices {
      choice.outcome is :priced(priced)
        and identical(priced, chosen)
        and every earlier in choices[..at] {
          if earlier.outcome is :priced(other) {
            chosen.design.trays.size < other.design.trays.size
          }
        }
    }
  }

  claim if result is some(chosen) {
    every choice in choices {
      if choice.outcome is :priced(other) { chosen.design.trays.size <= other.design.trays.size }
    }
  }

  var best: Priced? = none
  for choice in choices {
    :priced(priced) = choice.outcome else continue
    if best is some(so_far) and so_far.design.trays.size <= priced.design.trays.size { continue }
    best = priced
  }

  best
}

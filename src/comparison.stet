// Designs and prices a column at each choice of reflux.
import ./column { Column, Design, NoDesign }
import ./costs { Rates, TooCostly, YearlyCost }
import ./numbers { round_ratio_down, round_ratio_within }
import ./section { Section }

// A reflux as the user gives it: 2.5 for a ratio, or 1.3x for a multiple of the minimum.
pub type Reflux = ratio(F64) | times_minimum(F64)

pub Reflux is Shown {
  fn text(self) -> Text {
    match self {
      :ratio(ratio) => "{ratio}"
      :times_minimum(multiple) => "{multiple}x"
    }
  }
}

pub Reflux is FromText {
  misfit = "must be a ratio such as 2.5, or a multiple of the minimum such as 1.3x"

  fn read(text: Str) -> Reflux? {
    if text.strip_suffix("x") is some(multiple) { return :times_minimum(try multiple.to_float()) }
    :ratio(try text.to_float())
  }
}

pub data Priced { design: Design, boiled: F64, cost: YearlyCost }
pub type Outcome = priced(Priced) | no_design(NoDesign) | too_costly
pub data Choice { ratio: F64, outcome: Outcome }

const usual_multiples = [1.02, 1.05, 1.1, 1.2, 1.3, 1.5, 2.0, 3.0]
const usual_ratios = [0.02, 0.05, 0.1, 0.2, 0.5, 1.0, 2.0]

// Returns the choices from the least reflux to the most. With none given, it tries the usual ones.
pub fn compare(column: Column, given: [Reflux], rates: Rates) -> List<Choice> {
  var ratios = if given.is_empty() {
    usual_refluxes(column.minimum.ratio).map(reflux => reflux.ratio_for(column))
  } else {
    given.map(reflux => reflux.ratio_for(column))
  }

  ratios.sort()
  ratios.dedup()
  ratios.map(ratio => Choice { ratio, outcome: outcome_at(column, ratio, rates) })
}

// Multiples of a minimum that's next to nothing would all be much the same.
fn usual_refluxes(minimum: F64) -> List<Reflux> {
  if minimum < 0.01 { return usual_ratios.map(ratio => Reflux.ratio(ratio)) }
  usual_multiples.map(multiple => Reflux.times_minimum(multiple))
}

// A multiple is rounded before its column is designed, so that the figure that's printed is the one
// that the trays were counted for. Rounding never carries it across the minimum.
fn Reflux.ratio_for(self, column: Column) -> F64 {
  match self {
    :ratio(ratio) => ratio
    :times_minimum(multiple) => {
      (exact, refused) = (multiple * column.minimum.ratio, column.highest_refused())
      if exact <= refused { return round_ratio_down(exact) }

      // Near the minimum, it's the excess over it that sets the tray count.
      round_ratio_within(exact, min(exact / 1000.0, (exact - refused) / 100.0))
    }
  }
}

fn outcome_at(column: Column, ratio: F64, rates: Rates) -> Outcome {
  design = column.design(ratio) catch reason { return :no_design(reason) }
  boiled = Section.stripping(column.separation).vapor_flow(ratio)
  condensed = (ratio + 1.0) * column.separation.distillate.flow
  cost = rates.yearly_cost(design.trays.size, boiled, condensed) catch TooCostly(_) {
    return :too_costly
  }

  :priced(Priced { design, boiled, cost })
}

// The design with the lowest yearly cost. Of equal ones, it's the first.
pub fn cheapest(choices: [Choice]) -> Priced? {
  claim (result is none) == not choices.any(choice => choice.outcome is :priced(_))
  claim if result is some(chosen) {
    any choice in choices {
      choice.outcome is :priced(priced) and identical(priced, chosen)
    }
  }

  claim if result is some(chosen) {
    every choice in choices {
      if choice.outcome is :priced(other) {
        chosen.cost.trays + chosen.cost.heating + chosen.cost.cooling
          <= other.cost.trays + other.cost.heating + other.cost.cooling
      }
    }
  }

  var best: Priced? = none
  for choice in choices {
    :priced(priced) = choice.outcome else continue
    if best is some(so_far) and so_far.cost.total() <= priced.cost.total() { continue }
    best = priced
  }

  best
}

// Picks a design from the reflux choices, and decides what's said about each. The report only puts
// a plan into words.
import ./column { Column }
import ./comparison { Choice, Priced, Reason, Reflux, TrayLimit }
import ./costs { Rates }
import ./efficiency { Efficiency, ideal }

// Each part of a cost is rounded to a whole unit, which can reorder totals that are under this.
const small_total = 100

// What the user asks of a column.
pub data Request {
  refluxes: List<Reflux>,
  rates: Rates,
  efficiency: Efficiency?,  // With one, even of 1, the trays are real and not ideal.
  max_trays: TrayLimit?,
}

pub type Mark = too_tall | cheapest | cheapest_that_fits

pub data Row {
  choice: Choice,
  multiple: F64?,     // The ratio over the minimum, if that's a finite number.
  ideal_count: Int?,  // How many ideal trays would do, in a row that has real ones.
  mark: Mark?,
}

// A reason to doubt that the design that's picked is the best one.
pub type Notice = higher_may_cost_less | small_totals

pub data Plan {
  column: read Column,
  request: Request,
  rows: List<Row>,  // From the least reflux to the most.
  best: Priced,
  notices: List<Notice>,
  spare_vapor: F64,  // The least share of its vapor that any design has over the minimum.
}

pub type NoPlan =
  | none_fits(TrayLimit, shortest: Priced)
  | none_priced(List<(F64, Reason)>)  // Each choice's ratio, and why it has no price.

pub fn Plan.new(column: Column, take request: Request) -> Plan {
  claim if succeeds { result.best.fits((old request).max_trays) }

  // The rows and the pick are the comparison's own, so all that's proved of those carries over.
  claim if succeeds {
    identical(result.rows.map(row => row.choice), choices_for(column, old request))
  }

  claim identical(
    if succeeds { some(result.best) } else { none },
    comparison.cheapest(choices_for(column, old request), (old request).max_trays),
  )

  choices =
    comparison.compare(column, request.refluxes, request.rates, request.efficiency else ideal)
  best = comparison.cheapest(choices, request.max_trays)
    else fail why_no_plan(choices, request.max_trays)

  // A design that's too tall may cost less, and then the best mustn't be called the cheapest.
  is_cheapest = comparison.cheapest(choices)?.cost.total() == best.cost.total()
  ratios = priced_ratios(choices)
  var notices = List<Notice>()
  if is_cheapest and higher_may_cost_less(best, ratios) { notices.push(:higher_may_cost_less) }
  if ratios.size >= 2 and best.cost.total() < small_total { notices.push(:small_totals) }

  var rows = List<Row>()
  for choice in take choices {
    var row = Row.of(choice, column, request)
    if row.choice.ratio == best.design.reflux {
      row.mark = if is_cheapest { :cheapest } else { :cheapest_that_fits }
    }

    rows.push(row)
  }

  Plan { column, request, rows, best, notices, spare_vapor: least_spare_vapor(column, ratios) }
}

spec fn choices_for(column: Column, request: Request) -> List<Choice> {
  comparison.compare(column, request.refluxes, request.rates, request.efficiency else ideal)
}

fn why_no_plan(choices: [Choice], max_trays: TrayLimit?) -> NoPlan {
  if max_trays is some(limit) and comparison.shortest(choices) is some(shortest) {
    return :none_fits(limit, shortest)
  }

  :none_priced(choices.filter_map(choice => {
    if choice.outcome is :unpriced(reason) { (choice.ratio, reason) } else { none }
  }))
}

// This includes the designs that are too tall.
fn priced_ratios(choices: [Choice]) -> List<F64> {
  choices.filter_map(choice => if choice.outcome is :priced(_) { choice.ratio } else { none })
}

// More reflux only pays by saving trays, and every column needs one.
fn higher_may_cost_less(best: Priced, ratios: [F64]) -> Bool {
  ratios.size >= 2 and ratios.max() == best.design.reflux and best.design.trays.size > 1
}

fn least_spare_vapor(column: Column, ratios: [F64]) -> F64 {
  var least = 1.0
  for ratio in ratios {
    least = min(least, (ratio - column.minimum.ratio) / (ratio + 1.0))
  }

  least
}

fn Row.of(take choice: Choice, column: Column, request: Request) -> Row {
  multiple = choice.ratio / column.minimum.ratio
  var ideal_count: Int? = none, mark: Mark? = none
  if choice.outcome is :priced(priced) {
    if request.efficiency is not none { ideal_count = count_ideal_trays(column, choice.ratio) }
    if not priced.fits(request.max_trays) { mark = :too_tall }
  }

  Row { choice, multiple: if multiple.is_finite() { multiple } else { none }, ideal_count, mark }
}

// Where real trays have a design, only rounding could leave ideal ones without.
fn count_ideal_trays(column: Column, ratio: F64) -> Int? {
  design = column.design(ratio) catch _ { return none }
  design.trays.size
}

import ./feed { Feed }
import ./samples { Job, ideal_column }

const rates = Rates {
  tray_price: 2000.0,
  heating_price: 10.0,
  cooling_price: 0.5,
  latent_heat: 36.0,
  hours: 8000.0,
}

// With a boiling feed and a distillate of 0.95, the minimum is 1.1.
fn one_feed_column(q: F64, distillate: F64) -> Column {
  ideal_column([Feed { flow: 100.0, fraction: 0.5, q }], distillate, 0.05)
}

fn best_reflux(given: [Reflux], prices: Rates, limit: TrayLimit? = none) -> F64? {
  cheapest(compare(one_feed_column(1.0, 0.95), given, prices), limit)?.design.reflux
}

expect Reflux.read("2.5") == :ratio(2.5) and Reflux.read("1.3x") == :times_minimum(1.3)

test "a reflux has to be a number" {
  expect Reflux.read(each("", "x", "2xx", "nan", "inf")) is none
}

test "the choices are sorted, and those at or below the minimum get no design" {
  given: List<Reflux> = [
    :ratio(3.0),
    :times_minimum(2.0),
    :times_minimum(1.0),
    :ratio(3.0),
    :ratio(0.0),
  ]
  choices = compare(one_feed_column(1.0, 0.95), given, rates)
  expect choices.map(choice => choice.ratio.round_to(9)) == [0.0, 1.1, 2.2, 3.0]
  expect choices.map(choice => choice.outcome is :unpriced(:no_design(:too_little_reflux)))
    == [true, true, false, false]
}

test "the cheapest choice follows the prices" {
  given: List<Reflux> = [:ratio(1.0), :ratio(1.12), :ratio(1.3), :ratio(5.0)]

  // Going from 1.12 to 1.3 costs 27,216 in heat, and saves about seven trays.
  expect best_reflux(given, rates) == 1.12
  expect best_reflux(given, Rates { ..rates, tray_price: 10_000.0 }) == 1.3
  expect best_reflux(given, Rates { ..rates, heating_price: 0.0, cooling_price: 0.0 }) == 5.0
  expect best_reflux([:ratio(1.0), :ratio(1e300)], rates) is none
}

test "of two choices that cost the same, the lower reflux wins" {
  free = Rates { ..rates, tray_price: 0.0, heating_price: 0.0, cooling_price: 0.0 }
  expect best_reflux([:ratio(3.0), :ratio(2.0)], free) == 2.0
  expect best_reflux([:ratio(3.0), :ratio(2.0), :ratio(1.3)], free, 10) == 2.0
}

test "a design fits a limit of its own tray count, and no lower one" {
  given: List<Reflux> = [:ratio(1.0), :ratio(1.3), :ratio(2.0), :ratio(5.0)]

  // These take 14, 10 and 7 trays, and each costs more than the one before.
  expect best_reflux(given, rates, each(14, 100_000)) == 1.3
  expect best_reflux(given, rates, each(10, 13)) == 2.0
  expect best_reflux(given, rates, each(7, 9)) == 5.0
  expect best_reflux(given, rates, each(1, 6)) is none
}

test "a vapor feed spares the reboiler, but not the condenser" {
  best = cheapest(compare(one_feed_column(0.0, 0.95), [:ratio(3.0)], rates)) else panic("it works")
  expect best.boiled.is_near(100.0, 1e-9)  // 200 kmol/h is condensed, and the feed brings half.
  expect best.cost.heating == 288_000 and best.cost.cooling == 28_800
}

test "the usual choices all work when the minimum is 0" {
  choices = compare(one_feed_column(1.0, 0.7), [], rates)
  expect choices.size > 1 and choices.all(choice => choice.outcome is :priced(_))
}

test "more reflux never takes more trays or less heat" (job: Job) {
  choices = compare(Column(job.separation()), [], rates)
  for at in 1..choices.size {
    :priced(less) = choices[at - 1].outcome else {
      expect choices[at - 1].outcome is :unpriced(:no_design(:too_many_trays(_)))
      continue
    }

    expect choices[at].outcome is :priced(more)
      and more.design.trays.size <= less.design.trays.size
      and more.boiled > less.boiled > 0.0
  }
}

// What a design costs to own and run for a year.

pub type Price = F64 where 0.0 <= it <= F64.max_value(), "can't be negative"
pub type LatentHeat = F64 where 0.0 < it <= F64.max_value(), "must be above 0"
pub type Hours = F64 where 0.0 < it <= 8784.0, "must be above 0, and at most a leap year's 8784"

pub data Rates {
  tray_price: Price,        // For one tray, for a year.
  heating_price: Price,     // For a GJ.
  cooling_price: Price,     // For a GJ.
  latent_heat: LatentHeat,  // In kJ/mol, which is MJ/kmol.
  hours: Hours,             // Of running, in a year.
}

// Whole units of the user's currency. Three of these always add up within an Int.
pub type Money = Int where 0 <= it <= 3_000_000_000_000_000_000

pub data YearlyCost { trays: Money, heating: Money, cooling: Money }

pub type TooCostly {}

pub fn YearlyCost.total(self) -> Int { @trays + @heating + @cooling }

// `boiled` and `condensed` are the reboiler's and the condenser's flows, in kmol/h.
pub fn Rates.yearly_cost(self, tray_count: Int, boiled: F64, condensed: F64) -> YearlyCost {
  claim if succeeds { rounds_to(F64(tray_count) * @tray_price, result.trays) }

  gigajoules_per_flow = @latent_heat / 1000.0 * @hours
  YearlyCost {
    trays: money(F64(tray_count) * @tray_price),
    heating: money(boiled * gigajoules_per_flow * @heating_price),
    cooling: money(condensed * gigajoules_per_flow * @cooling_price),
  }
}

// The power that it takes to boil this flow.
pub fn Rates.kilowatts(self, flow: F64) -> F64 { flow * (@latent_heat / 3.6) }

pub spec fn rounds_to(amount: F64, whole: Money) -> Bool { amount.round().to_int() == whole }

fn money(amount: F64) -> Money {
  claim if succeeds { rounds_to(amount, result) }
  claim if 0.0 <= amount <= 2.9e18 { succeeds }

  Money.of(amount.round().to_int() else fail TooCostly {}) else fail TooCostly {}
}

test "a year's cost, worked by hand" {
  rates = Rates {
    tray_price: 2000.0,
    heating_price: 10.0,
    cooling_price: 0.5,
    latent_heat: 36.0,
    hours: 8000.0,
  }

  // 100 kmol/h takes 3.6 GJ an hour, which is a megawatt, and 28,800 GJ a year.
  expect rates.kilowatts(100.0) == 1000.0
  cost = rates.yearly_cost(12, 100.0, 150.0)
  expect cost == YearlyCost { trays: 24_000, heating: 288_000, cooling: 21_600 }
  expect cost.total() == 333_600
  expect rates.yearly_cost(12, each(2e15, 1e300, F64.infinity()), 150.0) fails TooCostly {}
}

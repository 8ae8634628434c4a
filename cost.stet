// What a plan keeps as low as it can: its price first, and then its number of units.

// A price is wide enough for the total along any route.
pub data Cost { price: i128, units: Int }

pub const free = Cost { price: 0, units: 0 }

pub fn Cost.plus(self, other: Cost) -> Cost {
  Cost { price: @price + other.price, units: @units + other.units }
}

pub fn Cost.minus(self, other: Cost) -> Cost {
  Cost { price: @price - other.price, units: @units - other.units }
}

pub fn Cost.is_below(self, other: Cost) -> Bool {
  @price < other.price or (@price == other.price and @units < other.units)
}

// A cost as one number, for proofs. No count of units comes near the weight of a price of 1.
pub spec fn Cost.weight(self) -> Int { @price * (1 << 120) + @units }

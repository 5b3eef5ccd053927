// Amounts of goods. They're exact decimals, in grams, milliliters or pieces.

// `basis` is the unit that prices are compared by, and `per_basis` is how many of these make one.
pub table Measure | basis: Str | per_basis: Int {
  g               | "kg"       | 1000
  ml              | "l"        | 1000
  piece           | "piece"    | 1
}

pub type Millionths = Decimal(6)
pub type Amount = Millionths where 0 < it <= 1_000_000_000

// `total` covers all `pack_count` packs together.
pub data Quantity { pack_count: PackCount = 1, total: Amount, unit: Measure }
pub type PackCount = Int where 1 <= it <= 1_000_000_000

pub fn pieces(count: PackCount) -> Quantity {
  Quantity { pack_count: count, total: Millionths(count), unit: :piece }
}

pub fn Quantity.has_same_amount(self, other: Quantity) -> Bool {
  @total == other.total and @unit == other.unit
}

// Each of these returns none where the result would be out of range or would need rounding.

pub fn exact_product(a: Millionths, b: Millionths) -> Amount? {
  product = try a.mul(b, :down)
  if a.mul(b, :up) == product { Amount.of(product) } else { none }
}

pub fn whole_number(amount: Amount) -> PackCount? {
  if amount % 1 == 0 { PackCount.of(amount.to_int(:down)) } else { none }
}

pub fn Quantity.times(self, count: PackCount) -> Quantity? {
  claim if result is some(all) {
    all.total.units == @total.units * count and all.unit == @unit
  } else {
    @total.units * count > 1_000_000_000_000_000 or @pack_count * count > 1_000_000_000
  }

  Quantity {
    pack_count: try PackCount.of(@pack_count * count),
    total: try Amount.of(Millionths.units(try @total.units.checked_mul(count))),
    unit: @unit,
  }
}

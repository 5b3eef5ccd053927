// Amounts of goods. They're exact decimals, in grams, milliliters or pieces.

// `basis` is the unit that prices are compared by, and `per_basis` is how many of these make one.
pub table Measure | basis: Str | per_basis: Int {
  g               | "kg"       | 1000
  ml              | "l"        | 1000
  piece           | "piece"    | 1
}

pub type Millionths = Decimal(6)
pub type Amount = Millionths where 0 < it <= 1_000_000_000

// `total` covers all `pack_count` packs together.
pub data Quantity { pack_count: PackCount = 1, total: Amount, unit: Measure }
pub type PackCount = Int where 1 <= it <= 1_000_000_000

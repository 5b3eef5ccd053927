// Prices, in Turkish lira.
must not panic

import ./quantity { Quantity }

pub type Lira = Decimal(2)
pub type Price = Lira where 0 <= it <= 10_000_000

// Whether `unit_price` is the kuruş nearest to the exact price of a kilogram, a liter or a piece,
// with a tie going up. It's stated without a division, so that nothing in it rounds.
pub spec fn is_unit_price(unit_price: Lira, price: Price, quantity: Quantity) -> Bool {
  millionths = if quantity.unit is :piece { 1_000_000 } else { 1_000_000_000 }
  error = unit_price.units * quantity.total.units - price.units * millionths
  -quantity.total.units < 2 * error <= quantity.total.units
}

pub fn per_unit(price: Price, quantity: Quantity) -> Lira {
  claim is_unit_price(result, price, quantity)

  // A pack of exactly one kilogram, liter or piece shows its own price.
  claim if quantity.total == (if quantity.unit is :piece { 1 } else { 1000 }) { result == price }

  // Adding half of the divisor makes this, the only division, round to the nearest.
  scaled = price.units * quantity.unit.per_basis * 1_000_000
  Lira.units((2 * scaled + quantity.total.units) / (2 * quantity.total.units))
}

// Of two packs with the same price, the larger never looks dearer.
pub proof fn more_is_never_dearer(price: Price, small: Quantity, large: Quantity) {
  require small.unit == large.unit and small.total <= large.total

  claim per_unit(price, large) <= per_unit(price, small)
}

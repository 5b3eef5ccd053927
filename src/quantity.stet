// Amounts of goods. They're exact decimals, in grams, milliliters or pieces.

// `basis` is the unit that prices are compared by, and `per_basis` is how many of these make one.
pub table Measure | basis: Str | per_basis: Int {
  g               | "kg"       | 1000
  ml              | "l"        | 1000
  piece           | "piece"    | 1
}

pub type Millionths = Decimal(6)
pub type Amount = Millionths where 0 < it <= 1_000_000_000

// `total` covers all `pack_count` packs together.
pub data Quantity { pack_count: PackCount = 1, total: Amount, unit: Measure }
pub type PackCount = Int where 1 <= it <= 1_000_000_000

// How many of a title's goods the price is for.
pub type CaseCount = Int where 1 <= it <= 1000

pub fn pieces(count: PackCount) -> Quantity {
  Quantity { pack_count: count, total: Millionths(count), unit: :piece }
}

pub fn Quantity.has_same_amount(self, other: Quantity) -> Bool {
  // Claims rely on this too, so it has its own: only the number of packs may differ.
  claim result == (Quantity { ..self, pack_count: other.pack_count } == other)

  @total == other.total and @unit == other.unit
}

pub fn Quantity.has_same_pack_size(self, other: Quantity) -> Bool {
  i128(@total.units) * other.pack_count == i128(other.total.units) * @pack_count
}

// Whether this fraction is a whole number of millionths, above 0 and up to a billion.
spec fn makes_amount(millionths: Int, divisor: Int) -> Bool {
  divisor > 0 and millionths % divisor == 0 and 0 < millionths <= 1_000_000_000_000_000 * divisor
}

// Each of these returns none where the result would be out of range or would need rounding.

pub fn exact_product(a: Millionths, b: Millionths) -> Amount? {
  spec exact = a.units * b.units  // in millionths of a millionth
  claim if result is some(amount) {
    amount.units * 1_000_000 == exact
  } else {
    not makes_amount(exact, 1_000_000)
  }

  product = try a.mul(b, :down)
  if a.mul(b, :up) == product { Amount.of(product) } else { none }
}

pub fn exact_quotient(amount: Amount, divisor: Int) -> Amount? {
  require divisor > 0

  claim if result is some(part) {
    part.units * divisor == amount.units
  } else {
    not makes_amount(amount.units, divisor)
  }

  if amount.units % divisor != 0 { return none }
  Amount.of(Millionths.units(amount.units / divisor))
}

pub fn whole_number(amount: Amount) -> PackCount? {
  claim if result is some(count) {
    count * 1_000_000 == amount.units
  } else {
    amount.units % 1_000_000 != 0
  }

  if amount % 1 == 0 { PackCount.of(amount.to_int(:down)) } else { none }
}

pub fn Quantity.times(self, count: PackCount) -> Quantity? {
  claim if result is some(all) {
    all.total.units == @total.units * count
      and all.pack_count == @pack_count * count
      and all.unit == @unit
  } else {
    @total.units * count > 1_000_000_000_000_000 or @pack_count * count > 1_000_000_000
  }

  Quantity {
    pack_count: try PackCount.of(@pack_count * count),
    total: try Amount.of(Millionths.units(try @total.units.checked_mul(count))),
    unit: @unit,
  }
}

pub spec fn packs_in_case(one: Quantity, count: Int) -> Int {
  if one.unit is :piece and count > 1 { count } else { one.pack_count * count }
}

pub spec fn is_case_of(all: Quantity, one: Quantity, count: Int) -> Bool {
  all.unit == one.unit
    and all.total.units == one.total.units * count
    and all.pack_count == packs_in_case(one, count)
}

// Whether this is a quantity's pack count, or its number of pieces.
pub spec fn is_counted_by(one: Quantity, count: Int) -> Bool {
  one.pack_count == count or (one.unit is :piece and one.total.units == count * 1_000_000)
}

// Whether neither the case's total nor its pack count is over a billion.
pub spec fn fits_case(one: Quantity, count: Int) -> Bool {
  one.total.units * count <= 1_000_000_000_000_000 and packs_in_case(one, count) <= 1_000_000_000
}

// Of pieces, the case count becomes the pack count, as the 3 of "3X56 ADET" does.
pub fn Quantity.in_case(self, count: CaseCount) -> Quantity? {
  claim (result is not none) == fits_case(self, count)
  claim if result is some(all) { is_case_of(all, self, count) }
  claim if count == 1 { result == self }

  one = if @unit is :piece and count > 1 { Quantity { ..self, pack_count: 1 } } else { self }
  one.times(count)
}

// A bonus of whole packs adds to the count, and any other makes the packs bigger.
pub fn Quantity.plus(self, bonus: Quantity) -> Quantity? {
  require bonus.unit == @unit

  claim if result is some(all) {
    all.total == @total + bonus.total and all.unit == @unit
  } else {
    @total + bonus.total > 1_000_000_000 or @pack_count + bonus.pack_count > 1_000_000_000
  }

  claim if result is some(all) {
    is_whole_packs = bonus.total.units * @pack_count == @total.units * bonus.pack_count
    all.pack_count == @pack_count + if is_whole_packs { bonus.pack_count } else { 0 }
  }

  more_packs = if @has_same_pack_size(bonus) { bonus.pack_count } else { 0 }
  Quantity {
    pack_count: try PackCount.of(@pack_count + more_packs),
    total: try Amount.of(@total + bonus.total),
    unit: @unit,
  }
}

pub fn Quantity.plus_percent(self, percent: Amount) -> Quantity? {
  // It also refuses a part of a piece, and a percentage with more than four decimal places.
  spec exact = @total.units * (100_000_000 + percent.units)
  claim if result is some(all) {
    all.total.units * 100_000_000 == exact and all.unit == @unit
  } else {
    not makes_amount(exact, 100_000_000)
      or (@unit is :piece and exact % 100_000_000_000_000 != 0)
      or percent.units % 100 != 0
  }

  total = try exact_product(@total, try exact_product(100 + percent, 0.01))
  if @unit is :piece { pieces(try whole_number(total)) } else { Quantity { ..self, total } }
}

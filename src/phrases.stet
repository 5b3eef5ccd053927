// Reads one phrase of numbers, such as 1,5 LT, 6X200 ML, 12'Lİ or 500+100 G, without its context.
import ./lengths
import ./number_words
import ./pluses
import ./quantity { Amount, Millionths, Quantity }
import ./tokens { Span, Tokens }
import ./units { Unit }

// With `no_unit`, nothing in the phrase says that it's a quantity. An `unreadable` phrase is
// written as one, but has no sure value, like 0 G or 2,5'Lİ.
pub type Value = quantity(Quantity) | no_unit | unreadable

// One that `ends_in_bare_factor` ends with a times sign and a bare number, as 2'Lİ X 3 does. One
// that `is_compound` multiplies or adds several numbers.
pub data Phrase {
  value: Value,
  end: Int,
  ends_in_bare_factor: Bool = false,
  is_compound: Bool = false,
}

// A number, a sum of them or a fraction. Times signs join these into a phrase.
data Factor {
  numerals: List<Text>,
  divisor: Divisor = 1,
  unit: Unit?,
  is_bracketed: Bool = false,
  end: Int,
}

// The N of the 1/N that dairies write for a carton's size.
type Divisor = Int where 1 <= it <= 10

const one_piece = Unit { symbol: "", amount: 1, measure: :piece }

// No part of a measurement is in a phrase, so that of "2 ADET X 15 M" ends at the X.
pub fn read(title: Tokens, start: Int) -> Phrase? {
  if lengths.measurement_end(title, start) is not none { return none }
  has_leading_times = title.has_kind(start, :times)
  first = try read_factor(title, if has_leading_times { start + 1 } else { start })
  var factors: List<Factor> = [first], end = first.end
  while title.has_kind(end, :times) and read_factor(title, end + 1) is some(factor) {
    if is_bare_fraction(title, end + 1) { break }

    // The last look for a measurement went as far as the first factor with a unit.
    is_after_unit = factors[factors.size - 1].unit is not none
    if is_after_unit and lengths.measurement_end(title, end) is not none { break }
    end = factor.end
    factors.push(factor)
  }

  if factors.all(factor => factor.unit is none) {
    // X6, 6X and 3+1 are counts, but 6 and 55X60 could be anything.
    has_trailing_times = title.has_kind(end, :times)
    is_count = has_leading_times or has_trailing_times or first.numerals.size > 1
    if factors.size > 1 or not is_count { return Phrase { value: :no_unit, end } }
    if has_trailing_times { end += 1 }
  }

  last = factors[factors.size - 1]
  Phrase {
    value: if multiply(factors) is some(it) { :quantity(it) } else { :unreadable },
    end,
    ends_in_bare_factor: (has_leading_times or factors.size > 1)
      and last.unit is none
      and last.end == end,
    is_compound: factors.size > 1 or first.numerals.size > 1,
  }
}

fn read_factor(title: Tokens, start: Int) -> Factor? {
  if read_fraction(title, start) is some(factor) { return factor }
  if number_words.read_pack_of(title, start) is some(pack) {
    return Factor { numerals: ["{pack.count}"], unit: one_piece, end: pack.end }
  }

  is_bracketed = title.has_kind(start, :mark) and title.keyword(start) == "("
  var at = if is_bracketed { start + 1 } else { start }
  if not title.has_kind(at, :number) { return none }
  var numerals: List<Text> = [title.keyword(at)]
  at += 1
  while pluses.is_addition(title, at) {
    numerals.push(title.keyword(at + 1))
    at += 2
  }

  if is_bracketed {
    if numerals.size == 1 or title.keyword(at) != ")" { return none }
    at += 1
  }

  unit = if title.has_kind(at, :count_ending) { some(one_piece) } else { title.unit(at) }
  Factor { numerals, unit, is_bracketed, end: if unit is none { at } else { at + 1 } }
}

fn read_fraction(title: Tokens, at: Int) -> Factor? {
  if read_volume_fraction(title, at) is some(factor) { return factor }
  (numeral, size) = match (title.keyword(at), title.keyword(at + 1), title.keyword(at + 2)) {
    ("yarim", _, _) => ("0,5", 1)
    ("1", "/", "2") => ("0,5", 3)
    ("1", "/", "4") => ("0,25", 3)
    ("3", "/", "4") => ("0,75", 3)
    else => return none
  }

  unit = try title.unit(at + size)
  Factor { numerals: [numeral], unit, end: at + size + 1 }
}

fn read_volume_fraction(title: Tokens, at: Int) -> Factor? {
  divisor = try read_divisor(title, at)
  unit = try title.unit(at + 3)
  if unit.measure is :ml { Factor { numerals: ["1"], divisor, unit, end: at + 4 } } else { none }
}

fn read_divisor(title: Tokens, at: Int) -> Divisor? {
  if title.keyword(at) != "1" or title.keyword(at + 1) != "/" { return none }
  numeral = title.keyword(at + 2)
  if numeral.starts_with("0") { none } else { Divisor.of(try numeral.to_int()) }
}

pub fn is_fraction(title: Tokens, at: Int) -> Bool { read_fraction(title, at) is not none }

pub fn is_volume_fraction(title: Tokens, at: Int) -> Bool {
  read_volume_fraction(title, at) is not none
}

// A 1/N with no unit, as in SÜT 1/5.
pub fn is_bare_fraction(title: Tokens, at: Int) -> Bool {
  read_divisor(title, at) is not none
    and title.unit(at + 3) is none
    and not title.has_kind(at + 3, :count_ending)
}

// 6'LI, or ALTILI.
pub fn is_pack_of(title: Tokens, at: Int) -> Bool {
  title.has_kind(at + 1, :count_ending) or number_words.read_pack_of(title, at) is not none
}

// Whether a number in a span that's no weight or volume is this count, as it's written or as it
// adds up. So "2X(5+1)X200 ML" has 2, 5, 1 and 6.
pub fn has_count(title: Tokens, span: Span, count: Int) -> Bool {
  var at = span.start
  while at < span.end {
    factor = read_factor(title, at) else {
      at += 1
      continue
    }

    numbers = factor.numerals.map(it => parse_numeral(it, one_piece)) + [amount_of(factor)]
    is_count = numbers.any(it => it is some(number) and quantity.whole_number(number) == count)
    if is_count and not is_measured(factor) { return true }
    at = factor.end
  }

  false
}

// One factor gives the size of a pack, and the others count packs.
fn multiply(factors: [Factor]) -> Quantity? {
  size_at =
    factors.find_where(is_measured) else factors.find_last_where(it => it.unit is not none) else 0
  size = factors[size_at]
  total = try amount_of(size)
  if not is_measured(size) {
    count = try quantity.whole_number(total)
    if factors.size == 1 { return quantity.pieces(count) }
  }

  // 2X500+100 G may be 1100 g or 1200 g.
  if factors.size > 1 and size.numerals.size > 1 and not size.is_bracketed { return none }

  var product = Quantity { total, unit: (size.unit else one_piece).measure }
  for at, factor in factors {
    if at == size_at { continue }
    if is_measured(factor) { return none }
    product = try product.times(try quantity.whole_number(try amount_of(factor)))
  }

  product
}

fn is_measured(factor: Factor) -> Bool { factor.unit is some(unit) and unit.measure is not :piece }

fn amount_of(factor: Factor) -> Amount? {
  unit = factor.unit else one_piece
  var sum: Millionths = 0
  for at, numeral in factor.numerals {
    number = try parse_numeral(numeral, unit)
    if at > 0 and number > sum { return none }  // A bonus is never more than what's paid for.
    sum = try Amount.of(sum + number)
  }

  quantity.exact_quotient(try quantity.exact_product(sum, unit.amount), factor.divisor)
}

// Suppliers use both a comma and a dot as the decimal point, and a dot for thousands too.
fn parse_numeral(numeral: Str, unit: Unit) -> Amount? {
  dotted = numeral.replace(",", ".")
  if dotted.count(".") > 1 { return none }
  (whole, fraction) = dotted.cut('.')
  if whole.is_empty() or (whole.starts_with("0") and whole != "0") { return none }

  // 1.500 KG and 1.500 G are both a kilogram and a half, while 1,500 G could go either way.
  if fraction is some(digits) and digits.size == 3 and whole != "0" and unit.amount < 1000 {
    if numeral.contains(",") { return none }
    return Amount.of(try Millionths.read(whole + digits))
  }

  Amount.of(try Millionths.read(dotted))
}

// One end of a range sets no price, so unlike an amount it may be 0, 05 or 1,500.
pub fn parse_bound(numeral: Str, unit: Unit) -> Millionths? {
  if parse_numeral(numeral, unit) is some(amount) { return amount }
  Millionths.read(numeral.replace(",", "."))
}

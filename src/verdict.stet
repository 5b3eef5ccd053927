// Decides whether a title gets a unit price, and what's suspicious about it.
import ./cases { Case, may_repeat, repeats_count }
import ./categories { Category }
import ./price { Lira, Price, is_unit_price, per_unit }
import ./quantity { CaseCount, Quantity, fits_case, is_case_of, is_counted_by }
import ./readings { Readings, has_amount }

pub type Flag =
  | unexpected_unit
  | size_too_small
  | size_too_large
  | total_too_large
  | unit_price_too_low
  | unit_price_too_high

// `own` is the title's quantity, and `quantity` is what the price buys, which may be a case of
// those.
pub data Priced { own: Quantity, quantity: Quantity, unit_price: Lira, flags: List<Flag> }

pub type Verdict =
  | priced(Priced)
  | needs_review(candidates: List<Quantity>)
  | needs_confirmation(candidates: List<Quantity>)  // The case count may repeat the title's count.
  | no_quantity

// 100 kilograms or liters. This only flags a total, and doesn't choose between readings, or
// "25 KG 5 ADET" would be priced as five bags of 5 kg.
const max_total = 100_000

pub spec fn is_plausible_size(quantity: Quantity, category: Category) -> Bool {
  limits = category.limits(quantity.unit)
  packs = if quantity.unit is :piece { 1 } else { quantity.pack_count }
  category.expects(quantity.unit)
    and limits.min_size.units * packs <= quantity.total.units <= limits.max_size.units * packs
}

pub spec fn is_plausible_result(priced: Priced, category: Category) -> Bool {
  limits = category.limits(priced.quantity.unit)
  is_plausible_size(priced.own, category)
    and priced.quantity.total <= 100_000
    and priced.unit_price > 0
    and limits.min_unit_price <= priced.unit_price <= limits.max_unit_price
}

spec fn is_unrivaled(quantity: Quantity, readings: Readings, category: Category) -> Bool {
  not readings.is_unclear
    and readings.candidates.has(quantity)
    and not has_amount(readings.multiplied_totals, quantity)
    and every total in readings.totals_among_sizes { total.has_same_amount(quantity) }
    and every rival in readings.candidates {
      if is_plausible_size(rival, category) { rival.has_same_amount(quantity) }
    }
}

pub spec fn is_clearly_one(readings: Readings) -> Bool {
  not readings.is_unclear
    and readings.candidates.first() is some(first)
    and not has_amount(readings.multiplied_totals, first)
    and every total in readings.totals_among_sizes { total.has_same_amount(first) }
    and every other in readings.candidates { other.has_same_amount(first) }
}

// Whether a title is priced by this total, or else a reviewer is offered it.
pub spec fn respects_total(decided: Verdict, total: Quantity) -> Bool {
  match decided {
    :priced(priced) => priced.own.has_same_amount(total)
    :needs_review(offered) | :needs_confirmation(offered) => has_amount(offered, total)
    :no_quantity => false
  }
}

pub fn decide(
  readings: Readings,
  category: Category,
  reviewed: Quantity?,
  price: Price,
  case: Case = Case {},
) -> Verdict {
  // Until it's reviewed, a title is priced only by a quantity that has no plausible rival.
  claim if reviewed is none and result is :priced(priced) {
    is_unrivaled(priced.own, readings, category)
  }

  claim if reviewed is none {
    every total in readings.totals_among_sizes { respects_total(result, total) }
  }

  // A review settles it, and a clear title with one reading doesn't need one.
  claim if reviewed is some(answer) {
    if not fits_case(answer, case.count) {
      result is :needs_review(_)
    } else if may_repeat(case, answer, readings) {
      result is :needs_confirmation(_)
    } else {
      result is :priced(priced) and priced.own == answer
    }
  }

  claim if is_clearly_one(readings) and case.count == 1 { result is :priced(_) }

  // The price is for a case of that quantity, and a case doesn't repeat a count until it's
  // confirmed.
  claim if result is :priced(priced) {
    is_case_of(priced.quantity, priced.own, case.count)
      and not may_repeat(case, priced.own, readings)
  }

  // A reviewer is offered every amount that was found, and no other.
  claim if result is :needs_review(offered) | :needs_confirmation(offered) {
    offered == readings.offered()
  }

  claim if result is :no_quantity { readings.candidates.is_empty() and not readings.is_unclear }

  claim if result is :priced(priced) { is_unit_price(priced.unit_price, price, priced.quantity) }

  // A result is flagged exactly when it's implausible.
  claim if result is :priced(priced) {
    priced.flags.is_empty() == is_plausible_result(priced, category)
  }

  own = (reviewed else sole_reading(readings, category)) else {
    offered = readings.offered()
    return if offered.is_empty() and not readings.is_unclear {
      :no_quantity
    } else {
      :needs_review(offered)
    }
  }

  quantity = own.in_case(case.count) else return :needs_review(readings.offered())
  if case.count > 1 and not case.is_confirmed and repeats_count(case, own, quantity, readings) {
    return :needs_confirmation(readings.offered())
  }

  unit_price = per_unit(price, quantity)
  limits = category.limits(quantity.unit)
  var flags = List<Flag>()
  if size_flag(own, category) is some(flag) { flags.push(flag) }
  if quantity.total > max_total { flags.push(:total_too_large) }
  if unit_price < limits.min_unit_price or unit_price == 0 { flags.push(:unit_price_too_low) }
  if unit_price > limits.max_unit_price { flags.push(:unit_price_too_high) }
  :priced(Priced { own, quantity, unit_price, flags })
}

// The price has no say in this. If it had, a mistyped price would choose the quantity that hid it.
fn sole_reading(readings: Readings, category: Category) -> Quantity? {
  claim if result is some(sole) {
    is_unrivaled(sole, readings, category)
  } else {
    not is_clearly_one(readings)
  }

  if readings.is_unclear { return none }
  amounts = readings.distinct()
  chosen = try amounts.first_where(it => amounts.size == 1 or size_flag(it, category) is none)
  if readings.multiplied_totals.any(it => it.has_same_amount(chosen)) { return none }
  if not readings.totals_among_sizes.all(it => it.has_same_amount(chosen)) { return none }
  has_rival = readings.candidates.any(it => {
    not it.has_same_amount(chosen) and size_flag(it, category) is none
  })

  if has_rival { none } else { chosen }
}

fn size_flag(quantity: Quantity, category: Category) -> Flag? {
  claim (result is none) == is_plausible_size(quantity, category)

  if not category.expects(quantity.unit) { return :unexpected_unit }
  limits = category.limits(quantity.unit)
  packs: i128 = if quantity.unit is :piece { 1 } else { quantity.pack_count }
  if quantity.total.units < packs * limits.min_size.units { return :size_too_small }
  if quantity.total.units > packs * limits.max_size.units { return :size_too_large }
  none
}

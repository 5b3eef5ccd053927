// Recognizes a case count that may only repeat one of the title's own counts.
import ./mentions { Mention }
import ./phrases
import ./quantity { CaseCount, Quantity, is_counted_by }
import ./readings { Readings }
import ./tokens { Tokens }

// An item's case count. It `is_in_title` if the title has the same count.
pub data Case { count: CaseCount = 1, is_confirmed: Bool = false, is_in_title: Bool = false }

// Whether a title has this count. A number that's in doubt may be one, and a review doesn't say.
pub fn has_count(title: Tokens, found: [Mention], count: Int) -> Bool {
  found.any(it => {
    it.meaning is not :detail(_) | :percent_bonus(_) and phrases.has_count(title, it.span, count)
  })
}

// Whether a case of this quantity may take one count twice.
pub spec fn may_repeat(case: Case, own: Quantity, readings: Readings) -> Bool {
  multiplies_total = any it in readings.multiplied_totals {
    it.unit == own.unit and it.total.units == own.total.units * case.count
  }

  case.count > 1
    and not case.is_confirmed
    and (case.is_in_title or is_counted_by(own, case.count) or multiplies_total)
}

// A supplier's column may only repeat the 12 of "12X330 ML", or the 6 of "6'LI TOPLAM 1200 ML".
pub fn repeats_count(case: Case, own: Quantity, all: Quantity, readings: Readings) -> Bool {
  case.is_in_title
    or own.pack_count == case.count
    or own.has_same_amount(quantity.pieces(case.count))
    or readings.multiplied_totals.any(it => it.has_same_amount(all))
}

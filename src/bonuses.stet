// Recognizes amounts that come on top of another, as in "500 G + 100 G HEDİYE".
import ./gifts
import ./mentions { Meaning, Mention }
import ./pluses
import ./quantity { Amount, Millionths, Quantity }
import ./tokens { Span, Tokens }

// What a mention means if it's a bonus, given the mentions before it.
pub fn meaning_of(title: Tokens, mention: Mention, earlier: [Mention]) -> Meaning? {
  span = mention.span
  match mention.meaning {
    :amount(amount) => {
      if is_sure_bonus(title, span, amount, earlier) { return :bonus(amount) }
      is_second_item = earlier.any(it => is_another_item(title, it, span, amount))
        or may_count_another_item(title, span, amount, earlier)
      if gifts.is_free(title, span) or is_second_item { :possible_bonus(amount) } else { none }
    }
    :detail(:percentage) => percent_bonus(title, span)

    // In "1 L + 1" or "1 L 2 HEDİYE", something is added, but we can't tell what.
    :unexplained => {
      is_added = earlier.last() is some(last) and follows_plus(title, last.span, span)
      if is_added or gifts.is_free(title, span) { :unreadable } else { none }
    }
    else => none
  }
}

// A word after it may name a different product, as in "500 ML + 200 ML SAÇ KREMİ".
fn is_sure_bonus(title: Tokens, span: Span, amount: Quantity, earlier: [Mention]) -> Bool {
  last = earlier.last() else return false
  is_same_measure = match last.meaning {
    :amount(base) | :bonus(base) => base.unit == amount.unit
    else => false
  }

  is_same_measure
    and follows_plus(title, last.span, span)
    and not title.all[span.end..].any(it => it.keyword is "dahil" | "dahildir")
    and (gifts.is_free(title, span) or not is_before_word(title, span))
}

// Whether a plus adds a bonus, or what may be one, to the amount just before it.
pub fn is_added_to(title: Tokens, bonus: Mention, base: Mention) -> Bool {
  is_same_measure = match (base.meaning, bonus.meaning) {
    (:amount(first) | :bonus(first), :bonus(more) | :possible_bonus(more)) =>
      first.unit == more.unit
    (:amount(_) | :bonus(_), :percent_bonus(_)) => true
    else => false
  }

  is_same_measure and follows_plus(title, base.span, bonus.span)
}

fn is_before_word(title: Tokens, span: Span) -> Bool {
  title.has_kind(title.skip_marks(span.end), :word)
}

fn follows_plus(title: Tokens, first: Span, second: Span) -> Bool {
  gap = title.between(first, second)
  gap.all(it => it.kind is :mark) and gap.any(it => it.keyword == "+")
}

// Whether two amounts may be two things in one bundle, as in "ŞAMPUAN 500 ML KREM 500 ML".
fn is_another_item(title: Tokens, first: Mention, span: Span, amount: Quantity) -> Bool {
  :amount(base) = first.meaning else return false
  if base.unit != amount.unit { return false }
  is_repeat = base == amount
  title.between(first.span, span).any(it => {
    it.keyword is "+" | "&" | "ve"
      or (it.kind is :word and is_repeat and it.keyword is not "net" | "toplam")
  })
}

// Whether a size and a count may be of two things, as in "SÜT 200 ML + 4 ADET PİPET".
fn may_count_another_item(title: Tokens, span: Span, amount: Quantity, earlier: [Mention]) -> Bool {
  last = earlier.last_where(it => it.meaning is :amount(_) | :bonus(_)) else return false
  has_both = earlier.any(it => {
    it.meaning is :amount(base) and (base.unit is :piece) != (amount.unit is :piece)
  })

  has_both
    and (pluses.last_between(title, last.span, span) is not none
      or gifts.is_gift_count(title, span, amount))
}

fn percent_bonus(title: Tokens, span: Span) -> Meaning? {
  if title.keyword(span.end + 1) is "sizma" | "bitter" { return none }  // %100 EKSTRA SIZMA
  is_more = title.keyword_after(span) is "fazla" | "ekstra" | "extra"
    or (title.keyword(span.end) == "daha" and title.keyword(span.end + 1) is "fazla" | "cok")
    or (title.keyword(span.start - 1) == "+" and not is_before_word(title, span))
  if not is_more and not gifts.is_free(title, span) { return none }
  numeral = title.keyword(title.skip_marks(span.start)).replace(",", ".")
  number = Millionths.read(numeral) else return :unreadable
  :percent_bonus(Amount.of(number) else return :unreadable)
}

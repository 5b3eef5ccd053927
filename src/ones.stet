// Recognizes a count of one that's a rival to a larger count, as in "1 ADET (KOLİ İÇİ 24 ADET)".
import ./mentions { Mention }
import ./quantity
import ./tokens { Span, Tokens }

// A plus between two counts needs no test here, since it makes the second a bonus or a possible
// one.
pub fn is_rival(title: Tokens, mention: Mention, found: [Mention]) -> Bool {
  if not (mention.meaning is :amount(one) and one == quantity.pieces(1)) { return false }
  signs = times_signs(title, found)
  found.any(other => {
    is_larger_count(title, other)
      and other.span.end != mention.span.start
      and not has_sign_between(title, signs, mention.span, other.span)
      and not has_sign_between(title, signs, other.span, mention.span)
  })
}

// In goods that are sold by the piece, 6X200 ML reads as six pieces, but it's still a multipack.
fn is_larger_count(title: Tokens, mention: Mention) -> Bool {
  :amount(count) = mention.meaning else return false
  written = title.all[mention.span.start..mention.span.end]
  count.total > 1 and not written.any(it => it.kind is :unit(unit) and unit.measure is not :piece)
}

// Where the times signs are, other than a detail's own, such as that of 55X60 CM.
fn times_signs(title: Tokens, found: [Mention]) -> List<Int> {
  var signs = List<Int>()
  for at, token in title.all {
    if token.kind is not :times { continue }
    if not found.any(it => it.meaning is :detail(_) and it.span.has(at)) { signs.push(at) }
  }

  signs
}

// The sign may end the first count or begin the second. Before a count in words, it's just an X.
fn has_sign_between(title: Tokens, signs: [Int], first: Span, second: Span) -> Bool {
  first.end <= second.start
    and (signs.any(at => first.end - 1 <= at <= second.start)
      or title.keyword(second.start - 1) is "x" | "×" | "*")
}

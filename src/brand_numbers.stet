// Keeps a brand's own numbers, such as the 7 of 7UP, out of a title's amount.
import ./brands { Brands, Match }
import ./mentions { Mention }
import ./tokens { Span, Tokens }

// Whether a quantity is multiplied by a brand's number, as in "330 ML X 7UP" or "EGE 35 X 500 ML".
pub fn has_count_in_brand(title: Tokens, mention: Mention, brands: [Span]) -> Bool {
  Span { start, end } = mention.span
  is_product = mention.meaning.is_quantity() and title.all[start..end].any(it => it.kind is :times)
  if not is_product { return false }
  for at in start..end {
    is_count = title.has_kind(at, :number) and title.unit(at + 1)?.measure is not some(:g | :ml)
    if is_count and brands.any(it => it.has(at)) { return true }
  }

  false
}

pub spec fn may_hide(brand: Match?, mention: Mention) -> Bool {
  is_in_brand = brand is some(named)
    and named.span.start <= mention.span.start
    and mention.span.end <= named.span.end
  mention.meaning is :detail(_) or (mention.meaning is :unexplained and is_in_brand)
}

pub fn all_beside(take all: List<Mention>, brand: Match?) -> List<Mention> {
  claim every it in old all { result.has(it) or may_hide(brand, it) }
  claim every it in result { (old all).has(it) or it.meaning is :unexplained }
  claim result.filter(it => it.meaning.is_quantity())
    == (old all).filter(it => it.meaning.is_quantity())

  named = brand else return all
  all.filter_map(it => beside_brand(it, named.span))
}

// Only a times sign can make a brand's number a factor, so other titles are spared this search.
pub fn brand_spans(title: Tokens, brands: Brands) -> List<Span> {
  if title.all.any(it => it.kind is :times) { brands.spans_in(title) } else { [] }
}

// The 7 of 7UP needs no other explanation, but the 6 of "6 X 7UP" or "6 - 7UP" does.
fn beside_brand(mention: Mention, brand: Span) -> Mention? {
  if mention.meaning.is_quantity() or not mention.span.overlaps(brand) { return mention }
  is_explained = brand.covers(mention.span) or mention.meaning is not :unexplained | :detail(:range)
  if is_explained { none } else { Mention { ..mention, meaning: :unexplained } }
}

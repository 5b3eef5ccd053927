// Says what a title's mentions mean beside each other.
import ./bonuses
import ./brand_numbers
import ./gifts
import ./mentions { Meaning, Mention, is_bought }
import ./ones
import ./phrases
import ./stated
import ./tokens { Span, Tokens }
import ./totals
import ./units
import ./weights

// Context can set an amount aside or put it in doubt, but it makes none, and ends no doubt.
pub spec fn refines(now: Mention, alone: Mention) -> Bool {
  now.span == alone.span
    and (is_bought(alone.meaning) or not is_bought(now.meaning))
    and (stated.is_measured(alone.meaning) or not stated.is_measured(now.meaning))
    and (stated.is_doubtful(now.meaning) or not stated.is_doubtful(alone.meaning))
}

pub spec fn all_refine(now: [Mention], alone: [Mention]) -> Bool {
  now.size == alone.size and every i, it in now { refines(it, alone[i]) }
}

// The order of these passes matters, since each asks what those before it have left as an amount. A
// rule that needs only the words and the earlier mentions belongs in `meaning_after`.
pub fn refine(
  title: Tokens,
  take alone: List<Mention>,
  is_by_piece: Bool,
  brands: [Span],
) -> List<Mention> {
  claim all_refine(result, old alone)

  // This finds the bonuses and drained weights, and sets nutrients and the like aside. The other
  // passes would take those for the product's own size.
  var found = alone
  settle_in_order(title, edit found, brands)

  // The fractions come first, since a weight still explains a 1/N even if BRÜT puts it in doubt.
  if not is_by_piece { doubt_carton_sizes(title, edit found) }
  doubt_lone_gross_weight(title, edit found)

  // These two read the final meanings and change none, so they come last, in either order.
  mark_disputes(title, edit found)
  place_total_word(title, edit found)
  found
}

// This goes from left to right, since a bonus adds only to what's still an amount or a bonus.
fn settle_in_order(title: Tokens, edit found: List<Mention>, brands: [Span]) {
  for i in 0..found.size {
    found[i].meaning = meaning_after(title, found[i], found[..i], brands)
  }
}

fn meaning_after(title: Tokens, mention: Mention, earlier: [Mention], brands: [Span]) -> Meaning {
  if brand_numbers.has_count_in_brand(title, mention, brands) { return :unreadable }
  if may_have_unlisted_unit(title, mention, earlier) { return :unreadable }
  if totals.may_be_multiplied(title, mention) { return :unreadable }
  weights.meaning_of(title, mention, earlier)
    else bonuses.meaning_of(title, mention, earlier)
    else mention.meaning
}

// The 500 of "2'Lİ X 500 GRM" may be a size, but the 6 of "(200 ML) X 6 ÇİLEKLİ" multiplies one.
fn may_have_unlisted_unit(title: Tokens, mention: Mention, earlier: [Mention]) -> Bool {
  word_at = title.skip_marks(mention.span.end)
  if mention.meaning is not :amount(_) or not title.has_kind(word_at, :word) { return false }
  if units.is_container(title.keyword(word_at)) { return false }

  start = mention.span.start
  multiplies_size = title.has_kind(start, :times)
    and earlier.last() is some(size)
    and size.meaning.is_weight_or_volume()
    and title.skip_marks(size.span.end) == start
  not multiplies_size
    and phrases.read(title, start) is some(phrase)
    and phrase.ends_in_bare_factor
    and phrase.value is :quantity(written)
    and written.unit is :piece
}

fn doubt_carton_sizes(title: Tokens, edit found: List<Mention>) {
  if found.any(it => it.meaning.is_weight_or_volume()) { return }
  for edit mention in found {
    if may_be_carton_size(title, mention) { mention.meaning = :unexplained }
  }
}

// The 1/5 of "SÜT 1/5 6'LI" may be of a liter, but the 1/2 of "1/2 YAŞ" says what it's of.
pub fn may_be_carton_size(title: Tokens, mention: Mention) -> Bool {
  mention.meaning is :detail(topic)
    and topic is not :length | :age
    and title.keyword(mention.span.end - 1) is not "no" | "numara" | "beden"
    and phrases.is_bare_fraction(title, mention.span.start)
}

fn doubt_lone_gross_weight(title: Tokens, edit found: List<Mention>) {
  gross_at = found.find_where(it => weights.is_lone_gross(title, it, found)) else return
  found[gross_at].meaning = :unreadable
}

fn mark_disputes(title: Tokens, edit found: List<Mention>) {
  has_gift = gifts.may_have_amount(title, found)
  for i in 0..found.size {
    may_be_gift = has_gift and found[i].meaning is :amount(_) | :drained(_)
    found[i].is_disputed = may_be_gift or ones.is_rival(title, found[i], found)
  }
}

fn place_total_word(title: Tokens, edit found: List<Mention>) {
  if not totals.has_word(title) { return }
  for i in 0..found.size { found[i].total_word = totals.place_of_word(title, found, i) }
}

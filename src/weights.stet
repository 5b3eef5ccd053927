// Recognizes the weights that aren't a product's net weight.
import ./details
import ./mentions { Meaning, Mention }
import ./phrases
import ./pluses
import ./quantity { Quantity }
import ./range_marks
import ./tokens { Span, Tokens }

// What a mention means if it's such a weight, given the mentions before it.
pub fn meaning_of(title: Tokens, mention: Mention, earlier: [Mention]) -> Meaning? {
  if mention.meaning is :bare_unit(_) and may_be_unit_of_range(title, mention.span.start) {
    return :unreadable
  }

  :amount(weight) = mention.meaning else return none
  if weight.unit is not :g { return none }
  could_be_nutrient = weight.pack_count == 1 and weight.total < 100  // They're given per 100 g.
  if is_nutrient(title, mention.span) {
    return if could_be_nutrient { :detail(:nutrient) } else { :unreadable }
  }

  if could_be_nutrient and may_be_nutrient(title, mention.span) { return :unreadable }
  if is_gross(title, mention.span, weight, earlier) { return :detail(:gross_weight) }
  if mention.span.end == mention.span.start + 2 and is_kilogram(title, mention.span.end - 1) {
    if is_limit(title, mention.span) { return :detail(:range) }
    if may_be_limit(title, mention.span, earlier) or details.has_numbered_body_size(title) {
      return :unreadable
    }
  }

  if is_drained(title, mention.span, earlier) { :drained(weight) } else { none }
}

// Where a range of kilograms ends, such as 7-14 KG, 7 İLE 14 KG, 7-14+ KG or 15+ KG.
pub fn range_end(title: Tokens, start: Int) -> Int? {
  if not title.has_kind(start, :number) { return none }
  var at = if is_from_and_to(title, start) { start + 3 } else { start + 1 }
  if title.keyword(at) == "+" { at += 1 }
  is_range = at > start + 1 and is_kilogram(title, at) and not phrases.is_fraction(title, start)
  if is_range { at + 1 } else { none }
}

fn is_from_and_to(title: Tokens, at: Int) -> Bool {
  title.has_kind(at, :number)
    and range_marks.joins_kilograms(title.keyword(at + 1))
    and title.has_kind(at + 2, :number)
}

// Kilograms have no such limit, since a pet food may suit breeds of 1-10 KG.
const max_range_ratio = 5

// Whether what's written as a range of weight or volume is something else, such as the net and
// drained weights of 210/140 G, or the case of 24/330 ML.
pub fn is_false_range(title: Tokens, range: Span) -> Bool {
  unit = title.unit(range.end - 1) else return false
  mark_at = if title.unit(range.start + 1) is none { range.start + 1 } else { range.start + 2 }
  if unit.measure is :piece or not range_marks.is_dash_or_slash(title.keyword(mark_at)) {
    return false
  }

  low = phrases.parse_bound(title.keyword(range.start), unit) else return true
  high = phrases.parse_bound(title.keyword(mark_at + 1), unit) else return true
  is_too_wide = high.units > i128(low.units) * max_range_ratio
  high <= low or (is_too_wide and not is_kilogram(title, range.end - 1))
}

// The KG of "7-14 (KG)" or "KG: 7-14". No baby's weight has three digits, as an olive's grade does.
fn may_be_unit_of_range(title: Tokens, at: Int) -> Bool {
  is_kilogram(title, at)
    and [title.skip_marks_before(at) - 2, title.skip_marks(at + 1)].any(start => {
      is_from_and_to(title, start)
        and title.keyword(start + 2).to_int() is not some(100..)
        and not (details.read(title, start) is some(range) and range.end > start + 3)
    })
}

// The KİLO of KİLO KONTROL ÇAYI.
pub fn is_body_weight(title: Tokens, at: Int) -> Bool {
  title.keyword(at) == "kilo" and diet_words.has(title.keyword(at + 1))
}

const diet_words: List<Text> = [
  "kontrol", "kontrolu", "yonetimi", "aldirici", "alma", "verdirici", "verme",
]

// The +15 KG of "MAXİ 4 +15 KG".
pub fn begins_with_plus(title: Tokens, at: Int) -> Bool {
  pluses.is_addition(title, at) and not title.is_spaced(at + 1) and is_kilogram(title, at + 2)
}

fn is_kilogram(title: Tokens, at: Int) -> Bool {
  title.unit(at) is some(unit) and unit.measure is :g and unit.amount == 1000
}

// 15 KG VE ÜSTÜ, or 5 KG'A KADAR.
fn is_limit(title: Tokens, span: Span) -> Bool {
  word_at = match title.keyword(span.end) {
    "ve" => span.end + 1
    "'" => span.end + 2
    else => span.end
  }

  title.keyword(word_at) is "uzeri" | "ustu" | "alti" | "kadar" | "itibaren"
}

// >15 KG, +15 KG, 15 KG+ or MAX 15 KG. But a plus may join on a gift, and MAX may end a name.
fn may_be_limit(title: Tokens, span: Span, earlier: [Mention]) -> Bool {
  Span { start, end } = span
  has_plus_first = title.keyword(start - 1) == "+"
    and not title.is_spaced(start)
    and not earlier.any(it => it.meaning is :amount(base) and base.unit is :g)
  has_plus_last = title.keyword(end) == "+"
    and (not title.is_spaced(end) or title.keyword(end + 1) is "" | ")")
    and not (phrases.read(title, end + 1)?.value is some(:quantity(more)) and more.unit is :g)
  has_plus_first
    or has_plus_last
    or title.keyword(start - 1) is "<" | ">" | "≤" | "≥"
    or means_most_or_least(title, title.skip_marks_before(start))
}

fn means_most_or_least(title: Tokens, at: Int) -> Bool {
  title.keyword(at) is "max" | "maks" | "maximum" | "maksimum" | "azami" | "min" | "minimum"
    or (title.keyword(at - 1) == "en" and title.keyword(at) is "fazla" | "cok" | "az")
}

// 26 G PROTEİN is what's in the product, but 1 KG PROTEİN TOZU is the product.
fn is_nutrient(title: Tokens, span: Span) -> Bool {
  title.keyword(span.end) is "protein" | "proteinli" | "kafein" | "lif"
    and title.keyword(span.end + 1) is not "tozu" | "bar" | "bari"
}

// 3 G YAĞ or PROTEİN: 15 G. But a sachet of oil or of protein is written the same way.
fn may_be_nutrient(title: Tokens, span: Span) -> Bool {
  var label = title.skip_marks_before(span.start)
  if means_content(title.keyword(label)) { label -= 1 }
  if title.keyword(label) is "yag" | "protein" | "kafein" | "lif" {
    return not details.is_percentage(title, label - 2)  // as in (%3 YAĞ) 50 G
  }

  var value_at = span.end + 1
  while means_content(title.keyword(value_at)) or title.keyword(value_at) == ":" { value_at += 1 }
  title.keyword(span.end) is "yag" | "yagli" and not details.is_percentage(title, value_at)
}

fn means_content(keyword: Str) -> Bool { keyword is "orani" | "miktari" | "icerigi" }

// A gross weight is never the lighter, so in "1000 G BRÜT 800 G NET" it isn't the 800.
fn is_gross(title: Tokens, span: Span, weight: Quantity, earlier: [Mention]) -> Bool {
  is_lighter = earlier.last()?.meaning is some(:amount(other))
    and other.unit is :g
    and weight.total < other.total
  title.keyword(label_before(title, span)) == "brut" and not is_lighter
}

// The 1 KG of "ZEYTİN 1 KG BRÜT". In "800 G BRÜT 1 KG", the label is the other weight's.
pub fn is_lone_gross(title: Tokens, mention: Mention, found: [Mention]) -> Bool {
  title.keyword(title.skip_marks(mention.span.end)) == "brut"
    and (is_goods_weight(mention.meaning)
      or (mention.meaning is :bare_unit(one) and one.unit is :g))
    and not found.any(it => it.span != mention.span and is_goods_weight(it.meaning))
}

// A nutrient, a range or a bare KG isn't a second weight.
fn is_goods_weight(meaning: Meaning) -> Bool {
  match meaning {
    :amount(it) | :bonus(it) | :possible_bonus(it) | :drained(it) => it.unit is :g
    else => meaning is :detail(:gross_weight)
  }
}

// SÜZME also names a kind of yogurt, cheese and honey. So by itself, it only means "drained" when
// it comes straight after a net weight.
fn is_drained(title: Tokens, span: Span, earlier: [Mention]) -> Bool {
  label = label_before(title, span)
  has_label = means_drained(title.keyword(label))
  if has_label and means_weight(title.keyword(title.skip_marks(label + 1))) { return true }

  net = earlier.last() else return false
  if not (net.meaning is :amount(weight) and weight.unit is :g) { return false }
  if title.between(net.span, span).any(it => it.keyword is "+" | "&") { return false }
  after_net = title.skip_marks(net.span.end)
  if has_label { return after_net == label }

  // 680 G (400 G SÜZME)
  trailing = title.skip_marks(span.end)
  after_net >= span.start
    and means_drained(title.keyword(trailing))
    and (title.keyword(trailing + 1) is "" | ")" | "." or means_weight(title.keyword(trailing + 1)))
}

// The position of the word that labels a weight, such as the BRÜT of "BRÜT AĞIRLIK: 700 G".
fn label_before(title: Tokens, span: Span) -> Int {
  var at = span.start - 1
  while title.has_kind(at, :mark) or means_weight(title.keyword(at)) { at -= 1 }
  at
}

fn means_weight(keyword: Str) -> Bool { keyword is "agirlik" | "agirligi" | "agr" | "ag" }

fn means_drained(keyword: Str) -> Bool { keyword is "suzme" | "suz" | "suzulmus" }

// Recognizes the weights that aren't a product's net weight.
import ./mentions { Meaning, Mention }
import ./tokens { Span, Tokens }

// What a mention means if it's such a weight, given the mentions before it.
pub fn meaning_of(title: Tokens, mention: Mention, earlier: [Mention]) -> Meaning? {
  :amount(weight) = mention.meaning else return none
  if weight.unit is not :g { return none }
  if is_nutrient(title, mention.span) { return :detail(:nutrient) }
  if title.keyword(label_before(title, mention.span)) == "brut" { return :detail(:gross_weight) }
  if is_drained(title, mention.span, earlier) { :drained(weight) } else { none }
}

// 26 G PROTEİN is what's in the product, but 1 KG PROTEİN TOZU is the product.
fn is_nutrient(title: Tokens, span: Span) -> Bool {
  title.keyword(span.end) is "protein" | "proteinli" | "kafein" | "lif"
    and title.keyword(span.end + 1) is not "tozu" | "bar" | "bari"
}

// SÜZME also names a kind of yogurt, cheese and honey. So by itself, it only means "drained" when
// it comes straight after a net weight.
fn is_drained(title: Tokens, span: Span, earlier: [Mention]) -> Bool {
  label = label_before(title, span)
  has_label = means_drained(title.keyword(label))
  if has_label and means_weight(title.keyword(title.skip_marks(label + 1))) { return true }

  net = earlier.last() else return false
  if not (net.meaning is :amount(weight) and weight.unit is :g) { return false }
  after_net = title.skip_marks(net.span.end)
  if has_label { return after_net == label }

  // 680 G (400 G SÜZME)
  trailing = title.skip_marks(span.end)
  after_net >= span.start
    and means_drained(title.keyword(trailing))
    and (title.keyword(trailing + 1) is "" | ")" | "." or means_weight(title.keyword(trailing + 1)))
}

// The position of the word that labels a weight, such as the BRÜT of "BRÜT AĞIRLIK: 700 G".
fn label_before(title: Tokens, span: Span) -> Int {
  var at = span.start - 1
  while title.has_kind(at, :mark) or means_weight(title.keyword(at)) { at -= 1 }
  at
}

fn means_weight(keyword: Str) -> Bool { keyword is "agirlik" | "agirligi" | "agr" | "ag" }

fn means_drained(keyword: Str) -> Bool { keyword is "suzme" | "suz" | "suzulmus" }

// Recognizes the amounts that a title calls its total, as in "6'LI TOPLAM 300 ML".
import ./mentions { Mention }
import ./phrases
import ./tokens { Tokens }

// Where a title's TOPLAM is, as seen from one mention. One that's `nearby` may be its label.
pub type Label = absent | elsewhere | nearby | just_before

pub fn has_label(title: Tokens) -> Bool { title.all.any(it => means_total(it.keyword)) }

// For a title that has a label.
pub fn label_of(title: Tokens, found: [Mention], at: Int) -> Label {
  span = found[at].span
  if directly_follows_label(title, span.start) { return :just_before }

  next = found.get(at + 1)
  before = title.all[(found.get(at - 1)?.span.end else 0)..span.start]
  after = title.all[span.end..(next?.span.start else title.all.size)]
  has_label_after = after.any(it => means_total(it.keyword))
    and not (next is some(other) and takes_label_before(title, other))
  if has_label_after or before.any(it => means_total(it.keyword)) { :nearby } else { :elsewhere }
}

// The label is the second number's in "200 ML TOPLAM HACİM 1200 ML" and "200 ML TOPLAM 6 ADET", but
// may be the first's in "300 ML TOPLAM 6'LI" and "300 ML (TOPLAM) 6 ADET".
fn takes_label_before(title: Tokens, mention: Mention) -> Bool {
  mention.meaning.is_weight_or_volume()
    or (directly_follows_label(title, mention.span.start) and not mention.is_pack_of)
}

fn directly_follows_label(title: Tokens, at: Int) -> Bool { word_before(title, at) == "toplam" }

pub fn is_called_total(title: Tokens, at: Int) -> Bool { means_total(word_before(title, at)) }

fn word_before(title: Tokens, at: Int) -> Str {
  title.keyword(if title.keyword(at - 1) == ":" { at - 2 } else { at - 1 })
}

// Whether a multipack begins with what may be its total, as "TOPLAM 300 ML X 6" does. In
// "TOPLAM 6 X 50 ML" and "TOPLAM 3 PAKET X 6 ADET", the total is the product.
pub fn may_be_multiplied(title: Tokens, mention: Mention) -> Bool {
  :amount(product) = mention.meaning else return false
  start = mention.span.start
  var label_at = start - 1
  while label_fillers.has(title.keyword(label_at)) { label_at -= 1 }
  if not means_total(title.keyword(label_at)) { return false }

  sign = title.all[start..mention.span.end].find_where(it => it.kind is :times) else return false
  title.unit(start + sign - 1)?.measure == product.unit
    and (product.unit is not :piece or phrases.read(title, start)?.ends_in_factor == true)
}

const label_fillers: List<Text> = [
  ":", ".", "-", "=", "net", "suzme", "agirlik", "agirligi", "agr", "hacim", "hacmi", "miktar",
  "miktari",
]

fn means_total(keyword: Str) -> Bool { keyword is "toplam" | "toplamda" | "toplami" }

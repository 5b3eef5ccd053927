// Recognizes the amounts that a title calls its total, by TOPLAM, TOPLAMDA or TOPLAMI.
//
// Three rules depend on where that word stands, and readings.stet and stated.stet name them alike:
// - The *total of a count* is the size in "6'LI TOPLAM 300 ML". It's the title's quantity.
// - A *total among sizes* is the 12 L of "1 L (TOPLAM 12 L)". No other size overrules it.
// - A *possible total* is any amount that the word may be about. No count multiplies it.
import ./mentions { Mention }
import ./phrases
import ./tokens { Tokens }

// Where the word is, as seen from one mention.
pub type Place =
  | absent          // The title has no such word.
  | elsewhere       // It's about another mention.
  | nearby          // It may be about this one, as in "300 ML TOPLAM" or "TOPLAM HACİM 300 ML".
  | toplam_before   // TOPLAM itself is directly before it.
  | variant_before  // TOPLAMDA or TOPLAMI is.
  | unit_before     // One of those two is, but as the job's unit for the mention before.

pub fn Place.marks_total_of_count(self) -> Bool { self is :toplam_before }

pub fn Place.marks_total_among_sizes(self) -> Bool {
  self is :toplam_before | :variant_before | :unit_before
}

pub fn Place.marks_possible_total(self) -> Bool {
  self is :toplam_before | :variant_before | :nearby
}

pub fn has_word(title: Tokens) -> Bool { title.all.any(it => means_total(it.keyword)) }

// For a title that has the word.
pub fn place_of_word(title: Tokens, found: [Mention], at: Int) -> Place {
  match word_before(title, found[at]) {
    some(:variant_before) if not is_word_near(title, found, at) => :unit_before
    some(place) => place
    none => if is_word_near(title, found, at) { :nearby } else { :elsewhere }
  }
}

// Which form of the word is directly before a mention, if any is. A colon may come between.
fn word_before(title: Tokens, mention: Mention) -> Place? {
  start = mention.span.start
  word = title.keyword(if title.keyword(start - 1) == ":" { start - 2 } else { start - 1 })
  if not means_total(word) { return none }
  if word == "toplam" { :toplam_before } else { :variant_before }
}

// Whether the word is between a mention and one of its neighbors, and isn't the next one's own.
fn is_word_near(title: Tokens, found: [Mention], at: Int) -> Bool {
  span = found[at].span
  next = found.get(at + 1)
  before = title.all[(found.get(at - 1)?.span.end else 0)..span.start]
  after = title.all[span.end..(next?.span.start else title.all.size)]
  if before.any(it => means_total(it.keyword)) { return true }
  after.any(it => means_total(it.keyword))
    and not (next is some(other) and owns_word_before(title, other))
}

// The word is the second number's in "200 ML TOPLAM HACİM 1200 ML" and "200 ML TOPLAM 6 ADET", but
// may be the first's in "300 ML TOPLAM 6'LI" and "300 ML (TOPLAM) 6 ADET".
fn owns_word_before(title: Tokens, mention: Mention) -> Bool {
  mention.meaning.is_weight_or_volume()
    or (word_before(title, mention) == :toplam_before and not mention.is_pack_of)
}

// Whether a multipack begins with what may be its total, as "TOPLAM 300 ML X 6" does. In
// "TOPLAM 6 X 50 ML" and "TOPLAM 3 PAKET X 6 ADET", the total is the product.
pub fn may_be_multiplied(title: Tokens, mention: Mention) -> Bool {
  :amount(product) = mention.meaning else return false
  start = mention.span.start
  var word_at = start - 1
  while fillers.has(title.keyword(word_at)) { word_at -= 1 }
  if not means_total(title.keyword(word_at)) { return false }

  sign = title.all[start..mention.span.end].find_where(it => it.kind is :times) else return false
  title.unit(start + sign - 1)?.measure == product.unit
    and (product.unit is not :piece or phrases.read(title, start)?.ends_in_bare_factor == true)
}

// These may come between the word and its amount, as in "TOPLAM NET AĞIRLIK: 300 G".
const fillers: List<Text> = [
  ":", ".", "-", "=", "net", "suzme", "agirlik", "agirligi", "agr", "hacim", "hacmi", "miktar",
  "miktari",
]

fn means_total(keyword: Str) -> Bool { keyword is "toplam" | "toplamda" | "toplami" }

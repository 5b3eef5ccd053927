// Recognizes the numbers that describe a product, and not how much of it there is.
import ./lengths
import ./phrases
import ./pluses
import ./quantity { Measure }
import ./range_marks
import ./tokens { Span, Tokens }
import ./weights

pub type Topic =
  | fat
  | percentage
  | size_number
  | age
  | layers
  | length
  | washes
  | formula
  | range
  | rating
  | offer
  | nutrient
  | gross_weight
  | item_size

pub data Detail { topic: Topic, end: Int }

pub fn read(title: Tokens, at: Int) -> Detail? {
  if lengths.measurement_end(title, at) is some(end) { return Detail { topic: :length, end } }
  read_percentage(title, at)
    else read_label_first(title, at)
    else read_range(title, at)
    else read_number_first(title, at)
}

// %3,5 YAĞLI, or 100%. In "2 %20", the sign belongs to the 20.
fn read_percentage(title: Tokens, at: Int) -> Detail? {
  is_sign_first = title.keyword(at) == "%" and title.has_kind(at + 1, :number)
  is_sign_last = title.has_kind(at, :number)
    and title.keyword(at + 1) == "%"
    and (not title.is_spaced(at + 1) or title.is_spaced(at + 2))
  if not is_sign_first and not is_sign_last { return none }
  is_fat = title.keyword(at + 2).starts_with("yag") or title.keyword(at - 1) is "yag" | "yagli"
  Detail { topic: if is_fat { :fat } else { :percentage }, end: at + 2 }
}

pub fn is_percentage(title: Tokens, at: Int) -> Bool { read_percentage(title, at) is not none }

// NO:4+, or SPF 50.
fn read_label_first(title: Tokens, at: Int) -> Detail? {
  topic = try topic_before_number(title.keyword(at))
  if ends_lettered_size(title, at) { return none }
  number_at = if title.keyword(at + 1) is ":" | "." | "-" { at + 2 } else { at + 1 }
  if not title.has_kind(number_at, :number) { return none }

  // Taking the 7 of MAXİ 7-14 KG would leave the 14 KG as an amount.
  is_whole_name = is_diaper_label(title.keyword(at)) or title.keyword(at) == "beden"
  if is_whole_name and weights.range_end(title, number_at) is not none { return none }

  // The number in MAXI 500 G is a quantity after all, but not the one in NO:4 PAKET.
  is_sure = if size_named_before(title, number_at) is some(own) {
    own == title.keyword(number_at) and weights.begins_with_plus(title, number_at + 1)
  } else {
    title.keyword(at) is "no" | "numara" | "beden"
      and title.keyword(number_at).size == 1
      and size_numbered_before(title, number_at) is none
  }

  if not is_sure and phrases.is_bare_fraction(title, number_at) { return none }
  if not is_sure and (try phrases.read(title, number_at)).value is not :no_unit { return none }
  Detail { topic, end: skip_leaning_plus(title, number_at + 1) }
}

// Whether a detail that reads as a size may end in the count, as in "ÇOCUK BEDEN 3 ADET". After a
// known size, BEDEN begins no such detail.
pub fn may_end_in_count(title: Tokens, detail: Span) -> Bool {
  title.keyword(detail.start) == "beden"
    and title.has_kind(detail.end - 1, :number)
    and (title.has_kind(detail.end, :count_ending) or title.unit(detail.end)?.measure == :piece)
}

// Whether a phrase that reads as an amount may have taken in a detail's number, at either end.
pub fn may_overlap(title: Tokens, phrase: Span, measure: Measure) -> Bool {
  may_be_size_number(title, phrase.start, measure)
    or may_be_labeled(title, phrase.start, measure)
    or may_begin_detail(title, phrase.end - 1)
    or may_be_boast(title, phrase.end - 1)
}

// Whether the phrase that ends with this token may be the 2X of "2X PROTEİN" or "2 X DAHA EMİCİ".
fn may_be_boast(title: Tokens, at: Int) -> Bool {
  is_sign = title.has_kind(at, :times)
  if title.keyword(at + 1) == "daha" { return is_sign or title.has_kind(at, :number) }
  is_sign and not title.is_spaced(at) and title.has_kind(at + 1, :word)
}

// The number after the X in "40'LI X 7-14 KG", "12'Lİ X 2 KATLI" or "1 L X 3% YAĞLI".
fn may_begin_detail(title: Tokens, at: Int) -> Bool {
  if title.has_kind(at, :count_ending) { return read_number_first(title, at - 1) is not none }
  if not title.has_kind(at, :number) { return false }
  if read_label_first(title, at + 1) is not none { return false }  // The label has its own number.
  if weights.range_end(title, at) is not none { return true }
  word_at = skip_leaning_plus(title, at + 1)
  word = title.keyword(word_at)
  if range_marks.joins_numbers(word) {
    return not title.is_spaced(word_at) and read_range(title, at) is not none
  }

  if is_diaper_label(word) { return size_named(title, word_at) == title.keyword(at) }
  match word {
    "no" | "numara" | "beden" => title.keyword(at).size == 1
    "bebek" | "urun" => false  // These name what's counted.
    "%" => not title.has_kind(at + 2, :number)
      or (not title.is_spaced(at + 1) and title.is_spaced(at + 2))
    // A phrase ends before any measurement, so what looks like a length here isn't one.
    else => read_number_first(title, at) is some(detail) and detail.topic is not :length
  }
}

// The 4 of "MAXİ 4 X 40 ADET" or "MAXİ 4 + 2 KG" may be the number that a MAXİ diaper has.
fn may_be_size_number(title: Tokens, at: Int, measure: Measure) -> Bool {
  if title.has_kind(at + 1, :count_ending) { return false }
  if size_numbered_before(title, at) == title.keyword(at) { return true }
  size_named_before(title, at) == title.keyword(at)
    and (measure is :piece or pluses.is_addition(title, at + 1))
}

// The 50 of "SPF 50+50 ML", the 12 of "NO:12 ADET" or the 3 of "OMEGA 3'LÜ".
fn may_be_labeled(title: Tokens, at: Int, measure: Measure) -> Bool {
  label_at = label_before(title, at)
  if not title.has_kind(at, :number) or not lacks_number(title, label_at) { return false }
  if title.has_kind(at + 1, :times) or pluses.is_addition(title, at + 1) { return true }
  measure is :piece and (title.keyword(label_at), title.keyword(at)) is ("no", _) | ("omega", "3")
}

// Whether this is a label whose number hasn't been given, as it has in 50 SPF, M BEDEN and MAXİ.
fn lacks_number(title: Tokens, at: Int) -> Bool {
  topic_before_number(title.keyword(at)) is not none
    and number_before(title, at) is none
    and not ends_lettered_size(title, at)
    and size_named_before(title, at + 1) is none
}

// The number of the diaper size that's named just before `at`, with or without BEDEN.
fn size_named_before(title: Tokens, at: Int) -> Str? {
  var word_at = label_before(title, at)
  if title.keyword(word_at) == "beden" { word_at -= 1 }
  if title.keyword(word_at) == "plus" { word_at -= 1 }
  size_named(title, word_at)
}

// A name that `is_label` also makes a size of a number beside it, as BEDEN does.
data DiaperSize { number: Str, is_label: Bool }

table diaper_size(keyword: Str) -> DiaperSize? {
  "yenidogan" => DiaperSize { number: "1", is_label: false }
  "mini"      => DiaperSize { number: "2", is_label: false }
  "midi"      => DiaperSize { number: "3", is_label: true }
  "maxi"      => DiaperSize { number: "4", is_label: true }
  "junior"    => DiaperSize { number: "5", is_label: true }
  else        => none
}

fn is_diaper_label(keyword: Str) -> Bool { diaper_size(keyword)?.is_label == true }

fn size_named(title: Tokens, at: Int) -> Str? {
  is_in_two_words = title.keyword(at) == "dogan" and title.keyword(at - 1) == "yeni"
  diaper_size(if is_in_two_words { "yenidogan" } else { title.keyword(at) })?.number
}

// Whether the goods are worn, as 4 BEDEN or BEDEN 4 shows. NUMARA is used of pasta and formula too.
pub fn has_numbered_body_size(title: Tokens) -> Bool {
  for at, token in title.all {
    if token.keyword != "beden" { continue }
    if number_before(title, at) is not none or read_label_first(title, at) is not none {
      return true
    }
  }

  false
}

// Where the label of the number at `at` would be, as in NO 4 or NO:4.
fn label_before(title: Tokens, at: Int) -> Int {
  if title.keyword(at - 1) is ":" | "." | "-" { at - 2 } else { at - 1 }
}

// The number of the size that's between two labels just before `at`: MAXİ 4 BEDEN, or NO:4+ BEDEN.
fn size_numbered_before(title: Tokens, at: Int) -> Str? {
  number_at = try number_before(title, label_before(title, at))
  has_labels = [number_at, at].all(it => {
    topic_before_number(title.keyword(label_before(title, it))) == :size_number
  })

  if has_labels { title.keyword(number_at) } else { none }
}

// Where the number just before a label is, as in 4 BEDEN or 4+ BEDEN.
fn number_before(title: Tokens, at: Int) -> Int? {
  number_at = if title.keyword(at - 1) == "+" { at - 2 } else { at - 1 }
  if title.has_kind(number_at, :number) { number_at } else { none }
}

// The BEDEN of "M BEDEN 9 ADET" has its size already, and doesn't label the 9.
fn ends_lettered_size(title: Tokens, at: Int) -> Bool {
  has_mark = title.keyword(at - 1) is "." | "-" | ")" and not title.is_spaced(at - 1)
  size_at = if has_mark { at - 2 } else { at - 1 }
  title.keyword(at) == "beden"
    and size_words.has(title.keyword(size_at))
    and not title.is_word_ending(size_at)
}

const size_words: List<Text> = [
  "xxs", "xs", "s", "m", "l", "xl", "xxl", "xxxl", "xsmall", "small", "medium", "large", "xlarge",
  "kucuk", "orta", "buyuk", "battal", "tek", "standart", "std",
]

// 7-14 KG, 7KG-14KG, 15+ KG or 15 KG ÜZERİ.
fn read_range(title: Tokens, at: Int) -> Detail? {
  if not title.has_kind(at, :number) or phrases.is_fraction(title, at) { return none }
  if weights.range_end(title, at) is some(end) { return Detail { topic: :range, end } }
  if title.unit(at + 1) is some(unit) {
    has_top = range_marks.joins_amounts(title.keyword(at + 2))
      and not title.is_spaced(at + 2)
      and title.has_kind(at + 3, :number)
      and title.unit(at + 4) == unit
    if has_top { return Detail { topic: :range, end: at + 5 } }
    if title.keyword(at + 2) == "uzeri" { return Detail { topic: :range, end: at + 3 } }
    return none
  }

  has_top = range_marks.joins_numbers(title.keyword(at + 1))
    and title.has_kind(at + 2, :number)
    and not phrases.is_volume_fraction(title, at + 2)
  end = if has_top { at + 3 } else { skip_leaning_plus(title, at + 1) }
  if title.unit(end) is not none { return Detail { topic: :range, end: end + 1 } }
  if not has_top or title.has_kind(end, :count_ending) { return none }

  // The 6 of "4-6X200 ML" begins a multipack, but the 5 of "1/5 X 6" doesn't.
  if title.has_kind(end, :times) {
    is_count = phrases.read(title, end)?.value is some(:quantity(found)) and found.unit is :piece
    if not (is_count and phrases.is_bare_fraction(title, at)) { return none }
  }

  if topic_after_number(title.keyword(end)) is some(topic) { return Detail { topic, end: end + 1 } }
  Detail { topic: :range, end }
}

// 4+ NUMARA, 3'Ü 1 ARADA or 3'LÜ ETKİ.
fn read_number_first(title: Tokens, at: Int) -> Detail? {
  phrase = try phrases.read(title, at)
  if phrase.end > at + 2 { return none }  // The 10 of "10 X 3'Ü 1 ARADA" may be a count.
  if phrase.value is :quantity(found) and found.unit is :piece {
    return if title.keyword(phrase.end) == "etki" {
      Detail { topic: :formula, end: phrase.end + 1 }
    } else {
      none
    }
  }

  if phrase.value is not :no_unit { return none }
  end = if title.keyword(phrase.end) is "'" | "." {
    phrase.end + 1
  } else {
    skip_leaning_plus(title, phrase.end)
  }

  if title.keyword(end) is "u" | "i" | "si" | "su" | "in"
      and title.keyword(end + 1) is "1" | "bir" {
    return Detail { topic: :formula, end: end + 2 }
  }

  Detail { topic: try topic_after_number(title.keyword(end)), end: end + 1 }
}

fn skip_leaning_plus(title: Tokens, at: Int) -> Int {
  if title.keyword(at) == "+" and not title.is_spaced(at) { at + 1 } else { at }
}

// BOY isn't here, since the 2 of "BÜYÜK BOY 2 KUTU" is a count.
table topic_before_number(keyword: Str) -> Topic? {
  "no" or "numara" or "beden" => :size_number
  "spf" or "faktor" or "ph"   => :rating
  "omega" or "tip"            => :formula
  else                        => if is_diaper_label(keyword) { :size_number } else { none }
}

table topic_after_number(keyword: Str) -> Topic? {
  "no" or "numara" or "beden" or "boy" => :size_number
  "ay" or "aylik" or "yas" or "yillik" => :age
  "yagli"                              => :fat
  "kat" or "katli"                     => :layers
  "yikama"                             => :washes
  "devam" or "bebek" or "etki"         => :formula
  "tahilli" or "bicakli"               => :formula
  "arada" or "u1" or "i1"              => :formula  // as in 3Ü1 ARADA
  "sinif" or "spf" or "faktor"         => :rating
  "w" or "watt" or "v" or "volt"       => :rating
  "al" or "ode" or "urun" or "tl"      => :offer
  "kcal" or "kalori"                   => :nutrient
  else                                 => topic_of_name_or_unit(keyword)
}

fn topic_of_name_or_unit(keyword: Str) -> Topic? {
  if is_diaper_label(keyword) { return :size_number }
  if lengths.is_unit(keyword) { :length } else { none }
}

// Goes through a title, and says what each of its numbers means.
import ./bonuses
import ./brand_numbers
import ./codes
import ./details { Topic }
import ./gifts
import ./lengths
import ./number_words
import ./ones
import ./phrases
import ./quantity { Amount, Quantity }
import ./stated
import ./tokens { Span, Tokens }
import ./totals
import ./units
import ./weights

pub type Meaning =
  | amount(Quantity)          // a size, a count or a multipack
  | bare_unit(Quantity)       // the KG of DOMATES KG
  | bonus(Quantity)           // adds to the mention before it, which has the same measure
  | possible_bonus(Quantity)  // may be included already, or be some other product
  | percent_bonus(Amount)     // may be included already
  | drained(Quantity)
  | detail(Topic)
  | unexplained  // a number with nothing to say what it is
  | unreadable   // a quantity with no sure value

// One that `is_pack_of` says how many a pack holds (6'LI), and not how many are sold (6 PAKET).
// One that `is_compound` is a multipack or has a bonus within it (6X200 ML, 500+100 G).
// An amount `is_disputed` if the rest of the title leaves it unsure whether that's what is bought.
pub data Mention {
  span: Span,
  meaning: Meaning,
  is_pack_of: Bool = false,
  is_compound: Bool = false,
  is_disputed: Bool = false,
  total_word: totals.Place = :absent,
}

pub spec fn is_mentioned(at: Int, found: [Mention]) -> Bool {
  any it in found { it.span.start <= at < it.span.end }
}

// Whether a mention agrees with the readers of details and of phrases, and with how goods are sold.
spec fn is_founded(mention: Mention, title: Tokens, is_by_piece: Bool) -> Bool {
  (not is_detail(title, mention.span.start) or not is_bought(mention.meaning))
    and (not is_stray_number(title, mention.span.start) or stated.is_doubtful(mention.meaning))
    and not (is_by_piece and stated.is_measured(mention.meaning))
}

spec fn is_detail(title: Tokens, at: Int) -> Bool { details.read(title, at) is not none }

spec fn is_stray_number(title: Tokens, at: Int) -> Bool {
  not is_detail(title, at) and phrases.read(title, at) is some(it) and it.value is not :quantity(_)
}

pub spec fn is_bought(meaning: Meaning) -> Bool {
  meaning is :amount(_) | :bare_unit(_) | :bonus(_) | :possible_bonus(_) | :drained(_)
}

// Context can set an amount aside or put it in doubt, but it makes none, and ends no doubt.
pub spec fn refines(now: Mention, alone: Mention) -> Bool {
  now.span == alone.span
    and (is_bought(alone.meaning) or not is_bought(now.meaning))
    and (stated.is_measured(alone.meaning) or not stated.is_measured(now.meaning))
    and (stated.is_doubtful(now.meaning) or not stated.is_doubtful(alone.meaning))
}

pub spec fn all_refine(now: [Mention], alone: [Mention]) -> Bool {
  now.size == alone.size and every i, it in now { refines(it, alone[i]) }
}

// If a product `is_by_piece`, a weight or a volume is that of a baby, an egg or a bin.
// `brands` are the places where the title may name one.
pub fn find(title: Tokens, is_by_piece: Bool, brands: [Span]) -> List<Mention> {
  // No number is passed over.
  claim every i, token in title.all { token.kind is not :number or is_mentioned(i, result) }

  // A detail is never an amount, a number that's neither is in doubt, and goods that are sold by
  // the piece have no weight or volume.
  claim every it in result { is_founded(it, title, is_by_piece) }
  claim all_refine(result, read_all(title, is_by_piece))

  in_context(title, read_all(title, is_by_piece), is_by_piece, brands)
}

// What each mention means by itself.
pub fn read_all(title: Tokens, is_by_piece: Bool) -> List<Mention> {
  claim every i, token in title.all { token.kind is not :number or is_mentioned(i, result) }
  claim every it in result { is_founded(it, title, is_by_piece) }

  var found = List<Mention>(), at = 0
  while at < title.all.size {
    if read(title, at, is_by_piece) is some(mention) {
      at = mention.span.end
      found.push(mention)
    } else {
      at += 1
    }
  }

  found
}

// What those mentions mean beside each other.
pub fn in_context(
  title: Tokens,
  take alone: List<Mention>,
  is_by_piece: Bool,
  brands: [Span],
) -> List<Mention> {
  claim all_refine(result, old alone)

  var found = alone
  for i in 0..found.size {
    found[i].meaning = meaning_in_context(title, found[i], found[..i], brands)
  }

  if not is_by_piece and not found.any(it => it.meaning.is_weight_or_volume()) {
    for edit mention in found {
      if may_be_carton_size(title, mention) { mention.meaning = :unexplained }
    }
  }

  if found.find_where(it => weights.is_lone_gross(title, it, found)) is some(gross_at) {
    found[gross_at].meaning = :unreadable
  }

  has_gift = gifts.may_have_amount(title, found)
  for i in 0..found.size {
    may_be_gift = has_gift and found[i].meaning is :amount(_) | :drained(_)
    found[i].is_disputed = may_be_gift or ones.is_rival(title, found[i], found)
  }

  if totals.has_word(title) {
    for i in 0..found.size { found[i].total_word = totals.place_of_word(title, found, i) }
  }

  found
}

fn meaning_in_context(
  title: Tokens,
  mention: Mention,
  earlier: [Mention],
  brands: [Span],
) -> Meaning {
  if brand_numbers.has_count_in_brand(title, mention, brands) { return :unreadable }
  if may_have_unlisted_unit(title, mention, earlier) { return :unreadable }
  if totals.may_be_multiplied(title, mention) { return :unreadable }
  weights.meaning_of(title, mention, earlier)
    else bonuses.meaning_of(title, mention, earlier)
    else mention.meaning
}

// The 500 of "2'Lİ X 500 GRM" may be a size, but the 6 of "(200 ML) X 6 ÇİLEKLİ" multiplies one.
fn may_have_unlisted_unit(title: Tokens, mention: Mention, earlier: [Mention]) -> Bool {
  word_at = title.skip_marks(mention.span.end)
  if mention.meaning is not :amount(_) or not title.has_kind(word_at, :word) { return false }
  if units.is_container(title.keyword(word_at)) { return false }

  start = mention.span.start
  multiplies_size = title.has_kind(start, :times)
    and earlier.last() is some(size)
    and size.meaning.is_weight_or_volume()
    and title.skip_marks(size.span.end) == start
  not multiplies_size
    and phrases.read(title, start) is some(phrase)
    and phrase.ends_in_factor
    and phrase.value is :quantity(written)
    and written.unit is :piece
}

// The 1/5 of "SÜT 1/5 6'LI" may be of a liter, but the 1/2 of "1/2 YAŞ" says what it's of.
pub fn may_be_carton_size(title: Tokens, mention: Mention) -> Bool {
  mention.meaning is :detail(topic)
    and topic is not :length | :age
    and title.keyword(mention.span.end - 1) is not "no" | "numara" | "beden"
    and phrases.is_bare_fraction(title, mention.span.start)
}

fn read(title: Tokens, start: Int, is_by_piece: Bool) -> Mention? {
  claim if result is some(it) {
    it.span.start == start and is_founded(it, title, is_by_piece)
  } else {
    not title.has_kind(start, :number)
  }

  if details.read(title, start) is some(detail) {
    return mention_of_detail(title, Span { start, end: detail.end }, detail.topic, is_by_piece)
  }

  if number_words.is_unread_amount(title, start) {
    return Mention { span: Span { start, end: start + 2 }, meaning: :unreadable }
  }

  if codes.may_hide_amount(title, start) {
    return Mention { span: Span { start, end: start + 1 }, meaning: :unexplained }
  }

  if lengths.may_be_length(title, start) {
    return Mention { span: Span { start, end: start + 2 }, meaning: :unexplained }
  }

  phrase = phrases.read(title, start) else return read_bare_unit(title, start, is_by_piece)
  span = Span { start, end: phrase.end }
  meaning: Meaning = match phrase.value {
    :no_unit => :unexplained
    :unreadable => :unreadable
    :quantity(found) if found.unit is :piece or not is_by_piece => :amount(found)
    :quantity(_) if bonuses.is_before_added_holder(title, span) => :unreadable
    :quantity(found) if found.pack_count > 1 => :amount(quantity.pieces(found.pack_count))
    :quantity(_) => :detail(:item_size)
  }

  is_doubtful = meaning is :amount(amount) and details.may_overlap(title, span, amount.unit)
  Mention {
    span,
    meaning: if is_doubtful { :unreadable } else { meaning },
    is_pack_of: phrases.is_pack_of(title, start),
    is_compound: phrase.is_compound,
  }
}

// What's written as a detail may hold an amount instead.
fn mention_of_detail(title: Tokens, span: Span, topic: Topic, is_by_piece: Bool) -> Mention {
  if details.may_end_in_count(title, span) {
    return Mention { span: Span { ..span, end: span.end + 1 }, meaning: :unexplained }
  }

  is_doubtful = topic is :range and not is_by_piece and weights.is_false_range(title, span)
  Mention { span, meaning: if is_doubtful { :unexplained } else { :detail(topic) } }
}

// Only some units mean "one" by themselves. A lone L is a size of egg or glove, and EKO PAKET says
// nothing about what's in it.
fn read_bare_unit(title: Tokens, at: Int, is_by_piece: Bool) -> Mention? {
  unit = try title.unit(at)
  means_one = match unit.measure {
    :g | :ml => unit.amount == 1000 and title.keyword(at).size > 1
    :piece => title.keyword(at) is "adet" | "ad" | "adt" | "tane" | "demet"
  }

  if not means_one or weights.is_body_weight(title, at) { return none }
  span = Span { start: at, end: at + 1 }
  if is_by_piece and unit.measure is not :piece {
    return Mention { span, meaning: :detail(:item_size) }
  }

  Mention { span, meaning: :bare_unit(Quantity { total: unit.amount, unit: unit.measure }) }
}

// The name that a reply gives this meaning.
pub fn Meaning.role(self) -> Text {
  match self {
    :amount(found) => if found.unit is :piece { "count" } else { "size" }
    :bare_unit(_) => "bare_unit"
    :bonus(_) => "bonus"
    :possible_bonus(_) | :percent_bonus(_) => "possible_bonus"
    :drained(_) => "drained_weight"
    :detail(topic) => topic.name
    :unexplained => "unexplained"
    :unreadable => "unreadable"
  }
}

pub fn Meaning.is_quantity(self) -> Bool { self is not :detail(_) | :unexplained }

// A bare LT isn't one, since that of "1/5 (LT)" may be the fraction's own unit.
pub fn Meaning.is_weight_or_volume(self) -> Bool {
  match self {
    :amount(found) | :drained(found) => found.unit is not :piece
    :bare_unit(one) => one.unit is :g
    else => false
  }
}

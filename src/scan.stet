// Goes through a title, and says what each of its numbers means by itself.
import ./codes
import ./details { Topic }
import ./gifts
import ./lengths
import ./mentions { Meaning, Mention, is_bought, is_mentioned }
import ./number_words
import ./phrases
import ./quantity { Quantity }
import ./stated
import ./tokens { Span, Tokens }
import ./weights

// Whether a mention agrees with the readers of details and of phrases, and with how goods are sold.
pub spec fn is_founded(mention: Mention, title: Tokens, is_by_piece: Bool) -> Bool {
  (not is_detail(title, mention.span.start) or not is_bought(mention.meaning))
    and (not is_stray_number(title, mention.span.start) or stated.is_doubtful(mention.meaning))
    and not (is_by_piece and stated.is_measured(mention.meaning))
}

spec fn is_detail(title: Tokens, at: Int) -> Bool { details.read(title, at) is not none }

spec fn is_stray_number(title: Tokens, at: Int) -> Bool {
  not is_detail(title, at) and phrases.read(title, at) is some(it) and it.value is not :quantity(_)
}

pub fn read_all(title: Tokens, is_by_piece: Bool) -> List<Mention> {
  claim every i, token in title.all { token.kind is not :number or is_mentioned(i, result) }
  claim every it in result { is_founded(it, title, is_by_piece) }

  var found = List<Mention>(), at = 0
  while at < title.all.size {
    if read(title, at, is_by_piece) is some(mention) {
      at = mention.span.end
      found.push(mention)
    } else {
      at += 1
    }
  }

  found
}

fn read(title: Tokens, start: Int, is_by_piece: Bool) -> Mention? {
  claim if result is some(it) {
    it.span.start == start and is_founded(it, title, is_by_piece)
  } else {
    not title.has_kind(start, :number)
  }

  if details.read(title, start) is some(detail) {
    return mention_of_detail(title, Span { start, end: detail.end }, detail.topic, is_by_piece)
  }

  if number_words.is_unread_amount(title, start) {
    return Mention { span: Span { start, end: start + 2 }, meaning: :unreadable }
  }

  if codes.may_hide_amount(title, start) {
    return Mention { span: Span { start, end: start + 1 }, meaning: :unexplained }
  }

  if lengths.may_be_length(title, start) {
    return Mention { span: Span { start, end: start + 2 }, meaning: :unexplained }
  }

  phrase = phrases.read(title, start) else return read_bare_unit(title, start, is_by_piece)
  span = Span { start, end: phrase.end }
  meaning: Meaning = match phrase.value {
    :no_unit => :unexplained
    :unreadable => :unreadable
    :quantity(found) if found.unit is :piece or not is_by_piece => :amount(found)
    :quantity(_) if gifts.is_before_added_holder(title, span) => :unreadable
    :quantity(found) if found.pack_count > 1 => :amount(quantity.pieces(found.pack_count))
    :quantity(_) => :detail(:item_size)
  }

  is_doubtful = meaning is :amount(amount) and details.may_overlap(title, span, amount.unit)
  Mention {
    span,
    meaning: if is_doubtful { :unreadable } else { meaning },
    is_pack_of: phrases.is_pack_of(title, start),
    is_compound: phrase.is_compound,
  }
}

// What's written as a detail may hold an amount instead.
fn mention_of_detail(title: Tokens, span: Span, topic: Topic, is_by_piece: Bool) -> Mention {
  if details.may_end_in_count(title, span) {
    return Mention { span: Span { ..span, end: span.end + 1 }, meaning: :unexplained }
  }

  is_doubtful = topic is :range and not is_by_piece and weights.is_false_range(title, span)
  Mention { span, meaning: if is_doubtful { :unexplained } else { :detail(topic) } }
}

// Only some units mean "one" by themselves. A lone L is a size of egg or glove, and EKO PAKET says
// nothing about what's in it.
fn read_bare_unit(title: Tokens, at: Int, is_by_piece: Bool) -> Mention? {
  unit = try title.unit(at)
  means_one = match unit.measure {
    :g | :ml => unit.amount == 1000 and title.keyword(at).size > 1
    :piece => title.keyword(at) is "adet" | "ad" | "adt" | "tane" | "demet"
  }

  if not means_one or weights.is_body_weight(title, at) { return none }
  span = Span { start: at, end: at + 1 }
  if is_by_piece and unit.measure is not :piece {
    return Mention { span, meaning: :detail(:item_size) }
  }

  Mention { span, meaning: :bare_unit(Quantity { total: unit.amount, unit: unit.measure }) }
}

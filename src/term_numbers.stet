// Keeps the numbers within the job's terms out of a title's amount.
import ./bonuses
import ./mentions { Meaning, Mention }
import ./number_words
import ./phrases
import ./tokens { Span, Tokens }

pub fn has_number(title: Tokens, span: Span) -> Bool {
  for at in span.start..span.end {
    if is_number(title, at) { return true }
  }

  false
}

// This includes a code such as B12, and the words that we read as numbers, such as YEDİLİ.
fn is_number(title: Tokens, at: Int) -> Bool {
  title.keyword(at).chars.any(tokens.is_numeric)
    or number_words.read_pack_of(title, at) is not none
    or number_words.is_unread_amount(title, at)
    or phrases.is_fraction(title, at)
}

// A title's mentions with these terms, given the `plain` ones that it has without them. The others
// are put in context again, since the 10'LU of "3+1 SÜTLÜ VE KÖPÜKLÜ 10'LU" only looked like a
// second item while 3+1 was a count.
pub fn reread(
  title: Tokens,
  plain: [Mention],
  terms: [Span],
  is_by_piece: Bool,
  brands: [Span],
) -> List<Mention> {
  if terms.is_empty() { return plain }
  var kept = List<Mention>()
  for at, alone in mentions.read_all(title, is_by_piece) {
    match terms.first_where(it => belongs_to(title, plain[at], it)) {
      none => kept.push(alone)
      some(term) => if remaining_meaning(title, plain, at, term) is some(meaning) {
        kept.push(Mention { ..alone, meaning })
      }
    }
  }

  mentions.in_context(title, kept, is_by_piece, brands)
}

// Whether a mention has one of a term's numbers, or is their unit, as in "5 (KG)" and "KG: 7-14".
fn belongs_to(title: Tokens, mention: Mention, term: Span) -> Bool {
  Span { start, end } = mention.span
  if mention.meaning is :bare_unit(_) {
    before = title.skip_marks_before(start)
    return term.has(start) and term.has(before) and is_number(title, before)
  }

  term.covers(mention.span)
    or has_number(title, Span { start: max(start, term.start), end: min(end, term.end) })
}

// What's left of a mention that belongs to a term. A detail stays, because the BRÜT of
// "800 G BRÜT 1 KG" needs its own weight.
fn remaining_meaning(title: Tokens, plain: [Mention], at: Int, term: Span) -> Meaning? {
  mention = plain[at]
  if not term.covers(reach(title, plain, at)) {
    return if mention.meaning.is_quantity() { :unreadable } else { mention.meaning }
  }

  is_sure_detail = mention.meaning is :detail(_) and not mentions.may_be_carton_size(title, mention)
  if is_sure_detail { mention.meaning } else { none }
}

// A mention, with the amount that its code may begin, or whatever a plus adds it up with.
fn reach(title: Tokens, plain: [Mention], at: Int) -> Span {
  mention = plain[at]
  var span = mention.span
  if mentions.hidden_amount_end(title, span.start) is some(end) { span.end = max(span.end, end) }
  if plain.get(at - 1) is some(base) and bonuses.is_added_to(title, mention, base) {
    span.start = base.span.start
  }

  if plain.get(at + 1) is some(bonus) and bonuses.is_added_to(title, bonus, mention) {
    span.end = bonus.span.end
  }

  span
}

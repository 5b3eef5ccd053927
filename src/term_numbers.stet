// Keeps the numbers within the job's terms out of a title's amount.
import ./bonuses
import ./codes
import ./context { refines }
import ./mentions { Meaning, Mention, is_bought }
import ./number_words
import ./phrases
import ./scan
import ./stated
import ./tokens { Span, Tokens }

pub spec fn share_number(title: Tokens, a: Span, b: Span) -> Bool {
  any at, token in title.all {
    token.kind is :number and a.start <= at < a.end and b.start <= at < b.end
  }
}

// Whether a mention takes one of the terms' numbers for any part of the amount.
spec fn buys_term(title: Tokens, mention: Mention, terms: [Span]) -> Bool {
  is_bought(mention.meaning) and any term in terms { share_number(title, mention.span, term) }
}

spec fn is_within(span: Span, terms: [Span]) -> Bool {
  any term in terms { term.start <= span.start and span.end <= term.end }
}

spec fn reaches_outside(title: Tokens, plain: [Mention], terms: [Span]) -> Bool {
  any it in plain {
    buys_term(title, it, terms) and not is_within(it.span, terms)
  }
}

spec fn has_doubt(found: [Mention]) -> Bool {
  any it in found { stated.is_doubtful(it.meaning) }
}

pub fn has_number(title: Tokens, span: Span) -> Bool {
  claim result or every at, token in title.all {
    token.kind is not :number or not (span.start <= at < span.end)
  }

  for at in span.start..span.end {
    if is_number(title, at) { return true }
  }

  false
}

// This includes a code such as B12, and the words that we read as numbers, such as YEDİLİ.
fn is_number(title: Tokens, at: Int) -> Bool {
  title.has_kind(at, :number)
    or title.keyword(at).chars.any(tokens.is_numeric)
    or number_words.read_pack_of(title, at) is not none
    or number_words.is_unread_amount(title, at)
    or phrases.is_fraction(title, at)
}

// A title's mentions with these terms, given the `plain` ones that it has without them. The others
// are put in context again, since the 10'LU of "3+1 SÜTLÜ VE KÖPÜKLÜ 10'LU" only looked like a
// second item while 3+1 was a count.
pub fn reread(
  title: Tokens,
  plain: [Mention],
  terms: [Span],
  is_by_piece: Bool,
  brands: [Span],
) -> List<Mention> {
  spec all = scan.read_all(title, is_by_piece)
  proved require context.all_refine(plain, all)

  claim if terms.is_empty() { result == plain }
  claim every it in result { not buys_term(title, it, terms) }

  // A term makes no amount, and hides nothing that isn't wholly within it.
  claim every it in result {
    any alone in all { refines(it, alone) }
  }

  claim every alone in all {
    is_within(alone.span, terms) or any it in result { refines(it, alone) }
  }

  // An amount that has a term's number, and reaches outside it, leaves the title in doubt.
  claim if reaches_outside(title, plain, terms) { has_doubt(result) }

  if terms.is_empty() { return plain }
  var kept = List<Mention>()
  for at, alone in scan.read_all(title, is_by_piece) {
    invariant every it in kept { not buys_term(title, it, terms) }
    invariant every it in kept {
      any one in all { refines(it, one) }
    }

    invariant every i in 0..at {
      is_within(all[i].span, terms) or any it in kept { refines(it, all[i]) }
    }

    invariant if reaches_outside(title, plain[..at], terms) { has_doubt(kept) }

    match terms.first_where(it => belongs_to(title, plain[at], it)) {
      none => kept.push(alone)
      some(term) => if remaining_meaning(title, plain, at, term) is some(meaning) {
        kept.push(Mention { ..alone, meaning })
      }
    }
  }

  context.refine(title, kept, is_by_piece, brands)
}

// Whether a mention has one of a term's numbers, or is their unit, as in "5 (KG)" and "KG: 5".
fn belongs_to(title: Tokens, mention: Mention, term: Span) -> Bool {
  Span { start, end } = mention.span
  shared = Span { start: max(start, term.start), end: min(end, term.end) }
  if has_number(title, shared) { return true }
  neighbors = [title.skip_marks_before(start), title.skip_marks(end)]
  term.covers(mention.span)
    and (mention.meaning is not :bare_unit(_)
      or neighbors.any(at => term.has(at) and is_number(title, at)))
}

// What's left of a mention that belongs to a term. A detail stays, because the BRÜT of
// "800 G BRÜT 1 KG" needs its own weight.
fn remaining_meaning(title: Tokens, plain: [Mention], at: Int, term: Span) -> Meaning? {
  mention = plain[at]
  if not term.covers(reach(title, plain, at)) {
    return if mention.meaning.is_quantity() { :unreadable } else { mention.meaning }
  }

  is_sure_detail = mention.meaning is :detail(_) and not context.may_be_carton_size(title, mention)
  if is_sure_detail { mention.meaning } else { none }
}

// A mention, with the amount that its code may begin, or whatever a plus adds it up with.
fn reach(title: Tokens, plain: [Mention], at: Int) -> Span {
  mention = plain[at]
  var span = mention.span
  if codes.hidden_amount_end(title, span.start) is some(end) { span.end = max(span.end, end) }
  if plain.get(at - 1) is some(base) and bonuses.is_added_to(title, mention, base) {
    span.start = min(span.start, base.span.start)
  }

  if plain.get(at + 1) is some(bonus) and bonuses.is_added_to(title, bonus, mention) {
    span.end = max(span.end, bonus.span.end)
  }

  span
}

// Tells a plus that joins on another item from one that belongs to a number or a name.
import ./mentions { Mention }
import ./tokens { Span, Tokens }

// The plus of "4+ 50'Lİ" leans on the 4, and joins nothing on.
pub fn is_joining(title: Tokens, at: Int) -> Bool {
  title.keyword(at) == "+" and (title.is_spaced(at) or not title.is_spaced(at + 1))
}

pub fn is_addition(title: Tokens, at: Int) -> Bool {
  is_joining(title, at) and title.has_kind(at + 1, :number)
}

// How a plus belongs to the number before it.
type Tie =
  | sum      // 3+1 or 40 + 4
  | leaning  // 4+ NUMARA
  | run_on   // 4+NUMARA
  | untied

// The plus at `at` makes no sum if the next token `is_taken` by a mention of its own.
fn tie_to(title: Tokens, number_at: Int, at: Int, is_taken: Bool) -> Tie {
  if not title.has_kind(number_at, :number) { return :untied }
  if title.has_kind(at + 1, :number) and not is_taken { return :sum }
  if not is_joining(title, at) { return :leaning }
  if title.is_spaced(at) { :untied } else { :run_on }
}

// The last plus that may join these two items, unlike those of 1+ YAŞ, 40 + 4 and ÇİLEK+MUZ.
pub fn last_between(title: Tokens, first: Span, second: Span) -> Int? {
  for at in reverse first.end..second.start {
    if title.keyword(at) != "+" { continue }
    tie = tie_to(title, at - 1, at, is_taken: at + 1 == second.start)
    if at == first.end or (tie is :untied and not is_in_name(title, at)) { return at }
  }

  none
}

fn is_in_name(title: Tokens, at: Int) -> Bool {
  title.has_kind(at - 1, :word)
    and title.has_kind(at + 1, :word)
    and not (title.is_spaced(at) or title.is_spaced(at + 1))
}

// Whether a plus before `end` may join on a gift. Unlike `last_between`, this counts one that's run
// on or in a name (FIRÇA+MACUN), and lets one belong to a number past its unit (15 KG+). The only
// sums here are a term's, such as 3+1, since every other number has a mention.
pub fn has_one_before(title: Tokens, found: [Mention], end: Int) -> Bool {
  for at in 0..end {
    if title.keyword(at) != "+" { continue }
    number_at = if title.unit(at - 1) is none { at - 1 } else { at - 2 }
    is_taken = title.has_kind(at + 1, :number) and found.any(it => it.span.has(at + 1))
    if tie_to(title, number_at, at, is_taken) is :untied | :run_on { return true }
  }

  false
}

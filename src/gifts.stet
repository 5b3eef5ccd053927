// Recognizes the titles in which an amount may be a gift's, and not the product's.
import ./mentions { Mention }
import ./pluses
import ./tokens { Tokens }

// These words mark an amount just before them as free.
pub fn means_free(keyword: Str) -> Bool {
  keyword is "hediye" | "hediyeli" | "bedava" | "ucretsiz" | "bonus"
}

fn is_gift_word(keyword: Str) -> Bool {
  means_free(keyword) or keyword is "hediyesi" | "hediyedir" | "bedavadir" | "ucretsizdir"
}

fn find_gift_word(title: Tokens, start: Int) -> Int? {
  start + try title.all[start..].find_where(it => is_gift_word(it.keyword))
}

// Whether any of a title's amounts may be a gift's. Only one amount, or one and its bonus, is safe.
pub fn may_have_amount(title: Tokens, found: [Mention]) -> Bool {
  if find_gift_word(title, 0) is none { return false }
  amounts = found.filter(it => it.meaning is :amount(_) | :bonus(_) | :drained(_))
  start = (amounts.first() else return false).span.start
  is_named_later(title, start) or match amounts[1..] {
    [] => pluses.has_one_before(title, found, start) or is_in_brackets(title, start)
    [second] => second.meaning is not :bonus(_) or is_named_first(title, second.span.end)
    else => true
  }
}

// Whether a gift word comes after `start`, and then a word that may name what's given.
fn is_named_later(title: Tokens, start: Int) -> Bool {
  gift_at = find_gift_word(title, start) else return false
  for at in gift_at + 1..title.all.size {
    is_word = title.all[at].kind is :word | :unit(_) and not title.is_word_ending(at)
    if is_word and title.keyword(at) != "paket" { return true }
  }

  false
}

// Whether a word comes between `end` and a gift word, as in "+ 56'LI 2 KATLI MENDİL HEDİYE".
fn is_named_first(title: Tokens, end: Int) -> Bool {
  gift_at = find_gift_word(title, end) else return false
  title.all[end..gift_at].any(it => it.kind is :word)
}

fn is_in_brackets(title: Tokens, start: Int) -> Bool {
  var depth = 0
  for token in title.all[..start] {
    if token.keyword is "(" | "[" | "\{" { depth += 1 }
    if token.keyword is ")" | "]" | "}" and depth > 0 { depth -= 1 }
  }

  depth > 0
}

// Recognizes what a title gives away. A gift word is read twice: as a mark on what's just before
// it, which helps to settle the bonuses, and then against all the amounts that those leave.
import ./holders
import ./mentions { Mention }
import ./pluses
import ./quantity { Quantity }
import ./tokens { Span, Tokens }

// Any gift word says that a title has a gift. Only some also mark what's just before them as free.
type GiftWord = marks_free | only_mentions_gift

// Moving a word to the first row changes prices. "1 KG + 500 G BEDAVA" is added up, while the same
// title with BEDAVADIR is held, as it is with any word that may name another product.
table gift_word(keyword: Str) -> GiftWord? {
  "hediye" or "hediyeli" or "bedava" or "ucretsiz" or "bonus" => :marks_free
  "hediyesi" or "hediyedir" or "bedavadir" or "ucretsizdir" => :only_mentions_gift
  else => none
}

// ## What's marked as free

pub fn is_free(title: Tokens, span: Span) -> Bool {
  gift_word(title.keyword_after(span)) == :marks_free
}

// 4 ADET PİPET HEDİYE. In "6'LI OYUNCAK HEDİYELİ", the count is still the product's.
pub fn is_gift_count(title: Tokens, span: Span, amount: Quantity) -> Bool {
  amount.unit is :piece
    and title.unit(span.end - 1) is not none
    and is_free(title, Span { ..span, end: span.end + 1 })
}

// Whether the goods that are sold by the piece only come with the item that has this size, as in
// "DETERJAN 4 KG + TEMİZLİK BEZİ" or "DETERJAN 4 KG TEMİZLİK BEZİ HEDİYELİ".
pub fn is_before_added_holder(title: Tokens, size: Span) -> Bool {
  name = holders.find_name(title) else return false
  is_added = pluses.last_between(title, size, name) is some(at) and pluses.is_joining(title, at)
  is_added or (size.end <= name.start and is_free(title, name))
}

// ## A gift anywhere in the title

// Whether any of a title's amounts may be a gift's. Only one amount, or one and its bonus, is safe.
pub fn may_have_amount(title: Tokens, found: [Mention]) -> Bool {
  if find_gift_word(title, 0) is none { return false }
  amounts = found.filter(it => it.meaning is :amount(_) | :bonus(_) | :drained(_))
  start = (amounts.first() else return false).span.start
  is_named_later(title, start) or match amounts[1..] {
    [] => pluses.has_one_before(title, found, start) or is_in_brackets(title, start)
    [second] => second.meaning is not :bonus(_) or is_named_first(title, second.span.end)
    else => true
  }
}

fn find_gift_word(title: Tokens, start: Int) -> Int? {
  start + try title.all[start..].find_where(it => gift_word(it.keyword) is not none)
}

// Whether a gift word comes after `start`, and then a word that may name what's given.
fn is_named_later(title: Tokens, start: Int) -> Bool {
  gift_at = find_gift_word(title, start) else return false
  for at in gift_at + 1..title.all.size {
    is_word = title.all[at].kind is :word | :unit(_) and not title.is_word_ending(at)
    if is_word and title.keyword(at) != "paket" { return true }
  }

  false
}

// Whether a word comes between `end` and a gift word, as in "+ 56'LI 2 KATLI MENDİL HEDİYE".
fn is_named_first(title: Tokens, end: Int) -> Bool {
  gift_at = find_gift_word(title, end) else return false
  title.all[end..gift_at].any(it => it.kind is :word)
}

fn is_in_brackets(title: Tokens, start: Int) -> Bool {
  var depth = 0
  for token in title.all[..start] {
    if token.keyword is "(" | "[" | "\{" { depth += 1 }
    if token.keyword is ")" | "]" | "}" and depth > 0 { depth -= 1 }
  }

  depth > 0
}

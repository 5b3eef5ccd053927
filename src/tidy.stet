// Rewrites a title for shoppers. It keeps every word and number, in the supplier's order.
import unicode
import ./brands
import ./mentions { Mention, is_mentioned }
import ./terms
import ./tokens { Tokens, dots_in }
import ./turkish { dots }

// The dots of the first `count` tokens. They're the supplier's, except in the brand, the terms and
// the units of a mention, which the job's lists spell.
spec fn wanted_dots(
  title: Tokens,
  brand: brands.Match?,
  matches: [terms.Match],
  found: [Mention],
  count: Int,
) -> [Bool] {
  decreases count

  at = count - 1
  token = title.all.get(at) else return []
  earlier = wanted_dots(title, brand, matches, found, at)
  if brand is some(it) and it.span.start <= at < it.span.end {
    return if at == it.span.start { earlier + dots(it.name) } else { earlier }
  }

  if matches.first_where(it => it.span.start <= at < it.span.end) is some(term) {
    return if at == term.span.start { earlier + dots(term.text) } else { earlier }
  }

  if token.kind is :unit(unit) and is_mentioned(at, found) { return earlier + dots(unit.symbol) }
  earlier + dots(token.text)
}

// Whether the lists spell the brand and units with the title's own I's, unlike LIPTON or KİLO,
// and no term respells anything.
pub spec fn lists_agree(title: Tokens, brand: brands.Match?, matches: [terms.Match]) -> Bool {
  if not matches.is_empty() { return false }
  units_agree = every token in title.all {
    if token.kind is :unit(unit) { dots(unit.symbol) == dots(token.text) }
  }

  it = brand else return units_agree
  units_agree
    and 0 <= it.span.start < it.span.end <= title.all.size
    and dots(it.name) == dots_in(title.all[it.span.start..it.span.end])
}

pub fn rewrite(
  title: Tokens,
  brand: brands.Match?,
  matches: [terms.Match],
  found: [Mention],
) -> Text {
  claim dots(result) == wanted_dots(title, brand, matches, found, title.all.size)
  claim if lists_agree(title, brand, matches) { dots(result) == dots_in(title.all) } by {
    suppliers_dots_are_wanted(title, brand, matches, found, title.all.size)
  }

  var tidied = "", is_after_break = false
  for at, token in title.all {
    invariant dots(tidied) == wanted_dots(title, brand, matches, found, at)

    if brand is some(it) and it.span.has(at) {
      if at == it.span.start {
        is_joined = not matches.is_empty() and would_join(tidied, it.name)
        append(edit tidied, it.name, token.is_spaced or is_after_break or is_joined)
      }

      is_after_break = false
      continue
    }

    mention = found.first_where(it => it.span.has(at))
    term = matches.first_where(it => it.span.has(at))
    is_joined = not matches.is_empty() and would_join(tidied, term?.text else token.text)
    is_set_apart = token.is_spaced
      or (is_after_break and token.kind is not :mark)
      or needs_space(title, at, mention)
      or is_joined
    match token.kind {
      _ if term is some(it) => if at == it.span.start { append(edit tidied, it.text, is_set_apart) }
      :unit(unit) if mention is not none => append(edit tidied, unit.symbol, is_set_apart)
      :unit(_) | :word => append(edit tidied, recased(title, at), is_set_apart)
      :number | :mark => append(edit tidied, token.text, is_set_apart)
      :count_ending => turkish.add(edit tidied, turkish.lower(token.text))
      :times => append(edit tidied, "x", is_set_apart)
    }

    is_after_break = mention is not none and token.kind is :unit(_) | :times | :count_ending
  }

  tidied
}

// The parts of a quantity are set apart, even if the supplier ran them together.
fn needs_space(title: Tokens, at: Int, mention: Mention?) -> Bool {
  is_after_text = not title.has_kind(at - 1, :mark) or title.keyword(at - 1) == ")"
  match title.all[at].kind {
    :unit(_) => is_after_text and mention is not none
    :number =>
      is_after_text and mention is some(it) and it.span.start == at and it.meaning.is_quantity()
    :times => is_after_text
    :mark => title.has_kind(at - 1, :times)
    :word | :count_ending => false
  }
}

fn append(edit tidied: Text, text: Str, is_spaced: Bool) {
  claim dots(tidied) == dots(old tidied) + dots(text)

  if is_spaced and not tidied.is_empty() { turkish.push(edit tidied, ' ') }
  turkish.add(edit tidied, text)
}

// Whether two words or two numbers would read as one. A term may begin or end unlike its alias, as
// SPF 50 does in "50 SPF,200 ML".
fn would_join(before: Str, after: Str) -> Bool {
  first = after.char_list().first() else return false
  tail = before.last_bytes(5).char_list()
  if unicode.is_letter(first) { return tail.last_items(1).any(unicode.is_letter) }
  reach = if tail.last() is some('.' | ',') { 2 } else { 1 }
  tokens.is_numeric(first) and tail.last_items(reach).any(tokens.is_numeric)
}

const vowels = ascii_set("aeiou")

fn recased(title: Tokens, at: Int) -> Text {
  require 0 <= at < title.all.size

  claim dots(result) == dots(title.all[at].text)

  word = title.all[at]
  is_acronym = word.keyword.find_in(vowels) is none or word.keyword is "uht" | "aa" | "aaa" | "led"
  if is_acronym { return word.text }

  is_ending = title.is_word_ending(at) or (not word.is_spaced and title.has_kind(at - 1, :number))
  if is_ending or (at > 0 and word.keyword is "ve" | "ile" | "veya") {
    return turkish.lower(word.text)
  }

  turkish.capitalize(word.text)
}

proof fn suppliers_dots_are_wanted(
  title: Tokens,
  brand: brands.Match?,
  matches: [terms.Match],
  found: [Mention],
  count: Int,
) {
  require lists_agree(title, brand, matches), 0 <= count <= title.all.size
  decreases count

  // The whole brand is written at its first token.
  spec reach = if brand is some(it) and it.span.start < count < it.span.end {
    it.span.end
  } else {
    count
  }

  claim wanted_dots(title, brand, matches, found, count) == dots_in(title.all[..reach])

  if count > 0 {
    suppliers_dots_are_wanted(title, brand, matches, found, count - 1)
  }
}

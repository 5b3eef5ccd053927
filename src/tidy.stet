// Rewrites a title for shoppers. It keeps every word and number, in the supplier's order.
import ./brands
import ./mentions { Mention }
import ./tokens { Tokens }
import ./turkish

pub fn rewrite(title: Tokens, brand: brands.Match?, found: [Mention]) -> Text {
  var tidied = "", is_after_break = false
  for at, token in title.all {
    if brand is some(it) and it.span.has(at) {
      if at == it.span.start {
        append(edit tidied, it.name, token.is_spaced or is_after_break)
      }

      is_after_break = false
      continue
    }

    mention = found.first_where(it => it.span.has(at))
    is_set_apart = token.is_spaced or (is_after_break and token.kind is not :mark)
    is_after_text = not title.has_kind(at - 1, :mark) or title.keyword(at - 1) == ")"
    match token.kind {
      :unit(unit) if mention is not none =>
        append(edit tidied, unit.symbol, is_set_apart or is_after_text)
      :unit(_) | :word => append(edit tidied, recased(title, at), is_set_apart)
      :number => {
        begins_quantity = mention is some(it) and it.span.start == at and it.meaning.is_quantity()
        append(edit tidied, token.text, is_set_apart or (begins_quantity and is_after_text))
      }
      :count_ending => tidied.add(turkish.lower(token.text))
      :times => append(edit tidied, "x", is_set_apart or is_after_text)
      :mark => append(edit tidied, token.text, is_set_apart or title.has_kind(at - 1, :times))
    }

    is_after_break = mention is not none and token.kind is :unit(_) | :times | :count_ending
  }

  tidied
}

fn append(edit tidied: Text, text: Str, is_spaced: Bool) {
  if is_spaced and not tidied.is_empty() { tidied.add(" ") }
  tidied.add(text)
}

const vowels = ascii_set("aeiou")

fn recased(title: Tokens, at: Int) -> Text {
  word = title.all[at]
  is_acronym = word.keyword.find_in(vowels) is none or word.keyword is "uht" | "aa" | "aaa" | "led"
  if is_acronym { return word.text }

  is_ending = title.is_word_ending(at) or (not word.is_spaced and title.has_kind(at - 1, :number))
  if is_ending or (at > 0 and word.keyword is "ve" | "ile" | "veya") {
    return turkish.lower(word.text)
  }

  turkish.capitalize(word.text)
}

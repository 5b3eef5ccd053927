// Turkish text. It has two letters where English has one: İ goes with i, and I goes with ı.
part proofs/turkish

import unicode

// For each I in a text, in order, whether it has a dot.
pub spec fn dots(text: [u8]) -> [Bool] { utf8_chars(text).flat_map(code => dot_of(code)) }

pub spec fn dot_of(code: Int) -> [Bool] {
  if code == Int('İ') or code == Int('i') { return [true] }
  if code == Int('I') or code == Int('ı') { [false] } else { [] }
}

pub fn lower_char(c: Char) -> Char {
  claim if c is 'İ' | 'i' { result == 'i' }
  claim if c is 'I' | 'ı' { result == 'ı' }
  claim dot_of(Int(result)) == dot_of(Int(c)) by { nothing_else_lowers_to_i(c) }

  match c {
    'İ' => 'i'
    'I' | 'ı' => 'ı'
    else => unicode.lower_char(c)
  }
}

pub fn upper_char(c: Char) -> Char {
  claim if c is 'İ' | 'i' { result == 'İ' }
  claim if c is 'I' | 'ı' { result == 'I' }
  claim dot_of(Int(result)) == dot_of(Int(c)) by { nothing_else_raises_to_i(c) }

  match c {
    'İ' | 'i' => 'İ'
    'I' | 'ı' => 'I'
    else => unicode.upper_char(c)
  }
}

pub fn lower(text: Str) -> Text {
  claim dots(result) == dots(text)

  var lowered = ""
  for c in text.chars {
    invariant dots(lowered) + dots(_rest) == dots(text)

    lowered.push_char(lower_char(c))
  }

  lowered
}

pub fn capitalize(word: Str) -> Text {
  claim dots(result) == dots(word)

  var capitalized = ""
  for c in word.chars {
    push(edit capitalized, if capitalized.is_empty() { upper_char(c) } else { lower_char(c) })
  }

  capitalized
}

// These two are Text's own `push_char` and `add`, with claims about the dots.

pub fn push(edit text: Text, c: Char) {
  claim dots(text) == dots(old text) + dot_of(Int(c))

  text.push_char(c)
}

pub fn add(edit text: Text, more: Str) {
  claim dots(text) == dots(old text) + dots(more)

  text.add(more)
}

// Drops invisible characters, leaves single spaces between words, and joins each letter to its
// accent. Call it before changing case, or an İ that's written as I and a dot would become ı.
pub fn clean(text: Str) -> Text {
  var visible = ""
  for c in text.chars {
    if unicode.is_default_ignorable(c) { continue }
    visible.push_char(if c.is_unsafe_to_print() { ' ' } else { c })
  }

  // Software that doesn't know Turkish lowers İ to an i with a second dot.
  unicode.nfc(unicode.words(visible).join(" ")).replace("i\u{307}", "i")
}

// Two names have the same key if they differ only in case and spacing.
pub fn key(name: Str) -> Text { lower(clean(name)) }

// How a word is typed in lower case with no Turkish keyboard. This merges ı with i, so it's only
// for spotting our own few keywords, such as HEDIYE. Never show it, or match a name by it.
pub fn ascii_spelling(word: Str) -> Text {
  var spelling = ""
  for c in word.chars { spelling.push_char(ascii_letter(lower_char(c))) }
  spelling
}

fn ascii_letter(c: Char) -> Char {
  match c {
    'ç' => 'c'
    'ğ' => 'g'
    'ı' => 'i'
    'ö' => 'o'
    'ş' => 's'
    'ü' => 'u'
    'â' => 'a'
    else => c
  }
}

// Recognizes the goods whose kilograms and liters are what they hold, such as diapers and bin bags.
// They're sold by the piece, whatever category they're filed under.
import unicode
import ./tokens { Span, Tokens }
import ./turkish

// How many words there are in the holder's name that begins with these two.
table name_length(word: Str, next: Str) -> Int? {
  "bezi" or "bezleri" | _                     => 1
  "kulot"             | "bez"                 => 2
  "cop"               | "torbasi" or "poseti" => 2
  "buzdolabi"         | "poseti"              => 2
  _                   | _                     => none
}

// Here any one character that isn't a letter parts two words, so ÇÖP-TORBASI is a name.
pub fn is_named_in(text: Str) -> Bool {
  var words = ""
  for c in turkish.ascii_spelling(text).chars {
    words.push_char(if unicode.is_letter(c) { c } else { ' ' })
  }

  var word: Str = ""
  for next in words.split(' ') {
    if name_length(word, next) is not none { return true }
    word = next
  }

  name_length(word, "") is not none
}

// The first name in a title. Here a mark is a token, so ÇÖP-TORBASI isn't found. README.md lists
// that among the titles that can be misread.
pub fn find_name(title: Tokens) -> Span? {
  for start, token in title.all {
    if token.kind is not :word { continue }
    length = name_length(token.keyword, title.keyword(start + 1)) else continue
    return Span { start, end: start + length }
  }

  none
}

// The catalog job's list of brands.
import unicode
import ./names { BadList, Name }
import ./tokens { Span, Tokens }
import ./turkish

pub data Entry { name: Name, aliases: List<Name> = [] }

// `by_key` holds positions in `names`.
pub type Brands { names: List<Text> = [], by_key: Map<Text, Int> = Map(), longest_key: Int = 0 }

pub data Match { name: Text, span: Span }

// Only letters and digits count, so COCA-COLA, COCA COLA and COCACOLA are one brand.
fn key_of(spelling: Str) -> Text {
  var key = ""
  for c in spelling.chars {
    if unicode.is_letter(c) or tokens.is_numeric(c) { key.push_char(turkish.lower_char(c)) }
  }

  key
}

pub fn Brands.new(entries: [Entry]) -> Brands {
  var brands = Brands {}
  for position, entry in entries {
    name = turkish.clean(entry.name)
    brands.names.push(name)
    for spelling in [entry.name] + entry.aliases {
      key = key_of(turkish.clean(spelling))
      if key.is_empty() {
        fail BadList { name: spelling, problem: "has no letter or digit" }
      }

      brands.longest_key = max(brands.longest_key, key.size)
      owner = brands.by_key.get_or_insert(key, position)
      if brands.names[owner] != name {
        fail BadList { name: spelling, problem: "names two brands" }
      }
    }
  }

  brands
}

// Finds the first brand in a title, and the longest that starts there. It can't use a token that's
// `reserved`, or a brand could hide a quantity. Nor can it begin partway through one of the
// `terms`.
pub fn Brands.find(self, title: Tokens, reserved: [Span], terms: [Span] = []) -> Match? {
  keys = title.all.map(token => key_of(token.text))
  for start in 0..keys.size {
    if terms.any(it => it.start < start < it.end) { continue }
    if @longest_at(title, keys, start, reserved) is some(found) {
      // A name such as Yes! brings its own last mark.
      end = found.span.end
      has_last_mark = title.has_kind(end, :mark) and found.name.ends_with(title.keyword(end))
      return Match { ..found, span: Span { start, end: if has_last_mark { end + 1 } else { end } } }
    }
  }

  none
}

// Every place where a title may name a brand, even within a quantity.
pub fn Brands.spans_in(self, title: Tokens) -> List<Span> {
  keys = title.all.map(token => key_of(token.text))
  var spans = List<Span>()
  for start in 0..keys.size {
    if @longest_at(title, keys, start, []) is some(found) { spans.push(found.span) }
  }

  spans
}

fn Brands.longest_at(self, title: Tokens, keys: [Text], start: Int, reserved: [Span]) -> Match? {
  if keys[start].is_empty() or title.is_word_ending(start) { return none }
  var key = "", longest: Match? = none
  for at in start..keys.size {
    if keys[at].is_empty() { continue }
    key.add(keys[at])
    if key.size > @longest_key { break }
    position = @by_key.get(key) else continue
    span = Span { start, end: at + 1 }
    if reserved.any(it => it.overlaps(span)) { break }
    longest = Match { name: @names[position], span }
  }

  longest
}

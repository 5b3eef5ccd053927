// The catalog job's list of terms, such as Light or "# Saat", and where a title has them.
import unicode
import ./names { BadList, Name }
import ./tokens { Span, Token, Tokens }
import ./turkish

pub data Entry { text: Name, aliases: List<Name> = [], categories: List<Name> = [] }

// One with no `categories` applies in all of them.
data Term { text: Text, categories: Set<Text> }

// A text or an alias. Its `key` has its words, numbers and marks in lower case, with a space
// between them, and `term` is a position in the list.
data Spelling { key: Text, term: Int }

// How a key has a #. No part of a title can pass for this, since those are in lower case too.
const any_number = "N"

// `spellings` is sorted by key, and then by term.
pub type Terms { all: List<Term>, spellings: List<Spelling> }

// `text` is the term's, with the supplier's numbers.
pub data Match { text: Text, span: Span }

pub fn Terms.empty() -> Terms { Terms { all: [], spellings: [] } }

pub fn Terms.new(entries: [Entry]) -> Terms {
  var all = List<Term>(), spellings = List<Spelling>()
  for position, entry in entries {
    text = turkish.clean(entry.text)
    numbers = numbers_in(runs_in(text))
    all.push(Term { text, categories: Set.of(entry.categories.map(it => turkish.key(it))) })
    for spelling in [entry.text] + entry.aliases {
      runs = runs_in(turkish.clean(spelling))
      if runs.all(is_number) {
        fail BadList { name: spelling, problem: "has nothing but numbers, # and spaces" }
      }

      if numbers_in(runs) != numbers {
        fail BadList { name: spelling, problem: "must have its text's numbers and #s, in order" }
      }

      keys = runs.map(it => if it.text == "#" { Text(any_number) } else { turkish.lower(it.text) })
      spellings.push(Spelling { key: keys.join(" "), term: position })
    }
  }

  spellings.sort_with((a, b) => a.key < b.key)
  spellings.dedup()
  Terms { all, spellings }
}

// Spaces beside a mark don't count, so the point of "NO .5" is a mark, as that of "NO.5" is.
fn runs_in(text: Str) -> List<Token> {
  var runs = List<Token>()
  for run in take tokens.runs_of(text) {
    if run.kind is :number and run.text[0] is '.' | ',' {
      runs.append(tokens.runs_of("{run.text[..1]} {run.text[1..]}"))
    } else {
      runs.push(run)
    }
  }

  runs
}

fn is_number(run: Token) -> Bool { run.kind is :number or run.text == "#" }

fn numbers_in(runs: [Token]) -> List<Text> { runs.filter(is_number).map(it => it.text) }

// The matches in the title of an item in this category. They're in order, and don't overlap.
pub fn Terms.find(self, title: Tokens, category: Str) -> List<Match> {
  if @all.is_empty() { return [] }
  category_key = turkish.key(category)
  pieces = pieces_of(title)
  var matches = List<Match>(), at = 0
  while at < pieces.size {
    if pieces[at].can_begin and @longest_at(pieces[at..], category_key) is some((term, size)) {
      matched = pieces[at..at + size]
      span = Span { start: matched[0].token, end: matched[size - 1].token + 1 }
      point = if pieces.get(at - 1)?.token == span.start { pieces[at - 1].key } else { "" }
      matches.push(Match { text: point + with_numbers(@all[term].text, matched), span })
      at += size
    } else {
      at += 1
    }
  }

  matches
}

// The term with the longest match at the start of `pieces`, and how many of them it takes.
fn Terms.longest_at(self, pieces: [Piece], category: Str) -> (Int, Int)? {
  var prefixes: List<Prefix> = [Prefix { spellings: @spellings, size: 0 }]
  var longest: (Int, Int)? = none
  for at, piece in pieces {
    var longer = List<Prefix>()
    for prefix in prefixes {
      before = if at == 0 or piece.is_run_on { prefix } else { prefix.followed_by(" ") }
      longer.push(before.followed_by(piece.key))
      if piece.is_in_digits() { longer.push(before.followed_by(any_number)) }
    }

    prefixes = longer.filter(it => not it.spellings.is_empty())
    if prefixes.is_empty() { break }
    if piece.can_end and prefixes.filter_map(it => @spelled_as(it, category)).min() is some(term) {
      longest = (term, at + 1)
    }
  }

  longest
}

// The spellings whose keys begin with the same `size` bytes.
data Prefix { spellings: [Spelling], size: Int }

fn Prefix.followed_by(self, more: Str) -> Prefix {
  rest = @spellings[@spellings.partition_point(it => it.key[@size..] < more)..]
  count = rest.partition_point(it => it.key[@size..].starts_with(more))
  Prefix { spellings: rest[..count], size: @size + more.size }
}

// The first term for this category that has the prefix as a whole key. Such keys sort first.
fn Terms.spelled_as(self, prefix: Prefix, category: Str) -> Int? {
  for spelling in prefix.spellings {
    if spelling.key.size > prefix.size { break }
    categories = @all[spelling.term].categories
    if categories.is_empty() or categories.has(category) { return spelling.term }
  }

  none
}

// A word, a number or a mark of a title. Some tokens have two, as B12, GR., ,5 and 'LI do. The X of
// 200MLX6 `is_run_on`, because a term is split without the units, and has MLX as one word.
data Piece { key: Text, number: Text?, token: Int, can_begin: Bool, can_end: Bool, is_run_on: Bool }

fn Piece.is_in_digits(self) -> Bool { @number is some(it) and it.is_ascii() }

fn pieces_of(title: Tokens) -> List<Piece> {
  var pieces = List<Piece>()
  for at, token in title.all {
    is_ending = token.kind is :count_ending
      or (token.kind is :word | :unit(_)
        and title.is_word_ending(at)
        and not title.has_kind(at - 2, :mark))
    is_run_on = token.keyword == "x"
      and not token.is_spaced
      and pieces.last() is some(last)
      and last.key.chars.all(unicode.is_letter)
    runs = runs_in(token.written else token.text)
    for i, run in runs {
      pieces.push(Piece {
        key: turkish.lower(run.text),
        number: if run.kind is :number { run.text } else { none },
        token: at,
        can_begin: (i == 0 and not is_ending) or token.kind is :number,
        can_end: i == runs.size - 1 or token.kind is :unit(_),
        is_run_on,
      })
    }
  }

  pieces
}

// Every spelling of a term has as many numbers as its text, so each of the match's has a place.
fn with_numbers(text: Str, matched: [Piece]) -> Text {
  numbers = matched.filter_map(it => it.number)
  var shown = "", rest: Str = text
  for at, own in numbers_in(runs_in(text)) {
    (before, after) = rest.cut_text(own)
    shown.add(before + numbers[at])
    rest = after else panic("a text has its own numbers, in order")
  }

  shown + rest
}

// The catalog job's list of terms, such as Light or "# Saat", and where a title has them.
import unicode
import ./names { BadList, Name }
import ./tokens { Span, Token, Tokens }
import ./turkish

pub data Entry { text: Name, aliases: List<Name> = [], categories: List<Name> = [] }

// `categories` has their keys, sorted, which takes less memory than a Set.
data Term { text: Text, categories: List<Text> }

fn Term.applies_in(self, category: Str) -> Bool {
  @categories.is_empty()
    or @categories.get(@categories.partition_point(it => it < category)) == category
}

// A text or an alias. Its `key` has its words, numbers and marks in lower case, with a space
// between them, and `term` is a position in the list.
data Spelling { key: Text, term: Int }

// How a key has a #. No part of a title can pass for this, since those are in lower case too.
const any_number = "N"

// `spellings` is sorted by key, and then by term.
pub type Terms { all: List<Term>, spellings: List<Spelling> }

// `text` is the term's, with the supplier's numbers.
pub data Match { text: Text, span: Span }

pub fn Terms.empty() -> Terms { Terms { all: [], spellings: [] } }

pub fn Terms.new(entries: [Entry]) -> Terms {
  var all = List<Term>(), spellings = List<Spelling>()
  for position, entry in entries {
    text = turkish.clean(entry.text)
    numbers = numbers_in(runs_in(text))
    var categories = entry.categories.map(it => turkish.key(it))
    categories.sort()
    all.push(Term { text, categories })
    for spelling in [entry.text] + entry.aliases {
      runs = runs_in(turkish.clean(spelling))
      if runs.all(is_number) {
        fail BadList { name: spelling, problem: "has nothing but numbers, # and spaces" }
      }

      if numbers_in(runs) != numbers {
        fail BadList { name: spelling, problem: "must have its text's numbers and #s, in order" }
      }

      keys = runs.map(it => if it.text == "#" { Text(any_number) } else { turkish.lower(it.text) })
      spellings.push(Spelling { key: keys.join(" "), term: position })
    }
  }

  spellings.sort_with((a, b) => a.key < b.key)
  spellings.dedup()
  Terms { all, spellings }
}

// Spaces beside a mark don't count, so the point of "NO .5" is a mark, as that of "NO.5" is.
fn runs_in(text: Str) -> List<Token> {
  var runs = List<Token>()
  for run in take tokens.runs_of(text) {
    if run.kind is :number and run.text[0] is '.' | ',' {
      runs.append(tokens.runs_of("{run.text[..1]} {run.text[1..]}"))
    } else {
      runs.push(run)
    }
  }

  runs
}

fn is_number(run: Token) -> Bool { run.kind is :number or run.text == "#" }

fn numbers_in(runs: [Token]) -> List<Text> { runs.filter(is_number).map(it => it.text) }

// The matches in the title of an item in this category. They're in order, and don't overlap.
pub fn Terms.find(self, title: Tokens, category: Str) -> List<Match> {
  if @all.is_empty() { return [] }
  category_key = turkish.key(category)
  pieces = pieces_of(title)
  whole_list = Prefix { spellings: @spellings, size: 0 }
  var matches = List<Match>(), end = 0
  for at, first in pieces {
    if at < end or not first.can_begin { continue }
    best = @best_fit(whole_list, pieces, at, category_key) else continue
    end = best.end
    point = if pieces.get(at - 1)?.token == first.token { pieces[at - 1].key } else { "" }
    matches.push(Match {
      text: point + with_numbers(@all[best.term].text, pieces[at..end]),
      span: Span { start: first.token, end: pieces[end - 1].token + 1 },
    })
  }

  matches
}

// A term that matches a title's pieces up to `end`.
data Fit { term: Int, end: Int }

// The best match that goes on from `prefix` with the piece at `at`.
// allow(may-not-terminate): each call takes one more piece, and a spelling has at most 200.
fn Terms.best_fit(self, prefix: Prefix, pieces: [Piece], at: Int, category: Str) -> Fit? {
  piece = try pieces.get(at)
  before = if prefix.size == 0 or piece.is_run_on { prefix } else { prefix.followed_by(" ") }
  keys: [Str; 2] = [piece.key, any_number]
  var best: Fit? = none
  for key in keys.first_items(if piece.is_in_digits() { 2 } else { 1 }) {
    longer = before.followed_by(key)
    if longer.spellings.is_empty() { continue }
    if piece.can_end and @spelled_as(longer, category) is some(term) {
      best = better(best, Fit { term, end: at + 1 })
    }

    if @best_fit(longer, pieces, at + 1, category) is some(fit) { best = better(best, fit) }
  }

  best
}

// The longest, and then the first in the list.
fn better(best: Fit?, other: Fit) -> Fit {
  if best is some(it) and (it.end, -it.term) > (other.end, -other.term) { it } else { other }
}

// The spellings whose keys begin with the same `size` bytes.
data Prefix { spellings: [Spelling], size: Int }

fn Prefix.followed_by(self, more: [u8]) -> Prefix {
  rest = @spellings[@spellings.partition_point(it => it.key.bytes[@size..] < more)..]
  has_any = rest.first() is some(first) and first.key.bytes[@size..].starts_with(more)
  count = if has_any {
    rest.partition_point(it => it.key.bytes[@size..].starts_with(more))
  } else {
    0
  }

  Prefix { spellings: rest[..count], size: @size + more.size }
}

// The first term for this category that has the prefix as a whole key. Such keys sort first.
fn Terms.spelled_as(self, prefix: Prefix, category: Str) -> Int? {
  for spelling in prefix.spellings {
    if spelling.key.size > prefix.size { break }
    if @all[spelling.term].applies_in(category) { return spelling.term }
  }

  none
}

// A word, a number or a mark of a title. Some tokens have two, as B12, GR., ,5 and 'LI do. The X of
// 200MLX6 `is_run_on`, because a term is split without the units, and has MLX as one word.
data Piece { key: Text, number: Text?, token: Int, can_begin: Bool, can_end: Bool, is_run_on: Bool }

fn Piece.is_in_digits(self) -> Bool { @number is some(it) and it.is_ascii() }

fn pieces_of(title: Tokens) -> List<Piece> {
  var pieces = List<Piece>()
  for at, token in title.all {
    is_ending = token.kind is :count_ending
      or (token.kind is :word | :unit(_)
        and title.is_word_ending(at)
        and not title.has_kind(at - 2, :mark))
    is_run_on = token.keyword == "x"
      and not token.is_spaced
      and pieces.last() is some(last)
      and last.key.chars.all(unicode.is_letter)
    split: List<Token> = if is_one_run(token) { [] } else { runs_in(token.written else token.text) }
    runs = if split.is_empty() { title.all[at..at + 1] } else { split[..] }
    for i, run in runs {
      pieces.push(Piece {
        key: turkish.lower(run.text),
        number: if run.kind is :number { run.text } else { none },
        token: at,
        can_begin: (i == 0 and not is_ending) or token.kind is :number,
        can_end: i == runs.size - 1 or token.kind is :unit(_),
        is_run_on,
      })
    }
  }

  pieces
}

// Most tokens are, and splitting them again would take much of the search's time.
fn is_one_run(token: Token) -> Bool {
  match token.kind {
    :word | :unit(_) => token.text.chars.all(unicode.is_letter)
    :number => token.text[0] is not '.' | ','
    :count_ending => false
    :times | :mark => true
  }
}

// Every spelling of a term has as many numbers as its text, so each of the match's has a place.
fn with_numbers(text: Str, matched: [Piece]) -> Text {
  if not text.has('#') { return text }
  numbers = matched.filter_map(it => it.number)
  var shown = "", rest: Str = text
  for at, own in numbers_in(runs_in(text)) {
    (before, after) = rest.cut_text(own)
    shown.add(before + numbers[at])
    rest = after else panic("a text has its own numbers, in order")
  }

  shown + rest
}

// Splits a title into words, numbers, units and marks, even where they're run together.
import unicode
import ./lengths
import ./turkish { dot_of, dots }
import ./units { Unit, Units }

// A `count_ending` is the 'LI of 6'LI, which means "pack of".
pub type Kind = word | number | unit(Unit) | count_ending | times | mark

// `keyword` is the text's ASCII spelling, and `is_spaced` says that a space comes before it. A
// count ending's `text` always has an apostrophe, so `written` keeps the supplier's mark and
// spaces.
pub data Token { kind: Kind, text: Text, keyword: Text, is_spaced: Bool, written: Text? = none }

fn Token.new(kind: Kind, text: Str, is_spaced: Bool) -> Token {
  Token { kind, text, keyword: turkish.ascii_spelling(text), is_spaced }
}

// The tokens from `start` up to `end`, which isn't included.
pub data Span { start: Int, end: Int }

pub fn Span.has(self, at: Int) -> Bool { @start <= at < @end }

pub fn Span.covers(self, other: Span) -> Bool { @start <= other.start and other.end <= @end }

pub fn Span.overlaps(self, other: Span) -> Bool { @start < other.end and other.start < @end }

// A title's tokens. Its methods take any position, so that a reader can look ahead and behind.
pub type Tokens { pub readonly all: List<Token> }
  claim signs_have_no_i(@all)

pub spec fn signs_have_no_i(tokens: [Token]) -> Bool {
  every token in tokens { token.kind is not :times or dots(token.text).is_empty() }
}

pub spec fn dots_in(tokens: [Token]) -> [Bool] { tokens.flat_map(token => dots(token.text)) }

// This is empty beyond either end.
pub fn Tokens.keyword(self, at: Int) -> Str {
  if @all.get(at) is some(token) { token.keyword } else { "" }
}

pub fn Tokens.has_kind(self, at: Int, kind: Kind) -> Bool {
  @all.get(at) is some(token) and token.kind == kind
}

pub fn Tokens.unit(self, at: Int) -> Unit? {
  if @all.get(at) is some(token) and token.kind is :unit(unit) { unit } else { none }
}

pub fn Tokens.is_spaced(self, at: Int) -> Bool { @all.get(at)?.is_spaced else true }

// Whether an apostrophe joins this token to the one before, like the IN of PINAR'IN.
pub fn Tokens.is_word_ending(self, at: Int) -> Bool {
  @keyword(at - 1) == "'" and not @is_spaced(at - 1) and not @is_spaced(at)
}

// The first position from `start` on that doesn't hold a mark.
pub fn Tokens.skip_marks(self, start: Int) -> Int {
  var at = start
  while @has_kind(at, :mark) { at += 1 }
  at
}

// The last position before `end` that doesn't hold a mark.
pub fn Tokens.skip_marks_before(self, end: Int) -> Int {
  var at = end - 1
  while @has_kind(at, :mark) { at -= 1 }
  at
}

// The first keyword after a span, past any marks, and past an ending as in "%20'Sİ BEDAVA".
pub fn Tokens.keyword_after(self, span: Span) -> Str {
  @keyword(@skip_marks(if @keyword(span.end) == "'" { span.end + 2 } else { span.end }))
}

pub fn Tokens.between(self, first: Span, second: Span) -> [Token] { @all[first.end..second.start] }

pub fn Tokens.text(self, span: Span) -> Text {
  var text = ""
  for token in @all[span.start..span.end] {
    if token.is_spaced and not text.is_empty() { text.add(" ") }
    text.add(token.text)
  }

  text
}

// Unlike `text`, this leaves 7 Lİ as it is.
pub fn Tokens.as_written(self, span: Span) -> Text {
  with_spaces(@all[span.start..span.end]).trim_start()
}

fn with_spaces(tokens: [Token]) -> Text {
  tokens.map(it => it.written else if it.is_spaced { " {it.text}" } else { it.text }).join("")
}

pub fn split(title: Str, units: Units) -> Tokens {
  claim dots_in(result.all) == dots(turkish.clean(title))

  runs = runs_of(turkish.clean(title))
  var tokens = List<Token>()
  for at, run in runs {
    invariant dots_in(tokens) == dots_in(runs[..at]) and signs_have_no_i(tokens)

    push_run(edit tokens, run, runs[at + 1..], units)
  }

  Tokens { all: tokens }
}

// Whether `now` has the I's of `before`, and then those of the run.
spec fn has_added(now: [Token], before: [Token], run: Token) -> Bool {
  dots_in(now) == dots_in(before) + dots(run.text)
    and (signs_have_no_i(now) or not signs_have_no_i(before))
}

fn push_run(edit tokens: List<Token>, run: Token, rest: [Token], units: Units) {
  proved require run.kind is not :times

  claim has_added(tokens, old tokens, run)

  next = rest.first()
  is_before_number = next?.kind is some(:number) or next?.text == "("
  is_after_number = tokens.last()?.kind is some(:number)
  is_sign = run.text is "X" | "x" | "×" | "*" and not is_clothing_size(rest)
  if is_sign and (is_before_number or is_after_number) {
    tokens.push(Token { ..run, kind: :times })
  } else if run.kind is :word and not is_size_l(run, rest) {
    if is_before_number {
      push_word_before_number(edit tokens, run, units)
    } else {
      push_word(edit tokens, run, units)
    }
  } else if run.kind is :number and not run.is_spaced and ends_in_lone_letter(tokens) {
    letter = tokens.remove(tokens.size - 1)  // A code such as B12 or A4 is one word.
    proof turkish.dots_join(letter.text, run.text)
    tokens.push(Token(:word, letter.text + run.text, letter.is_spaced))
  } else if run.text == "." and not run.is_spaced and tokens.last()?.kind is some(:unit(_)) {
    var unit = tokens.remove(tokens.size - 1)
    turkish.add(edit unit.text, run.text)  // The dot of GR. is part of the unit.
    tokens.push(unit)
  } else {
    tokens.push(run)
  }
}

// Whether the runs after an X make it the size X-LARGE.
fn is_clothing_size(rest: [Token]) -> Bool {
  rest.first_items(2).any(it => it.keyword is "large" | "small")
}

// The L of L BEDEN, L. BOY or L-BEDEN stays a word, as XL does, though the job lists it as a unit.
fn is_size_l(run: Token, rest: [Token]) -> Bool {
  if run.keyword != "l" { return false }
  has_mark = rest.first() is some(next) and next.keyword is "." | "-" and not next.is_spaced
  rest.get(if has_mark { 1 } else { 0 }) is some(label) and label.keyword is "beden" | "boy"
}

fn ends_in_lone_letter(tokens: [Token]) -> Bool {
  tokens.last() is some(last) and last.kind is :word and last.text.char_count() == 1
}

// The X of 200MLX6 or 15MX2 is a times sign, but not that of MAX 6 or MX 3.
fn push_word_before_number(edit tokens: List<Token>, word: Token, units: Units) {
  claim has_added(tokens, old tokens, word)

  sign = word.text.last_bytes(1)
  if sign is "X" | "x" {
    proof turkish.dots_cut(word.text, word.text.size - 1)
    stem = Token(:word, word.text[..word.text.size - 1], word.is_spaced)
    is_length = lengths.is_unit(stem.keyword)
      and (tokens.last()?.kind is some(:number) or tokens.last()?.text == ")")
    if is_length or is_count_ending(stem) or units.find(stem.text) is not none {
      push_word(edit tokens, stem, units)
      return tokens.push(Token(:times, sign, false))
    }
  }

  push_word(edit tokens, word, units)
}

fn push_word(edit tokens: List<Token>, word: Token, units: Units) {
  claim has_added(tokens, old tokens, word)

  if is_count_ending(word) {
    joiners = if tokens.last()?.text is some("'" | "\"" | "." | "-" | ",") { 1 } else { 0 }
    if tokens.get(tokens.size - joiners - 1)?.kind is some(:number) {
      written = with_spaces(tokens.last_items(joiners) + [word])
      tokens.truncate(tokens.size - joiners)
      proof turkish.dots_join("'", word.text)
      return tokens.push(Token { ..Token(:count_ending, "'{word.text}", false), written })
    }
  }

  tokens.push(Token {
    ..word,
    kind: if units.find(word.text) is some(it) { :unit(it) } else { :word },
  })
}

fn is_count_ending(word: Token) -> Bool { word.keyword is "li" | "lu" }

// Splits clean text into runs of letters, runs of digits and single marks.
pub fn runs_of(text: Str) -> List<Token> {
  claim dots_in(result) == dots(text)
  claim every run in result { run.kind is not :times }

  proof turkish.dots_of_words(text)
  var runs = List<Token>()
  for chunk in text.words() {
    invariant dots_in(runs) + _rest.remaining().flat_map(word => dots(word)) == dots(text)

    push_runs_of(edit runs, chunk)
  }

  runs
}

fn push_runs_of(edit runs: List<Token>, chunk: Str) {
  proved require every it in runs { it.kind is not :times }

  claim dots_in(runs) == dots_in(old runs) + dots(chunk)
  claim every it in runs { it.kind is not :times }

  chars = chunk.char_list()
  var run = "", is_spaced = true
  for at, c in chars {
    invariant dots_in(runs) + dots(run)
      == dots_in(old runs) + utf8_chars(chunk)[..at].flat_map(code => dot_of(code))
    invariant at < chars.size or run.is_empty()

    kind = kind_at(chars, at)
    turkish.push(edit run, if c is '’' | '‘' | '`' | '´' { '\'' } else { c })
    if kind is :mark or at + 1 == chars.size or kind_at(chars, at + 1) != kind {
      runs.push(Token(kind, run, is_spaced))
      run.clear()
      is_spaced = false
    }
  }
}

fn kind_at(chars: [Char], at: Int) -> Kind {
  if is_numeric(chars[at]) { return :number }
  if unicode.is_letter(chars[at]) { return :word }

  // A leading point is kept too, so that ",5 LT" isn't taken for five liters.
  is_in_number = chars[at] is '.' | ','
    and (at == 0 or chars[at - 1] is '0'..='9' | '(' | '[' | ':' | '*' | '×')
    and chars.get(at + 1) is some('0'..='9')
  if is_in_number { :number } else { :mark }
}

// This includes the likes of ½. We can't read those, but have to know that a number is there.
pub fn is_numeric(c: Char) -> Bool { unicode.category(c).label.starts_with("N") }

// Recognizes a code, which is a letter with a number run on, that may hide an amount's number.
import ./phrases
import ./pluses
import ./tokens { Tokens }

// Whether a code is followed by what would follow an amount's number, as in M100 ADET or K6X330 ML.
pub fn may_hide_amount(title: Tokens, at: Int) -> Bool {
  is_code = title.has_kind(at, :word) and title.keyword(at).chars.any(tokens.is_numeric)
  ending_at = if title.keyword(at + 1) == "'" { at + 2 } else { at + 1 }
  is_code
    and (title.unit(at + 1) is not none
      or title.has_kind(at + 1, :times)
      or title.keyword(ending_at) is "li" | "lu" | "lix" | "lux"
      or pluses.is_addition(title, at + 1))
}

// Where the amount that such a code may begin would end.
pub fn hidden_amount_end(title: Tokens, at: Int) -> Int? {
  if not may_hide_amount(title, at) { return none }
  var end = at + 1
  while pluses.is_addition(title, end) { end += 2 }
  if title.keyword(end) == "'" { end += 1 }
  if title.unit(end) is not none or title.keyword(end).trim_prefix("'") is "li" | "lu" { end += 1 }
  if title.has_kind(end, :times) { phrases.read(title, end)?.end else (end + 1) } else { end }
}

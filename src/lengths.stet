// Recognizes a product's measurements, such as 15 M, 55X60 CM or 30 CM X 15 M.
import ./pluses
import ./range_marks
import ./tokens { Tokens }

pub fn is_unit(keyword: Str) -> Bool {
  is_short_unit(keyword) or keyword is "m" | "mt" | "mtr" | "metre" | "metrelik"
}

fn is_short_unit(keyword: Str) -> Bool {
  keyword is "mikron" | "mm" | "milimetre" | "cm" | "santim" | "santimetre"
}

// Where the measurement at `start` ends. That's after its last unit, so the X 2 of "15 M X 2" is
// left to be a count. It takes in a times sign before it, which would otherwise begin a count.
pub fn measurement_end(title: Tokens, start: Int) -> Int? {
  var at = if title.has_kind(start, :times) { start + 1 } else { start }
  var end: Int? = none
  while number_end(title, at) is some(after_number) {
    at = after_number
    if has_unit(title, at) {
      at += if title.keyword(at + 1) == "." and title.has_kind(at + 2, :times) { 2 } else { 1 }
      end = at
    }

    if not title.has_kind(at, :times) { break }
    at += 1
  }

  end
}

// Passes over 15, 15+5, (15+5) or 8-10.
fn number_end(title: Tokens, start: Int) -> Int? {
  is_bracketed = title.keyword(start) == "("
  var at = if is_bracketed { start + 1 } else { start }
  if not title.has_kind(at, :number) { return none }
  at += 1
  while pluses.is_addition(title, at) or continues_range(title, at) { at += 2 }
  if not is_bracketed { return at }
  if title.keyword(at) == ")" { at + 1 } else { none }
}

fn continues_range(title: Tokens, at: Int) -> Bool {
  range_marks.joins_numbers(title.keyword(at))
    and not title.is_spaced(at)
    and title.has_kind(at + 1, :number)
}

// The job's list can make such a word a weight or a volume, but not a count.
fn has_unit(title: Tokens, at: Int) -> Bool {
  is_unit(title.keyword(at))
    and title.unit(at)?.measure is not some(:g | :ml)
    and not is_medium(title, at)
}

// The M of "YUMURTA X30 M BOY" is a size, but that of "30 CM EN X 15 M BOY" is a meter.
fn is_medium(title: Tokens, at: Int) -> Bool {
  if title.keyword(at) != "m" { return false }
  match title.keyword(title.skip_marks(at + 1)) {
    "beden" => true
    "boy" => not title.all[..at].any(it => is_short_unit(it.keyword))
    else => false
  }
}

// Whether the number after this times sign may be either a count or a length.
pub fn may_be_length(title: Tokens, at: Int) -> Bool {
  if not title.has_kind(at, :times) or not title.has_kind(at + 1, :number) { return false }
  if title.unit(at + 2) is not none or title.has_kind(at + 2, :count_ending) { return false }

  // In 30CMX5M2ADET, the M2 reads as one word.
  if title.keyword(at + 2).strip_prefix("m") is some(rest) and rest.to_u64() is not none {
    return true
  }

  // "55 CM X 60" may have two sides, but "30 CM X 2" and "55X60 CM X 20" end in counts.
  unit_at = if title.keyword(at - 1) == "." { at - 2 } else { at - 1 }
  is_short_unit(title.keyword(unit_at))
    and not title.has_kind(unit_at - 2, :times)
    and title.keyword(at + 1).size > 1
    and not pluses.is_addition(title, at + 2)
}

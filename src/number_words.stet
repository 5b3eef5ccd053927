// Numbers that are written as words.
import ./tokens { Tokens }
import ./units

const ones: List<Text> = ["bir", "iki", "uc", "dort", "bes", "alti", "yedi", "sekiz", "dokuz"]

const tens: List<Text> = [
  "on", "yirmi", "otuz", "kirk", "elli", "altmis", "yetmis", "seksen", "doksan",
]

pub data PackOf { count: Int, end: Int }

// A "pack of" up to 99, such as ALTILI, ONİKİLİ or ON İKİLİ. YÜZLÜ more often means "sided".
pub fn read_pack_of(title: Tokens, at: Int) -> PackOf? {
  word = title.keyword(at)
  if tens.has(word) and pack_size(word + title.keyword(at + 1)) is some(count) {
    return PackOf { count, end: at + 2 }
  }

  PackOf { count: try pack_size(word), end: at + 1 }
}

fn pack_size(word: Str) -> Int? {
  stem = try (word.strip_suffix("li") else word.strip_suffix("lu"))
  if stem == "tek" { return 1 }
  if stem == "cift" { return 2 }
  for at, ten in tens {
    rest = stem.strip_prefix(ten) else continue
    return 10 * (at + 1) + if rest.is_empty() { 0 } else { try digit(rest) }
  }

  digit(stem)
}

fn digit(word: Str) -> Int? { (try ones.find_where(it => it == word)) + 1 }

// Whether two words are an amount that we don't read, such as BEŞ KİLO, İKİ X, ÇİFT PAKET or
// YÜZ YİRMİLİ. We only need to know that it's there.
pub fn is_unread_amount(title: Tokens, at: Int) -> Bool {
  word = title.keyword(at)
  if word is "yuz" | "bin" and read_pack_of(title, at + 1) is not none { return true }
  is_before_unit = title.unit(at + 1) is not none
    or title.keyword(at + 1) == "x"
    or units.is_container(title.keyword(at + 1))
  is_before_unit
    and (ones.has(word) or tens.has(word) or word is "yuz" | "bin" | "bucuk" | "ceyrek" | "cift")
}

// The parts from which the tests of several subjects generate titles.
import sim
import /src/samples

pub type Count = Int where 2 <= it <= 24
pub type Grams = Int where 1 <= it <= 999

pub fn any_space() -> Str { sim.one_of(["", " "]) }

pub fn any_times() -> Text { any_space() + sim.one_of(["X", "x", "*", "×"]) + any_space() }

fn any_length_unit() -> Text {
  any_space() + sim.one_of(["MM", "CM", "cm", "CM.", "SANTİM", "M", "MT", "MTR", "METRE"])
}

// One to three lengths. The last has a unit, and each of the others may.
pub fn any_measurement() -> Text {
  var written = ""
  for _ in 0..Sim.below(3) {
    written += "{1 + Sim.below(120)}{sim.one_of(["", any_length_unit()])}{any_times()}"
  }

  written + sim.one_of(["5", "15", "300", "1,5", "15+5", "(15+5)", "8-10"]) + any_length_unit()
}

// A way to write a count, and the quantity that it means.
pub fn any_count(count: Count) -> (Text, Text) {
  match Sim.below(5) {
    0 => ("{count} ADET", "{count} piece in {count}")
    1 => ("{count}'Lİ", "{count} piece in {count}")
    2 => ("{count}+1 ADET", "{count + 1} piece in {count + 1}")
    3 => ("{count}'Lİ{any_times()}2 PAKET", "{count * 2} piece in {count}")
    else => ("2{any_times()}{count} ADET", "{count * 2} piece in 2")
  }
}

// README.md's built-in sizes of one pack, written out apart from the code's.
pub const pack_sizes: List<(Text, Text, Int, Int)> = [
  ("Süt", "ml", 60, 5000),
  ("Ayran", "ml", 150, 5000),
  ("Gazlı İçecek", "ml", 150, 5000),
  ("Maden Suyu", "ml", 150, 5000),
  ("Meyve Suyu", "ml", 150, 5000),
  ("Su", "ml", 100, 20_000),
  ("Sıvı Yağ", "ml", 100, 20_000),
  ("Yoğurt", "g", 30, 10_000),
  ("Konserve", "g", 40, 10_000),
  ("Çay", "g", 1, 5000),
  ("Kahve", "g", 1, 5000),
  ("Makarna", "g", 50, 50_000),
  ("Un", "g", 200, 50_000),
  ("Bakliyat", "g", 200, 50_000),
]

// Letters that spell no unit and no keyword.
pub fn any_unknown_word() -> Text {
  sim.one_of(["GRM", "LİTRELİK", "YAPRAK", "KUTULUK", "Q{samples.nth_word(Sim.below(20_000))}Q"])
}

pub const fragments: List<Text> = [
  "0", "1", "2", "6", "500", "1,5", "1.000", "999999999", "0,000001", "½", "G", "KG", "MG", "ML",
  "L", "ADET", "RULO", "'LI", "Lİ", "X", "*", "+", "+", "-", "/", "(", ")", "%", ".", "'", "!",
  "SÜZME", "AĞIRLIK", "HEDİYE", "YARIM", "İKİ", "İKİLİ", "NO", "NUMARA", "IŞIK", "incir", "ılık",
  "İLE", "PINAR", "7UP", "YES", "EGE 35", "CM", "M", "BEDEN", "BOY", "1/5", "1/3", "ON", "MAXİ",
  "SPF", "KAT", "ETKİ", "DAHA", "YAĞ", "PROTEİN", "BRÜT", "BEZİ", "DAHİL", ":", "TOPLAM", "KUTU",
]

pub fn digits(text: Str) -> List<Char> { text.char_list().filter(c => c.is_digit()) }

pub fn any_fragments(most: Int) -> List<Text> {
  List.filled_by(Sim.below(most + 1), _ => sim.one_of(fragments) + any_space())
}

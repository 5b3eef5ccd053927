// Numbers that describe the goods, such as a fat content, beside an amount.
import sim
import /src/details { Topic }
import ./jobs { grocer, outcome_of, usual }
import ./title_parts { Count, Grams, any_times }

test "words that look like part of a quantity, and aren't" {
  expect usual.outcome("BEBEK BEZİ 6 X LARGE") == "review"
  expect usual.outcome(
    each("BEBEK BEZİ NO 6 X-LARGE 50'Lİ", "BEBEK BEZİ MAXİ 4 50'Lİ", "HEPSİ 1 ARADA 50'Lİ"),
    price: 100,
  ) == "50 piece in 50 at 2.00"
  expect usual.outcome("%100 EKSTRA SIZMA ZEYTİNYAĞI 1 L", price: 100) == "1000 ml at 100.00"
  expect usual.outcome("DOMATES 1.SINIF KG", price: 100) == "1000 g at 100.00"
}

test "watts and volts aren't the amount" {
  bulbs = grocer.listing("LED AMPUL 9 W 3'LÜ")
  expect (bulbs.title, outcome_of(bulbs)) == ("LED Ampul 9 W 3'lü", "3 piece in 3 at 30.00")
  cells = grocer.listing("PİL AAA 1,5 VOLT 4'LÜ")
  expect (cells.title, outcome_of(cells)) == ("Pil AAA 1,5 Volt 4'lü", "4 piece in 4 at 22.50")
}

test "however a fat content is written, it doesn't change the amount" (count: Count, size: Grams) {
  fat = sim.one_of(["0", "0,1", "1.5", "3", "3,5", "45"])
  amount = sim.one_of(["{size} G", "{count}X{size} ML", "{size} ML X {count}", "{count}'LI", "KG"])
  plain = usual.listing("SÜT {amount}").verdict
  for written in [
    "%{fat}",
    "% {fat} YAĞLI",
    "{fat}%",
    "{fat} % YAĞLI",
    "{fat} YAĞLI",
    "(%{fat} YAĞ)",
    "YAĞ ORANI: %{fat}",
    "MİN. %{fat}YAGLI",
  ] {
    for title in ["SÜT {written} {amount}", "SÜT {amount} {written}"] {
      expect (title, usual.listing(title).verdict) == (title, plain)
    }
  }
}

test "a detail's number after a times sign isn't a count" {
  expect usual.reading("BEBEK BEZİ 40'LI X {each("7-14 KG", "15+ KG", "4 NUMARA", "4+ BEDEN")}")
    == "review"
  expect usual.reading("SÜT 1 L X {each("3 YAĞLI", "3% YAĞLI")}") == "review"
  expect usual.reading("SÜT 1 L X 3{each(" %3", " % 3", "%3")} YAĞLI") == "3000 ml in 3"
  expect usual.reading("BEBEK BEZİ 40'LI X 2 7-14 KG") == "80 piece in 2"
  label = each("NO:4", "BEDEN 4")
  expect usual.reading("ÜRÜN 40 ML X 2 {label}") == "80 ml in 2"
  expect usual.reading("BEBEK BEZİ 40'LI X 2 {label}") == "review"
}

test "a times sign before layers, washes or volts doesn't multiply by them" {
  title = each("HAVLU 12 RULO X 2 KATLI", "DETERJAN 1,5 KG X 10 YIKAMA", "PİL 4'LÜ X 9 V")
  expect usual.reading(title) == "review"
  expect usual.reading("PRİMA 40'LI X 2 - 4 NUMARA") == "80 piece in 2"
  expect usual.reading("PRİMA 40'LI X 2 {each("BEBEK BEZİ", "MAXİ")}") == "review"
  expect usual.reading("ÜRÜN 40 ML X 2 {each("BEBEK YAĞI", "MAXİ")}") == "80 ml in 2"
  expect usual.reading("KREM 50 ML X 2 SPF 30") == "100 ml in 2"
}

test "a detail doesn't take in the count before it" {
  expect usual.reading(each("KAHVE 10 X 3'Ü 1 ARADA 18 G", "DETERJAN 2X26 YIKAMA 1690 ML"))
    == "review"
}

// Details that begin with their number. A new topic has to say which it has.
fn numbers_about(topic: Topic) -> List<Text> {
  match topic {
    :fat => ["3 YAĞLI"]
    :percentage => ["70% KAKAO"]
    :size_number => ["4 NUMARA", "4+ BEDEN", "4 MAXİ", "2 BOY"]
    :age => ["6 AY", "6+ AY", "6-12 AY", "3 YAŞ"]
    :layers => ["2 KATLI", "3 KAT"]
    :washes => ["26 YIKAMA"]
    :formula => ["3'Ü 1 ARADA", "2IN1", "3'LÜ ETKİ", "5 TAHILLI", "2 DEVAM SÜTÜ"]
    :range => ["7-14 KG", "53-62 G", "38-40"]
    :rating => ["9 V", "60 W", "50 SPF", "2. SINIF"]
    :offer => ["3 AL 2 ÖDE", "20 TL"]
    :nutrient => ["90 KCAL"]

    // These have a unit, and tests of their own.
    :length | :gross_weight | :item_size => []
  }
}

test "a detail leaves an amount alone, but a times sign before it needs a review" (count: Count) {
  for detail in Topic.all.flat_map(numbers_about) {
    amount = sim.one_of(["500 G", "2X1 L", "12 RULO", "{count}'Lİ"])
    expect (detail, usual.reading("{amount} {detail}")) == (detail, usual.reading(amount))
    for title in ["{amount}{any_times()}{detail}", "{count}{any_times()}{detail} 100 G"] {
      expect (title, usual.reading(title)) == (title, "review")
    }
  }
}

test "a sun factor or a grade isn't part of the amount" {
  title = each("KREM SPF 50+50 ML", "KREM SPF 50 X 200 ML", "MAKARNA NO:12 X 500 G")
  expect usual.reading(title) == "review"
  expect usual.reading("OMEGA 3'LÜ SÜT 100 ML", "Süt") == "review"
  expect usual.reading("TABAK NO:12 ADET") == "review"
  expect usual.reading(each("KREM 50 SPF 2X50 ML", "NÖTR PH 100 ML")).starts_with("100 ml")
  expect usual.reading("YUMURTA OMEGA 10'LU") == "10 piece in 10"
}

test "a labeled number is never multiplied into the amount, or added to it" (number: Count) {
  for label in ["SPF", "FAKTÖR", "PH", "OMEGA", "TİP", "NO", "NUMARA", "BEDEN"] {
    for joiner in [any_times(), "+", " + "] {
      title = "KREM {label}{sim.one_of(["", " ", ":", "-"])}{number}{joiner}2 ML"
      is_size = label is "NO" | "NUMARA" | "BEDEN" and number < 10
      expect (title, usual.reading(title)) == (title, if is_size { "2 ml" } else { "review" })
    }
  }
}

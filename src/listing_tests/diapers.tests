// The sizes of diapers and other goods that are worn, and the weights of their wearers.
import sim
import /src/quantity { Millionths, Quantity }
import /src/samples { quantity_text }
import ./jobs { few_units, usual }
import ./title_parts {
  Count, any_count, any_fragments, any_measurement, any_space, any_unknown_word,
}

// ## Lettered sizes

test "a count after a lettered size is read" {
  expect usual.outcome("EMİCİ KÜLOT M BEDEN 9 ADET", "Sağlık", 200) == "9 piece in 9 at 22.22"
  expect usual.outcome("HASTA BEZİ {each("L BEDEN 8'Lİ", "BÜYÜK BEDEN 8 ADET")}", "Sağlık", 200)
    == "8 piece in 8 at 25.00"
  expect usual.outcome("HASTA BEZİ L BEDEN 2X30 ADET", "Sağlık", 200) == "60 piece in 2 at 3.33"
}

const lettered_sizes: List<Text> = [
  "XS", "S", "M", "L", "XL", "XXL", "SMALL", "MEDIUM", "LARGE", "KÜÇÜK", "ORTA", "BÜYÜK", "BUYUK",
  "Medium", "XXS", "XXXL", "X-LARGE", "XLARGE", "S/M", "(M)", "L.",
]

test "a lettered size before a count doesn't change it" (count: Count) {
  for size in lettered_sizes {
    (written, meant) = any_count(count)
    gap = sim.one_of([" ", "", ": ", " - ", " {any_measurement()} "])
    title = "{sim.one_of(["EMİCİ KÜLOT", "HASTA BEZİ"])} {size} BEDEN{gap}{written}"
    expect (title, usual.reading(title)) == (title, meant)
  }
}

test "whatever follows a lettered size is read as it would be without one" {
  product = each("KORSE", "HASTA BEZİ")
  rest = each("1 ADET", "2 KG", "3X", "2 KUTU 30'LU", "7-14 KG 8'Lİ", "38-40 2'Lİ", "NO 4 X 5 ADET")
  for size in lettered_sizes {
    title = "{product} {size} BEDEN {rest}"
    expect (title, usual.listing(title).verdict)
      == (title, usual.listing("{product} {rest}").verdict)
  }
}

test "the size L isn't liters" {
  expect usual.outcome("HASTA BEZİ 4X30 L BEDEN", "Sağlık") == "review"
  expect usual.outcome("YUMURTA 2X15 L BOY", "Yumurta") == "review"
  expect usual.outcome("YUMURTA 15 L BOY", "Kahvaltılık") == "review"
  expect usual.outcome("HASTA BEZİ 4X30 ADET L BEDEN", "Sağlık", 1200) == "120 piece in 4 at 10.00"
  expect usual.outcome("KOLA 2,5 L BÜYÜK BOY", "Gazlı İçecek", 75) == "2500 ml at 30.00"
  expect usual.outcome("KOLA 2,5 LT BOY", "Gazlı İçecek", 75) == "2500 ml at 30.00"
}

test "before BEDEN or BOY, L gets what XL does, whatever is around it" (n: Count) {
  for _ in 0..30 {
    lead = sim.one_of(["{n}", "{n} ", "4X{n} ", "{n}'Lİ X 2 ", "1/5 ", "İKİ ", "{n}-30 ", ""])
    before = "{any_fragments(3).join("")} {lead}"
    label = sim.one_of([" ", ". ", "-"]) + sim.one_of(["BEDEN", "BOY", "Boy"])
    after = "{label} {any_fragments(3).join("")}"
    title = before + sim.one_of(["L", "l"]) + after
    for category in ["Gıda", "Su", "Yumurta"] {
      expect (title, usual.listing(title, category).verdict)
        == (title, usual.listing("{before}XL{after}", category).verdict)
    }
  }
}

// ## Numbered and named sizes

test "a numbered size isn't part of the count" {
  expect usual.outcome("BEBEK BEZİ BEDEN 4 X 50 ADET", "Bebek", 400) == "50 piece in 50 at 8.00"
  expect usual.reading("{each("BABY'S", "BÜYÜK PAKET")} BEDEN 4 X 50 ADET") == "50 piece in 50"
}

test "a count after a named size is read, unless it may be that size's number" {
  expect usual.reading("BEBEK BEZİ MAXİ {each("", "BEDEN ")}2X40 ADET") == "80 piece in 2"
  expect usual.reading("BEBEK BEZİ MAXİ {each("4'LÜ", "BEDEN 4'LÜ", "BEDEN 4 4'LÜ")}")
    == "4 piece in 4"
  doubtful = each("MAXİ 4 X 40 ADET", "MİDİ BEDEN: 3 X 40 ADET", "JUNIOR 5 PAKET")
  expect usual.reading("BEBEK BEZİ {doubtful}") == "review"
}

test "a count after a diaper size's name is read, or held if it begins with that size" {
  (name, own) = each(
    ("YENİDOĞAN", 1),
    ("YENİ DOĞAN", 1),
    ("MİNİ", 2),
    ("MİDİ", 3),
    ("MAXİ", 4),
    ("MAXİ PLUS", 4),
    ("JUNIOR", 5),
  )
  for packs in 1..=9 {
    for title in ["BEZ {name} {packs}X40 ADET", "BEZ {name} BEDEN {packs} X 40 ADET"] {
      meant =
        quantity_text(Quantity { pack_count: packs, total: 40 * Millionths(packs), unit: :piece })
      expect (title, usual.reading(title)) == (title, if packs == own { "review" } else { meant })
    }
  }
}

test "a size that's been given doesn't take the count's number as well" {
  expect usual.reading("ÇORAP TEK BEDEN 3 ADET") == "3 piece in 3"
  expect usual.reading("BEBEK BEZİ MAXİ 4 NO:4 X 40 ADET") == "review"
  size = each("NO:4 BEDEN", "MAXİ 4 BEDEN", "MAXİ 4 NUMARA", "YENİDOĞAN BEDEN")
  expect usual.reading("BEBEK BEZİ {size} 2X40 ADET") == "80 piece in 2"
  expect usual.reading("BEBEK BEZİ MİNİ {each("", "BEDEN ")}2 X 40 ADET") == "review"
}

test "a size before BEDEN or NUMARA, however it's given, doesn't change the count" (count: Count) {
  number = 1 + Sim.below(7)
  numbered = "{number}{sim.one_of(["", "+"])} {sim.one_of(["BEDEN", "NUMARA", "NO"])}"
  for size in [numbered, "TEK BEDEN", "STANDART BEDEN", "STD. BEDEN", "BATTAL BEDEN"] {
    (written, meant) = any_count(count)
    title = "KÜLOT {size} {written}"
    expect (title, usual.reading(title)) == (title, meant)
  }

  // With a label on each side, the second may be saying the size again.
  for lead in ["NO:", "NO ", "BEDEN ", "MİDİ ", "MAXİ ", "JUNIOR-"] {
    (written, meant) = any_count(count)
    title = "KÜLOT {lead}{numbered}{sim.one_of([" ", ":"])}{written}"
    may_be_size =
      written.strip_prefix("{number}") is some(rest) and rest.get(0) is not some('0'..='9' | '\'')
    expect (title, usual.reading(title)) == (title, if may_be_size { "review" } else { meant })
  }
}

test "a digit after BEDEN that may be the count is held" {
  expect few_units.outcome("ÇORAP ÇOCUK BEDEN {each("3 ADET", "3'LÜ")}") == "review"
  expect few_units.outcome("ÇORAP TEK BEDEN 3 ADET") == "3 piece in 3 at 30.00"
  expect few_units.outcome("FIRÇA NO:5 ADET") == "1 piece at 90.00"
}

test "a count after BEDEN is never lost, whatever word is before it" {
  for digit in 1..=9 {
    for ending in [" ADET", "AD.", " RULO", " PAKET", " DÜZİNE", "'LÜ", " Lİ", "LU"] {
      lead = sim.one_of(["", "ÇOCUK", "YETİŞKİN", "3-4 YAŞ", any_unknown_word()])
      count = "{sim.one_of([" ", "", ":", ": ", "-"])}{digit}{ending}"
      rest = sim.one_of(["", " X 2 ADET", " X 50 G", " 50 G", " 40'LI"])
      title = "{lead} BEDEN{count}{rest}"
      expect (title, usual.reading(title, sim.one_of(["Diğer", "Bebek Bezi"]))) == (title, "review")

      numbered = "{lead} {sim.one_of(["NO", "NUMARA"])}{count} 40'LI"
      expect (numbered, usual.reading(numbered)) == (numbered, "40 piece in 40")
    }

    expect usual.reading("ÇOCUK BEDEN {digit} 40 ADET") == "40 piece in 40"
  }
}

// ## A baby's weight

test "a baby's weight isn't the price's weight" {
  range = each("MAXİ 7-14 KG", "7-14+ KG", "15 KG VE ÜZERİ", "5 KG'A KADAR")
  expect usual.reading("PRİMA {range}", "Bebek") == "no quantity"
  expect usual.reading("PRİMA 6 NUMARA {each("15 KG+", "+15 KG", ">15 KG")}", "Bebek") == "review"
}

test "a bare KG isn't the amount of goods that are sold by the piece" {
  expect usual.reading("BEBEK BEZİ {each("7-14 (KG)", "(7-14) KG", "KG: 7-14")}") == "no quantity"
}

expect usual.reading("BEBEK BEZİ MAXİ 4 +5 KG 40'LI") == "40 piece in 40"
expect usual.reading("PRİMA MAXİ 4 {each("+2", "+ 2")} KG") == "review"
expect usual.reading("PRİMA 11 KG", "Bebek Bezleri") == "no quantity"

test "a net weight isn't mistaken for a baby's" {
  expect usual.reading(each("UN 4 KG+1 KG", "UN 4 KG+ 1 KG", "UN 4 KG (+1 KG)", "UN 5 KG + ELEK"))
    == "5000 g"
  expect usual.reading(each("MAMA JUNIOR 1,2 KG", "MAMA NO 2 - 1,2 KG")) == "1200 g"
}

test "a weight that the title hints is a baby's is held" {
  expect usual.reading("PRİMA {each("MAX 15 KG", "7-14 (KG)", "4 BEDEN 11 KG")}", "Bebek")
    == "review"
  expect usual.reading(each("ZEYTİN 201-230 (KG)", "MAKARNA 5 NUMARA 1 KG")) == "1000 g"
}

// The ways to write a baby's weight that say it's a range.
fn weight_ranges() -> List<Text> {
  low = sim.one_of(["2", "2,5", "4", "7", "11"])
  high = 12 + Sim.below(19)
  kg = any_space() + sim.one_of(["KG", "kg", "Kg.", "KİLO"])
  dash = any_space() + sim.one_of(["-", "‐", "–", "—", "−", "~", "/"]) + any_space()
  [
    "{low}{dash}{high}{kg}",
    "({low}{dash}{high}{kg})",
    "{low}{dash}{high}+{kg}",
    "{low}{kg}-{high}{kg}",
    "{low} {sim.one_of(["İLE", "İLA", "ILE"])} {high}{kg} ARASI",
    "{high}{any_space()}+{kg}",
    "{high}{kg} {sim.one_of(["", "VE "])}{sim.one_of(["ÜZERİ", "ÜSTÜ", "USTU", "ALTI"])}",
    "{high}{kg}'{sim.one_of(["A KADAR", "DAN İTİBAREN"])}",
  ]
}

fn any_diaper_size() -> Str {
  sim.one_of(["", "MİDİ", "MAXİ", "JUNIOR", "MAXİ BEDEN", "MAXİ 4", "4 BEDEN", "NO:4+", "XL BEDEN"])
}

// A weight with no count, before one and after one, and what each of those titles means.
fn diaper_titles(product: Str, weight: Str, count: Count) -> List<(Text, Text)> {
  (written, meant) = any_count(count)
  size = any_diaper_size()
  is_size_too = (size, count) is ("MİDİ", 3) | ("MAXİ" | "MAXİ BEDEN", 4) | ("JUNIOR", 5)
    and (written == "{count} ADET" or written == "{count}+1 ADET")
  name = "{product} {size}"
  [
    ("{name} {weight}", "no quantity"),
    ("{name} {weight} {written}", meant),
    ("{name} {written} {weight}", if is_size_too { "review" } else { meant }),
  ]
}

test "a range of weights is never the amount, even of goods not known as diapers" (count: Count) {
  for weight in weight_ranges() {
    for (title, meant) in diaper_titles(sim.one_of(["PRİMA", "BEBEK BEZİ"]), weight, count) {
      expect (title, usual.reading(title, "Bebek")) == (title, meant)
    }
  }
}

// Those with only a sign to say so.
fn signed_weights() -> List<Text> {
  weight = "{2 + Sim.below(29)}{any_space()}{sim.one_of(["KG", "kg.", "KİLO"])}"
  sign = sim.one_of(["<", ">", "≤", "≥"]) + any_space()
  ["{weight}+", "({weight} +)", "+{weight}", "(+{weight})", "{sign}{weight}"]
}

test "a weight with a sign is held, in goods not known as diapers" (count: Count) {
  for weight in signed_weights() {
    for (title, _) in diaper_titles("PRİMA", weight, count) {
      expect (title, usual.reading(title, "Bebek")) == (title, "review")
    }
  }
}

// Those that only the kind of goods tells from a net weight, or from a price by the kilogram.
fn unmarked_weights() -> List<Text> {
  low = 2 + Sim.below(10)
  high = 12 + Sim.below(19)
  [
    "{high} KG",
    "{low},5KG",
    "MAX. {high} KG",
    "{low} KG - {high} KG",
    "{low}KG/{high}KG",
    "{low} KG İLE {high} KG ARASI",
    "800 G-{low} KG",
    "({low}-{high}) KG",
    "(KG: {low}-{high})",
    "3/4 KG",
  ]
}

test "however a baby's weight is written, it doesn't change a count of diapers" (count: Count) {
  (product, category) = sim.one_of([
    ("PRİMA", "Bebek Bezi"),
    ("PRİMA", "Bebek > Bebek Bezleri"),
    ("BEBEK BEZİ", "Bebek"),
    ("KÜLOT BEZ", "Un"),
  ])
  for weight in weight_ranges() + signed_weights() + unmarked_weights() {
    for (title, meant) in diaper_titles(product, weight, count) {
      expect (title, usual.reading(title, category)) == (title, meant)
    }
  }
}

test "kilograms that may be a limit, a range or a wearer's are held in any goods" (high: Count) {
  range = "{1 + Sim.below(high - 1)}{sim.one_of(["-", " - ", "–", "/"])}{high}"
  limits = ["MAX", "MAX.", "MAKS:", "MAKSİMUM", "AZAMİ", "EN FAZLA", "EN ÇOK", "MİN.", "EN AZ"].map(
    word => "{word} {high}{any_space()}KG"
  )
  sized = ["4 BEDEN", "4+ BEDEN", "BEDEN 4", "BEDEN:5"].flat_map(size => [
    "{size} {high} KG",
    "{high} KG {size}",
  ])
  for weight in limits + sized + ["{range} (KG)", "({range}) KG", "(KG: {range})"] {
    expect (weight, usual.reading("PRİMA {weight}", "Bebek")) == (weight, "review")
  }
}

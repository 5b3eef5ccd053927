// Tests of a listing as a whole. Those of each subject are in listing_tests/.
import random
import sim
import ./listing_tests/jobs { Job, few_units, outcome_of, usual }
import ./listing_tests/title_parts {
  Count, Grams, any_count, any_space, any_times, any_unknown_word, digits, fragments, pack_sizes,
}

test "titles are tidied" {
  expect usual.listing("PINAR  UHT SÜT %3,5 YAĞLI 6X200ML.").title
    == "Pınar UHT Süt %3,5 Yağlı 6 x 200 ml"
  expect usual.listing("İÇİM ISPANAKLI VE İNCİRLİ 4 LÜ").title == "İçim Ispanaklı ve İncirli 4'lü"
  expect usual.listing("COCA COLA2,5LT.PET").title == "Coca-Cola 2,5 L Pet"
  expect usual.listing("LIPTON 3'Ü 1 ARADA 10’LU EKO PAKET").title
    == "Lipton 3'ü 1 Arada 10'lu Eko Paket"
  expect usual.listing("PINAR'IN TONU 2*(70+10)GR (SÜZME:52GR)").title
    == "Pınar'ın Tonu 2 x (70+10) g (Süzme:52 g)"
  expect usual.listing(each("FİLM 30CMX15M", "FİLM 30CM*15M")).title == "Film 30CM x 15M"
  expect usual.listing("YES! PİL AA 1,5V").title == "Yes! Pil AA 1,5V"
  expect usual.listing("YUMURTA L BOY B12 (KG)").title == "Yumurta L Boy B12 (kg)"
}

test "titles are priced" {
  expect usual.outcome("PINAR SÜT %3,5 YAĞLI 6X200 ML", "Süt", 100) == "1200 ml in 6 at 83.33"
  expect usual.outcome("TON BALIĞI 2X160 G (SÜZME 104 G)", "Konserve", 100)
    == "208 g in 2 at 480.77"
  expect usual.outcome("RİZE ÇAYI 1 KG + 250 G HEDİYE", "Çay", 100) == "1250 g at 80.00"
  expect usual.outcome("BEBEK BEZİ 4 NUMARA 7-14 KG 50'Lİ", price: 100) == "50 piece in 50 at 2.00"
  expect usual.outcome("PRİMA 6 BEDEN 15 KG+ 40 ADET", "Bebek Bezi", 100)
    == "40 piece in 40 at 2.50"
  expect usual.outcome("ÇÖP TORBASI 55X60 CM 30 LT 20'Lİ", price: 100) == "20 piece in 20 at 5.00"
  expect usual.outcome("YUMURTA 30'LU M BOY 53-62 G", "Yumurta", 100) == "30 piece in 30 at 3.33"
  expect usual.outcome("SALKIM DOMATES KG", price: 100) == "1000 g at 100.00"
  expect usual.outcome("BEBEK BEZİ 11 KG") == "no quantity"
}

test "the category decides whether a second reading is plausible" {
  expect usual.outcome("SÜT 6'LI 200 ML", "Süt", 100) == "1200 ml in 6 at 83.33"
  expect usual.outcome("MİNİ DONDURMA 6'LI 200 ML") == "review"
  expect usual.outcome("KOLA 4'LÜ 1 L", "Gazlı İçecek") == "review"
  expect usual.outcome("POŞET ÇAY 100'LÜ 2 G", "Çay", 100) == "200 g in 100 at 500.00"
  expect usual.outcome("POŞET ÇAY 25'Lİ 50 G", "Çay") == "review"
  expect usual.outcome("UN 25 KG 5 ADET", "Un") == "review"
}

test "a doubtful result is flagged" {
  expect usual.outcome("SÜT 200 L", "Süt", 100)
    == "200000 ml at 0.50, size_too_large, total_too_large, unit_price_too_low"
}

test "a number that nothing explains may be a second quantity" {
  expect usual.outcome(each("BÜYÜK BOY 2 KUTU 500 G", "KING SIZE 2 KUTU 80 G")) == "review"
  expect usual.outcome(each("SU 2 ŞİŞE 1 L", "PEYNİR 500 GRM 2'Lİ", "MENDİL 3'LÜ 156 YAPRAK"))
    == "review"
}

test "a brand's number isn't a quantity, and a brand can't hide one" {
  expect usual.outcome(each("7UP 500 ML", "EGE 35 500 ML"), price: 100) == "500 ml at 200.00"
  expect usual.outcome("EGE 35 G", price: 100) == "35 g at 2857.14"
}

test "a brand explains its own number, and not one that's joined to it" {
  expect usual.outcome(each("6 X 7UP 330 ML", "6 - 7UP 330 ML", "EGE 35 X 2 500 ML")) == "review"
}

test "a bare KG and a bare ADET are rivals in either order" {
  expect usual.outcome(each("LİMON ADET/KG", "LİMON KG/ADET")) == "review"
}

test "a size stays a rival when it's said again as implausibly small packs" {
  expect usual.candidates("SÜT 500 ML 300 ML (6X50 ML)", "Süt") == "500 ml or 300 ml in 6"
  expect usual.candidates("YOĞURT 100 G (4X25 G) KG", "Yoğurt") == "100 g in 4 or 1000 g"
}

test "a count in words isn't overlooked" {
  expect usual.outcome(each("KOLA ÇİFT PAKET 1 L", "KOLA İKİ X 1 L", "KOLA İKİLİ 1 L")) == "review"
}

test "a multipack of small packs is held with both totals" {
  expect usual.candidates("ACTIMEL 6'LI 600 ML", "Süt") == "3600 ml in 6 or 600 ml in 6"
  expect usual.candidates("NOODLE 5'Lİ 375 G", "Makarna") == "1875 g in 5 or 375 g in 5"
  expect usual.candidates("DANİNO 8'Lİ 300 G", "Yoğurt") == "2400 g in 8 or 300 g in 8"
  expect usual.outcome("İÇİM SÜT 6'LI 200 ML", "Süt") == "1200 ml in 6 at 75.00"
}

test "a small pack is flagged only below its category's smallest" {
  expect usual.outcome("NOODLE 5X75 G", "Makarna", 60) == "375 g in 5 at 160.00"
  expect usual.outcome("SÜT 60 ML", "Süt", 6) == "60 ml at 100.00"
  expect usual.outcome("SÜT 59 ML", "Süt", 6) == "59 ml at 101.69, size_too_small"
}

test "two packs of a twin pack are held with both totals" {
  expect usual.candidates("TON 2X160 G 2 PAKET", "Konserve") == "640 g in 4 or 320 g in 2"
  expect usual.candidates("TON 2X160 G (SÜZME 104 G) X 2", "Konserve") == "416 g in 4 or 208 g in 2"
  expect usual.reading("TON 2X160 G 2'Lİ 2 PAKET") == "review"
  expect usual.reading(each("TON 2X160 G 2'Lİ PAKET", "TON İKİLİ 160 G + 160 G")) == "320 g in 2"
}

test "a number that's run on to a letter isn't lost" {
  expect usual.reading(each("ELDİVEN M100 ADET", "KOLA P2,5 LT", "KOLA K6X330 ML", "SU P6LI 1 L"))
    == "review"
  expect usual.reading(each("KAĞIT A4 500 ADET", "VİTAMİN B12 500'LÜ")) == "500 piece in 500"
}

test "twice as absorbent isn't two rolls" {
  expect usual.reading("KAĞIT HAVLU 2X DAHA EMİCİ", "Kağıt Havlu") == "review"
  expect usual.reading("AYRAN 2X PROTEİN 250 ML", "Ayran") == "review"
  expect usual.reading(each("6 X PINAR SÜT 200 ML", "SÜT 200 ML 6X"), "Süt") == "1200 ml in 6"
}

test "a count in words is read whole" {
  expect usual.reading("SODA {each("ON İKİLİ", "ONİKİLİ")} 200 ML", "Maden Suyu") == "2400 ml in 12"
  expect usual.reading("YUMURTA OTUZLU ADET", "Yumurta") == "30 piece in 30"
  expect usual.reading(each("SU İKİ ŞİŞE 1 L", "MENDİL YÜZ YİRMİLİ")) == "review"
  expect usual.reading("ÇİFT YÜZLÜ BANT İKİLİ") == "2 piece in 2"
}

test "a size with an unlisted unit isn't a count" {
  title = each("SU 4 ADET X 5 LİTRELİK", "MAKARNA 2'Lİ X 500 GRM", "HAVLU 12 RULO X 150 YAPRAK")
  expect few_units.outcome(title) == "review"
  expect few_units.outcome("ISLAK HAVLU 90'LI X 3 KUTU") == "270 piece in 3 at 0.33"
  expect few_units.outcome("SÜT 200 ML X 6 ÇİLEKLİ") == "1200 ml in 6 at 75.00"
}

test "a brand's number doesn't multiply a size" {
  expect few_units.outcome("330 ML X 7UP") == "review"
  expect usual.listing("330 ML X 7UP").title == "330 ml x 7UP"
}

test "a larger count doesn't overrule a count of one" {
  can = each("KOLA 330 ML 1 ADET (KOLİ İÇİ 24 ADET)", "KOLA 330 ML (KOLİ İÇİ 24 ADET) 1 ADET")
  expect usual.outcome(can, "Gazlı İçecek") == "review"
  expect usual.candidates("KAĞIT HAVLU 1 RULO = 6 RULO", "Kağıt Havlu") == "6 piece in 6 or 1 piece"
}

test "one pack of several is still priced by what it holds" {
  expect usual.outcome("YUMURTA 30'LU 1 ADET", "Yumurta", 150) == "30 piece in 30 at 5.00"
  expect usual.outcome("YUMURTA 1 ADET X 30'LU", "Yumurta", 150) == "30 piece at 5.00"
  expect usual.outcome("1 ADET SÜT 6X200 ML", "Süt") == "1200 ml in 6 at 75.00"
}

test "a title that's written from a known quantity reads back as it" (count: Count, grams: Grams) {
  space = sim.one_of(["", " "])
  unit = space + sim.one_of(["G", "GR", "gr.", "GRAM"])
  times = space + sim.one_of(["X", "x", "*"]) + space
  (written, total) = match Sim.below(7) {
    0 => ("{grams}{unit}", grams)
    1 => ("{count}{times}{grams}{unit}", count * grams)
    2 => ("{grams}{unit}{times}{count}", count * grams)
    3 => ("({count}+1){times}{grams}{unit}", (count + 1) * grams)
    4 => ("{count} KG + {grams}{unit} HEDİYE", count * 1000 + grams)
    5 => ("{count},{grams.zero_pad(3)}{space}KG", count * 1000 + grams)
    else => ("{grams * 2}{unit} (SÜZME {grams}{unit})", grams)
  }

  detail = sim.one_of([
    "%3,5 YAĞLI", "%100", "4 NUMARA", "NO:5", "NO:4+", "7-14 KG", "6+ AY", "3'Ü 1 ARADA",
  ])
  title = if Sim.below(2) == 0 { "7UP {detail} {written}" } else { "7UP {written} {detail}" }

  // A word after a gift word may name the gift.
  if title.contains("HEDİYE {detail}") and detail != "%100" {
    expect (title, usual.outcome(title)) == (title, "review")
    return
  }

  :priced(priced) = usual.listing(title).verdict else panic("{title} wasn't priced")
  expect (title, priced.quantity.total.units, priced.quantity.unit)
    == (title, total * 1_000_000, :g)
}

test "a title with two different sizes is never priced" (first: Grams, more: Grams) {
  gap = sim.one_of([" ", " PEYNİR ", " / ", " - ", ", ", " (", " VE ", " %45 YAĞLI "])
  expect usual.outcome("PINAR {first} G{gap}{first + more} GR") == "review"
  expect usual.outcome("PINAR {first + more} GR{gap}{first} G") == "review"
}

test "a stray number holds any title, wherever it stands" (stray: Count, count: Count) {
  parts: List<Text> = [
    sim.one_of(["PINAR", "7UP", "EGE 35"]),
    sim.one_of(["SODA", "%3,5 YAĞLI", "7-14 KG", "55X60 CM"]),
    sim.one_of(["200 ML", "{count}X80 G", "(KG)", "1 KG + 100 G", any_count(count).0]),
  ]
  expect usual.outcome(parts.join(" ")).contains(" at ")
  for at in 0..=parts.size {
    title = "{parts[..at].join(" ")} {stray} {parts[at..].join(" ")}"
    expect (title, usual.outcome(title)) == (title, "review")
  }
}

test "a count beside a size is priced only if just one reading gives a real pack" (count: Count) {
  for (category, unit, least, most) in pack_sizes {
    for size in [least, least * count - 1, least * count, most, least + Sim.below(most - least)] {
      title = sim.one_of(["ÜRÜN {count}'Lİ {size} {unit}", "ÜRÜN {size} {unit} {count} ADET"])
      multiplied = "{size * count} {unit} in {count}"
      if size >= least * count {
        expect (category, title, usual.candidates(title, category))
          == (category, title, "{multiplied} or {size} {unit} in {count}")
      } else {
        expect (category, title, usual.reading(title, category)) == (category, title, multiplied)
      }
    }
  }
}

test "a pack's size is flagged just outside its category's built-in sizes" {
  for (category, unit, least, most) in pack_sizes {
    expect usual.outcome("{least - 1},9 {unit}", category).contains("size_too_small")
    expect not usual.outcome("{least} {unit}", category).contains("size_too")
    expect not usual.outcome("{most} {unit}", category).contains("size_too")
    expect usual.outcome("{most},1 {unit}", category).contains("size_too_large")
  }
}

test "a count is flagged just above its category's built-in largest" {
  (category, most) = each(
    ("Yumurta", 200),
    ("Tuvalet Kağıdı", 200),
    ("Kağıt Havlu", 200),
    ("Çöp Torbası", 200),
    ("Bebek Bezi", 500),
    ("Diğer", 2000),
  )
  expect not usual.outcome("1 ADET", category).contains("size_too")
  expect not usual.outcome("{most} ADET", category).contains("size_too")
  expect usual.outcome("{most + 1} ADET", category).contains("size_too_large")
}

test "so many of a multipack are held with both totals, however many it has" (grams: Grams) {
  for inner in 2..=6 {
    for outer in 2..=6 {
      multipack = sim.one_of(["{inner}X{grams} G", "{grams} G X {inner}"])
      count = "{outer} {sim.one_of(["PAKET", "ADET", "PK."])}"
      both = "{outer * inner * grams} g in {outer * inner} or {inner * grams} g in {inner}"
      for title in [
        "{count} TON {multipack}",
        "TON {multipack} {count}",
        "TON ({multipack}) X {outer}{sim.one_of(["", "'Lİ"])}",
      ] {
        expect (title, usual.candidates(title)) == (title, both)
      }

      expect (inner, count, usual.reading("MENDİL {inner}X56 ADET {count}"))
        == (inner, count, "review")
    }
  }
}

test "running an amount on to a letter never gets it priced as another" (count: Count) {
  for letter in "ABCÇDEFGĞHIİJKLMNOÖPRSŞTUÜVYZ".chars {
    for amount in ["{count} KG", "{count},5LT", "{count}{any_times()}330 ML", any_count(count).0] {
      title = "ÜRÜN {letter}{amount}"
      is_unit = letter is 'G' | 'L'
      expect (title, usual.reading(title))
        == (title, if is_unit { usual.reading(amount) } else { "review" })
    }
  }
}

test "so many times some quality is held, in any category and beside any size" (count: Count) {
  for (category, unit, least, _) in pack_sizes {
    quality = sim.one_of(["PROTEİN", "KONSANTRE", "GÜÇLÜ", "KAKAOLU", "UZUN ÖMÜRLÜ"])
    boast = "{sim.one_of(["{count}X", "{count} X DAHA", "X{count} DAHA"])} {quality}"
    for title in [boast, "{boast} {least} {unit}", "{least} {unit} {boast}"] {
      expect (category, title, usual.reading(title, category)) == (category, title, "review")
    }
  }
}

test "every count from 2 to 99 reads in words as it does in digits" {
  tens = ["", "ON", "YİRMİ", "OTUZ", "KIRK", "ELLİ", "ALTMIŞ", "YETMİŞ", "SEKSEN", "DOKSAN"]
  endings = ["", "LU", "Lİ", "LU", "LI", "Lİ", "LI", "Lİ", "Lİ", "LI"]
  ones = ["", "BİRLİ", "İKİLİ", "ÜÇLÜ", "DÖRTLÜ", "BEŞLİ", "ALTILI", "YEDİLİ", "SEKİZLİ", "DOKUZLU"]
  space = each("", " ")
  rest = each("", " 200 ML", " X 200 ML")
  for n in 2..=99 {
    words = tens[n / 10] + if n % 10 == 0 { "{endings[n / 10]}" } else { space + ones[n % 10] }
    expect (words, usual.outcome("SODA {words}{rest}", "Maden Suyu"))
      == (words, usual.outcome("SODA {n}'Lİ{rest}", "Maden Suyu"))
  }
}

test "a leading point isn't dropped after a mark that opens an amount" (digits: Count) {
  for lead in [" ", " (", " [", " NET:", " 6*", " 6×"] {
    title = "SU{lead}{sim.one_of([".", ","])}{digits} LT"
    expect (title, usual.candidates(title, "Su")) == (title, "")
  }

  expect usual.reading("SU{each(",", " NET.", " (PET),")}{digits} LT") == "{digits}000 ml"
}

test "a number that an unknown word may measure is never a number of pieces" (n: Count) {
  for lead in ["4 ADET", "2'Lİ", "İKİLİ ", "2X6 RULO", "", "15 M", "53-62 G"] {
    number = sim.one_of(["{n}", "{n}+1", "({n}+1)"])
    gap = sim.one_of(["", " ", " (", "-", "'", ". "])
    title = "ÜRÜN {lead}{any_times()}{number}{gap}{any_unknown_word()}"
    for category in ["Gıda", "Su", "Kağıt Havlu"] {
      expect (title, few_units.outcome(title, category)) == (title, "review")
    }
  }
}

test "a container after a count, or any word after a size's count, changes nothing" (n: Count) {
  for word in ["PAKET", "KUTU", "ŞİŞE", "SISE", "KOLİ", "(Koli)"] {
    counted = "ÜRÜN {sim.one_of(["4 ADET", "90'LI", "", "15 M"])}{any_times()}{n}"
    expect few_units.outcome(counted).contains(" piece ")
    expect (counted, few_units.outcome("{counted} {word}")) == (counted, few_units.outcome(counted))
  }

  for category in ["Süt", "Çöp Torbası"] {
    sized = "ÜRÜN {sim.one_of(["100 ML", "1/5 LT", "2X80 G"])}{any_times()}{n}"
    expect few_units.outcome("{sized} {any_unknown_word()}", category)
      == few_units.outcome(sized, category)
  }

  expect usual.reading("SÜT (100 ML){any_times()}{n} {any_unknown_word()}", "Süt")
    == "{n}00 ml in {n}"
}

test "no brand's number is a factor of the amount, on either side of a times sign" (n: Count) {
  amount = sim.one_of(["330 ML", "30X80 G", "1/5 LT", "(1 KG)", "40 ADET"])
  bonus = sim.one_of(["", " + 30 ML HEDİYE", " + 1 ADET"])
  category = sim.one_of(["Gıda", "Süt", "Yumurta"])
  for (name, title) in [
    ("{n}Gün", "{amount}{any_times()}{n}{any_space()}GÜN{bonus}"),
    ("Ege {n}", "EGE {n}{any_times()}{amount}{bonus}"),
    ("X{n}", "{amount} X{n}{bonus}"),
  ] {
    listed = Brands([brands.Entry { name }, brands.Entry { name: "Pınar" }])
    for (written, brand) in [(title, name), ("PINAR {title}", "Pınar")] {
      made = Job { ..usual, brands: listed }.listing(written, category)
      expect (written, outcome_of(made), made.brand) == (written, "review", some(brand))
    }
  }

  // Elsewhere, the same number is a count.
  expect usual.reading("7UP 330 ML{any_times()}7") == "2310 ml in 7"
  expect usual.reading("EGE 35 35{any_times()}{n} G") == "{35 * n} g in 35"
}

fn any_count_of_one() -> Str {
  sim.one_of(["1 ADET", "1AD.", "1 PAKET", "1 RULO", "1'Lİ", "TEKLİ"])
}

test "a count of one and a larger count are held, in either order and with anything between" (
  n: Count,
) {
  one = any_count_of_one()
  larger = sim.one_of([any_count(n).0, "ON İKİLİ", "1 DÜZİNE"])
  (size, category) = sim.one_of([("", "Gıda"), ("", "Yumurta"), ("100 ML", "Süt")])
  for gap in [
    " (KOLİ İÇİ ", " = ", " / ", ", ", " SADE ", " X LARGE ", " 55X60 CM ", " 4+ BEDEN ",
  ] {
    for counts in ["{one} {larger}", "{one}{gap}{larger}", "{larger}{gap}{one}"] {
      title = "ÜRÜN {size} {counts}"
      expect (title, usual.reading(title, category)) == (title, "review")
    }
  }
}

test "a count of one changes nothing just after a count, past a times sign or by a multipack" (
  n: Count,
) {
  one = any_count_of_one()
  category = sim.one_of(["Gıda", "Süt", "Yumurta"])
  for (title, plain) in [
    ("{n}'Lİ {one}", "{n}'Lİ"),
    ("2X{n} ADET {one}", "2X{n} ADET"),
    ("{one} KOLİ X {n}", "X {n}"),
    ("{one} X ALTILI", "ALTILI"),
    ("1 X KOLİ {n}'Lİ", "{n}'Lİ"),
    ("({n}'Lİ) X 1", "{n}'Lİ"),
    ("{one} SADE {n}X200 ML", "{n}X200 ML"),
    ("200 ML X {n} ({one})", "200 ML X {n}"),
    ("{one} (1 ADET)", "1 ADET"),
  ] {
    expect (title, usual.outcome("ÜRÜN {title}", category))
      == (title, usual.outcome("ÜRÜN {plain}", category))
  }
}

fn dots(text: Str) -> List<Bool> {
  text.char_list().filter(c => c is 'I' | 'ı' | 'İ' | 'i').map(c => c is 'İ' | 'i')
}

test "any jumble gets a listing that keeps each I's dot and every digit" (seed: u32) {
  var rng = random.new(seed)
  for _ in 0..100 {
    var title = ""
    for _ in 0..=rng.below(12) {
      title.add(fragments[rng.below(fragments.size)] + " ".repeat(rng.below(2)))
    }

    for category in ["Diğer", "Yumurta"] {
      made = usual.listing(title, category)
      expect (title, dots(made.title), digits(made.title)) == (title, dots(title), digits(title))
    }
  }
}

test "any text gets a listing" (title: Text, category: Text, price: Price) {
  _ = usual.listing(title, category, price)
}

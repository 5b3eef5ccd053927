// Titles with several counts, a count in words, or a number that only looks like a count.
import sim
import ./jobs { few_units, grocer, usual }
import ./title_parts { Count, Grams, any_count, any_times, any_unknown_word, pack_sizes }

// ## Several counts

test "two packs of a twin pack are held with both totals" {
  expect usual.candidates("TON 2X160 G 2 PAKET", "Konserve") == "640 g in 4 or 320 g in 2"
  expect usual.candidates("TON 2X160 G (SÜZME 104 G) X 2", "Konserve") == "416 g in 4 or 208 g in 2"
  expect usual.reading("TON 2X160 G 2'Lİ 2 PAKET") == "review"
  expect usual.reading(each("TON 2X160 G 2'Lİ PAKET", "TON İKİLİ 160 G + 160 G")) == "320 g in 2"
}

test "so many of a multipack are held with both totals, however many it has" (grams: Grams) {
  for inner in 2..=6 {
    for outer in 2..=6 {
      multipack = sim.one_of(["{inner}X{grams} G", "{grams} G X {inner}"])
      count = "{outer} {sim.one_of(["PAKET", "ADET", "PK."])}"
      both = "{outer * inner * grams} g in {outer * inner} or {inner * grams} g in {inner}"
      for title in [
        "{count} TON {multipack}",
        "TON {multipack} {count}",
        "TON ({multipack}) X {outer}{sim.one_of(["", "'Lİ"])}",
      ] {
        expect (title, usual.candidates(title)) == (title, both)
      }

      expect (inner, count, usual.reading("MENDİL {inner}X56 ADET {count}"))
        == (inner, count, "review")
    }
  }
}

test "a larger count doesn't overrule a count of one" {
  can = each("KOLA 330 ML 1 ADET (KOLİ İÇİ 24 ADET)", "KOLA 330 ML (KOLİ İÇİ 24 ADET) 1 ADET")
  expect usual.outcome(can, "Gazlı İçecek") == "review"
  expect usual.candidates("KAĞIT HAVLU 1 RULO = 6 RULO", "Kağıt Havlu") == "6 piece in 6 or 1 piece"
}

test "one pack of several is still priced by what it holds" {
  expect usual.outcome("YUMURTA 30'LU 1 ADET", "Yumurta", 150) == "30 piece in 30 at 5.00"
  expect usual.outcome("YUMURTA 1 ADET X 30'LU", "Yumurta", 150) == "30 piece at 5.00"
  expect usual.outcome("1 ADET SÜT 6X200 ML", "Süt") == "1200 ml in 6 at 75.00"
}

fn any_count_of_one() -> Str {
  sim.one_of(["1 ADET", "1AD.", "1 PAKET", "1 RULO", "1'Lİ", "TEKLİ"])
}

test "a count of one and a larger count are held, in either order and with anything between" (
  n: Count,
) {
  one = any_count_of_one()
  larger = sim.one_of([any_count(n).0, "ON İKİLİ", "1 DÜZİNE"])
  (size, category) = sim.one_of([("", "Gıda"), ("", "Yumurta"), ("100 ML", "Süt")])
  for gap in [
    " (KOLİ İÇİ ", " = ", " / ", ", ", " SADE ", " X LARGE ", " 55X60 CM ", " 4+ BEDEN ",
  ] {
    for counts in ["{one} {larger}", "{one}{gap}{larger}", "{larger}{gap}{one}"] {
      title = "ÜRÜN {size} {counts}"
      expect (title, usual.reading(title, category)) == (title, "review")
    }
  }
}

test "a count of one changes nothing just after a count, past a times sign or by a multipack" (
  n: Count,
) {
  one = any_count_of_one()
  category = sim.one_of(["Gıda", "Süt", "Yumurta"])
  for (title, plain) in [
    ("{n}'Lİ {one}", "{n}'Lİ"),
    ("2X{n} ADET {one}", "2X{n} ADET"),
    ("{one} KOLİ X {n}", "X {n}"),
    ("{one} X ALTILI", "ALTILI"),
    ("1 X KOLİ {n}'Lİ", "{n}'Lİ"),
    ("({n}'Lİ) X 1", "{n}'Lİ"),
    ("{one} SADE {n}X200 ML", "{n}X200 ML"),
    ("200 ML X {n} ({one})", "200 ML X {n}"),
    ("{one} (1 ADET)", "1 ADET"),
  ] {
    expect (title, usual.outcome("ÜRÜN {title}", category))
      == (title, usual.outcome("ÜRÜN {plain}", category))
  }
}

// ## Counts in words

test "a count in words isn't overlooked" {
  expect usual.outcome(each("KOLA ÇİFT PAKET 1 L", "KOLA İKİ X 1 L", "KOLA İKİLİ 1 L")) == "review"
}

test "a count in words is read whole" {
  expect usual.reading("SODA {each("ON İKİLİ", "ONİKİLİ")} 200 ML", "Maden Suyu") == "2400 ml in 12"
  expect usual.reading("YUMURTA OTUZLU ADET", "Yumurta") == "30 piece in 30"
  expect usual.reading(each("SU İKİ ŞİŞE 1 L", "MENDİL YÜZ YİRMİLİ")) == "review"
  expect usual.reading("ÇİFT YÜZLÜ BANT İKİLİ") == "2 piece in 2"
}

test "every count from 2 to 99 reads in words as it does in digits" {
  tens = ["", "ON", "YİRMİ", "OTUZ", "KIRK", "ELLİ", "ALTMIŞ", "YETMİŞ", "SEKSEN", "DOKSAN"]
  endings = ["", "LU", "Lİ", "LU", "LI", "Lİ", "LI", "Lİ", "Lİ", "LI"]
  ones = ["", "BİRLİ", "İKİLİ", "ÜÇLÜ", "DÖRTLÜ", "BEŞLİ", "ALTILI", "YEDİLİ", "SEKİZLİ", "DOKUZLU"]
  space = each("", " ")
  rest = each("", " 200 ML", " X 200 ML")
  for n in 2..=99 {
    words = tens[n / 10] + if n % 10 == 0 { "{endings[n / 10]}" } else { space + ones[n % 10] }
    expect (words, usual.outcome("SODA {words}{rest}", "Maden Suyu"))
      == (words, usual.outcome("SODA {n}'Lİ{rest}", "Maden Suyu"))
  }
}

test "a bare DEMET is one, and ÇİFTLİ is two" {
  expect grocer.outcome("MAYDANOZ DEMET") == "1 piece at 90.00"
  expect grocer.outcome("TON BALIĞI ÇİFTLİ X 160 G") == "320 g in 2 at 281.25"
}

// ## A number beside a times sign that isn't a count

test "a size with an unlisted unit isn't a count" {
  title = each("SU 4 ADET X 5 LİTRELİK", "MAKARNA 2'Lİ X 500 GRM", "HAVLU 12 RULO X 150 YAPRAK")
  expect few_units.outcome(title) == "review"
  expect few_units.outcome("ISLAK HAVLU 90'LI X 3 KUTU") == "270 piece in 3 at 0.33"
  expect few_units.outcome("SÜT 200 ML X 6 ÇİLEKLİ") == "1200 ml in 6 at 75.00"
}

test "a number that an unknown word may measure is never a number of pieces" (n: Count) {
  for lead in ["4 ADET", "2'Lİ", "İKİLİ ", "2X6 RULO", "", "15 M", "53-62 G"] {
    number = sim.one_of(["{n}", "{n}+1", "({n}+1)"])
    gap = sim.one_of(["", " ", " (", "-", "'", ". "])
    title = "ÜRÜN {lead}{any_times()}{number}{gap}{any_unknown_word()}"
    for category in ["Gıda", "Su", "Kağıt Havlu"] {
      expect (title, few_units.outcome(title, category)) == (title, "review")
    }
  }
}

test "a container after a count, or any word after a size's count, changes nothing" (n: Count) {
  for word in ["PAKET", "KUTU", "ŞİŞE", "SISE", "KOLİ", "(Koli)"] {
    counted = "ÜRÜN {sim.one_of(["4 ADET", "90'LI", "", "15 M"])}{any_times()}{n}"
    expect few_units.outcome(counted).contains(" piece ")
    expect (counted, few_units.outcome("{counted} {word}")) == (counted, few_units.outcome(counted))
  }

  for category in ["Süt", "Çöp Torbası"] {
    sized = "ÜRÜN {sim.one_of(["100 ML", "1/5 LT", "2X80 G"])}{any_times()}{n}"
    expect few_units.outcome("{sized} {any_unknown_word()}", category)
      == few_units.outcome(sized, category)
  }

  expect usual.reading("SÜT (100 ML){any_times()}{n} {any_unknown_word()}", "Süt")
    == "{n}00 ml in {n}"
}

test "twice as absorbent isn't two rolls" {
  expect usual.reading("KAĞIT HAVLU 2X DAHA EMİCİ", "Kağıt Havlu") == "review"
  expect usual.reading("AYRAN 2X PROTEİN 250 ML", "Ayran") == "review"
  expect usual.reading(each("6 X PINAR SÜT 200 ML", "SÜT 200 ML 6X"), "Süt") == "1200 ml in 6"
}

test "so many times some quality is held, in any category and beside any size" (count: Count) {
  for (category, unit, least, _) in pack_sizes {
    quality = sim.one_of(["PROTEİN", "KONSANTRE", "GÜÇLÜ", "KAKAOLU", "UZUN ÖMÜRLÜ"])
    boast = "{sim.one_of(["{count}X", "{count} X DAHA", "X{count} DAHA"])} {quality}"
    for title in [boast, "{boast} {least} {unit}", "{least} {unit} {boast}"] {
      expect (category, title, usual.reading(title, category)) == (category, title, "review")
    }
  }
}

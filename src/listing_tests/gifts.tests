// Titles with a bonus, a gift or a second item.
import sim
import ./jobs { few_units, grocer, usual }
import ./title_parts { Count, Grams, any_space, pack_sizes }

// ## A bonus or a second item

test "a bonus isn't added twice, or left out" {
  expect usual.candidates("ÇAY 600 G (+100 G HEDİYE DAHİL)", "Çay") == "600 g or 700 g"
  expect usual.candidates("ÇAY 500 G + %20", "Çay") == "500 g or 600 g"
  expect usual.reading("ÇAY 500 G + %20 İNDİRİM") == "500 g"
}

test "a bonus that may be included is offered both ways" (tens: Count) {
  included = "{sim.one_of(["HEDİYE", "BEDAVA"])} {sim.one_of(["DAHİL", "(DAHİLDİR)"])}"
  for bonus in [
    "+{any_space()}{10 * tens} G {included}",
    "+{any_space()}%10",
    "(+10%)",
    "%10 BEDAVA",
  ] {
    expect (bonus, usual.candidates("ÇAY {100 * tens} G {bonus}", "Çay"))
      == (bonus, "{100 * tens} g or {110 * tens} g")
  }
}

test "a percentage before EKSTRA may be a bonus, unless it's a grade" {
  expect grocer.outcome("ÇİKOLATA %70 EKSTRA BİTTER 80 G") == "80 g at 1125.00"
  expect grocer.candidates("CİPS 100 G %20 EKSTRA") == "100 g or 120 g"
}

test "what a plus joins on isn't a count of the product, or its drained weight" {
  expect usual.reading("SÜT {each("200 ML + 4 ADET PİPET", "6X200 ML + 1 ADET")}", "Süt")
    == "review"
  expect usual.reading("PETEK BAL 850 G + SÜZME 460 G") == "review"
  expect usual.reading("SÜT 200 ML 1+ YAŞ 6'LI", "Süt") == "1200 ml in 6"
}

test "a plus in a flavor or a bonus joins on no second item" {
  expect usual.reading(each("SÜT 200 ML ÇİLEK+MUZ 6'LI", "SÜT 4'LÜ + 2 ADET 200 ML"), "Süt")
    == "1200 ml in 6"
  expect usual.reading(
    "PRİMA 11 KG {each("40+4 ADET", "40 + 4'LÜ", "GECE+GÜNDÜZ 44'LÜ")} BEBEK BEZİ"
  ) == "44 piece in 44"
}

test "a size and a count of what may be a second item are held in any category" (count: Count) {
  for (category, unit, least, _) in pack_sizes {
    size = "{least} {unit}"
    pieces = "{sim.one_of([1, Int(count)])} {sim.one_of(["ADET", "PAKET"])}"
    plus = "{any_space()}+{any_space()}"
    for title in [
      "{size}{plus}{pieces}",
      "{size} SADE{plus}{pieces} KAŞIK",
      "{size}{plus}KAŞIK {count}'Lİ",
      "KAŞIK {pieces}{plus}{size}",
      "{size} {pieces} KAŞIK HEDİYE",
    ] {
      expect (category, title, usual.reading(title, category)) == (category, title, "review")
    }
  }
}

test "a second item is never the first one's drained weight" (grams: Grams) {
  second = each("SÜZME {grams} G", "{grams} G SÜZME", "({grams} G SÜZME)")
  title = "BAL {2 * grams} G{any_space()}{each("+", "&")}{any_space()}{second}"
  expect (title, usual.reading(title)) == (title, "review")
}

// ## Gift words

test "a gift of another product doesn't get into the amount" {
  (title, category) = each(
    ("BEBEK BEZİ 40'LI + 56'LI HEDİYE ISLAK MENDİL", "Bebek Bezi"),
    ("ÇAY 1 KG + 500 G HEDİYE ŞEKER", "Çay"),
    ("SÜT 200 ML 4 ADET RENKLİ PİPET HEDİYE", "Süt"),
    ("DİŞ FIRÇASI + 15 ML DİŞ MACUNU HEDİYE", "Bakım"),
    ("DİŞ FIRÇASI (15 ML DİŞ MACUNU HEDİYELİ)", "Bakım"),
    ("15 ML DİŞ MACUNU HEDİYELİ DİŞ FIRÇASI", "Bakım"),
    ("DİŞ FIRÇASI ADET+ 15 ML DİŞ MACUNU HEDİYE", "Bakım"),
    ("KOLA 12'Lİ 330 ML + 1 LT HEDİYE", "Gazlı İçecek"),
    ("YOĞURT 1 KG SÜZME 500 G HEDİYE", "Yoğurt"),
    ("BEBEK BEZİ 40'LI + 2'Lİ RULO HAVLU HEDİYE", "Bebek Bezi"),
    ("BEBEK BEZİ 40'LI + 56'LI 2 KATLI MENDİL HEDİYE", "Bebek Bezi"),
  )
  expect few_units.outcome(title, category) == "review"
}

test "a reviewer is offered the product's amount without the gift" {
  expect usual.candidates("BEBEK BEZİ 40'LI + 56'LI HEDİYE ISLAK MENDİL", "Bebek Bezi")
    == "96 piece in 96 or 40 piece in 40"
  expect usual.candidates("SÜT 6'LI 200 ML OYUNCAK HEDİYELİ", "Süt")
    == "1200 ml in 6 or 200 ml in 6"
}

test "a bonus of the same product, or a gift with no amount, leaves a title priced" {
  bonus = "ÇAY 1 KG + 500 G {each("HEDİYE", "HEDİYELİ PAKET")}"
  expect (usual.outcome(bonus, "Çay", 300), few_units.outcome(bonus))
    == ("1500 g at 200.00", "1500 g at 60.00")
  glass = each("ÇAY 1 KG CAM BARDAK HEDİYELİ", "BARDAK HEDİYELİ ÇAY 1 KG")
  expect usual.outcome(glass, "Çay", 300) == "1000 g at 300.00"
  expect usual.outcome("SU 12X500 ML + 500 ML HEDİYE", "Su", 130) == "6500 ml in 13 at 20.00"
}

fn any_gift_word() -> Str {
  sim.one_of([
    "HEDİYE", "HEDİYELİ", "Hediyeli", "HEDIYE", "BEDAVA", "ÜCRETSİZ", "BONUS", "HEDİYESİ",
  ])
}

fn any_amount(n: Count) -> Text {
  sim.one_of(["{n}00 G", "{n}00 ML", "{n}X200 ML", "{n}'Lİ", "{n} ADET", "2X{n} ADET", "İKİLİ"])
}

// A gift's amount, its name and a gift word, in each order.
fn gifts_of(amount: Str) -> List<Text> {
  name = sim.one_of(["ŞEKER", "CAM BARDAK", "RENKLİ KAĞIT PİPET", "PAKET ÇAY"])
  word = any_gift_word()
  [
    "{amount} {name} {word}",
    "{amount} {word} {name}",
    "{name} {amount} {word}",
    "{name} {word} {amount}",
    "{word} {amount} {name}",
    "{word} {name} {amount}",
  ]
}

test "a title with a gift's amount is held, wherever the gift and its words stand" (
  a: Count,
  b: Count,
) {
  category = sim.one_of(["Gıda", "Süt", "Çay", "Gazlı İçecek"])
  product = "ÜRÜN {any_amount(a)}"
  for gift in gifts_of(any_amount(b)) {
    for title in [
      "{product} {gift}",
      "{product} + {gift}",
      "{product} ({gift})",
      "{gift} {product}",
      "ÜRÜN{any_space()}+{any_space()}{gift}",
      "ÜRÜN ({gift})",
      "ÜRÜN [(YENİ) {gift}]",
    ] {
      expect (title, usual.reading(title, category)) == (title, "review")
    }
  }

  title = "{any_amount(b)} CAM BARDAK {any_gift_word()} ÜRÜN"
  expect (title, usual.reading(title, category)) == (title, "review")
}

test "a gift with no amount changes nothing, first or last in a title with one amount" (n: Count) {
  lead = sim.one_of(["", "(YENİ)", "%3 YAĞLI", "4+ NUMARA", "15+ KG", "(7-14 KG)"])
  product = "ÜRÜN {lead} {sim.one_of([any_amount(n), "({n}+1)X200 ML", "KG"])}"
  gift = "CAM BARDAK {any_gift_word()}"
  for title in [
    "{gift} {product}",
    "{product} {gift}",
    "{product} + {gift} PAKET",
    "{product} ({gift})!",
  ] {
    expect (title, usual.outcome(title)) == (title, usual.outcome(product))
  }
}

test "BEDAVA marks a bonus as free, but BEDAVADIR and HEDİYEDİR only hold a title" {
  expect grocer.outcome("ÇAY 1 KG + 500 G BEDAVA") == "1500 g at 60.00"
  expect grocer.candidates("ÇAY 1 KG + 500 G BEDAVADIR") == "1000 g or 1500 g"
  expect grocer.candidates("DİŞ FIRÇASI + 15 ML MACUN HEDİYEDİR") == "15 ml"
}

// README.md lists the two that are priced as misread.
test "only a word that marks it as free holds a percentage, or a cloth after a size" {
  expect grocer.reading("ÇAY 500 G %20 BEDAVA") == "review"
  expect grocer.reading("ÇAY 500 G %20 BEDAVADIR") == "500 g"
  expect grocer.reading("DETERJAN 2X4 KG TEMİZLİK BEZİ HEDİYELİ") == "review"
  expect grocer.reading("DETERJAN 2X4 KG TEMİZLİK BEZİ HEDİYEDİR") == "2 piece in 2"
}

test "a plus that's run on may join on a gift, and one after a unit may join two items" {
  for (words, before_gift, between_items) in [
    ("1+ YAŞ", "200 ml", "1200 ml in 6"),
    ("1+YAŞ", "review", "1200 ml in 6"),
    ("ÇİLEK+MUZ", "review", "1200 ml in 6"),
    ("7-14 KG+ SADE", "200 ml", "review"),
    ("ÇİLEK + MUZ", "review", "review"),
  ] {
    expect (words, usual.reading("SÜT {words} 200 ML KUPA HEDİYELİ", "Süt")) == (words, before_gift)
    expect (words, usual.reading("SÜT 200 ML {words} 6'LI", "Süt")) == (words, between_items)
  }
}

// ## A gift that's sold by the piece

test "a gift of cloths doesn't make a detergent sold by the piece" {
  expect usual.reading("DETERJAN 4 KG + TEMİZLİK BEZİ 3'LÜ") == "review"
  expect usual.reading("YÜZEY TEMİZLEYİCİ 2X2,5 L TEMİZLİK BEZİ HEDİYELİ") == "review"
}

test "goods that are sold by the piece hide their own size, and not another item's" (n: Count) {
  for name in ["BEBEK BEZİ", "TEMİZLİK BEZLERİ", "ÇÖP TORBASI", "BUZDOLABI POŞETİ"] {
    size = "{n} {sim.one_of(["KG", "LT", "ML"])}"
    plus = sim.one_of(["+", " + ", " +"])
    for (title, meant) in [
      ("JEL {size}{plus}{name} {n}'Lİ", "review"),
      ("JEL 2X{size} {name} HEDİYELİ", "review"),
      ("JEL {size} {n}'Lİ {name} BEDAVA", "review"),
      ("{size} {name} {n}'Lİ", "{n} piece in {n}"),
      ("{size}+ {name} {n}'Lİ + MENDİL HEDİYE", "{n} piece in {n}"),
      ("{name} {n}'Lİ {size}{plus}{name} ÇANTASI", "{n} piece in {n}"),
    ] {
      expect (title, usual.reading(title, sim.one_of(["Diğer", "Un"]))) == (title, meant)
    }
  }
}

test "a dash in a bin bag's name leaves it sold by the piece, but hides that it's an added item" {
  bag = each("ÇÖP POŞETİ", "ÇÖP-TORBASI")
  expect grocer.outcome("{bag} 30 LT 15'Lİ") == "15 piece in 15 at 6.00"
  expect grocer.reading("JEL 2X4 KG + ÇÖP TORBASI") == "review"

  // README.md lists this as misread.
  expect grocer.reading("JEL 2X4 KG + ÇÖP-TORBASI") == "2 piece in 2"
}

// Weights that aren't the net weight.
import sim
import ./jobs { few_units, usual }
import ./title_parts { Count, Grams }

// ## Nutrients

test "grams of fat aren't the net weight, and nor is a net weight grams of protein" {
  expect usual.reading("YOĞURT {each("3 G YAĞ", "YAĞ ORANI 3 G", "PROTEİN: 15 G")}") == "review"
  expect usual.reading("YOĞURT 500 G PROTEİNLİ + 30 G GRANOLA") == "review"
  expect usual.reading(each("ZEYTİN YAĞI 50 G", "PROTEİN BAR 50 G", "50 G PROTEİN BAR")) == "50 g"
}

type Serving = Int where 1 <= it <= 99

test "no title is priced by its grams of a nutrient" (grams: Serving) {
  for nutrient in ["YAĞ", "PROTEİN", "LİF", "KAFEİN"] {
    labels = ["", ":", " ORANI", " MİKTARI:", " İÇERİĞİ"].map(it => "{nutrient}{it} {grams} G")
    for written in labels
        + ["{grams} G {nutrient}", "({grams},5GR. {nutrient})", "{grams}G YAĞLI"] {
      expect (written, usual.outcome("YOĞURT {written}").contains(" at ")) == (written, false)
    }
  }
}

test "a weight that's too much for a nutrient is never passed over" (more: Grams, other: Serving) {
  for net in ["{99 + more} G", "{more} KG", "4X{more} G"] {
    expect (net, usual.reading("{net} YAĞLI PEYNİR")) == (net, usual.reading(net))
    for word in ["PROTEİN", "PROTEİNLİ", "LİF", "KAFEİN", "YAĞ"] {
      title = "{net} {word} + {other} G GRANOLA"
      expect (title, usual.reading(title)) == (title, "review")
    }
  }
}

// ## Gross weights

test "a label after its weight doesn't make the net weight the gross one" {
  expect usual.candidates("ZEYTİN 1000 G BRÜT 800 G NET") == "1000 g or 800 g"
}

test "of a net and a gross weight, the gross one never sets the price" (grams: Grams, jar: Grams) {
  net = "{grams} G"
  gross = "{grams + jar} G"
  label = each("BRÜT", "(BRÜT)", "BRÜT AĞIRLIK", "BRUT /")
  for (title, meant) in [
    ("NET {net} {label} {gross}", "{grams} g"),
    ("{label} {gross} NET {net}", "{grams} g"),
    ("{gross} {label} {net} NET", "review"),
    ("{net} NET {gross} {label}", "review"),
  ] {
    expect (title, usual.reading(title)) == (title, meant)
  }
}

test "a lone gross weight doesn't set the price" {
  expect few_units.outcome(each("ZEYTİN 1 KG BRÜT", "ZEYTİN 1 KG (BRÜT)")) == "review"
  expect few_units.outcome("ZEYTİN 800 G BRÜT 1 KG") == "800 g at 112.50"
}

test "a lone weight before BRÜT is held, whatever else the title has" (grams: Grams, n: Count) {
  for weight in ["{grams} G", "({n} KG)", "{n}X{grams}GR.", "{grams} G X {n}", "YARIM KİLO", "KG"] {
    for rest in [
      "",
      "ADET",
      "{n}'Lİ",
      "%3 YAĞLI",
      "SADE 5 G PROTEİN",
      "3-5 G",
      "SADE 1 LT",
      "/KG",
    ] {
      label = sim.one_of(["BRÜT", "(BRÜT)", "[Brut]", "( BRÜT AĞIRLIK )", "- BRÜT"])
      title = sim.one_of(["ÜRÜN {weight} {label} {rest}", "{rest} SADE {weight} {label}"])
      category = sim.one_of(["Gıda", "Konserve", "Un", "Sıvı Yağ"])
      expect (category, title, usual.reading(title, category)) == (category, title, "review")
    }
  }

  // These have an amount that the gross weight is no rival to.
  expect usual.reading("ZEYTİN {2 * grams} G BRÜT SÜZME AĞIRLIK {grams} G") == "{grams} g"
  expect usual.reading("ZEYTİN KG BRÜT {1000 + grams} G") == "1000 g"
  expect usual.reading("BEBEK BEZİ {n}'Lİ {grams} G BRÜT") == "{n} piece in {n}"
}

// ## The shopper's weight

test "a slimming tea doesn't weigh a kilogram" {
  expect usual.reading("KİLO KONTROL ÇAYI") == "no quantity"
  expect usual.listing("KİLO KONTROL ÇAYI").title == "Kilo Kontrol Çayı"
}

test "KİLO is an amount when it's the product's, and not when it's the shopper's" (grams: Grams) {
  amount = sim.one_of(["", "{grams} G", "{grams}'Lİ", "KİLO", "(KİLO)", "KİLO FİYATI"])
  expect usual.reading("ÇAY KİLO{sim.one_of(["", " FİYATI", " İLE", " YERLİ", " ALMAN"])}")
    == "1000 g"
  for aim in ["KONTROL", "KONTROLÜ", "ALDIRICI", "ALMA", "VERDİRİCİ", "VERME", "YÖNETİMİ"] {
    title = "KİLO {aim} ÇAYI {amount}"
    expect (title, usual.outcome(title)) == (title, usual.outcome("ÇAY {amount}"))
  }
}

// Two numbers that may be a range. diapers.tests has those of a baby's weight.
import sim
import ./jobs { few_units, grocer, usual }
import ./title_parts { Count, Grams, any_space }

test "a range of weights still leaves the amount alone" {
  expect few_units.outcome("LEVREK 100-500 GR ADET") == "1 piece at 90.00"
  expect few_units.outcome("YUMURTA 53/62 GR 30'LU") == "30 piece in 30 at 3.00"
  expect few_units.outcome("KÖPEK MAMASI {each("1-10", "0-10")} KG IRKLAR 3 KG")
    == "3000 g at 30.00"
}

test "a range that has its own unit doesn't need a bare KG" {
  expect usual.reading(each("KARPUZ KG 5-7 KG", "HAMSİ KG (10-15 G)", "PEYNİR KG 6-8 AY"))
    == "1000 g"
}

test "two numbers that aren't a range aren't dropped as one" {
  title = each(
    "MISIR 3'LÜ 210/140 G",
    "MISIR 340/285 G",
    "KOLA 24/330 ML ADET",
    "APTAMİL 2 - 800 G 2'Lİ",
    "LEVREK 100-501 GR ADET",
  )
  expect few_units.outcome(title) == "review"
}

// A number of tenths, with either decimal point, or with a dot for its thousands.
fn any_numeral(tenths: Int, has_thousands: Bool) -> Text {
  whole = tenths / 10
  if tenths % 10 != 0 { return "{whole}{sim.one_of([",", "."])}{tenths % 10}" }
  is_grouped = has_thousands and whole >= 1000 and Sim.below(2) == 0
  if is_grouped { "{whole / 1000}.{(whole % 1000).zero_pad(3)}" } else { "{whole}" }
}

test "two weights or volumes are passed over only if they could be a range" (first: Grams) {
  low = 10 * first
  for unit in ["G", "MG", "KG", "ML", "LT"] {
    for high in [0, low - 1, low, low + 1, 5 * low, 5 * low + 1, 10 * Sim.below(9000)] {
      top = any_numeral(high, unit is not "KG" | "LT") + any_space() + unit
      dash = sim.one_of(["-", "–", "/", " - ", " / ", "{unit}-"])
      pair = "{first}{dash}{top}"
      if first == 1 and dash.contains("/") { continue }  // Fractions have their own tests.

      is_range = high > low and (unit == "KG" or high <= 5 * low)
      rest = sim.one_of(["", "ADET", "3'LÜ", "750 G"])
      title = sim.one_of(["ÜRÜN {pair} {rest}", "ÜRÜN {rest} {pair}"])
      expect (title, usual.reading(title))
        == (title, if is_range { usual.reading(rest) } else { "review" })
      expect (title, usual.reading(title, "Yumurta")) == (title, usual.reading(rest, "Yumurta"))
    }
  }
}

test "falling numbers are held with any dash, and only before a weight or a volume" (n: Count) {
  expect usual.reading("ÜRÜN {n + 1}{each("‐", "—", "−")}{n}{each("", "+")} KG 3'LÜ") == "review"
  for rest in ["", "AY", "CM", "ADET"] {
    expect usual.reading("ÜRÜN 750 G {n + 1}/{n} {rest}") == "750 g"
  }
}

test "an en dash makes a range of grams, and an em dash doesn't" {
  expect grocer.outcome("LEVREK 400–600 G KG") == "1000 g at 90.00"
  expect grocer.candidates("LEVREK 400—600 G KG") == "600 g or 1000 g"
}

// Items that have a case count.
import sim
import /src/listing { Listing }
import /src/quantity { CaseCount, Quantity }
import ./jobs { few_units, grocer }
import ./title_parts { Count, any_fragments, any_times }

// ## Pricing a case

test "a case is priced by the title's total times its count" {
  expect few_units.outcome("KOLA 330 ML", "Gazlı İçecek", 480, case_count: 24)
    == "7920 ml in 24 at 60.61"
  expect few_units.outcome("SÜT 6X200 ML", "Süt", 200, case_count: 4) == "4800 ml in 24 at 41.67"
  expect few_units.outcome("MISIR 340 G (SÜZME 285 G)", "Konserve", 500, case_count: 12)
    == "3420 g in 12 at 146.20"
}

test "a case of pieces has as many packs as its count, and the sizes judge one of them" {
  expect few_units.outcome("YUMURTA 30'LU", "Yumurta", 1500, case_count: 12)
    == "360 piece in 12 at 4.17"
  expect few_units.outcome("YUMURTA 30'LU", "Yumurta", 1500, case_count: 1)
    == "30 piece in 30 at 50.00"
  expect few_units.outcome("MENDİL 3X56 ADET", case_count: 2) == "336 piece in 2 at 0.27"
  expect few_units.outcome("YUMURTA 201 ADET", "Yumurta", case_count: 2)
    == "402 piece in 2 at 0.22, size_too_large"
}

test "a whole case is flagged for its total or its unit price" {
  expect few_units.outcome("UN 25 KG", "Un", 3000, case_count: 5)
    == "125000 g in 5 at 24.00, total_too_large"
  expect few_units.outcome("SU 500 ML", "Su", 10, case_count: 24)
    == "12000 ml in 24 at 0.83, unit_price_too_low"
}

test "a case count doesn't settle a title, but multiplies its review" {
  title = "KOLA 4'LÜ 1 LT"
  expect few_units.candidates(title, "Gazlı İçecek", case_count: 3)
    == "4000 ml in 4 or 1000 ml in 4"
  reviewed = Quantity { pack_count: 4, total: 4000, unit: :ml }
  expect few_units.outcome(title, "Gazlı İçecek", 450, case_count: 3, reviewed: reviewed)
    == "12000 ml in 12 at 37.50"
}

expect few_units.outcome("KARPUZ", "Meyve", case_count: 5) == "no quantity"
expect few_units.outcome("UN 2000 KG", "Un", case_count: 1000) == "review"

test "a case count changes no jumble's words, and nothing about one that has no price" (
  case_count: CaseCount,
) {
  for _ in 0..30 {
    title = any_fragments(6).join("")
    category = sim.one_of(["Gıda", "Süt", "Yumurta"])
    plain = few_units.listing(title, category, case_count: 1)
    made = few_units.listing(title, category, case_count: case_count)
    verdict = if plain.verdict is :priced(_) { made.verdict } else { plain.verdict }
    expect (title, made) == (title, Listing { ..plain, verdict })
  }
}

// ## A case count that may repeat the title's

test "a case count that repeats a count in the title is held" {
  expect few_units.outcome("KOLA 12X330 ML", "Gazlı İçecek", 240, case_count: 12) == "confirm"
  expect few_units.outcome("KOLA 12X330 ML", "Gazlı İçecek", 480, case_count: 2)
    == "7920 ml in 24 at 60.61"
  expect few_units.outcome("SÜT 4X6X200 ML TOPLAM 4800 ML", "Süt", case_count: each(4, 6, 24))
    == "confirm"
  expect few_units.outcome("YUMURTA 30'LU", "Yumurta", case_count: 30) == "confirm"
  expect few_units.outcome("ISLAK HAVLU 3X56 ADET", "Bebek", case_count: each(3, 56, 168))
    == "confirm"
}

test "a title's own count is multiplied once the case is confirmed" {
  expect few_units.outcome("SÜT 6X200 ML", "Süt", case_count: 6, is_case_confirmed: true)
    == "7200 ml in 36 at 12.50"
  reviewed: Quantity? = each(none, Quantity { pack_count: 6, total: 1200, unit: :ml })
  expect few_units.outcome(
    "SÜT 6'LI TOPLAM 1200 ML",
    "Süt",
    case_count: 6,
    is_case_confirmed: true,
    reviewed: reviewed,
  ) == "7200 ml in 36 at 12.50"
}

test "a case count that may repeat a total's count is held, and any other multiplies" (n: Count) {
  total = "{n * 200} ML"
  for title in [
    "{n}{sim.one_of(["'Lİ", " ADET"])} TOPLAM {total}",
    "{n}X200 ML TOPLAM {total}",
    "{total} TOPLAM (200 ML X {n})",
    "TOPLAM {n}X200 ML",
    "TOPLAM {n}X200 ADET",
  ] {
    unit = if title.ends_with("ADET") { "piece" } else { "ml" }
    expect (title, few_units.candidates(title, case_count: n)) == (title, "{n * 200} {unit} in {n}")
    for other in [1, n - 1, n + 1, 2 * n] {
      expect (title, few_units.outcome(title, case_count: other).words().first())
        == (title, "{other * n * 200}")
    }
  }
}

test "a case is held if it comes to a count times a total that wasn't the chosen reading" {
  title = "SÜT 6'LI 200 ML TOPLAM HACİM 36 LT"
  expect few_units.outcome(title, "Süt", case_count: 180) == "confirm"
  expect few_units.outcome(title, "Süt", case_count: 2) == "2400 ml in 12 at 37.50"
}

test "in a reviewed title, a number in doubt may be the count, but a brand's isn't" {
  reviewed = Quantity { total: 1200, unit: :ml }
  title = each("SODA 6 200 ML", "SODA 6 ŞİŞE 200 ML", "SODA 6'LI X 200 MLT", "SODA 6/200 ML")
  expect few_units.outcome(title, case_count: 6, reviewed: reviewed) == "confirm"
  expect few_units.outcome("7UP 1 LT %7 BEDAVA", case_count: 7, reviewed: reviewed)
    == "8400 ml in 7 at 10.71"
}

test "a review doesn't lift the hold on a case count" {
  reviewed = Quantity { pack_count: 6, total: 1200, unit: :ml }
  expect few_units.outcome("SÜT 6'LI TOPLAM 1200 ML", "Süt", case_count: 6, reviewed: reviewed)
    == "confirm"
  expect few_units.outcome("SÜT 6'LI TOPLAM 1200 ML", "Süt", case_count: 1, reviewed: reviewed)
    == "1200 ml in 6 at 75.00"
  expect few_units.outcome("SÜT 6'LI TOPLAM 1200 ML", "Süt", 360, case_count: 4, reviewed: reviewed)
    == "4800 ml in 24 at 75.00"

  // This 12 is neither written nor the reviewer's, but it's the count of the total.
  twins = Quantity { pack_count: 2, total: 1200, unit: :ml }
  expect few_units.outcome("SÜT 2X6'LI TOPLAM 1200 ML", "Süt", case_count: 12, reviewed: twins)
    == "confirm"
}

// Titles, each with its category, the counts that it writes, and its pack count or pieces.
fn counted_titles(a: Count, b: Count) -> List<(Text, Text, List<Int>, List<Int>)> {
  x = any_times()
  [
    ("{a}{x}250 ML", "Gıda", [a], []),
    ("250 ML{x}{a}", "Gıda", [a], []),
    ("{a}{x}{b}{x}250 ML", "Gıda", [a, b], [a * b]),
    ("{a}{x}{b}'Lİ 100 ML", "Süt", [a, b], [a * b]),
    ("{a}{x}{b}'Lİ TOPLAM {a * b * 2} LT", "Süt", [a, b], [a * b]),
    ("({a}+1){x}250 ML", "Gıda", [a, a + 1], []),
    ("{a}{x}250 ML + {b}{x}250 ML HEDİYE", "Gıda", [a, b], [a + b]),
    ("{a}{x}160 G SÜZME 104 G", "Konserve", [a], []),
    ("{a}{sim.one_of(["'Lİ", " ADET", " RULO"])}", "Gıda", [a], []),
    ("ON İKİLİ {x}{a} ADET", "Gıda", [12, a], [12 * a]),
    ("{a}{x}{b} ADET", "Gıda", [a, b], [a * b]),
    ("{a}'Lİ + {b} RULO HEDİYE", "Gıda", [a, b], [a + b]),
    ("{a}{x}{b}{x}250 ML", "Yumurta", [a, b], [a * b]),
    ("%{a} YAĞLI {b} KATLI {a}{x}{b} CM 7UP {a} G", "Gıda", [], []),
    ("{a} KG + {b} G HEDİYE", "Gıda", [], []),
  ]
}

test "a case count is held just when it's a count of the title or of its review" (
  a: Count,
  b: Count,
) {
  review = Quantity { pack_count: 5, total: 35, unit: :piece }
  for (title, category, written, worked_out) in counted_titles(a, b) {
    for n in [a, b, a + 1, a + b, a * b, 5, 7, 12, 35, 250].filter(it => it > 1) {
      plain = few_units.outcome("ÜRÜN {title}", category, case_count: n)
      reviewed = few_units.outcome("ÜRÜN {title}", category, case_count: n, reviewed: review)
      expect (title, n, plain.contains(" at "), reviewed.contains(" at "))
        == (title, n, not (written + worked_out).has(n), not (written + [5, 35]).has(n))
    }
  }
}

test "a case that repeats its count and is over a billion needs a review, confirmed or not" {
  is_confirmed = each(false, true)
  made = grocer.listing("UN 1000X2 KG", "Un", case_count: 1000, is_case_confirmed: is_confirmed)
  expect made.verdict == :needs_review([Quantity { pack_count: 1000, total: 2_000_000, unit: :g }])
}

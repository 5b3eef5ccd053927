// Titles that have one of the job's terms. src/terms.tests has the search for a match.
import sim
import /src/listing { Listing }
import /src/names { Name }
import /src/terms { Terms }
import /src/tokens
import /src/turkish
import ./jobs { Job, outcome_of, usual, with_terms }
import ./title_parts { any_fragments, any_space, digits, fragments }

const trade_terms: List<terms.Entry> = [
  terms.Entry { text: "Light", aliases: ["LIGHT"] },
  terms.Entry { text: "# Saat", aliases: ["#H"] },
  terms.Entry { text: "# Asit" },
  terms.Entry { text: "Total 12" },
  terms.Entry { text: "Bebelac 3" },
  terms.Entry { text: "Dana Eti" },
  terms.Entry { text: "Bebek Bezi", aliases: ["BEBEK BEZI"] },
  terms.Entry { text: "3+1", categories: ["Kahve"] },
  terms.Entry { text: "7'li Baharat" },
]

const trade: Job = with_terms(trade_terms)

fn with_term(text: Name) -> Job { with_terms([terms.Entry { text }]) }

// ## Spelling and the brand

test "a match is spelled as its term" {
  milk = trade.listing("PINAR LIGHT SÜT 1 LT")
  expect (milk.title, outcome_of(milk)) == ("Pınar Light Süt 1 L", "1000 ml at 90.00")
  diapers = trade.listing("BEBEK BEZI 11 KG 40'LI")
  expect (diapers.title, outcome_of(diapers))
    == ("Bebek Bezi 11 kg 40'lı", "40 piece in 40 at 2.25")
  expect trade.listing("DEODORANT 72H 150 ML").title == "Deodorant 72 Saat 150 ml"
  expect trade.listing("(LIGHT) LIGHT'IN 24-48H").title == "(Light) Light'ın 24-48 Saat"
  expect trade.listing("TOTAL12X75ML TOTAL 12 Lİ").title == "Total 12 x 75 ml Total 12'li"
  expect with_term("pH #gr").listing("JEL PH 5,5 GR.PET").title == "Jel pH 5,5gr Pet"
  expect trade.listing("NESCAFE3+1", "Kahve").title == "Nescafe 3+1"
}

test "a match that overlaps the brand is spelled as it is with no terms" {
  expect with_term("PINAR süt").listing("PINAR SÜT PINAR SÜT").title == "Pınar Süt PINAR süt"
  expect with_term("PINAR 200 GR").listing("PINAR200GR").title == "Pınar 200 g"
}

test "a term's spelling doesn't run into a word or a number beside it" {
  (title, shown) = each(
    ("50 SPF200", "SPF 50 200"),
    ("50 SPF,200 ML", "SPF 50, 200 ml"),
    ("KREM50 SPF", "Krem SPF 50"),
    ("2SÜRE 48PINAR", "2 48 Saat Pınar"),
  )
  entries = [
    terms.Entry { text: "SPF #", aliases: ["# SPF"] },
    terms.Entry { text: "# Saat", aliases: ["SÜRE #"] },
  ]
  expect with_terms(entries).listing(title).title == shown
}

test "a brand that begins partway through a match is passed over" {
  beef = trade.listing("DANA ETİ KUŞBAŞI KG")
  expect (beef.brand, outcome_of(beef)) == (none, "1000 g at 90.00")
  packed = trade.listing("DANA ETİ PINAR 500 G")
  expect (packed.brand, outcome_of(packed)) == (some("Pınar"), "500 g at 180.00")
  expect trade.listing("DANA ETİ ETİ").brand == "Eti"
  expect trade.listing("BEBELAC 3 900 GR").brand == "Bebelac"
}

// ## A term's numbers

test "a term's numbers neither set the amount nor hold the title" {
  (title, meant) = each(
    ("DEODORANT 72H 150 ML", "150 ml at 600.00"),
    ("DEODORANT 48SAAT 150 ML", "150 ml at 600.00"),
    ("DEODORANT 24-48 SAAT 150 ML", "150 ml at 600.00"),
    ("DEODORANT 150 ML + 48 SAAT", "150 ml at 600.00"),
    ("ZEYTİNYAĞI 0,8 ASİT 750 ML", "750 ml at 120.00"),
    ("DEODORANT 48 SAAT", "no quantity"),
    ("DEODORANT 48 SAATLİK 150 ML", "review"),
    ("COLGATE TOTAL 12 2X75 ML", "150 ml in 2 at 600.00"),
    ("COLGATE TOTAL 125 ML", "125 ml at 720.00"),
    ("NESCAFE 3+1 18 GR", "review"),
    ("7'Lİ BAHARAT 50 G", "50 g at 1800.00"),
    ("BEBELAC 3 900 GR", "900 g at 100.00"),
  )
  expect trade.outcome(title) == meant
}

test "the rest of a title is read as if a term's numbers were words" {
  expect trade.candidates("DEODORANT 48 SAAT 2'Lİ 150 ML") == "300 ml in 2 or 150 ml in 2"
  expect trade.outcome("NESCAFE 3+1 18 GR", "KAHVE") == "18 g at 5000.00"
  expect with_term("3+1").outcome("3+1 SÜTLÜ VE KÖPÜKLÜ 10'LU") == "10 piece in 10 at 9.00"
  expect with_term("# G Tuz").outcome("5 G TUZ ZEYTİN 1 KG BRÜT") == "review"
  expect with_term("1/2 Yağlı # G").outcome("1/2 YAĞLI 200 G 6'LI") == "6 piece in 6 at 15.00"
}

fn Listing.roles(self) -> Text { @numbers.map(it => "{it.text}={it.role}").join("; ") }

test "a match with numbers is one entry, as the supplier wrote it" {
  expect trade.listing("LIGHT 72H 150 ML").roles() == "72H=term; 150 ML=size"
  expect trade.listing("900 GR BEBELAC 3").roles() == "900 GR=size; BEBELAC 3=term"
  expect with_term("Omega 3 6 9").listing("OMEGA 3 6 9").roles() == "OMEGA 3 6 9=term"
  expect with_term("7li Baharat").listing("7 Lİ BAHARAT").roles() == "7 Lİ BAHARAT=term"
  expect trade.listing("24-48 SAAT").roles() == "24-48=range; 48 SAAT=term"
  expect trade.listing("TOTAL 12 X 75 ML").roles() == "TOTAL 12=term; 12 X 75 ML=unreadable"
}

test "a term's number is no part of the amount, however it's written" {
  text: Name = each(
    "Yedili Baharat",
    "Yarım Kilo",
    "Beş Kilo",
    "2x Güçlü",
    "%20 Bedava",
    "6x200 Ml",
    "1/5 Kutu",
    "M100 Adet",
    "K6x330 Ml",
    "5 (Kg)",
    "%3 Lt",
    "Kg: 7-14",
    "Kg: 5",
    "500 G + 100 G Hediye",
    "210/140 G",
  )
  expect with_term(text).outcome("ÜRÜN {text} SADE 50 G") == "50 g at 1800.00"
  expect with_term(text).outcome("ÜRÜN {text}") == "no quantity"
}

test "a quantity that reaches outside a match is held" {
  (text, title) = each(
    ("Total 12", "COLGATE TOTAL 12 ADET"),
    ("Total 12", "COLGATE TOTAL 12 X 75 ML"),
    ("Total 12", "TOTAL 12'Lİ"),
    ("Total 12", "TOTAL 12+3 ML"),
    ("# Saat", "150 ML X 48 SAAT"),
    ("İkili Bakım", "ON İKİLİ BAKIM"),
    ("M100", "M100 ADET"),
    ("M100 Adet", "M100 ADET X 2"),
    ("K6x", "K6X330 ML"),
    ("100 G Hediye", "500 G + 100 G HEDİYE"),
    ("Çay 500 G", "ÇAY 500 G + 100 G HEDİYE"),
    ("Jel 500 Ml", "JEL 500 ML + 200 ML KREM"),
    ("%# Bedava", "500 G + %20 BEDAVA"),
  )
  expect with_term(text).outcome(title) == "review"
}

expect trade.candidates("TOTAL 12 X 75 ML") == ""
expect trade.outcome("NESCAFE 3+1 18 GR KUPA HEDİYELİ", "Kahve") == "18 g at 5000.00"
expect with_term("100 G Hediye").outcome("4 KG + 500 G + 100 G HEDİYE") == "review"
expect with_term("100 G Hediye").outcome("500 G (100 G HEDİYE)") == "500 g at 180.00"

test "a match's words bear on the rest of the title, and a detail may reach outside it" {
  (text, title, meant) = each(
    ("Toplam", "SÜT 6'LI TOPLAM 600 ML", "600 ml in 6 at 150.00"),
    ("# Gün Toplam", "SÜT 6'LI 7 GÜN TOPLAM 600 ML", "600 ml in 6 at 150.00"),
    ("No 2 Süzme", "500 G NO 2 SÜZME AĞIRLIK 300 G", "300 g at 300.00"),
    ("Bezi 360", "BEBEK BEZİ 360 11 KG 40'LI", "40 piece in 40 at 2.25"),
    ("Brüt # Kg", "ZEYTİN 800 G BRÜT 1 KG", "800 g at 112.50"),
    ("1. Kalite Kg", "ELMA 1. KALİTE KG", "1000 g at 90.00"),
    ("Fit 26", "FİT 26 G PROTEİN 500 G", "500 g at 180.00"),
  )
  expect with_term(text).outcome(title) == meant
}

expect with_term("Toplam # Gün").outcome("6'LI TOPLAM 7 GÜN 250+50 ML", "Süt") == "review"

// ## Any term in any title

test "a term that's cut from a jumble keeps every digit, and changes nothing unless it matches" (
  is_by_piece: Bool,
) {
  category = if is_by_piece { "Yumurta" } else { "Gıda" }
  for _ in 0..30 {
    text = any_fragments(4).join("").trim_end() + sim.one_of(fragments)
    title = any_fragments(4).join("") + text + any_space() + any_fragments(4).join("")
    alias = text.replace("500", "#")
    entries = [terms.Entry { text: "Yeni {alias}", aliases: [alias] }]
    listed = Terms(entries) catch _ { continue }
    made = with_terms(entries).listing(title, category)
    expect (alias, title, digits(made.title)) == (alias, title, digits(title))
    if listed.find(tokens.split(title, usual.units), category).is_empty() {
      expect (alias, made) == (alias, with_terms([]).listing(title, category))
    }
  }
}

test "no jumble's amount or candidates depend on the number in a term" (is_by_piece: Bool) {
  category = if is_by_piece { "Yumurta" } else { "Süt" }
  for _ in 0..30 {
    text: Name = sim.one_of([
      "# Saat", "Total #", "Total # G", "#'li", "# Adet", "# G Hediye", "Süzme # G", "%# Bedava",
      "30+#", "#x", "Total x#", "Total B#",
    ])
    around = "{any_fragments(4).join("")} {text} {any_fragments(4).join("")}"
    title = sim.one_of(["{around}", "100 G {around}", "{around} 100 G"])
    first = with_term(text).listing(title.replace("#", "17"), category)
    second = with_term(text).listing(title.replace("#", "19"), category)

    // The jumble may have a match of its own, which overlaps this one.
    if first.numbers.any(it => it.role == "term" and it.text.contains("17")) {
      expect (title, first.verdict) == (title, second.verdict)
    }
  }
}

test "any text is refused as a term, or matches itself" (text: Name) {
  listed = Terms([terms.Entry { text }]) catch _ { return }
  title = text.replace("#", " 48 ")
  expect listed.find(tokens.split(title, usual.units), "").map(it => it.text)
    == [turkish.clean(text).replace("#", "48")]
  expect digits(with_term(text).listing(title).title) == digits(title)
}

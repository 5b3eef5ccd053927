// Tests of a listing as a whole. Those of each subject are in listing_tests/.
import random
import sim
import ./listing_tests/jobs { usual }
import ./listing_tests/title_parts { Count, Grams, digits, fragments }

test "titles are tidied" {
  expect usual.listing("PINAR  UHT SÜT %3,5 YAĞLI 6X200ML.").title
    == "Pınar UHT Süt %3,5 Yağlı 6 x 200 ml"
  expect usual.listing("İÇİM ISPANAKLI VE İNCİRLİ 4 LÜ").title == "İçim Ispanaklı ve İncirli 4'lü"
  expect usual.listing("COCA COLA2,5LT.PET").title == "Coca-Cola 2,5 L Pet"
  expect usual.listing("LIPTON 3'Ü 1 ARADA 10’LU EKO PAKET").title
    == "Lipton 3'ü 1 Arada 10'lu Eko Paket"
  expect usual.listing("PINAR'IN TONU 2*(70+10)GR (SÜZME:52GR)").title
    == "Pınar'ın Tonu 2 x (70+10) g (Süzme:52 g)"
  expect usual.listing(each("FİLM 30CMX15M", "FİLM 30CM*15M")).title == "Film 30CM x 15M"
  expect usual.listing("YES! PİL AA 1,5V").title == "Yes! Pil AA 1,5V"
  expect usual.listing("YUMURTA L BOY B12 (KG)").title == "Yumurta L Boy B12 (kg)"
}

test "titles are priced" {
  expect usual.outcome("PINAR SÜT %3,5 YAĞLI 6X200 ML", "Süt", 100) == "1200 ml in 6 at 83.33"
  expect usual.outcome("TON BALIĞI 2X160 G (SÜZME 104 G)", "Konserve", 100)
    == "208 g in 2 at 480.77"
  expect usual.outcome("RİZE ÇAYI 1 KG + 250 G HEDİYE", "Çay", 100) == "1250 g at 80.00"
  expect usual.outcome("BEBEK BEZİ 4 NUMARA 7-14 KG 50'Lİ", price: 100) == "50 piece in 50 at 2.00"
  expect usual.outcome("PRİMA 6 BEDEN 15 KG+ 40 ADET", "Bebek Bezi", 100)
    == "40 piece in 40 at 2.50"
  expect usual.outcome("ÇÖP TORBASI 55X60 CM 30 LT 20'Lİ", price: 100) == "20 piece in 20 at 5.00"
  expect usual.outcome("YUMURTA 30'LU M BOY 53-62 G", "Yumurta", 100) == "30 piece in 30 at 3.33"
  expect usual.outcome("SALKIM DOMATES KG", price: 100) == "1000 g at 100.00"
  expect usual.outcome("BEBEK BEZİ 11 KG") == "no quantity"
}

test "a title that's written from a known quantity reads back as it" (count: Count, grams: Grams) {
  space = sim.one_of(["", " "])
  unit = space + sim.one_of(["G", "GR", "gr.", "GRAM"])
  times = space + sim.one_of(["X", "x", "*"]) + space
  (written, total) = match Sim.below(7) {
    0 => ("{grams}{unit}", grams)
    1 => ("{count}{times}{grams}{unit}", count * grams)
    2 => ("{grams}{unit}{times}{count}", count * grams)
    3 => ("({count}+1){times}{grams}{unit}", (count + 1) * grams)
    4 => ("{count} KG + {grams}{unit} HEDİYE", count * 1000 + grams)
    5 => ("{count},{grams.zero_pad(3)}{space}KG", count * 1000 + grams)
    else => ("{grams * 2}{unit} (SÜZME {grams}{unit})", grams)
  }

  detail = sim.one_of([
    "%3,5 YAĞLI", "%100", "4 NUMARA", "NO:5", "NO:4+", "7-14 KG", "6+ AY", "3'Ü 1 ARADA",
  ])
  title = if Sim.below(2) == 0 { "7UP {detail} {written}" } else { "7UP {written} {detail}" }

  // A word after a gift word may name the gift.
  if title.contains("HEDİYE {detail}") and detail != "%100" {
    expect (title, usual.outcome(title)) == (title, "review")
    return
  }

  :priced(priced) = usual.listing(title).verdict else panic("{title} wasn't priced")
  expect (title, priced.quantity.total.units, priced.quantity.unit)
    == (title, total * 1_000_000, :g)
}

fn dots(text: Str) -> List<Bool> {
  text.char_list().filter(c => c is 'I' | 'ı' | 'İ' | 'i').map(c => c is 'İ' | 'i')
}

test "any jumble gets a listing that keeps each I's dot and every digit" (seed: u32) {
  var rng = random.new(seed)
  for _ in 0..100 {
    var title = ""
    for _ in 0..=rng.below(12) {
      title.add(fragments[rng.below(fragments.size)] + " ".repeat(rng.below(2)))
    }

    for category in ["Diğer", "Yumurta"] {
      made = usual.listing(title, category)
      expect (title, dots(made.title), digits(made.title)) == (title, dots(title), digits(title))
    }
  }
}

test "any text gets a listing" (title: Text, category: Text, price: Price) {
  _ = usual.listing(title, category, price)
}

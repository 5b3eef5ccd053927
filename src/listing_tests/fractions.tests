// Titles with a dairy's 1/N.
import sim
import ./jobs { usual }
import ./title_parts { Count, any_space, any_times }

test "1/N before a unit of volume is that fraction of it" {
  expect usual.outcome("PINAR SÜT {each("1/5 LT X 6", "6X1/5 LT")}", "Süt Ürünleri", 49.90)
    == "1200 ml in 6 at 41.58"
  expect usual.outcome("PINAR SÜT 1/1 LT", "Süt Ürünleri", 49.90) == "1000 ml at 49.90"
}

test "1/N with no exact amount, or with no unit and no other size, is held" {
  title = each("AYRAN 1/3 LT", "PINAR SÜT 1/5", "PINAR SÜT 1/5 6'LI")
  expect usual.outcome(title, "Süt Ürünleri", 12.50) == "review"
  expect usual.outcome("PINAR SÜT 1/5 200 ML", "Süt Ürünleri", 12.50) == "200 ml at 62.50"
}

test "a number that's joined to 1/N doesn't leave N as a quantity" {
  expect usual.reading(each("SÜT 6-1/5 LT", "SÜT 27/1/5 LT", "SODA 1/6X200 ML")) == "review"
}

test "a drained weight or a bare KG is a size too, so 1/N beside it isn't held" {
  expect usual.reading("PEYNİR 1/2 TENEKE {each("KG", "SÜZME AĞIRLIK 1 KG")}") == "1000 g"
}

test "neither a stray LT nor a word for a size explains 1/N" {
  expect usual.reading("SÜT 1/5{each(" (LT)", ". LT", " BOY 6'LI", " JUNIOR 6'LI")}") == "review"
}

test "other slashes aren't a dairy's fractions" {
  expect usual.outcome("MOLFİX 1/3 KG 40'LI", "Bebek", 400) == "40 piece in 40 at 10.00"
  expect usual.reading("SÜT 3/4 LT") == "750 ml"
  slashed = each("1/5 KG", "2/5 LT", "1/12", "1/2 YAŞ", "1/2 BEDEN", "1/2 CM")
  expect usual.reading("ÜRÜN {slashed} 6'LI") == "6 piece in 6"
  expect usual.candidates("ÜRÜN {each("1/11 LT", "1/0 LT")} 6'LI") == "6 piece in 6"
}

// The ways to write one carton of a size, or several.
fn cartons(size: Str, count: Count, times: Str) -> List<Text> {
  [
    "SÜT {size}",
    "SÜT JUNIOR {size}",
    "SÜT %3 {size} YAĞLI",
    "SÜT {size}{times}{count}",
    "SÜT {count}{times}{size}",
    "SÜT JUNIOR {size}{times}{count} ADET",
    "SÜT {count}'LI {size}",
    "SÜT {size} YAĞLI {count}'LI",
    "SÜT ({size}) {count} ADET",
  ]
}

test "1/N of a volume reads as its exact amount, or is held if it has none" (count: Count) {
  times = any_times()
  (unit, microliters) = sim.one_of([("LT", 1_000_000), ("L", 1_000_000), ("CL", 10_000)])
  category = sim.one_of(["Süt", "Süt Ürünleri"])
  for n in 1..=10 {
    plain =
      cartons("{microliters / n / 1000},{(microliters / n % 1000).zero_pad(3)}0 ML", count, times)
    for at, title in cartons("1/{n}{any_space()}{unit}", count, times) {
      if microliters % n == 0 {
        expect (title, usual.listing(title, category).verdict)
          == (title, usual.listing(plain[at], category).verdict)
      } else {
        expect (title, usual.reading(title, category)) == (title, "review")
      }
    }
  }
}

type Divisor = Int where 1 <= it <= 10

test "1/N with no unit is held, unless another size or the piece sets the price" (
  n: Divisor,
  count: Count,
) {
  times = any_times()
  plain = cartons("", count, times)
  for at, title in cartons("1/{n}", count, times) {
    for held in [title, "{title} (7 G PROTEİN)", "{title} BRÜT 210 G"] {
      expect (held, usual.reading(held)) == (held, "review")
    }

    for (size, category) in [("200 ML", "Süt"), ("500 G", "Diğer"), ("", "Yumurta")] {
      expect (title, usual.listing("{size} {title}", category).verdict)
        == (title, usual.listing("{size} {plain[at]}", category).verdict)
    }
  }
}

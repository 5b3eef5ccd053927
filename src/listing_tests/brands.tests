// Titles whose brand has a number. src/brands.tests has the search for a brand.
import sim
import /src/brands { Brands }
import ./jobs { Job, few_units, outcome_of, usual }
import ./title_parts { Count, any_space, any_times }

test "a brand's number isn't a quantity, and a brand can't hide one" {
  expect usual.outcome(each("7UP 500 ML", "EGE 35 500 ML"), price: 100) == "500 ml at 200.00"
  expect usual.outcome("EGE 35 G", price: 100) == "35 g at 2857.14"
}

test "a brand explains its own number, and not one that's joined to it" {
  expect usual.outcome(each("6 X 7UP 330 ML", "6 - 7UP 330 ML", "EGE 35 X 2 500 ML")) == "review"
}

test "a brand's number doesn't multiply a size" {
  expect few_units.outcome("330 ML X 7UP") == "review"
  expect usual.listing("330 ML X 7UP").title == "330 ml x 7UP"
}

test "no brand's number is a factor of the amount, on either side of a times sign" (n: Count) {
  amount = sim.one_of(["330 ML", "30X80 G", "1/5 LT", "(1 KG)", "40 ADET"])
  bonus = sim.one_of(["", " + 30 ML HEDİYE", " + 1 ADET"])
  category = sim.one_of(["Gıda", "Süt", "Yumurta"])
  for (name, title) in [
    ("{n}Gün", "{amount}{any_times()}{n}{any_space()}GÜN{bonus}"),
    ("Ege {n}", "EGE {n}{any_times()}{amount}{bonus}"),
    ("X{n}", "{amount} X{n}{bonus}"),
  ] {
    listed = Brands([brands.Entry { name }, brands.Entry { name: "Pınar" }])
    for (written, brand) in [(title, name), ("PINAR {title}", "Pınar")] {
      made = Job { ..usual, brands: listed }.listing(written, category)
      expect (written, outcome_of(made), made.brand) == (written, "review", some(brand))
    }
  }

  // Elsewhere, the same number is a count.
  expect usual.reading("7UP 330 ML{any_times()}7") == "2310 ml in 7"
  expect usual.reading("EGE 35 35{any_times()}{n} G") == "{35 * n} g in 35"
}

// The lists and helpers that the tests share.
import ./brands { Brands }
import ./quantity { Quantity }
import ./units { Units }

pub fn sample_units() -> Units {
  Units([
    units.Entry { symbol: "g", aliases: ["GR", "GRAM"], unit: :g },
    units.Entry { symbol: "mg", amount: 0.001, unit: :g },
    units.Entry { symbol: "kg", aliases: ["KİLO"], amount: 1000, unit: :g },
    units.Entry { symbol: "ml", aliases: ["CC"], unit: :ml },
    units.Entry { symbol: "cl", amount: 10, unit: :ml },
    units.Entry { symbol: "L", aliases: ["LT", "LİTRE"], amount: 1000, unit: :ml },
    units.Entry { symbol: "Adet", aliases: ["AD"], unit: :piece },
    units.Entry { symbol: "Rulo", unit: :piece },
    units.Entry { symbol: "Paket", aliases: ["PK"], unit: :piece },
    units.Entry { symbol: "Düzine", amount: 12, unit: :piece },
  ])
}

pub fn quantity_text(quantity: Quantity) -> Text {
  total = "{quantity.total.text().without_trailing_zeros()} {quantity.unit.name}"
  if quantity.pack_count == 1 { total } else { "{total} in {quantity.pack_count}" }
}

pub fn sample_brands() -> Brands {
  Brands([
    brands.Entry { name: "Pınar" },
    brands.Entry { name: "İçim" },
    brands.Entry { name: "Eti" },
    brands.Entry { name: "Eti Form" },
    brands.Entry { name: "Coca-Cola" },
    brands.Entry { name: "7UP" },
    brands.Entry { name: "Yes!" },
    brands.Entry { name: "Ege 35" },
    brands.Entry { name: "Lipton", aliases: ["LIPTON"] },
  ])
}

// A different short word for each number.
pub fn nth_word(n: Int) -> Text {
  last = "{Char(u8(Int('a') + n % 26))}"
  if n < 26 { last } else { nth_word(n / 26) + last }
}

expect Categories.empty().for_item("GAZLI İÇECEK", "KOLA").limits(:ml).min_size == 150
expect Categories.empty().for_item("Süt", "SÜT TOZU").limits(:g) == general_limits(:g)
expect Categories.empty().for_item("Şarküteri", "BEZ SUCUK") == :unknown
expect Categories.empty().for_item("Bebek", "PRİMA BEBEK BEZİ").is_by_piece()

expect Categories.empty()
  .for_item(each("Bebek", "Un"), each("BEZİ,11 KG", "BEBEK BEZİ11KG"))
  .is_by_piece()

expect Categories.empty().for_item("Bebek > Bebek Bezi", "PRİMA").is_by_piece()

test "the job's category replaces a built-in one" {
  own = Categories([Entry { name: "SÜT", unit: :ml, max_unit_price: 90 }])
  expect own.for_item("Süt", "").limits(:ml) == Limits { ..general_limits(:ml), max_unit_price: 90 }
  expect own.for_item("Yumurta", "").is_by_piece()
}

expect Categories([Entry { name: "Un", unit: :g, min_size: 9, max_size: 8 }]) fails BadList { .. }

expect Categories([Entry { name: "Un", unit: :g }, Entry { name: "UN", unit: :g }]) fails BadList {
  ..,
}

test "any other category has the limits that README.md gives" {
  by_weight = Limits { min_size: 0.1, max_size: 50_000, min_unit_price: 1, max_unit_price: 100_000 }
  expect Category.unknown.limits(:g) == by_weight
  expect Category.unknown.limits(:ml) == Limits { ..by_weight, min_size: 1, max_size: 25_000 }
  expect Category.unknown.limits(:piece)
    == Limits { min_size: 1, max_size: 2000, min_unit_price: 0.01, max_unit_price: 10_000 }
}

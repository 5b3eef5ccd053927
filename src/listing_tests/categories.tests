// How a category's built-in sizes choose between readings, and flag a result.
import sim
import ./jobs { usual }
import ./title_parts { Count, pack_sizes }

// ## Choosing a reading

test "the category decides whether a second reading is plausible" {
  expect usual.outcome("SÜT 6'LI 200 ML", "Süt", 100) == "1200 ml in 6 at 83.33"
  expect usual.outcome("MİNİ DONDURMA 6'LI 200 ML") == "review"
  expect usual.outcome("KOLA 4'LÜ 1 L", "Gazlı İçecek") == "review"
  expect usual.outcome("POŞET ÇAY 100'LÜ 2 G", "Çay", 100) == "200 g in 100 at 500.00"
  expect usual.outcome("POŞET ÇAY 25'Lİ 50 G", "Çay") == "review"
  expect usual.outcome("UN 25 KG 5 ADET", "Un") == "review"
}

test "a size stays a rival when it's said again as implausibly small packs" {
  expect usual.candidates("SÜT 500 ML 300 ML (6X50 ML)", "Süt") == "500 ml or 300 ml in 6"
  expect usual.candidates("YOĞURT 100 G (4X25 G) KG", "Yoğurt") == "100 g in 4 or 1000 g"
}

test "a multipack of small packs is held with both totals" {
  expect usual.candidates("ACTIMEL 6'LI 600 ML", "Süt") == "3600 ml in 6 or 600 ml in 6"
  expect usual.candidates("NOODLE 5'Lİ 375 G", "Makarna") == "1875 g in 5 or 375 g in 5"
  expect usual.candidates("DANİNO 8'Lİ 300 G", "Yoğurt") == "2400 g in 8 or 300 g in 8"
  expect usual.outcome("İÇİM SÜT 6'LI 200 ML", "Süt") == "1200 ml in 6 at 75.00"
}

test "a count beside a size is priced only if just one reading gives a real pack" (count: Count) {
  for (category, unit, least, most) in pack_sizes {
    for size in [least, least * count - 1, least * count, most, least + Sim.below(most - least)] {
      title = sim.one_of(["ÜRÜN {count}'Lİ {size} {unit}", "ÜRÜN {size} {unit} {count} ADET"])
      multiplied = "{size * count} {unit} in {count}"
      if size >= least * count {
        expect (category, title, usual.candidates(title, category))
          == (category, title, "{multiplied} or {size} {unit} in {count}")
      } else {
        expect (category, title, usual.reading(title, category)) == (category, title, multiplied)
      }
    }
  }
}

// ## Flags

test "a doubtful result is flagged" {
  expect usual.outcome("SÜT 200 L", "Süt", 100)
    == "200000 ml at 0.50, size_too_large, total_too_large, unit_price_too_low"
}

test "a small pack is flagged only below its category's smallest" {
  expect usual.outcome("NOODLE 5X75 G", "Makarna", 60) == "375 g in 5 at 160.00"
  expect usual.outcome("SÜT 60 ML", "Süt", 6) == "60 ml at 100.00"
  expect usual.outcome("SÜT 59 ML", "Süt", 6) == "59 ml at 101.69, size_too_small"
}

test "a pack's size is flagged just outside its category's built-in sizes" {
  for (category, unit, least, most) in pack_sizes {
    expect usual.outcome("{least - 1},9 {unit}", category).contains("size_too_small")
    expect not usual.outcome("{least} {unit}", category).contains("size_too")
    expect not usual.outcome("{most} {unit}", category).contains("size_too")
    expect usual.outcome("{most},1 {unit}", category).contains("size_too_large")
  }
}

test "a count is flagged just above its category's built-in largest" {
  (category, most) = each(
    ("Yumurta", 200),
    ("Tuvalet Kağıdı", 200),
    ("Kağıt Havlu", 200),
    ("Çöp Torbası", 200),
    ("Bebek Bezi", 500),
    ("Diğer", 2000),
  )
  expect not usual.outcome("1 ADET", category).contains("size_too")
  expect not usual.outcome("{most} ADET", category).contains("size_too")
  expect usual.outcome("{most + 1} ADET", category).contains("size_too_large")
}

// Titles with a measurement, such as 30 CM X 15 M.
import sim
import /src/units { Units }
import ./jobs { Job, usual }
import ./title_parts { Count, any_count, any_measurement, any_times }

test "lengths joined by a times sign are a measurement" {
  film = each("30 CM X 15 M", "30CM*15M", "30CMX15M")
  expect usual.outcome("STREÇ FİLM {film}", "Mutfak", 60) == "no quantity"
}

test "a length is never the number of pieces" (is_after_times: Bool) {
  for _ in 0..20 {
    lead = if is_after_times { any_times() } else { "" }
    title = "{sim.one_of(["FOLYO", "ÇÖP TORBASI", "STREÇ MAXİ"])} {lead}{any_measurement()}"
    expect (title, usual.reading(title)) == (title, "no quantity")
  }
}

test "a count after a measurement is the number of pieces" {
  expect usual.outcome("ÇÖP TORBASI 55 CM X 60 CM 20'Lİ", "Mutfak", 45) == "20 piece in 20 at 2.25"
  expect usual.outcome(each("FOLYO 30 CM X 15 M X 2 ADET", "FOLYO 15 M X 2"), "Mutfak", 45)
    == "2 piece in 2 at 22.50"
}

test "a measurement before or after a count doesn't change it" (count: Count) {
  for _ in 0..20 {
    (written, meant) = any_count(count)
    gap = sim.one_of([" ", " - ", any_times()])
    for title in [
      "FOLYO {any_measurement()}{gap}{written}",
      "FOLYO {written}{gap}{any_measurement()}",
    ] {
      expect (title, usual.reading(title)) == (title, meant)
    }
  }
}

test "a number that may be a count or a length is held" {
  expect usual.reading(each("ÖRTÜ 140 CM X 180", "ÖRTÜ 90CM.X60 X 2 ADET", "FOLYO 30CMX5M2ADET"))
    == "review"
  expect usual.reading(each("FOLYO 30 CM X 2", "FOLYO 15MX2", "FOLYO X2 - 15 M")) == "2 piece in 2"
  expect usual.reading(each("POŞET 55X60 CM X 20", "POŞET 55 CM X 60 CM X 20", "FOLYO 15 M X 20"))
    == "20 piece in 20"
}

test "an M that's a size doesn't make a count into a length" {
  size = each("M BOY", "M BEDEN")
  expect usual.reading("ÜRÜN 60 G X 30 {size}") == "1800 g in 30"
  expect usual.reading("ÜRÜN {each("X30", "X 30", "15'Lİ X 2")} {size}") == "review"
  expect usual.reading("FOLYO 30 CM EN X 15 M BOY") == "no quantity"
}

test "a length isn't a count even if the job lists its unit as one" {
  meters = Units([units.Entry { symbol: "m", unit: :piece }])
  job = Job { ..usual, units: meters }
  expect job.listing(each("FOLYO 15 M", "FOLYO 30 CM X 15 M")).verdict == :no_quantity
}

test "a word that the job lists as a weight isn't a length" {
  tonnes = Units([units.Entry { symbol: "MT", amount: 1_000_000, unit: :g }])
  job = Job { ..usual, units: tonnes }
  expect job.listing("UN 1 MT").verdict is :priced(it) and it.quantity.total == 1_000_000
}

// Titles with TOPLAM.
import sim
import /src/quantity { Millionths, Quantity }
import /src/units { Units }
import ./jobs { Job, few_units, grocer, usual }
import ./title_parts { Count, any_times, pack_sizes }

// ## A count and its total

test "a size after a count and TOPLAM is the total" {
  expect few_units.outcome("SÜT 6'LI TOPLAM 300 ML", "Süt")
    == "300 ml in 6 at 300.00, size_too_small"
  expect few_units.outcome("GOFRET 5'Lİ (TOPLAM: 180 G)") == "180 g in 5 at 500.00"
}

test "TOPLAM anywhere else holds a count beside a size, but not a multipack" {
  expect few_units.outcome(each("SÜT 6'LI 300 ML TOPLAM", "SÜT TOPLAM 300 ML 6'LI"), "Süt")
    == "review"
  expect few_units.outcome("SÜT 6X200 ML TOPLAM 1200 ML", "Süt") == "1200 ml in 6 at 75.00"
}

fn any_plain_count(count: Count) -> Text {
  sim.one_of(["{count}'Lİ", "{count} ADET", "{count} PAKET", "({count}'LI KUTU)"])
}

// Sizes that a category takes as one pack's, as all the packs', as either and as neither.
fn sizes_around(least: Int, most: Int, count: Count) -> List<Int> {
  [least + 1, least * count - 1, least * count, most, most + 1, most * count + 1]
}

test "a total after its count reads as that many equal packs, in any category" (count: Count) {
  for (category, unit, least, most) in pack_sizes {
    for size in sizes_around(least, most, count) {
      label = sim.one_of(["TOPLAM ", "TOPLAM", "TOPLAM:", "(Toplam : ", "SADE - TOPLAM "])
      title = "ÜRÜN {any_plain_count(count)} {label}{size} {unit}"
      expect (title, usual.reading(title, category)) == (title, "{size} {unit} in {count}")
      expect (title, usual.outcome(title, category).contains("size_too"))
        == (title, not (least * count <= size <= most * count))
    }
  }
}

test "a count and a size are held with TOPLAM in any other place, in any category" (count: Count) {
  (category, unit, least, most) = sim.one_of(pack_sizes)
  for size in sizes_around(least, most, count) {
    words: List<Text> = [any_plain_count(count), "SADE", "{size} {unit}"]
    for parts in [words, words.reversed()] {
      for at in 0..=parts.size {
        if parts == words and at == 2 { continue }
        title = "{parts[..at].join(" ")} TOPLAM {parts[at..].join(" ")}"
        expect (title, usual.reading(title, category)) == (title, "review")
      }
    }
  }
}

test "a bare unit can't replace a stated total" {
  expect usual.reading("SÜT 6'LI TOPLAM {each(30, 300, 600)} ML (LT)", "Süt") == "review"
  expect usual.reading("SÜT 6'LI TOPLAM 1000 ML {each("(LT)", "ADET")}", "Süt") == "1000 ml in 6"
}

// ## A multipack or a bonus

test "a total is held where a bonus, a multipack or a second size would multiply it" (n: Count) {
  for (category, unit, least, _) in pack_sizes {
    total = "{least} {unit}"
    count = any_plain_count(n)
    label = sim.one_of(["TOPLAM", "TOPLAM:", "TOPLAM NET", "TOPLAM MİKTAR:", "TOPLAMDA"])
    for title in [
      "{count} {label} {total} + 0,1 {unit} HEDİYE",
      "{count} {label} {least}+0,1 {unit}",
      "{label} {least}+0,1 {unit} {count}",
      "{count} {least}+0,1 {unit} TOPLAM",
      "{count} {total} + 0,1 {unit} HEDİYE (TOPLAM)",
      "{least}+0,1 {unit} (TOPLAM) {count}",
      "{n}+1 ADET {label} {total}",
      "{n} ADET + 1 ADET HEDİYE {label} {total}",
      "2X{n} ADET {label} {total}",
      "1 PAKET {count} {label} {total}",
      "{count} {label} {total} ({total})",
      "{label} {total}{any_times()}{n}",
      "{n}'Lİ {label} {total}{any_times()}{n} ADET",
      "{label} 120 ADET{any_times()}{n}",
    ] {
      expect (category, title, usual.reading(title, category)) == (category, title, "review")
    }
  }

  drained = each("TOPLAM 100 G SÜZME 60 G", "100 G TOPLAM SÜZME AĞIRLIK 60 G")
  expect usual.reading("MISIR {n}'Lİ {drained}", "Konserve") == "review"
  expect usual.reading("TON {n}X160 G TOPLAM SÜZME AĞIRLIK 104 G") == "review"
}

test "TOPLAM changes nothing else about a multipack, a bonus or sizes that agree" (n: Count) {
  for (category, unit, least, most) in pack_sizes + [("Yumurta", "g", 50, 60)] {
    for title in [
      "TOPLAM {n}X{least} {unit}",
      "{least} {unit} X {n} TOPLAM {n * least} {unit}",
      "{n * least} {unit} TOPLAM ({least} {unit} X {n})",
      "{n}'Lİ TOPLAM {n * least} {unit} ({n}X{least} {unit})",
      "{n}'Lİ {least} {unit} TOPLAM {n * least} {unit}",
      "{n}'Lİ TOPLAM {most} {unit} + 1 {unit} HEDİYE",
      "TOPLAM {n}+1 ADET {least} {unit}",
      "{least}+0,1 {unit} TOPLAM {n} ADET",
      "TOPLAM {least} {unit} + 1 {unit}",
      "TOPLAM {least} {unit}",
      "TOPLAM {n} PAKET X 6 ADET",
      "TOPLAM {n}X160 G SÜZME 104 G",
      "{n}X160 G TOPLAM SÜZME AĞIRLIK {n * 104} G",
    ] {
      expect (title, usual.listing(title, category).verdict)
        == (title, usual.listing(title.replace("TOPLAM", ""), category).verdict)
    }
  }

  total = each("TOPLAM 5400 ML", "(5400 ML TOPLAM)", "TOPLAM HACİM 5,4 LT", "TOPLAM 5,6 KG")
  expect usual.reading("SÜT 27'Lİ {each("200", "180+20")} ML {total}", "Süt")
    == if total.ends_with("KG") { "review" } else { "5400 ml in 27" }
}

// ## A total among several sizes

test "another size doesn't overrule the one that follows TOPLAM" {
  milk = each("SÜT 1 L (TOPLAM 12 L)", "SÜT 1 L TOPLAMDA 12 L")
  expect usual.candidates(milk, "Süt") == "1000 ml or 12000 ml"
  expect usual.candidates("SÜT (LT) TOPLAMI: 12 L", "Süt") == "12000 ml or 1000 ml"
  expect usual.candidates("KOLA 6X330 ML KOLİ TOPLAM 7920 ML", "Gazlı İçecek")
    == "1980 ml in 6 or 7920 ml"
}

test "a total that agrees with the other size, or is drained, still gets its price" {
  expect usual.outcome("SÜT 12X1 L TOPLAM 12 L", "Süt", 480) == "12000 ml in 12 at 40.00"
  expect usual.outcome("MISIR TOPLAM 340 G SÜZME 285 G", "Konserve", 50) == "285 g at 175.44"
}

test "of several sizes, the one after TOPLAM sets the price or is offered for review" (n: Count) {
  for (category, unit, least, most) in pack_sizes {
    other_unit = if unit == "g" { "ML" } else { "G" }
    for total in [least - 1, n * least, n * least + 1, most + 1, n * most].filter(it => it > 0) {
      label =
        sim.one_of(["TOPLAM", "TOPLAMDA", "TOPLAMI", "Toplam"]) + sim.one_of([" ", ":", " : "])
      said = "{label}{total} {unit}"
      size = sim.one_of([
        "{least} {unit}",
        "{most} {unit}",
        "{n}X{least} {unit}",
        "{n}'Lİ {least} {unit}",
        "{least}+0,5 {unit}",
        "{least} {other_unit}",
        "{most} G SÜZME {most - 1} G",
      ])
      title = sim.one_of(["{size} ({said})", "{said} {size}", "{size} VE {said}"])
      amounts: List<Quantity> = match usual.listing(title, category).verdict {
        :priced(priced) => [priced.quantity]
        :needs_review(offered) | :needs_confirmation(offered) => offered
        :no_quantity => []
      }

      has_total = amounts.any(it => it.total == Millionths(total) and it.unit.name == unit)
      expect (category, title, has_total) == (category, title, true)
    }
  }
}

test "TOPLAMI doesn't settle a count's total, but marks one among several sizes" {
  expect grocer.candidates("SÜT 6'LI TOPLAMI 1200 ML", "Süt") == "7200 ml in 6 or 1200 ml in 6"
  expect grocer.outcome("SÜT 12X1 L TOPLAMI 12 L", "Süt") == "12000 ml in 12 at 7.50"
  expect grocer.outcome("SÜT 50 ML (TOPLAMI 600 ML)", "Süt") == "600 ml at 150.00"
}

test "TOPLAMI as the job's unit still marks a total among sizes, but no possible total" {
  job = Job {
    ..usual,
    units: Units([
      units.Entry { symbol: "ml", unit: :ml },
      units.Entry { symbol: "toplamı", unit: :piece },
    ]),
  }

  expect job.reading("SÜT 1000 ML 1 TOPLAMI 12000 ML", "Süt") == "review"
  expect job.reading("SÜT 6 TOPLAMI 250+50 ML", "Süt") == "1800 ml in 6"
}

// Titles that are held for two rival amounts, or for a number that can't be read.
import sim
import ./jobs { usual }
import ./title_parts { Count, Grams, any_count, any_times }

test "a bare KG and a bare ADET are rivals in either order" {
  expect usual.outcome(each("LİMON ADET/KG", "LİMON KG/ADET")) == "review"
}

test "a title with two different sizes is never priced" (first: Grams, more: Grams) {
  gap = sim.one_of([" ", " PEYNİR ", " / ", " - ", ", ", " (", " VE ", " %45 YAĞLI "])
  expect usual.outcome("PINAR {first} G{gap}{first + more} GR") == "review"
  expect usual.outcome("PINAR {first + more} GR{gap}{first} G") == "review"
}

test "a number that nothing explains may be a second quantity" {
  expect usual.outcome(each("BÜYÜK BOY 2 KUTU 500 G", "KING SIZE 2 KUTU 80 G")) == "review"
  expect usual.outcome(each("SU 2 ŞİŞE 1 L", "PEYNİR 500 GRM 2'Lİ", "MENDİL 3'LÜ 156 YAPRAK"))
    == "review"
}

test "a stray number holds any title, wherever it stands" (stray: Count, count: Count) {
  parts: List<Text> = [
    sim.one_of(["PINAR", "7UP", "EGE 35"]),
    sim.one_of(["SODA", "%3,5 YAĞLI", "7-14 KG", "55X60 CM"]),
    sim.one_of(["200 ML", "{count}X80 G", "(KG)", "1 KG + 100 G", any_count(count).0]),
  ]
  expect usual.outcome(parts.join(" ")).contains(" at ")
  for at in 0..=parts.size {
    title = "{parts[..at].join(" ")} {stray} {parts[at..].join(" ")}"
    expect (title, usual.outcome(title)) == (title, "review")
  }
}

test "a number that's run on to a letter isn't lost" {
  expect usual.reading(each("ELDİVEN M100 ADET", "KOLA P2,5 LT", "KOLA K6X330 ML", "SU P6LI 1 L"))
    == "review"
  expect usual.reading(each("KAĞIT A4 500 ADET", "VİTAMİN B12 500'LÜ")) == "500 piece in 500"
}

test "running an amount on to a letter never gets it priced as another" (count: Count) {
  for letter in "ABCÇDEFGĞHIİJKLMNOÖPRSŞTUÜVYZ".chars {
    for amount in ["{count} KG", "{count},5LT", "{count}{any_times()}330 ML", any_count(count).0] {
      title = "ÜRÜN {letter}{amount}"
      is_unit = letter is 'G' | 'L'
      expect (title, usual.reading(title))
        == (title, if is_unit { usual.reading(amount) } else { "review" })
    }
  }
}

test "a leading point isn't dropped after a mark that opens an amount" (digits: Count) {
  for lead in [" ", " (", " [", " NET:", " 6*", " 6×"] {
    title = "SU{lead}{sim.one_of([".", ","])}{digits} LT"
    expect (title, usual.candidates(title, "Su")) == (title, "")
  }

  expect usual.reading("SU{each(",", " NET.", " (PET),")}{digits} LT") == "{digits}000 ml"
}

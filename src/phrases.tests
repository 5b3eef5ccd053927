import sim
import ./samples { quantity_text, sample_units }

fn shown(text: Str) -> Text {
  title = tokens.split(text, sample_units())
  phrase = read(title, 0) else return "no phrase"
  if phrase.end < title.all.size { return "ends at {title.keyword(phrase.end)}" }
  match phrase.value {
    :quantity(found) => quantity_text(found)
    :no_unit => "no unit"
    :unreadable => "unreadable"
  }
}

expect shown(each("1,5 LT", "1.5L", "1.500 L", "1,500 L", "1.500 ML", "150 CL")) == "1500 ml"
expect shown(each("500GR", "0,5 KG", "0.500 KG", "1/2 KG", "YARIM KİLO")) == "500 g"
expect shown(each("1/8 LT", "1 / 8L")) == "125 ml"
expect shown(each("1/3 LT", "1/7 ML", "6X1/6 LT")) == "unreadable"
expect shown(each("0.125 G", "125 MG")) == "0.125 g"

expect shown(each("6X200 ML", "200ML*6", "6'LI X 200 ML", "200 ML × 6 AD", "(5+1)X200ML"))
  == "1200 ml in 6"

expect shown(each("80GR.X2", "2 AD. X 80 GR.")) == "160 g in 2"
expect shown("4X6X200 ML") == "4800 ml in 24"
expect shown(each("500+100 G", "500 + 100 G")) == "600 g"
expect shown("2X(500+100) G") == "1200 g in 2"

expect shown(each("12'Lİ", "12 RULO", "1 DÜZİNE", "X12", "12X", "10+2", "10+2'Lİ"))
  == "12 piece in 12"

expect shown(each("ALTILI", "YARIM DÜZİNE")) == "6 piece in 6"
expect shown(each("3X56 ADET", "56'LI X 3")) == "168 piece in 3"

expect shown(each("4", "55X60")) == "no unit"
expect shown("4+ 50'Lİ") == "ends at +"
expect shown(each("YARIM YAĞLI", "(500 G)", "KG")) == "no phrase"

expect shown(each("0 G", "05 LT", ",5 LT", "1,500 G", "1,2,3 L", "½ KG", "2,5'Lİ")) == "unreadable"
expect shown(each("0X200 ML", "2 KG X 3 L", "2X500+100 G", "4+50'Lİ")) == "unreadable"

expect shown(each("0,0001 MG", "1,0000001 G", "99999999999999999999 G", "99999X99999X99999 G"))
  == "unreadable"

type Hundredths = Int where 1 <= it <= 99_999
type Packs = Int where 1 <= it <= 48

fn numeral(number: Hundredths) -> Text {
  "{number / 100}{sim.one_of([",", "."])}{(number % 100).zero_pad(2)}"
}

test "a phrase's total is what whole numbers give" (a: Hundredths, b: Hundredths, packs: Packs) {
  for (unit, thousandths) in [("MG", 1), ("G", 1000), ("CL", 10_000), ("KG", 1_000_000)] {
    text = "{packs}X({numeral(max(a, b))}+{numeral(min(a, b))}) {unit}"
    some(:quantity(found)) =
      read(tokens.split(text, sample_units()), 0)?.value else panic("{text} wasn't read")
    expect (text, found.total.units) == (text, packs * (a + b) * thousandths * 10)
  }
}

import ./samples { quantity_text, sample_units }
import ./tokens

fn shown(text: Str) -> Text {
  title = tokens.split(text, sample_units())
  readings = of(mentions.find(title, false, []))
  candidates = readings.distinct().map(quantity_text).join(" or ")
  if readings.is_unclear { "unclear: {candidates}" } else { candidates }
}

test "a quantity that's said twice is one reading" {
  expect shown("SÜT 1 L (1000 ML)") == "1000 ml"
  expect shown("TON 240 G 3X80 G") == "240 g in 3"
  expect shown("ÇAY 100'LÜ 200 G (100X2 G)") == "200 g in 100"
  expect shown("MENDİL 3'LÜ 3X56 ADET") == "168 piece in 3"
  expect shown("MENDİL 56'LI 1 PAKET") == "56 piece in 56"
  expect shown(each("EKMEK 250 G 1 ADET", "EKMEK 250 G ADET")) == "250 g"
}

test "a size beside a count may be of each pack or of them all" {
  expect shown(each("KOLA 4'LÜ 1 L", "KOLA 1 L 4 ADET")) == "4000 ml in 4 or 1000 ml in 4"
  expect shown("SODA 6X200 ML 4'LÜ KOLİ") == "4800 ml in 24 or 1200 ml in 6"
}

test "rival quantities are all kept" {
  expect shown("DONDURMA 500 ML 300 G") == "500 ml or 300 g"
  expect shown("PEYNİR 500 G KG") == "500 g or 1000 g"
  expect shown("MENDİL 3 PAKET 56'LI")
    == "unclear: 3 piece in 3 or 56 piece in 56 or 168 piece in 3"
}

test "a bare unit means one of it" {
  expect shown("DOMATES KG") == "1000 g"
  expect shown("LEVREK 400-600 G KG") == "1000 g"
  expect shown(each("MARUL ADET", "MARUL 1 ADET")) == "1 piece"
  expect shown("MARUL") == ""
}

test "a number that may belong to the quantity makes the title unclear" {
  expect shown("SODA 6 200 ML") == "unclear: 200 ml"
  expect shown(each("KOLA 2 5 LT", "KOLA 2, 5 LT", "KOLA 2'5 LT")) == "unclear: 5000 ml"
  expect shown(each("UN KG 5", "UN 5. KG")) == "unclear: 1000 g"
  expect shown("SU (.5 LT)") == "unclear: "
  expect shown("SU 1 L 0 ADET") == "unclear: 1000 ml"
  expect shown("SU 1000 L 999999999 ADET") == "unclear: 1000000 ml in 999999999"
}

test "a bonus after a plus is added" {
  expect shown(each("ÇAY 500 G + 100 G HEDİYE", "ÇAY 500GR.+100GR.", "ÇAY 500 G (+100 G BEDAVA)"))
    == "600 g"
  expect shown("DETERJAN 4 KG + 500 G + 500 G") == "5000 g"
  expect shown("SODA 4X200 ML + 2X200 ML BEDAVA") == "1200 ml in 6"
  expect shown("HAVLU 32'Lİ + 8 RULO HEDİYE") == "40 piece in 40"
}

test "a bonus that may be included already, or be another product, is left to a person" {
  expect shown("DETERJAN 750 ML (250 ML HEDİYE)") == "unclear: 750 ml or 1000 ml"
  expect shown(each("CİPS 100 G %20 DAHA FAZLA", "CİPS 100 G %20'Sİ BEDAVA"))
    == "unclear: 100 g or 120 g"
  expect shown("DETERJAN 4 KG + 500 G + 500 G HEDİYELİ") == "unclear: 5000 g or 4000 g"
  expect shown("ŞAMPUAN 500 ML + 200 ML KREM") == "unclear: 500 ml or 700 ml"
  expect shown("ŞAMPUAN 500 ML KREM 500 ML") == "unclear: 500 ml or 1000 ml in 2"
  expect shown("ÇAY 2X500 G + 100 G HEDİYE") == "unclear: 1100 g in 2"
  expect shown("SÜT 1 L + 1 ADET HEDİYE") == "unclear: 1000 ml or 1 piece"
  expect shown(each("SÜT 1 L + 1", "SÜT 1 L 2'Sİ BEDAVA")) == "unclear: 1000 ml"
}

test "the drained weight takes the place of the net weight" {
  title = each(
    "BEZELYE NET 680 G SÜZME 400 G",
    "BEZELYE 680GR. (SÜZ. AĞ. 400GR.)",
    "BEZELYE 680 G (400 G SÜZME)",
    "SÜZME AĞIRLIK: 400 G NET AĞIRLIK: 680 G",
    "680 G BEZELYE SUZME AGIRLIK 400 G",
    "BEZELYE SÜZME AĞIRLIĞI 400 G",
  )
  expect shown(title) == "400 g"
}

test "a multipack's drained weight has to fit its net weight" {
  expect shown("TON 2X160 G ({each("SÜZME 104 G", "SÜZME 208 G", "SÜZME 2X104 G")})")
    == "208 g in 2"
  expect shown("TON 2X160 G SÜZME 150 G") == "150 g in 2 or 300 g in 2"
  expect shown("TURŞU 400 G SÜZME 680 G") == "unclear: 400 g or 680 g"
  expect shown("TURŞU 680 G SÜZME 40 G") == "unclear: 680 g or 40 g"
}

test "strained yogurt and honey have no drained weight" {
  expect shown(each("SÜZME YOĞURT 900 G", "YOĞURT SÜZME 900 G", "YOĞURT 900 G SÜZME")) == "900 g"
  expect shown(each("KAYMAK 200 G BAL SÜZME 150 G", "KAYMAK 200 G 150 G SÜZME BAL"))
    == "200 g or 150 g"
}

test "a second net weight, or an amount that can't be exact, makes the title unclear" {
  expect shown("TURŞU 700 G 680 G SÜZME 400 G") == "unclear: 700 g or 680 g or 400 g"
  expect shown("CİPS 100 G %{each("0", "0,0000001")} BEDAVA") == "unclear: 100 g"
  expect shown("UN 1000000 KG + 1 G") == "unclear: 1000000000 g"
}

import ./samples { sample_brands, sample_units }

fn brand_of(title: Str, reserved: [Span] = []) -> Text? {
  sample_brands().find(tokens.split(title, sample_units()), reserved)?.name
}

expect brand_of(each("PINAR SÜT", "süt pınar", "PINAR'IN SÜTÜ", "'PINAR' SÜT")) == "Pınar"
expect brand_of(each("PİNAR SÜT", "IÇIM SÜT", "ETİMEK", "DANA'ETİ")) is none
expect brand_of(each("LİPTON", "LIPTON")) == "Lipton"
expect brand_of(each("COCA COLA", "COCA-COLA1LT", "COCACOLA")) == "Coca-Cola"
expect brand_of("7 UP 1 L") == "7UP"
expect brand_of("ETİ FORM KEPEKLİ") == "Eti Form"
expect brand_of("PINAR DANA ETİ") == "Pınar"
expect brand_of("EGE 35 G", [Span { start: 1, end: 3 }]) is none

expect Brands([Entry { name: "Eti" }, Entry { name: "ETİ" }]) fails BadList { name: "ETİ", .. }
expect Brands([Entry { name: "&" }]) fails BadList { name: "&", .. }

test "brands may differ by only a dot" {
  two = Brands([Entry { name: "Sır" }, Entry { name: "Sir" }])
  expect two.find(tokens.split("SIR", sample_units()), [])?.name == "Sır"
  expect two.find(tokens.split("SİR", sample_units()), [])?.name == "Sir"
}

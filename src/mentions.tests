import ./samples { sample_units }

fn roles(text: Str, is_by_piece: Bool = false) -> Text {
  title = tokens.split(text, sample_units())
  find(title, is_by_piece, []).map(it => "{title.text(it.span)}={it.meaning.role()}").join("; ")
}

test "percentages" {
  expect roles("SÜT %3,5 YAĞLI 1 L") == "%3,5=fat; 1 L=size"
  expect roles("YARIM YAĞLI % 1.5 200ML") == "% 1.5=fat; 200ML=size"
  expect roles("ELMA SUYU 100% 1 L") == "100%=percentage; 1 L=size"
  expect roles("ELMA SUYU 100 % 1 L") == "100 %=percentage; 1 L=size"
  expect roles("SÜT 3,5 YAĞLI 1 L") == "3,5 YAĞLI=fat; 1 L=size"
  expect roles("SÜT %3 LT") == "%3=percentage; LT=bare_unit"
}

test "diapers" {
  expect roles("4 NUMARA 7-14 KG 52 ADET") == "4 NUMARA=size_number; 7-14 KG=range; 52 ADET=count"
  expect roles("NO:4+ 50'Lİ") == "NO:4+=size_number; 50'Lİ=count"
  expect roles("NO 4-52'Lİ") == "NO 4=size_number; 52'Lİ=count"
  expect roles("40'LI NO 4 PAKET") == "40'LI=count; NO 4=size_number"
  expect roles("40'LI BEDEN 4 PAKET") == "40'LI=count; BEDEN 4 PAKET=unexplained"
  expect roles("4+ BEDEN 15+ KG") == "4+ BEDEN=size_number; 15+ KG=range"
  expect roles("7KG-14KG 15 KG ÜZERİ") == "7KG-14KG=range; 15 KG ÜZERİ=range"
  expect roles("11 KG 40'LI", is_by_piece: true) == "11 KG=item_size; 40'LI=count"
}

test "other details" {
  expect roles("3'Ü 1 ARADA 18 G") == "3'Ü 1=formula; 18 G=size"
  expect roles("3Ü1 ARADA 2IN1") == "3Ü1=formula; 2IN1=formula"
  expect roles("ÜÇLÜ ETKİ 75 ML") == "ÜÇLÜ ETKİ=formula; 75 ML=size"
  expect roles("SPF 50+ 200 ML") == "SPF 50+=rating; 200 ML=size"
  expect roles("6-12 AY BÜYÜK BOY 500 G") == "6-12 AY=age; 500 G=size"
  expect roles("3 KATLI 55X60 CM 40 YIKAMA") == "3 KATLI=layers; 55X60 CM=length; 40 YIKAMA=washes"
  expect roles("30 CM. X 15 M X 2") == "30 CM. X 15 M=length; X 2=count"
  expect roles("26 G PROTEİN 1 KG PROTEİN TOZU") == "26 G=nutrient; 1 KG=size"
  expect roles("BRÜT AĞIRLIK: 700 G NET 680 G") == "700 G=gross_weight; 680 G=size"
  expect roles("BARDAK 6X200 ML", is_by_piece: true) == "6X200 ML=count"
  expect roles("B12 KOLA 330") == "330=unexplained"
}

test "bare units" {
  expect roles("DOMATES KG") == "KG=bare_unit"
  expect roles("MARUL (AD.)") == "AD.=bare_unit"
  expect roles("ELDİVEN L EKO PAKET GR") == ""
  expect roles("UN BEŞ KİLO") == "BEŞ KİLO=unreadable"
}

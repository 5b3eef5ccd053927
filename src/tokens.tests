import ./samples { sample_units }

fn shown(title: Str) -> Text {
  parts = split(title, sample_units()).all.map(token => match token.kind {
    :word | :mark => "{token.text}"
    :number => "#{token.text}"
    :unit(unit) => "[{unit.symbol}]"
    :count_ending => "[pack of]"
    :times => "[times]"
  })

  parts.join(" ")
}

expect shown("SÜT6X200ML") == "SÜT #6 [times] #200 [ml]"
expect shown("200MLX6") == "#200 [ml] [times] #6"
expect shown("MX3 30CMX15MX2") == "MX #3 #30 CM [times] #15 M [times] #2"
expect shown("6LIX1,5LT.") == "#6 [pack of] [times] #1,5 [L]"
expect shown("MAX 6 X LARGE") == "MAX #6 X LARGE"
expect shown("X TRA 2X GÜÇLÜ") == "X TRA #2 [times] GÜÇLÜ"
expect shown("X LARGE") == "X LARGE"
expect shown("B12 A4 1L6") == "B12 A4 #1 [L] #6"
expect shown("%3,5 YAĞLI,1.000GR") == "% #3,5 YAĞLI , #1.000 [g]"
expect shown(",5 ½") == "#,5 #½"
expect shown(each("4'LÜ", "4’lü", "4 LU", "4LÜ", "4.LÜ", "4' LÜ")) == "#4 [pack of]"
expect shown("LU BİSKÜVİ") == "LU BİSKÜVİ"

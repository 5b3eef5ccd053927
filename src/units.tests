import ./samples { sample_units }

expect sample_units().find("Litre")?.symbol == "L"
expect sample_units().find("LITRE") is none

expect Units([Entry { symbol: "g", unit: :g }, Entry { symbol: "G", unit: :ml }]) fails BadList {
  name: "G",
  ..,
}

expect Units([Entry { symbol: each("fl oz", "X", "\u{200b}"), unit: :ml }]) fails BadList { .. }

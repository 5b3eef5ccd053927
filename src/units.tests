import tasks
import ./samples { sample_units }

expect sample_units().find("Litre")?.symbol == "L"
expect sample_units().find("LITRE") is none

expect Units([Entry { symbol: "g", unit: :g }, Entry { symbol: "G", unit: :ml }]) fails BadList {
  name: "G",
  ..,
}

expect Units([Entry { symbol: each("fl oz", "X", "\u{200b}"), unit: :ml }]) fails BadList { .. }

test "a unit's aliases don't each cost a copy of its symbol" {
  aliases = List.filled_by(10_000, n => Name(samples.nth_word(26 + n)))
  entries = [Entry { symbol: "q".repeat(200), aliases, unit: :g }]
  tasks.isolated(limits: tasks.Limits { memory: 2 << 20 }, () => {
    expect Units(entries).find(samples.nth_word(9999)) is not none
  })
}

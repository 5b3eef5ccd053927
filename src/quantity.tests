test exact_product {
  1.5, 1000           => 1500
  0.001, 0.001        => 0.000001
  0.0015, 0.001       => none
  1_000_000, 1000     => 1_000_000_000
  1_000_000, 1000.001 => none
  0, 1000             => none
}

test exact_quotient {
  1000, 8 => 125
  1000, 3 => none
}

test "a percentage makes the packs bigger, or adds whole pieces" {
  bags = Quantity { pack_count: 2, total: 150, unit: :g }
  expect bags.plus_percent(12.5) == Quantity { ..bags, total: 168.75 }
  expect pieces(10).plus_percent(20) == pieces(12)
  expect pieces(10).plus_percent(25) is none
  expect Quantity { total: 0.000001, unit: :g }.plus_percent(50) is none
}

test "a case may have a billion packs, or a total of a billion, and no more" {
  most = Quantity { pack_count: 1_000_000, total: 1_000_000, unit: :g }
  expect most.in_case(1000)
    == Quantity { pack_count: 1_000_000_000, total: 1_000_000_000, unit: :g }
  expect Quantity { ..most, total: 1_000_000.000001 }.in_case(1000) is none
  expect Quantity { ..most, pack_count: 1_000_001 }.in_case(1000) is none
}

test "a case of pieces has its own pack count, however many packs the title has" {
  expect pieces(30).in_case(1) == pieces(30)
  expect Quantity { ..pieces(30), pack_count: each(1, 30, 1_000_000_000) }.in_case(12)
    == Quantity { pack_count: 12, total: 360, unit: :piece }
}

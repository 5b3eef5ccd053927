expect per_unit(49.90, Quantity { pack_count: 6, total: 1200, unit: :ml }) == 41.58
expect per_unit(100, Quantity { total: 30, unit: :piece }) == 3.33

// Rounding each pack's price first would give 3.33 for 80 g, which is 41.63 a kilogram.
expect per_unit(10, Quantity { pack_count: 3, total: 240, unit: :g }) == 41.67

// A tie goes up. In floating point, 2.01 / 2 is just under 1.005.
expect per_unit(2.01, Quantity { total: 2, unit: :piece }) == 1.01
expect per_unit(2.01, Quantity { total: 2000.000001, unit: :g }) == 1

expect per_unit(10_000_000, Quantity { total: 0.000001, unit: :g }) == 10_000_000_000_000_000
expect per_unit(0.01, Quantity { total: 1_000_000_000, unit: :g }) == 0

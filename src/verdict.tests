import ./categories { Limits }
import ./quantity { Amount, PackCount }

const drinks = Category.known(:ml, Limits {
  min_size: 150,
  max_size: 5000,
  min_unit_price: 10,
  max_unit_price: 200,
})

fn bottles(pack_count: PackCount, total: Amount) -> Quantity {
  Quantity { pack_count, total, unit: :ml }
}

fn flags_of(quantity: Quantity, price: Price, case_count: CaseCount = 1) -> List<Flag> {
  :priced(priced) = decide(Readings { candidates: [quantity] }, drinks, none, price, Case {
    count: case_count,
  }) else panic("one reading is always priced")

  priced.flags
}

test "two plausible readings wait for a review, whatever the price" (price: Price) {
  readings = Readings { candidates: [bottles(4, 4000), bottles(4, 1000)] }
  expect decide(readings, drinks, none, price) == :needs_review(readings.candidates)
}

test "an implausible reading gives way to a plausible one" {
  readings = Readings { candidates: [bottles(6, 200), bottles(6, 1200)] }
  quantity = bottles(6, 1200)
  expect decide(readings, drinks, none, 60)
    == :priced(Priced { own: quantity, quantity, unit_price: 50, flags: [] })
}

test "two implausible readings wait for a review" {
  readings = Readings { candidates: [bottles(6, 120), bottles(6, 20)] }
  expect decide(readings, drinks, none, 60) is :needs_review(_)
}

expect decide(Readings {}, drinks, none, 60) == :no_quantity
expect decide(Readings { is_unclear: true }, drinks, none, 60) == :needs_review([])

test "a result at a limit is plausible, and one just past it is flagged" {
  expect flags_of(bottles(2, 300), 60) == []
  expect flags_of(bottles(1, 5000), 50) == []
  expect flags_of(bottles(2, 299.9), 60) == [:size_too_small, :unit_price_too_high]
  expect flags_of(bottles(1, 5005), 50) == [:size_too_large, :unit_price_too_low]
  expect flags_of(bottles(101, 101_000), 5000) == [:total_too_large]
  expect flags_of(Quantity { total: 1000, unit: :g }, 50) == [:unexpected_unit]
  expect flags_of(bottles(1, 1000), 0) == [:unit_price_too_low]
}

test "the sizes judge a title's own quantity, and the other limits judge its case" {
  expect flags_of(bottles(1, 5000), 1000, 20) == []
  expect flags_of(bottles(1, 5000), 2000, 21) == [:total_too_large]
  expect flags_of(bottles(1, 149), 100, 24) == [:size_too_small]
  expect flags_of(bottles(1, 1000), 2400, 12) == []
  expect flags_of(bottles(1, 1000), 100, 12) == [:unit_price_too_low]
}

test "a case that's too large is held with the title's own readings, even after a review" {
  readings = Readings { candidates: [bottles(1, 2_000_000)] }
  reviewed: Quantity? = each(none, bottles(1_000_001, 1000))
  expect decide(readings, drinks, reviewed, 60, Case { count: 1000 })
    == :needs_review(readings.candidates)
}

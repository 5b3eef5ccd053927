// What a title's mentions state, by the rules in NOTES.md. Only claims use this. It's kept apart
// from readings.stet, and calls none of its code, so that one slip can't change both.
import ./mentions { Meaning, Mention }
import ./quantity { Quantity }

pub spec fn is_doubtful(meaning: Meaning) -> Bool {
  meaning is not :amount(_) | :bonus(_) | :drained(_) | :bare_unit(_) | :detail(_)
}

pub spec fn is_simple(found: [Mention]) -> Bool {
  every it in found { it.meaning is :amount(_) | :bare_unit(_) | :detail(_) }
}

pub spec fn needs_no_product(sized: [Quantity], counted: [Quantity]) -> Bool {
  counted.is_empty() or (sized.is_empty() and counted.size == 1)
}

// Whether a clear title with these mentions can be read as this quantity.
pub spec fn is_reading(reading: Quantity, found: [Mention]) -> Bool {
  has_packs = not (sizes(found).is_empty() and counts(found).is_empty())
  is_pack_reading(reading, sizes(found), counts(found))
    or (bare_units(found).has(reading) and not (reading.unit is :piece and has_packs))
}

pub spec fn is_pack_reading(reading: Quantity, sized: [Quantity], counted: [Quantity]) -> Bool {
  new = new_counts(counted, sized).first()
  if sized.is_empty() { return (new else counted.first()) == reading }
  count = new else return sized.has(reading)
  any size in sized { is_each_or_all(reading, size, count.total.units / 1_000_000) }
}

// A size beside a count is that of each pack, or of them all.
pub spec fn is_each_or_all(reading: Quantity, size: Quantity, count: Int) -> Bool {
  packs = if size.pack_count == 1 { count } else { size.pack_count }
  is_multiple(reading, size, count)
    or (reading.has_same_amount(size) and reading.pack_count == packs)
}

pub spec fn is_multiple(all: Quantity, one: Quantity, count: Int) -> Bool {
  all.unit == one.unit
    and all.total.units == one.total.units * count
    and all.pack_count == one.pack_count * count
}

// A count says nothing new if it's 1, or if it's how many packs a multipack already has.
pub spec fn new_counts(counted: [Quantity], sized: [Quantity]) -> [Quantity] {
  counted.filter(count => count.total != 1 and not is_repeat(count, counted, sized))
}

pub spec fn is_repeat(count: Quantity, counted: [Quantity], sized: [Quantity]) -> Bool {
  in_size = any size in sized { size.pack_count == count.pack_count }
  in_count = any other in counted { not is_plain(other) and other.pack_count == count.pack_count }
  is_plain(count) and (in_size or in_count)
}

// 6'LI is plain, and 3X56 ADET isn't.
pub spec fn is_plain(count: Quantity) -> Bool {
  count.unit is :piece and count.total.units == count.pack_count * 1_000_000
}

pub spec fn counts(found: [Mention]) -> [Quantity] { amounts(found, true) }

// The weights and volumes, with a drained weight in place of the net weight.
pub spec fn sizes(found: [Mention]) -> [Quantity] {
  after_draining(amounts(found, false), drained_weights(found))
}

pub spec fn after_draining(written: [Quantity], drained: [Quantity]) -> [Quantity] {
  first = drained.first() else return written
  volumes = written.filter(it => it.unit is not :g)
  net = written.filter(it => it.unit is :g).first() else return volumes + drained
  volumes + fitting(net, first)
}

// A drained weight is of the whole multipack or of one can, and is 40% to 100% of the net weight.
pub spec fn fitting(net: Quantity, drained: Quantity) -> [Quantity] {
  whole = Quantity { ..drained, pack_count: max(net.pack_count, drained.pack_count) }
  cans = if drained.pack_count == 1 { drained.times(net.pack_count) } else { none }
  both: [Quantity] = if cans is some(all) { [whole, all] } else { [whole] }
  both.filter(it => 4 * net.total.units <= 10 * it.total.units <= 10 * net.total.units)
}

// The counts, or else the sizes, each with the bonuses that follow it.
pub spec fn amounts(found: [Mention], are_counts: Bool) -> [Quantity] {
  last = found.last() else return []
  earlier = amounts(found[..found.size - 1], are_counts)
  match last.meaning {
    :amount(amount) if (amount.unit is :piece) == are_counts => earlier + [amount]
    :bonus(bonus) if (bonus.unit is :piece) == are_counts => with_bonus(earlier, bonus)
    else => earlier
  }
}

pub spec fn with_bonus(earlier: [Quantity], bonus: Quantity) -> [Quantity] {
  base = earlier.last() else return []
  if base.unit != bonus.unit { return earlier }
  earlier[..earlier.size - 1] + [base.plus(bonus) else base]
}

pub spec fn drained_weights(found: [Mention]) -> [Quantity] {
  found.flat_map(it => if it.meaning is :drained(weight) { [weight] } else { [] })
}

pub spec fn bare_units(found: [Mention]) -> [Quantity] {
  found.flat_map(it => if it.meaning is :bare_unit(one) { [one] } else { [] })
}

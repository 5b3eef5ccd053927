// What a title's mentions state, by the rules in NOTES.md. Only claims use this. It's kept apart
// from readings.stet, and calls none of its code, so that one slip can't change both.
import ./mentions { Meaning, Mention }
import ./quantity { Quantity }

pub spec fn is_doubtful(meaning: Meaning) -> Bool {
  meaning is not :amount(_) | :bonus(_) | :drained(_) | :bare_unit(_) | :detail(_)
}

pub spec fn is_measured(meaning: Meaning) -> Bool {
  match meaning {
    :amount(it) | :bare_unit(it) | :bonus(it) | :possible_bonus(it) => it.unit is not :piece
    :drained(_) => true
    else => false
  }
}

pub spec fn is_simple(found: [Mention]) -> Bool {
  every it in found { it.meaning is :amount(_) | :bare_unit(_) | :detail(_) }
}

pub spec fn has_dispute(found: [Mention]) -> Bool {
  any it in found { it.is_disputed }
}

pub spec fn needs_no_product(sized: [Quantity], counted: [Quantity]) -> Bool {
  counted.is_empty() or (sized.is_empty() and counted.size == 1)
}

// Whether a clear title with these mentions can be read as this quantity.
pub spec fn is_reading(reading: Quantity, found: [Mention]) -> Bool {
  if has_total_of_count(found) {
    is_rival = bare_units(found).has(reading)
      and reading.unit is not :piece
      and not reading.has_same_amount(sizes(found)[0])
    return is_total_of_count(reading, found) or is_rival
  }

  has_packs = not (sizes(found).is_empty() and counts(found).is_empty())
  is_pack_reading(reading, found)
    or (bare_units(found).has(reading) and not (reading.unit is :piece and has_packs))
}

pub spec fn is_pack_reading(reading: Quantity, found: [Mention]) -> Bool {
  sized = sizes(found)
  new = new_counts(found).first()
  if sized.is_empty() { return (new else counts(found).first()) == reading }
  count = new else return sized.has(reading)
  any size in sized { is_each_or_all(reading, size, how_many(count)) }
}

// One count and one size, with no multipack, bonus or drained weight.
pub spec fn is_plain_pair(found: [Mention]) -> Bool {
  counts(found).size == 1 and sizes(found).size == 1 and every it in found {
    it.meaning is not :bonus(_) | :possible_bonus(_) | :percent_bonus(_) | :drained(_)
      and not (it.meaning is :amount(_) and it.is_compound)
  }
}

// Whether such a pair's size comes second, and directly after TOPLAM.
pub spec fn has_total_of_count(found: [Mention]) -> Bool {
  is_plain_pair(found)
    and found.last_where(it => it.meaning is :amount(_)) is some(second)
    and is_measured(second.meaning)
    and second.total_word is :toplam_before
}

// Whether such a pair has a word for a total in any other way.
pub spec fn has_stray_total_word(found: [Mention]) -> Bool {
  is_plain_pair(found)
    and not has_total_of_count(found)
    and any it in found { it.total_word is not :absent }
}

// Whether a reading is the title's size, shared among as many packs as its count.
pub spec fn is_total_of_count(reading: Quantity, found: [Mention]) -> Bool {
  sizes(found).first() is some(size)
    and counts(found).first() is some(count)
    and reading.has_same_amount(size)
    and reading.pack_count * 1_000_000 == count.total.units
}

// Whether a reading is one of the title's counts times a possible total.
pub spec fn multiplies_total(reading: Quantity, found: [Mention]) -> Bool {
  any size in sizes(found) {
    is_possible_total(size, found) and any count in counts(found) {
      count.total > 1 and is_multiple(reading, size, how_many(count))
    }
  }
}

pub spec fn is_possible_total(size: Quantity, found: [Mention]) -> Bool {
  size.unit is not :piece and any it in found {
    it.meaning == :amount(size) and it.total_word is :toplam_before | :variant_before | :nearby
  }
}

// Whether TOPLAM may be about any of a title's quantities.
pub spec fn has_possible_total(found: [Mention]) -> Bool {
  any it in found {
    it.meaning is not :detail(_) | :unexplained
      and it.total_word is :toplam_before | :variant_before | :nearby
  }
}

// Whether a title has several sizes, and this one directly follows a word for a total.
pub spec fn is_total_among_sizes(size: Quantity, found: [Mention]) -> Bool {
  found.count(it => size_of(it.meaning) is not none) > 1 and any it in found {
    it.total_word is :toplam_before | :variant_before | :unit_before and size_of(it.meaning) == size
  }
}

// A bonus or a drained weight isn't a size of its own, though what may be a second item is.
spec fn size_of(meaning: Meaning) -> Quantity? {
  match meaning {
    :amount(it) | :bare_unit(it) | :possible_bonus(it) if it.unit is not :piece => it
    else => none
  }
}

// A size beside a count is that of each pack, or of them all.
pub spec fn is_each_or_all(reading: Quantity, size: Quantity, count: Int) -> Bool {
  packs = if size.pack_count == 1 { count } else { size.pack_count }
  is_multiple(reading, size, count)
    or (reading.has_same_amount(size) and reading.pack_count == packs)
}

pub spec fn is_multiple(all: Quantity, one: Quantity, count: Int) -> Bool {
  all.unit == one.unit
    and all.total.units == one.total.units * count
    and all.pack_count == one.pack_count * count
}

pub spec fn has_multiples(readings: [Quantity], sized: [Quantity], counted: [Quantity]) -> Bool {
  count = counted.first() else return true
  every size in sized {
    any all in readings { is_multiple(all, size, how_many(count)) }
  }
}

// A count says nothing new if it's 1, or if it's a "pack of" as many as a multipack already has.
pub spec fn new_counts(found: [Mention]) -> [Quantity] {
  counts(found).filter(count => {
    count.total != 1
      and not (is_pack_of(count, found) and matches_multipack(count, counts(found), sizes(found)))
  })
}

pub spec fn is_pack_of(count: Quantity, found: [Mention]) -> Bool {
  is_written = any it in found { it.meaning == :amount(count) }
  is_written and every it in found { it.meaning != :amount(count) or it.is_pack_of }
}

pub spec fn matches_multipack(count: Quantity, counted: [Quantity], sized: [Quantity]) -> Bool {
  in_size = any size in sized { size.pack_count == count.pack_count }
  in_count = any other in counted { not is_plain(other) and other.pack_count == count.pack_count }
  is_plain(count) and (in_size or in_count)
}

// The 6 of 6'LI. An amount's `units` are millionths.
pub spec fn how_many(count: Quantity) -> Int { count.total.units / 1_000_000 }

// 6'LI is plain, and 3X56 ADET isn't.
pub spec fn is_plain(count: Quantity) -> Bool {
  count.unit is :piece and count.total.units == count.pack_count * 1_000_000
}

pub spec fn counts(found: [Mention]) -> [Quantity] { amounts(found, true) }

// The weights and volumes, with a drained weight in place of the net weight.
pub spec fn sizes(found: [Mention]) -> [Quantity] {
  after_draining(amounts(found, false), drained_weights(found))
}

pub spec fn after_draining(written: [Quantity], drained: [Quantity]) -> [Quantity] {
  first = drained.first() else return written
  volumes = written.filter(it => it.unit is not :g)
  net = written.filter(it => it.unit is :g).first() else return volumes + drained
  volumes + fitting(net, first)
}

// A drained weight is of the whole multipack or of one can, and is 40% to 100% of the net weight.
pub spec fn fitting(net: Quantity, drained: Quantity) -> [Quantity] {
  whole = Quantity { ..drained, pack_count: max(net.pack_count, drained.pack_count) }
  cans = if drained.pack_count == 1 { drained.times(net.pack_count) } else { none }
  both: [Quantity] = if cans is some(all) { [whole, all] } else { [whole] }
  both.filter(it => 4 * net.total.units <= 10 * it.total.units <= 10 * net.total.units)
}

// The counts, or else the sizes, each with the bonuses that follow it.
pub spec fn amounts(found: [Mention], are_counts: Bool) -> [Quantity] {
  last = found.last() else return []
  earlier = amounts(found[..found.size - 1], are_counts)
  match last.meaning {
    :amount(amount) if (amount.unit is :piece) == are_counts => earlier + [amount]
    :bonus(bonus) if (bonus.unit is :piece) == are_counts => with_bonus(earlier, bonus)
    else => earlier
  }
}

pub spec fn with_bonus(earlier: [Quantity], bonus: Quantity) -> [Quantity] {
  base = earlier.last() else return []
  if base.unit != bonus.unit { return earlier }
  earlier[..earlier.size - 1] + [base.plus(bonus) else base]
}

pub spec fn drained_weights(found: [Mention]) -> [Quantity] {
  found.flat_map(it => if it.meaning is :drained(weight) { [weight] } else { [] })
}

pub spec fn bare_units(found: [Mention]) -> [Quantity] {
  found.flat_map(it => if it.meaning is :bare_unit(one) { [one] } else { [] })
}

// Whether every mention but this one is a detail.
pub spec fn is_alone(found: [Mention], at: Int) -> Bool {
  every i, it in found { i == at or it.meaning is :detail(_) }
}

pub proof fn lone_amount_is_read(found: [Mention], at: Int) {
  claim if found.get(at)?.meaning is some(:amount(amount)) and is_alone(found, at) {
    needs_no_product(sizes(found), counts(found))
      and is_reading(amount, found)
      and every reading: Quantity { is_reading(reading, found) == (reading == amount) }
  }

  if is_alone(found, at) and found.get(at)?.meaning is some(:amount(amount)) {
    lone_amount_is_listed(found, at, amount)
  }
}

proof fn lone_amount_is_listed(found: [Mention], at: Int, amount: Quantity) {
  require at >= 0, is_alone(found, at), at >= found.size or found[at].meaning == :amount(amount)

  claim drained_weights(found).is_empty() and bare_units(found).is_empty()
  claim amounts(found, amount.unit is not :piece).is_empty()
  claim amounts(found, amount.unit is :piece) == if at < found.size { [amount] } else { [] }

  if not found.is_empty() { lone_amount_is_listed(found[..found.size - 1], at, amount) }
}

pub proof fn sizes_are_listed(found: [Mention]) {
  require is_simple(found)

  claim drained_weights(found).is_empty()
  claim every it in found {
    if it.meaning is :amount(size) and size.unit is not :piece { amounts(found, false).has(size) }
  }

  if not found.is_empty() { sizes_are_listed(found[..found.size - 1]) }
}

pub proof fn totals_among_sizes_are_listed(found: [Mention]) {
  claim every total: Quantity {
    if is_simple(found) and is_total_among_sizes(total, found) {
      total.unit is not :piece and (sizes(found).has(total) or bare_units(found).has(total))
    }
  }

  if is_simple(found) { sizes_are_listed(found) }
}

pub proof fn only_pieces_are_read(found: [Mention]) {
  require every it in found { not is_measured(it.meaning) }

  claim drained_weights(found).is_empty() and amounts(found, false).is_empty()
  claim every it in bare_units(found) { it.unit is :piece }
  claim every it in counts(found) { it.unit is :piece }

  if not found.is_empty() { only_pieces_are_read(found[..found.size - 1]) }
}

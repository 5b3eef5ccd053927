// Puts a title's mentions together into every quantity that it might mean.
import ./mentions { Meaning, Mention }
import ./quantity { Quantity }
import ./stated

// Two `candidates` may have the same amount in different packs, since only one of those may be
// plausible. A title `is_unclear` if the right answer may not be among them, or if nothing but a
// person could choose it. Nor may anything else choose one of the `multiplied_totals`, each of
// which is the title's count times a possible total, or overrule one of the `totals_among_sizes`.
// totals.stet describes those kinds of total.
pub data Readings {
  candidates: List<Quantity> = [],
  is_unclear: Bool = false,
  multiplied_totals: List<Quantity> = [],
  totals_among_sizes: List<Quantity> = [],
}

// A none is a quantity that was out of range.
fn Readings.add(edit self, candidate: Quantity?) {
  claim @is_unclear == (old @is_unclear or candidate is none)
  claim (old @candidates).is_prefix_of(@candidates)
  claim every one: Quantity {
    @candidates.has(one) == ((old @candidates).has(one) or candidate == one)
  }

  if candidate is some(found) { @candidates.push_unique(found) } else { @is_unclear = true }
}

pub spec fn has_amount(quantities: [Quantity], wanted: Quantity) -> Bool {
  any one in quantities { one.total == wanted.total and one.unit == wanted.unit }
}

pub spec fn are_distinct(quantities: [Quantity]) -> Bool {
  every j, later in quantities {
    every i in 0..j {
      quantities[i].total != later.total or quantities[i].unit != later.unit
    }
  }
}

// One candidate for each amount. Of "240 G" and "3X80 G", it's the one with more packs.
pub fn Readings.distinct(self) -> List<Quantity> {
  claim every one in result { @candidates.has(one) }
  claim every candidate in @candidates { has_amount(result, candidate) }
  claim are_distinct(result)

  var kept = List<Quantity>()
  for candidate in @candidates {
    match kept.find_where(it => it.has_same_amount(candidate)) {
      some(at) => if candidate.pack_count > kept[at].pack_count { kept[at] = candidate }
      none => kept.push(candidate)
    }
  }

  kept
}

// What a reviewer is offered. That includes a total among sizes that's no reading of the title.
pub fn Readings.offered(self) -> List<Quantity> {
  claim every one in result { @candidates.has(one) or @totals_among_sizes.has(one) }
  claim every candidate in @candidates { has_amount(result, candidate) }
  claim every total in @totals_among_sizes { has_amount(result, total) }
  claim are_distinct(result)

  var all = @distinct()
  for total in @totals_among_sizes {
    if not all.any(it => it.has_same_amount(total)) { all.push(total) }
  }

  all
}

// A title's quantities, sorted by the part that they play.
data Parts {
  sizes: List<Quantity> = [],
  counts: List<Quantity> = [],
  drained: List<Quantity> = [],
  bare_units: List<Quantity> = [],
  possible_totals: List<Quantity> = [],  // with the sums and drained weights made from them
  is_unclear: Bool = false,
}

pub fn of(found: [Mention]) -> Readings {
  // A number that's unexplained or in doubt makes a title unclear, and so does a second count.
  claim if any it in found { stated.is_doubtful(it.meaning) } { result.is_unclear }
  claim result.is_unclear or stated.new_counts(found).size <= 1

  // So does a disputed amount.
  claim if stated.has_dispute(found) { result.is_unclear }

  // Details, bare units and sizes alone never do, and nor does one count in place of the sizes.
  claim if stated.is_simple(found)
      and not stated.has_dispute(found)
      and stated.needs_no_product(stated.sizes(found), stated.counts(found)) {
    not result.is_unclear and result.multiplied_totals.is_empty()
  }

  // A clear title has every reading that its mentions allow, and no other.
  claim result.is_unclear or every reading: Quantity {
    result.candidates.has(reading) == stated.is_reading(reading, found)
  }

  // None of those is left out for being too large to hold.
  claim result.is_unclear
    or stated.has_total_of_count(found)
    or stated.has_multiples(result.candidates, stated.sizes(found), stated.new_counts(found))

  // With TOPLAM, a count and a size are clear only as a count and its total, with no rival.
  claim if stated.has_stray_total_word(found) { result.is_unclear }
  claim if stated.has_total_of_count(found) {
    if result.is_unclear {
      not stated.is_simple(found)
        or stated.has_dispute(found)
        or not stated.bare_units(found).is_empty()
    } else {
      result.candidates is [only] and stated.is_total_of_count(only, found)
    }
  }

  // Every multiple of a possible total is marked, and the total of a count isn't.
  claim result.is_unclear or every reading: Quantity {
    if stated.multiplies_total(reading, found) {
      stated.has_total_of_count(found) or result.multiplied_totals.has(reading)
    }
  }

  claim if stated.has_total_of_count(found) { result.multiplied_totals.is_empty() }
  claim stated.has_possible_total(found) or result.multiplied_totals.is_empty()

  // Of several sizes, each one that follows TOPLAM is marked.
  claim every total: Quantity {
    result.totals_among_sizes.has(total) == stated.is_total_among_sizes(total, found)
  }

  parts = parts_of(found)
  is_pair = is_plain_pair(parts, found)
  if is_pair and ends_in_total(found) {
    return Readings { ..of_count_and_total(parts), totals_among_sizes: totals_among_sizes(found) }
  }

  has_stray_total_word = is_pair and found.any(it => it.total_word is not :absent)
  var readings = Readings { is_unclear: parts.is_unclear or has_stray_total_word }

  readings.add_packs(parts.sizes, without_repeats(parts.counts, parts.sizes, found))
  has_packs = not readings.candidates.is_empty()
  for one in parts.bare_units {
    // The ADET of "EKMEK 250 G ADET" adds nothing, but the KG of "PEYNİR 500 G KG" is a rival.
    if one.unit is not :piece or not has_packs { readings.add(one) }
  }

  if readings.is_unclear {
    readings.add_possible_bonuses(found)
    readings.add_disputed(found)
  }

  Readings {
    ..readings,
    multiplied_totals: multiplied_totals(parts),
    totals_among_sizes: totals_among_sizes(found),
  }
}

fn totals_among_sizes(found: [Mention]) -> List<Quantity> {
  claim every total: Quantity {
    result.has(total) == stated.is_total_among_sizes(total, found)
  }

  if found.count(it => own_size(it.meaning) is not none) < 2 { return [] }
  found.filter_map(it => if it.total_word.marks_total_among_sizes() {
    own_size(it.meaning)
  } else {
    none
  })
}

fn own_size(meaning: Meaning) -> Quantity? {
  :amount(size) | :bare_unit(size) | :possible_bonus(size) = meaning else return none
  if size.unit is :piece { none } else { size }
}

// One count and one size, with no multipack, bonus or drained weight.
fn is_plain_pair(parts: Parts, found: [Mention]) -> Bool {
  parts.counts.size == 1 and parts.sizes.size == 1 and found.all(it => match it.meaning {
    :amount(_) => not it.is_compound
    :bonus(_) | :possible_bonus(_) | :percent_bonus(_) | :drained(_) => false
    :bare_unit(_) | :detail(_) | :unexplained | :unreadable => true
  })
}

fn ends_in_total(found: [Mention]) -> Bool {
  last = found.last_where(it => it.meaning is :amount(_)) else return false
  last.total_word.marks_total_of_count() and last.meaning.is_weight_or_volume()
}

// A rival bare KG makes the title unclear, so that the category's sizes can't choose it instead.
fn of_count_and_total(parts: Parts) -> Readings {
  total = Quantity { ..parts.sizes[0], pack_count: number_of(parts.counts[0]) }
  rivals = parts.bare_units.filter(it => it.unit is not :piece and not it.has_same_amount(total))
  is_unclear = parts.is_unclear or not rivals.is_empty()
  Readings { candidates: [total] + rivals, is_unclear }
}

// A count multiplies a size, and a multipack's own count may multiply its drained weight.
fn multiplied_totals(parts: Parts) -> List<Quantity> {
  claim every size in parts.sizes {
    every count in parts.counts {
      if parts.possible_totals.has(size)
          and count.total > 1
          and size.times(number_of(count)) is some(all) {
        result.has(all)
      }
    }
  }

  sizes = parts.possible_totals.filter(it => parts.sizes.has(it))
  drained = parts.possible_totals.filter(it => parts.drained.has(it))
  multiples(sizes, parts.counts.map(number_of))
    + multiples(drained, parts.sizes.map(it => it.pack_count))
}

fn multiples(amounts: [Quantity], factors: [quantity.PackCount]) -> List<Quantity> {
  claim if amounts.is_empty() or factors.is_empty() { result.is_empty() }
  claim every amount in amounts {
    every factor in factors {
      if factor > 1 and amount.times(factor) is some(all) { result.has(all) }
    }
  }

  var products = List<Quantity>()
  for amount in amounts {
    for factor in factors {
      if factor > 1 and amount.times(factor) is some(all) { products.push(all) }
    }
  }

  products
}

fn parts_of(found: [Mention]) -> Parts {
  claim if any it in found { stated.is_doubtful(it.meaning) } { result.is_unclear }
  claim if stated.is_simple(found) { result.is_unclear == stated.has_dispute(found) }
  claim if stated.has_dispute(found) { result.is_unclear }
  claim result.counts == stated.counts(found) and result.bare_units == stated.bare_units(found)
  claim result.is_unclear or result.sizes == stated.sizes(found)
  claim if every it in found { it.meaning is not :drained(_) } {
    result.sizes == stated.sizes(found)
  }

  claim result.drained == stated.drained_weights(found)
  claim stated.has_possible_total(found) or result.possible_totals.is_empty()
  claim every size: Quantity {
    if stated.is_possible_total(size, found) { result.possible_totals.has(size) }
  }

  var parts = Parts { is_unclear: found.any(it => it.is_disputed) }
  for at, mention in found {
    invariant if stated.is_simple(found) {
      parts.is_unclear == stated.has_dispute(found) and parts.drained.is_empty()
    }

    // The prover can find some of these itself, but together they say what each list holds.
    invariant parts.sizes == stated.amounts(found[..at], false)
    invariant parts.counts == stated.amounts(found[..at], true)
    invariant parts.drained == stated.drained_weights(found[..at])
    invariant parts.bare_units == stated.bare_units(found[..at])
    invariant stated.has_possible_total(found) or parts.possible_totals.is_empty()
    invariant every size: Quantity {
      if stated.is_possible_total(size, found[..at]) { parts.possible_totals.has(size) }
    }

    match mention.meaning {
      :amount(amount) => parts.list_for(amount).push(amount)
      :bonus(bonus) => parts.add_bonus(bonus)
      :drained(weight) => parts.drained.push(weight)
      :bare_unit(one) => parts.bare_units.push(one)
      :possible_bonus(_) | :percent_bonus(_) | :unreadable => parts.is_unclear = true
      :unexplained => parts.is_unclear = true  // It may be a count, as in "SODA 6 200 ML".
      :detail(_) => {}
    }

    if mention.total_word.marks_possible_total() { parts.add_possible_total(mention.meaning) }
  }

  parts.drain()
  parts
}

fn Parts.list_for(self, amount: Quantity) -> edit List<Quantity> {
  if amount.unit is :piece { @counts } else { @sizes }
}

// Call this once the mention has been added, since TOPLAM beside a bonus is about the sum.
fn Parts.add_possible_total(edit self, meaning: Meaning) {
  match meaning {
    :amount(size) | :drained(size) if size.unit is not :piece => @possible_totals.push(size)
    :bonus(bonus) if bonus.unit is not :piece => @possible_totals.extend(@sizes.last_items(1))
    else => {}
  }
}

fn Parts.add_bonus(edit self, bonus: Quantity) {
  base = @list_for(bonus).pop() else panic("a bonus follows an amount of its own measure")
  sum = base.plus(bonus)
  @list_for(bonus).push(sum else base)
  if @possible_totals.has(base) { @possible_totals.push(sum else base) }

  // In "2X500 G + 100 G", each pack may have the bonus.
  if sum is none or (base.pack_count > 1 and not base.has_same_pack_size(bonus)) {
    @is_unclear = true
  }
}

// Puts the drained weight in place of the net weight.
fn Parts.drain(edit self) {
  claim @is_unclear
    or (not old @is_unclear and @sizes == stated.after_draining(old @sizes, @drained))

  if @drained.is_empty() { return }
  nets = @sizes.filter(it => it.unit is :g)
  fitting: List<Quantity> = match (nets[..], @drained[..]) {
    ([], _) => @drained
    ([net], [drained]) => drained_totals(net, drained)
    else => []
  }

  if fitting.is_empty() {
    @is_unclear = true
    @sizes += @drained
  } else {
    @sizes.retain(it => it.unit is not :g)
    @sizes += fitting
    if @possible_totals.any(it => it.unit is :g) { @possible_totals += fitting }
  }
}

// Food in brine or oil is at least this much of the net weight.
const min_drained_percent = 40

// A multipack's drained weight may be of one can or of them all. Returns those that fit.
fn drained_totals(net: Quantity, drained: Quantity) -> List<Quantity> {
  claim result == stated.fitting(net, drained)

  var totals: List<Quantity> = [
    Quantity { ..drained, pack_count: max(net.pack_count, drained.pack_count) },
  ]
  if drained.pack_count == 1 and drained.times(net.pack_count) is some(all) { totals.push(all) }
  totals.filter(it => net.total * min_drained_percent <= it.total * 100 and it.total <= net.total)
}

// Leaves out the counts that say nothing new: a count of one, or the 6'LI of "6X200 ML 6'LI".
fn without_repeats(counts: [Quantity], sizes: [Quantity], found: [Mention]) -> List<Quantity> {
  spec new = stated.new_counts(found)
  claim if counts == stated.counts(found) and sizes == stated.sizes(found) {
    result == if new.is_empty() and sizes.is_empty() { counts[..min(1, counts.size)] } else { new }
  }

  multipacks = sizes + counts.filter(it => it != quantity.pieces(it.pack_count))
  kept = counts.filter(count => {
    matches = multipacks.any(it => count == quantity.pieces(it.pack_count))
    count.total != 1 and not (matches and is_only_pack_of(count, found))
  })

  if kept.is_empty() and sizes.is_empty() { copy counts.first_items(1) } else { kept }
}

// "2X160 G 2'Lİ" is one twin pack, but "2X160 G 2 PAKET" may be two.
fn is_only_pack_of(count: Quantity, found: [Mention]) -> Bool {
  found.any(it => it.meaning == :amount(count))
    and not found.any(it => it.meaning == :amount(count) and not it.is_pack_of)
}

fn Readings.add_packs(edit self, sizes: [Quantity], counts: [Quantity]) {
  proved require @candidates.is_empty()
  claim if old @is_unclear or counts.size > 1 { @is_unclear }
  claim @is_unclear or stated.has_multiples(@candidates, sizes, counts)
  claim if stated.needs_no_product(sizes, counts) { @is_unclear == old @is_unclear }
  claim @is_unclear or @candidates.is_empty() == (sizes.is_empty() and counts.is_empty())
  claim @is_unclear or every reading: Quantity {
    @candidates.has(reading)
      == if counts.is_empty() or sizes.is_empty() {
        sizes.has(reading) or counts.has(reading)
      } else {
        any size in sizes {
          stated.is_each_or_all(reading, size, stated.how_many(counts[0]))
        }
      }
  }

  first = counts.first() else {
    for size in sizes { @add(size) }
    return
  }

  // Two counts may or may not be meant to multiply.
  var all = first
  for count in counts[1..] {
    invariant @is_unclear or all == first

    @is_unclear = true
    all = Quantity { ..count, pack_count: 1 }.times(number_of(all)) else return
  }

  if sizes.is_empty() {
    for count in counts { @add(count) }
    @add(all)
  }

  // "4'LÜ 1 L" doesn't say whether the liter is each bottle or all four.
  spec before = self
  for done, size in sizes {
    invariant if before.is_unclear or done == 0 { @is_unclear == before.is_unclear }
    invariant @is_unclear or every i in 0..done {
      any one in @candidates { stated.is_multiple(one, sizes[i], stated.how_many(all)) }
    }

    invariant @is_unclear or every reading: Quantity {
      @candidates.has(reading)
        == (before.candidates.has(reading) or any i in 0..done {
          stated.is_each_or_all(reading, sizes[i], stated.how_many(all))
        })
    }

    @add(size.times(number_of(all)))
    @add(if size.pack_count == 1 { Quantity { ..size, pack_count: number_of(all) } } else { size })
  }
}

// Gives each candidate a rival that has all the possible bonuses on top.
fn Readings.add_possible_bonuses(edit self, found: [Mention]) {
  claim if old @is_unclear { @is_unclear }

  for candidate in copy @candidates { @add(with_possible_bonuses(candidate, found)) }
  for mention in found {
    :possible_bonus(bonus) = mention.meaning else continue
    if @candidates.all(it => it.unit != bonus.unit) { @add(bonus) }
  }
}

// A disputed amount may be all that's bought, as the 40 of "40'LI + 56'LI HEDİYE MENDİL" is.
fn Readings.add_disputed(edit self, found: [Mention]) {
  claim @is_unclear == old @is_unclear

  for mention in found {
    :amount(amount) = mention.meaning else continue
    if mention.is_disputed and @candidates.any(it => it.unit == amount.unit) { @add(amount) }
  }
}

fn with_possible_bonuses(base: Quantity, found: [Mention]) -> Quantity? {
  var sum = base
  for mention in found {
    match mention.meaning {
      :possible_bonus(bonus) if bonus.unit == sum.unit => sum = try sum.plus(bonus)
      :percent_bonus(percent) => sum = try sum.plus_percent(percent)
      else => {}
    }
  }

  sum
}

fn number_of(count: Quantity) -> quantity.PackCount {
  quantity.whole_number(count.total) else panic("a phrase's count is whole")
}

// Lemmas for the claims in listing.stet.
part of listing

import ../cases

// A count multiplies both sizes, which leaves them different, and their packs as plausible.
proof fn two_sizes_are_rivals(said: [Mention], category: Category, all: Readings) {
  require has_two_sizes(said, category), all == readings.of(said)

  claim all.is_unclear or any a in all.candidates {
    any b in all.candidates { are_rivals(a, b, category) }
  }

  stated.sizes_are_listed(said)
  sizes = stated.sizes(said)

  if all.is_unclear { return }
  a = sizes.first_where(it => any other in sizes { are_rivals(it, other, category) }) else return
  b = sizes.first_where(it => are_rivals(a, it, category)) else return
  if stated.new_counts(said).first() is some(counted) {
    count = stated.how_many(counted)
    all_a = all.candidates.first_where(it => stated.is_multiple(it, a, count)) else return
    all_b = all.candidates.first_where(it => stated.is_multiple(it, b, count)) else return
    multiple_is_plausible(all_a, a, count, category)
    multiple_is_plausible(all_b, b, count, category)
  }
}

proof fn several_are_a_reading(
  said: [Mention],
  size: Quantity,
  count: Quantity,
  category: Category,
  all: Readings,
) {
  require all == readings.of(said)

  spec number = stated.how_many(count)
  claim if may_sell_several(said, size, count, category) and not all.is_unclear {
    any it in all.candidates {
      stated.is_multiple(it, size, number) and is_plausible_size(it, category)
    }
  }

  if all.is_unclear or not may_sell_several(said, size, count, category) { return }
  several = all.candidates.first_where(it => stated.is_multiple(it, size, number)) else return
  multiple_is_plausible(several, size, number, category)
}

// The total of a count has no multiple marked, but only a case of that count could give one.
proof fn total_is_not_multiplied(
  said: [Mention],
  multiple: Quantity,
  item: Item,
  case: Case,
  all: Readings,
  decided: Verdict,
) {
  require all == readings.of(said)
  require decided == verdict.decide(all, item.category, item.reviewed, item.price, case)

  claim if item.reviewed is none
      and stated.multiplies_total(multiple, said)
      and decided is :priced(priced) {
    not priced.own.has_same_amount(multiple)
      and (case.is_confirmed or not priced.quantity.has_same_amount(multiple))
  }

  :priced(priced) = decided else return
  if item.reviewed is not none or not stated.multiplies_total(multiple, said) { return }
  if stated.has_total_of_count(said) {
    // The multiple is the stated total times its own pack count.
    prove stated.is_total_of_count(priced.own, said)
    prove multiple.total.units == priced.own.total.units * priced.own.pack_count

    // So neither the title's quantity nor its case is that multiple.
    prove priced.own.pack_count > 1 and (case.is_confirmed or case.count != priced.own.pack_count)
  }
}

proof fn only_pieces_are_candidates(said: [Mention], all: Readings) {
  require all == readings.of(said)
  require every it in said { not stated.is_measured(it.meaning) }

  claim all.is_unclear or every it in all.candidates { it.unit is :piece }

  stated.only_pieces_are_read(said)
}

proof fn lone_amount_is_clear(said: [Mention], at: Int, all: Readings) {
  require all == readings.of(said)

  claim if said.get(at)?.meaning is some(:amount(amount))
      and stated.is_alone(said, at)
      and not stated.has_dispute(said) {
    is_clearly_one(all) and every it in all.candidates { it == amount }
  }

  stated.lone_amount_is_read(said, at)
}

proof fn total_of_count_is_clear(said: [Mention], all: Readings) {
  require all == readings.of(said), stated.has_total_of_count(said), stated.is_simple(said)
  require not stated.has_dispute(said), stated.bare_units(said).is_empty()

  claim is_clearly_one(all)

  stated.totals_among_sizes_are_listed(said)
}

proof fn multiple_is_plausible(all: Quantity, one: Quantity, count: Int, category: Category) {
  require stated.is_multiple(all, one, count), one.unit is not :piece
  require is_plausible_size(one, category)

  claim is_plausible_size(all, category)
}

// A title in which no term matches gets the same listing as with no terms.
pub proof fn unmatched_terms_change_nothing(
  item: Item,
  brands: Brands,
  units: Units,
  terms: Terms,
) {
  claim if tokens.split(item.title, units) returns title
      and terms.find(title, item.category_name) returns matches
      and of(item, brands, units, terms) returns made
      and of(item, brands, units, Terms.empty()) returns plain {
    if matches.is_empty() { made == plain }
  }
}

// Compares an item's listing with the one that it gets without its case count.
pub proof fn case_count_only_multiplies(item: Item, brands: Brands, units: Units, terms: Terms) {
  claim if of(item, brands, units, terms) returns made
      and of(Item { ..item, case_count: 1 }, brands, units, terms) returns plain {
    made == Listing { ..plain, verdict: made.verdict } and match priced_by(plain) {
      some(own) =>
        priced_by(made) == own or made.verdict is :needs_review(_) | :needs_confirmation(_)
      none => made == plain
    }
  }

  // A case that isn't too large is priced, unless it may repeat a count and isn't confirmed.
  claim if tokens.split(item.title, units) returns title
      and terms.find(title, item.category_name) returns matches
      and parse(title, brands, item.category, matches) returns parsed
      and of(item, brands, units, terms) returns made
      and of(Item { ..item, case_count: 1 }, brands, units, terms) returns plain
      and priced_by(plain) is some(own)
      and fits_case(own, item.case_count) {
    is_another_count = not is_counted_by(own, item.case_count)
      and not cases.has_count(title, parsed.found, item.case_count)
      and (stated.has_total_of_count(parsed.found) or not stated.has_possible_total(parsed.found))
    priced_by(made) == own
      or (made.verdict is :needs_confirmation(_)
        and not item.is_case_confirmed
        and not is_another_count)
  }
}

// Confirming a case only lifts the hold on its count.
pub proof fn confirming_does_nothing_else(item: Item, brands: Brands, units: Units, terms: Terms) {
  claim if of(Item { ..item, is_case_confirmed: true }, brands, units, terms) returns confirmed
      and of(Item { ..item, is_case_confirmed: false }, brands, units, terms) returns plain {
    if plain.verdict is :needs_confirmation(_) {
      confirmed.verdict is :priced(_)
        and confirmed == Listing { ..plain, verdict: confirmed.verdict }
    } else {
      confirmed == plain
    }
  }
}

// Turns one of a supplier's items into a listing.
part proofs/listing

import ./brand_numbers { all_beside, brand_spans, has_count_in_brand, may_hide }
import ./brands { Brands, Match }
import ./cases { Case }
import ./categories { Category }
import ./mentions { Mention }
import ./price { Price, is_unit_price }
import ./quantity { CaseCount, Quantity, fits_case, is_case_of, is_counted_by }
import ./readings { Readings }
import ./stated
import ./term_numbers
import ./terms { Terms }
import ./tidy
import ./tokens { Span, Tokens }
import ./turkish
import ./units { Units }
import ./verdict { Verdict, is_clearly_one, is_plausible_result, is_plausible_size, respects_total }

// Part of a title, and what it was taken for.
pub data Number { text: Text, role: Text }

pub data Listing { title: Text, brand: Text?, numbers: List<Number>, verdict: Verdict }

pub data Item {
  title: Str,
  category: Category,
  category_name: Str = "",
  price: Price,
  case_count: CaseCount = 1,
  is_case_confirmed: Bool = false,
  reviewed: Quantity? = none,
}

// The title's own quantity, before any case count.
spec fn priced_by(made: Listing) -> Quantity? {
  if made.verdict is :priced(priced) { priced.own } else { none }
}

spec fn is_sole_reading(quantity: Quantity, said: [Mention], category: Category) -> Bool {
  every it in said { not stated.is_doubtful(it.meaning) }
    and not stated.has_dispute(said)
    and stated.new_counts(said).size <= 1
    and stated.is_reading(quantity, said)
    and every rival: Quantity {
      if stated.is_reading(rival, said) and is_plausible_size(rival, category) {
        rival.has_same_amount(quantity)
      }
    }
}

// With a bonus or a drained weight, two sizes can make one quantity, so those titles are left out.
spec fn has_two_sizes(said: [Mention], category: Category) -> Bool {
  stated.is_simple(said) and any first in said {
    any second in said {
      first.meaning is :amount(a) and second.meaning is :amount(b) and are_rivals(a, b, category)
    }
  }
}

// As in "2X160 G 2 PAKET". Only a count such as 2'Lİ can be taken to repeat the multipack's.
spec fn may_sell_several(
  said: [Mention],
  size: Quantity,
  count: Quantity,
  category: Category,
) -> Bool {
  not stated.has_total_of_count(said)
    and stated.sizes(said).has(size)
    and size.unit is not :piece
    and is_plausible_size(size, category)
    and stated.counts(said).has(count)
    and count.total > 1
    and any it in said { it.meaning == :amount(count) and not it.is_pack_of }
}

spec fn are_rivals(a: Quantity, b: Quantity, category: Category) -> Bool {
  a.unit is not :piece
    and b.unit is not :piece
    and not a.has_same_amount(b)
    and is_plausible_size(a, category)
    and is_plausible_size(b, category)
}

pub fn of(item: Item, brands: Brands, units: Units, terms: Terms = Terms.empty()) -> Listing {
  spec words = tokens.split(item.title, units)
  spec matched = terms.find(words, item.category_name)
  spec said = parse(words, brands, item.category, matched).found

  // ## The unit price

  // It's the item's own price over the quantity shown, and is flagged just when it's implausible.
  claim if result.verdict is :priced(priced) {
    is_unit_price(priced.unit_price, item.price, priced.quantity)
      and priced.flags.is_empty() == is_plausible_result(priced, item.category)
  }

  // ## The title's quantity

  // A review sets it, though its case may be too large, or have to be confirmed.
  claim if item.reviewed is some(answer) {
    if fits_case(answer, item.case_count) {
      priced_by(result) == answer or result.verdict is :needs_confirmation(_)
    } else {
      result.verdict is :needs_review(_)
    }
  }

  // With no review, it's a reading of a title that has no doubtful number and no plausible rival.
  claim if item.reviewed is none and priced_by(result) is some(quantity) {
    is_sole_reading(quantity, said, item.category)
  }

  // A shopper never sees a price by one of two sizes that could each be right.
  claim if item.reviewed is none and has_two_sizes(said, item.category) {
    priced_by(result) is none
  } by {
    two_sizes_are_rivals(said, item.category, readings.of(said))
  }

  // A title that may be selling several packs is never priced by the size of one.
  claim every size: Quantity, count: Quantity {
    if item.reviewed is none
        and may_sell_several(said, size, count, item.category)
        and priced_by(result) is some(quantity) {
      quantity.total.units == size.total.units * stated.how_many(count)
    }
  } by {
    several_are_a_reading(said, size, count, item.category, readings.of(said))
  }

  // Diapers, and other goods that are sold by the piece, are never priced by a weight or a volume.
  claim if item.reviewed is none and item.category is :known(:piece, _) {
    priced_by(result)?.unit is none | some(:piece)
  } by {
    only_pieces_are_candidates(said, readings.of(said))
  }

  // A title with one amount that's undisputed is priced by it, whatever details it has.
  claim every at, it in said {
    if item.reviewed is none
        and item.case_count == 1
        and it.meaning is :amount(amount)
        and not stated.has_dispute(said)
        and stated.is_alone(said, at) {
      priced_by(result) == amount
    }
  } by {
    lone_amount_is_clear(said, at, readings.of(said))
  }

  // ## Totals

  // In any category, a count and a size with TOPLAM are priced only as a count and its total.
  claim if item.reviewed is none and priced_by(result) is some(quantity) {
    not stated.has_stray_total_word(said)
      and (not stated.has_total_of_count(said) or stated.is_total_of_count(quantity, said))
  }

  // A count and its total do get a price, if the title's other numbers are details.
  claim if item.reviewed is none
      and item.case_count == 1
      and stated.has_total_of_count(said)
      and stated.is_simple(said)
      and not stated.has_dispute(said)
      and stated.bare_units(said).is_empty() {
    priced_by(result) is not none
  } by {
    total_of_count_is_clear(said, readings.of(said))
  }

  // Of several sizes, the one that follows TOPLAM sets the price, or is offered to the reviewer.
  claim every total: Quantity {
    if item.reviewed is none and stated.is_total_among_sizes(total, said) {
      respects_total(result.verdict, total)
    }
  }

  // No price is by a count times a possible total, unless that's a confirmed case.
  claim every multiple: Quantity {
    if item.reviewed is none
        and stated.multiplies_total(multiple, said)
        and result.verdict is :priced(priced) {
      not priced.own.has_same_amount(multiple)
        and (item.is_case_confirmed or not priced.quantity.has_same_amount(multiple))
    }
  } by {
    total_is_not_multiplied(
      said,
      multiple,
      item,
      case_for(item, words, said),
      readings.of(said),
      result.verdict,
    )
  }

  // ## Case counts

  // The price is for a case of the title's quantity, and a case of 1 is that quantity itself.
  claim if result.verdict is :priced(priced) {
    is_case_of(priced.quantity, priced.own, item.case_count)
      and (item.case_count > 1 or priced.quantity == priced.own)
  }

  // Reviewed or not, no title is multiplied by one of its own counts until that's confirmed.
  claim if item.case_count > 1 and not item.is_case_confirmed and priced_by(result) is some(own) {
    not is_counted_by(own, item.case_count) and not cases.has_count(words, said, item.case_count)
  }

  // Only an unconfirmed case waits to be confirmed. case_count_only_multiplies says which do.
  claim if result.verdict is :needs_confirmation(_) {
    item.case_count > 1 and not item.is_case_confirmed
  }

  // ## The tidy title

  // It has the supplier's I's, each with or without its dot, unless a list respells one.
  claim if tidy.lists_agree(words, parse(words, brands, item.category, matched).brand, matched) {
    turkish.dots(result.title) == turkish.dots(turkish.clean(item.title))
  }

  title = tokens.split(item.title, units)
  matches = terms.find(title, item.category_name)
  Parsed { brand, found, plain, described } = parse(title, brands, item.category, matches)
  respelled = matches.filter(it => not (brand is some(named) and named.span.overlaps(it.span)))
  Listing {
    title: tidy.rewrite(title, brand, respelled, plain),
    brand: brand?.name,
    numbers: numbers_in(title, found, described),
    verdict: verdict.decide(
      readings.of(found),
      item.category,
      item.reviewed,
      item.price,
      case_for(item, title, found),
    ),
  }
}

fn case_for(item: Item, title: Tokens, found: [Mention]) -> Case {
  count = item.case_count
  is_in_title = count > 1 and cases.has_count(title, found, count)
  Case { count, is_confirmed: item.is_case_confirmed, is_in_title }
}

// A term's entry stands for all the mentions within it.
fn numbers_in(title: Tokens, found: [Mention], described: [Span]) -> List<Number> {
  var entries = described.map(it => (it.start, Number { text: title.as_written(it), role: "term" }))
  for it in found {
    if described.any(term => term.covers(it.span)) { continue }
    entries.push((it.span.start, Number { text: title.text(it.span), role: it.meaning.role() }))
  }

  entries.sort_by(it => it.0)
  entries.map(it => it.1)
}

// `described` has the matches that have numbers. `found` has the mentions that those leave, and
// `plain` has the mentions with no terms, by which the rest of the title is still spelled.
data Parsed { brand: Match?, found: List<Mention>, plain: List<Mention>, described: List<Span> }

fn parse(title: Tokens, brands: Brands, category: Category, matches: [terms.Match]) -> Parsed {
  // A brand hides no quantity and no stray number but its own, and adds no quantity.
  spec is_by_piece = category is :known(:piece, _)
  spec named_at = brand_spans(title, brands)
  spec unaided = mentions.find(title, is_by_piece, named_at)
  spec all = term_numbers.reread(title, unaided, result.described, is_by_piece, named_at)
  claim every it in all { result.found.has(it) or may_hide(result.brand, it) }
  claim every it in result.found { all.has(it) or it.meaning is :unexplained }

  // Their order matters too, since a bonus adds to the amount before it.
  claim result.found.filter(it => it.meaning.is_quantity())
    == all.filter(it => it.meaning.is_quantity())

  // No number within a match is any part of the amount.
  claim every it in result.found {
    every term in matches {
      not (mentions.is_bought(it.meaning) and term_numbers.share_number(title, it.span, term.span))
    }
  }

  claim if is_by_piece {
    every it in result.found { not stated.is_measured(it.meaning) }
  }

  matched = matches.map(it => it.span)
  described = matched.filter(it => term_numbers.has_number(title, it))
  spans = brand_spans(title, brands)
  plain = mentions.find(title, category.is_by_piece(), spans)
  found = term_numbers.reread(title, plain, described, category.is_by_piece(), spans)
  reserved =
    found.filter(it => it.meaning.is_quantity() and not has_count_in_brand(title, it, spans))
  brand = brands.find(title, reserved.map(it => it.span), matched)
  Parsed { brand, found: all_beside(found, brand), plain: all_beside(plain, brand), described }
}

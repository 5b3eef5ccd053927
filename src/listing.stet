// Turns one of a supplier's items into a listing.
import ./brands { Brands, Match }
import ./categories { Category }
import ./mentions { Mention }
import ./price { Price }
import ./quantity { Quantity }
import ./readings
import ./tidy
import ./tokens { Span, Tokens }
import ./units { Units }
import ./verdict { Verdict }

// Part of a title, and what it was taken for.
pub data Number { text: Text, role: Text }

pub data Listing { title: Text, brand: Text?, numbers: List<Number>, verdict: Verdict }

pub data Item { title: Str, category: Category, price: Price, reviewed: Quantity? = none }

pub fn of(item: Item, brands: Brands, units: Units) -> Listing {
  title = tokens.split(item.title, units)
  (brand, found) = brand_and_mentions(title, brands, item.category)
  Listing {
    title: tidy.rewrite(title, brand, found),
    brand: brand?.name,
    numbers: found.map(it => Number { text: title.text(it.span), role: it.meaning.role() }),
    verdict: verdict.decide(readings.of(found), item.category, item.reviewed, item.price),
  }
}

fn brand_and_mentions(
  title: Tokens,
  brands: Brands,
  category: Category,
) -> (Match?, List<Mention>) {
  found = mentions.find(title, category.is_by_piece())
  quantities = found.filter(it => it.meaning.is_quantity()).map(it => it.span)
  brand = brands.find(title, quantities) else return (none, found)
  (brand, found.filter_map(it => beside_brand(it, brand.span)))
}

// The 7 of 7UP needs no other explanation, but the 6 of "6 X 7UP" or "6 - 7UP" does.
fn beside_brand(mention: Mention, brand: Span) -> Mention? {
  if mention.meaning.is_quantity() or not mention.span.overlaps(brand) { return mention }
  is_explained = brand.covers(mention.span) or mention.meaning is not :unexplained | :detail(:range)
  if is_explained { none } else { Mention { ..mention, meaning: :unexplained } }
}

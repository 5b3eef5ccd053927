// Turns one of a supplier's items into a listing.
import ./brands { Brands }
import ./categories { Category }
import ./mentions
import ./price { Price }
import ./quantity { Quantity }
import ./readings
import ./tidy
import ./tokens
import ./units { Units }
import ./verdict { Verdict }

// Part of a title, and what it was taken for.
pub data Number { text: Text, role: Text }

pub data Listing { title: Text, brand: Text?, numbers: List<Number>, verdict: Verdict }

pub data Item { title: Str, category: Category, price: Price, reviewed: Quantity? = none }

pub fn of(item: Item, brands: Brands, units: Units) -> Listing {
  title = tokens.split(item.title, units)
  var found = mentions.find(title, item.category.is_by_piece())
  brand = brands.find(title, found.filter(it => it.meaning.is_quantity()).map(it => it.span))

  // The 7 of 7UP needs no other explanation.
  if brand is some(matched) {
    found.retain(it => it.meaning.is_quantity() or not it.span.overlaps(matched.span))
  }

  Listing {
    title: tidy.rewrite(title, brand, found),
    brand: brand?.name,
    numbers: found.map(it => Number { text: title.text(it.span), role: it.meaning.role() }),
    verdict: verdict.decide(readings.of(found), item.category, item.reviewed, item.price),
  }
}

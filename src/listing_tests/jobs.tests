// The tests in this folder send whole titles through listing.of, with a file for each subject. Each
// call names the job whose lists it uses, as in `usual.outcome("SÜT 1 L", "Süt")`.
import /src/brands { Brands }
import /src/categories { Categories }
import /src/listing { Item, Listing }
import /src/names { Name }
import /src/price { Price }
import /src/quantity { CaseCount, Quantity }
import /src/samples { quantity_text, sample_brands, sample_units }
import /src/terms { Terms }
import /src/units { Units }

// The lists that a catalog job has sent. None of these jobs has categories of its own.
pub data Job { brands: Brands, units: Units, terms: Terms = Terms.empty() }

// The brands and units of src/samples.tests.
pub const usual: Job = Job { brands: sample_brands(), units: sample_units() }

// The usual brands, but a list of units without PAKET, LİTRE, GRAM or a lone L.
pub const few_units: Job = Job {
  ..usual,
  units: Units([
    units.Entry { symbol: "g", aliases: ["GR"], unit: :g },
    units.Entry { symbol: "kg", amount: 1000, unit: :g },
    units.Entry { symbol: "ml", unit: :ml },
    units.Entry { symbol: "lt", amount: 1000, unit: :ml },
    units.Entry { symbol: "Adet", unit: :piece },
    units.Entry { symbol: "Rulo", unit: :piece },
  ]),
}

// The usual brands, and a short list of units that has DEMET, a bunch.
pub const grocer: Job = Job {
  ..usual,
  units: Units([
    units.Entry { symbol: "g", unit: :g },
    units.Entry { symbol: "kg", amount: 1000, unit: :g },
    units.Entry { symbol: "ml", unit: :ml },
    units.Entry { symbol: "L", aliases: ["LT"], amount: 1000, unit: :ml },
    units.Entry { symbol: "adet", unit: :piece },
    units.Entry { symbol: "demet", unit: :piece },
  ]),
}

// The usual units, these terms, and four brands that have no numbers.
pub fn with_terms(entries: [terms.Entry]) -> Job {
  names: List<Name> = ["Pınar", "Eti", "Bebelac", "Colgate"]
  Job { ..usual, brands: Brands(names.map(name => brands.Entry { name })), terms: Terms(entries) }
}

// Gıda has no built-in sizes, so it has the limits of "any other" category.
const default_category = "Gıda"
const default_price: Price = 90

pub fn Job.listing(
  self,
  title: Str,
  category: Str = default_category,
  price: Price = default_price,
  case_count: CaseCount = 1,
  is_case_confirmed: Bool = false,
  reviewed: Quantity? = none,
) -> Listing {
  item = Item {
    title,
    category: Categories.empty().for_item(category, title),
    category_name: category,
    price,
    case_count,
    is_case_confirmed,
    reviewed,
  }

  listing.of(item, @brands, @units, @terms)
}

// What the price buys, with its unit price and flags, or else why there's no unit price.
pub fn outcome_of(made: Listing) -> Text {
  match made.verdict {
    :priced(priced) => {
      flags = priced.flags.map(flag => ", {flag.name}").join("")
      "{quantity_text(priced.quantity)} at {priced.unit_price}{flags}"
    }
    :needs_review(_) => "review"
    :needs_confirmation(_) => "confirm"
    :no_quantity => "no quantity"
  }
}

pub fn Job.outcome(
  self,
  title: Str,
  category: Str = default_category,
  price: Price = default_price,
  case_count: CaseCount = 1,
  is_case_confirmed: Bool = false,
  reviewed: Quantity? = none,
) -> Text {
  outcome_of(@listing(title, category, price, case_count, is_case_confirmed, reviewed))
}

// The outcome without its unit price or flags.
pub fn Job.reading(self, title: Str, category: Str = default_category) -> Text {
  @outcome(title, category).cut_text(" at ").0
}

// The readings that a reviewer is offered.
pub fn Job.candidates(
  self,
  title: Str,
  category: Str = default_category,
  case_count: CaseCount = 1,
) -> Text {
  made = @listing(title, category, case_count: case_count)
  :needs_review(found) | :needs_confirmation(found) = made.verdict else return "not held"
  found.map(quantity_text).join(" or ")
}

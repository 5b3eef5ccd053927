// Requests and replies. Each is one line of JSON.
import json { Json }
import unicode
import ./brands
import ./categories
import ./listing { Listing }
import ./names { Name }
import ./price { Lira, Price }
import ./quantity { Amount, CaseCount, Measure, PackCount, Quantity }
import ./reviews { Review }
import ./terms
import ./units
import ./verdict { Flag, Priced }

pub const max_greeting_size = 1024
pub const max_line_size = 2 << 20

pub type Title = Text
  where it.size <= 1000 and not unicode.trim(it).is_empty(),
    "must be 1 to 1000 bytes, and not blank"

// A connection's first line.
pub type Greeting = hello(Hello)
pub Greeting is Json { tag = :member("op") }
pub data Hello { token: Text }

pub type Request =
  | brands(BrandList)
  | units(UnitList)
  | categories(CategoryList)
  | terms(TermList)
  | item(ItemRequest)
  | review(ReviewRequest)
  | forget_review(ForgetRequest)

pub Request is Json { tag = :member("op") }

pub data BrandList { brands: List<brands.Entry> }
pub data UnitList { units: List<units.Entry> }
pub data CategoryList { categories: List<categories.Entry> }
pub data TermList { terms: List<terms.Entry> }
pub data ForgetRequest { title: Title, category: Name }

pub data ItemRequest {
  id: Name? = none,
  title: Title,
  category: Name,
  price: Price,
  case_count: CaseCount? = none,
  case_confirmed: Bool? = none,
}

pub data ReviewRequest {
  title: Title,
  category: Name,
  pack_count: PackCount = 1,
  total: Amount,
  unit: Measure,
}

data Identified is Json { id: Name }

// The id of a request that was refused, if that much of it can be read.
pub fn id_in(line: [u8]) -> Text? { json.try_decode<Identified>(line.utf8_lossy())?.id }

pub type Reply = ok(Done) | listing(ListingReply) | error(Problem)
pub Reply is Json { tag = :member("type") }

// `previous` is the review that a request replaced.
pub data Done { previous: ReviewReply? = none }
pub data ReviewReply { quantity: QuantityReply, reviewer: Text }

pub type ErrorCode =
  | unauthorized
  | bad_request
  | bad_list
  | missing_list
  | too_long
  | not_saved
  | maybe_saved
  | busy

pub data Problem { id: Text?, code: ErrorCode, message: Text }

pub type Status = priced | flagged | needs_review | no_quantity

// Why an item is held, if it's for something that a review of its title won't settle.
pub type Reason = | case_count

pub data ListingReply {
  id: Text?,
  status: Status,
  reason: Reason? = none,
  title: Text,
  brand: Text?,
  quantity: QuantityReply? = none,
  unit_price: Lira? = none,
  per: Text? = none,
  flags: List<Flag>? = none,
  candidates: List<QuantityReply>? = none,
  reviewer: Text?,
  numbers: List<listing.Number>,
}

// Whether a reply says just what a listing does, and so has no price that the verdict withheld.
pub spec fn reports(reply: ListingReply, made: Listing) -> Bool {
  reply.title == made.title
    and reply.brand == made.brand
    and reply.numbers == made.numbers
    and (reply.reason == :case_count) == (made.verdict is :needs_confirmation(_))
    and match made.verdict {
      :priced(priced) => reports_price(reply, priced) and reply.candidates is none
      :needs_review(found) | :needs_confirmation(found) =>
        reply.status is :needs_review and is_unpriced(reply) and offers(reply, found)
      :no_quantity =>
        reply.status is :no_quantity and is_unpriced(reply) and reply.candidates is none
    }
}

spec fn reports_price(reply: ListingReply, priced: Priced) -> Bool {
  reply.quantity is some(shown)
    and shows(shown, priced.quantity)
    and reply.unit_price == priced.unit_price
    and (shown.unit, reply.per) is (:g, some("kg")) | (:ml, some("l")) | (:piece, some("piece"))
    and reply.flags == priced.flags
    and reply.status == if priced.flags.is_empty() { :priced } else { :flagged }
}

spec fn is_unpriced(reply: ListingReply) -> Bool {
  reply.unit_price is none and reply.quantity is none and reply.per is none and reply.flags is none
}

spec fn offers(reply: ListingReply, candidates: [Quantity]) -> Bool {
  reply.candidates is some(shown)
    and shown.size == candidates.size
    and every i, candidate in candidates { shows(shown[i], candidate) }
}

spec fn shows(shown: QuantityReply, quantity: Quantity) -> Bool {
  shown.pack_count == quantity.pack_count
    and shown.unit == quantity.unit
    and json_number(quantity.total) is some(total)
    and identical(shown.total, total)
}

pub fn listing_reply(id: Text?, made: Listing, reviewer: Text?) -> ListingReply {
  claim reports(result, made) and result.id == id and result.reviewer == reviewer

  Listing { title, brand, numbers, .. } = made
  base = ListingReply { id, status: :no_quantity, title, brand, reviewer, numbers }
  match made.verdict {
    :priced(priced) => ListingReply {
      ..base,
      status: if priced.flags.is_empty() { :priced } else { :flagged },
      quantity: quantity_reply(priced.quantity),
      unit_price: priced.unit_price,
      per: priced.quantity.unit.basis,
      flags: priced.flags,
    }
    :needs_review(candidates) => {
      ListingReply { ..base, status: :needs_review, candidates: candidates.map(quantity_reply) }
    }
    :needs_confirmation(candidates) => ListingReply {
      ..base,
      status: :needs_review,
      reason: :case_count,
      candidates: candidates.map(quantity_reply),
    }
    :no_quantity => base
  }
}

pub data QuantityReply { pack_count: Int, total: json.RawJson, unit: Measure }

pub fn review_reply(review: Review) -> ReviewReply {
  ReviewReply { quantity: quantity_reply(review.quantity), reviewer: review.reviewer }
}

fn quantity_reply(quantity: Quantity) -> QuantityReply {
  claim shows(result, quantity)

  total = json_number(quantity.total) else panic("a decimal is a JSON number")
  QuantityReply { pack_count: quantity.pack_count, total, unit: quantity.unit }
}

// As a Decimal, an amount would be written with all six places. Its digits are only tested.
fn json_number(amount: Amount) -> json.RawJson? {
  json.RawJson.read_json(amount.text().without_trailing_zeros())
}

pub fn error(code: ErrorCode, message: Str, id: Text? = none) -> Reply {
  :error(Problem { id, code, message })
}

pub fn Reply.line(self) -> Text { "{json.encode(self)}\n" }

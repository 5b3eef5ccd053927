// Requests and replies. Each is one line of JSON.
import json { Json }
import unicode
import ./names { Name }
import ./quantity { Amount, Measure, PackCount, Quantity }
import ./reviews { Review }

pub const max_greeting_size = 1024
pub const max_line_size = 4 << 20

pub type Title = Text
  where it.size <= 1000 and not unicode.trim(it).is_empty(),
    "must be 1 to 1000 bytes, and not blank"

// A connection's first line.
pub type Greeting = hello(Hello)
pub Greeting is Json { tag = :member("op") }
pub data Hello { token: Text }

pub type Request = review(ReviewRequest)
pub Request is Json { tag = :member("op") }

pub data ReviewRequest {
  title: Title,
  category: Name,
  pack_count: PackCount = 1,
  total: Amount,
  unit: Measure,
}

pub type Reply = ok(Done) | error(Problem)
pub Reply is Json { tag = :member("type") }

// `previous` is the review that a request replaced.
pub data Done { previous: ReviewReply? = none }
pub data ReviewReply { quantity: QuantityReply, reviewer: Text }

pub type ErrorCode = unauthorized | bad_request | too_long | not_saved | maybe_saved | busy
pub data Problem { code: ErrorCode, message: Text }

pub data QuantityReply { pack_count: Int, total: json.RawJson, unit: Measure }

pub fn review_reply(review: Review) -> ReviewReply {
  ReviewReply { quantity: quantity_reply(review.quantity), reviewer: review.reviewer }
}

fn quantity_reply(quantity: Quantity) -> QuantityReply {
  // As a Decimal, the total would be written with all six places.
  total = json.RawJson.read_json(quantity.total.text().without_trailing_zeros())
    else panic("a decimal is a JSON number")
  QuantityReply { pack_count: quantity.pack_count, total, unit: quantity.unit }
}

pub fn error(code: ErrorCode, message: Str) -> Reply { :error(Problem { code, message }) }

pub fn Reply.line(self) -> Text { "{json.encode(self)}\n" }

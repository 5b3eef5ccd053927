// A mention is a number in a title, with its unit, and what it means there.
//
// A rule that holds a title for review chooses how by what it knows of the number:
// - If that may be no quantity at all, it's `:unexplained`. A brand may yet explain it.
// - If it's written as a quantity but has no sure value, it's `:unreadable`. It's no candidate.
// - If it has a sure value that may be on top of the amount, it's a `:possible_bonus`. A reviewer
//   is offered the amount with and without it.
// - If it has a sure value that may or may not be what's bought, it keeps its meaning, and so its
//   role in the reply, and `is_disputed`. A reviewer is also offered such an amount by itself.
import ./context
import ./details { Topic }
import ./quantity { Amount, Quantity }
import ./scan
import ./tokens { Span, Tokens }
import ./totals

pub type Meaning =
  | amount(Quantity)          // a size, a count or a multipack
  | bare_unit(Quantity)       // the KG of DOMATES KG
  | bonus(Quantity)           // adds to the mention before it, which has the same measure
  | possible_bonus(Quantity)  // may be included already, or be some other product
  | percent_bonus(Amount)     // may be included already
  | drained(Quantity)
  | detail(Topic)
  | unexplained  // a number with nothing to say what it is
  | unreadable   // a quantity with no sure value

// The name that a reply gives this meaning.
pub fn Meaning.role(self) -> Text {
  match self {
    :amount(found) => if found.unit is :piece { "count" } else { "size" }
    :bare_unit(_) => "bare_unit"
    :bonus(_) => "bonus"
    :possible_bonus(_) | :percent_bonus(_) => "possible_bonus"
    :drained(_) => "drained_weight"
    :detail(topic) => topic.name
    :unexplained => "unexplained"
    :unreadable => "unreadable"
  }
}

pub fn Meaning.is_quantity(self) -> Bool { self is not :detail(_) | :unexplained }

// A bare LT isn't one, since that of "1/5 (LT)" may be the fraction's own unit.
pub fn Meaning.is_weight_or_volume(self) -> Bool {
  match self {
    :amount(found) | :drained(found) => found.unit is not :piece
    :bare_unit(one) => one.unit is :g
    else => false
  }
}

// One that `is_pack_of` says how many a pack holds (6'LI), and not how many are sold (6 PAKET).
// One that `is_compound` is a multipack or has a bonus within it (6X200 ML, 500+100 G).
pub data Mention {
  span: Span,
  meaning: Meaning,
  is_pack_of: Bool = false,
  is_compound: Bool = false,
  is_disputed: Bool = false,
  total_word: totals.Place = :absent,
}

pub spec fn is_mentioned(at: Int, found: [Mention]) -> Bool {
  any it in found { it.span.start <= at < it.span.end }
}

pub spec fn is_bought(meaning: Meaning) -> Bool {
  meaning is :amount(_) | :bare_unit(_) | :bonus(_) | :possible_bonus(_) | :drained(_)
}

// If a product `is_by_piece`, a weight or a volume is that of a baby, an egg or a bin.
// `brands` are the places where the title may name one.
pub fn find(title: Tokens, is_by_piece: Bool, brands: [Span]) -> List<Mention> {
  // No number is passed over.
  claim every i, token in title.all { token.kind is not :number or is_mentioned(i, result) }

  // A detail is never an amount, a number that's neither is in doubt, and goods that are sold by
  // the piece have no weight or volume.
  claim every it in result { scan.is_founded(it, title, is_by_piece) }
  claim context.all_refine(result, scan.read_all(title, is_by_piece))

  context.refine(title, scan.read_all(title, is_by_piece), is_by_piece, brands)
}

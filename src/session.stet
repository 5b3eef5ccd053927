// Carries out one signed-in caller's requests. Each connection has its own lists.
import json
import ./brands { Brands }
import ./categories { Categories }
import ./listing
import ./names { BadList }
import ./protocol { Done, ItemRequest, Reply, Request }
import ./quantity { Quantity }
import ./reviews { Review }
import ./terms { Terms }
import ./units { Units }

pub data Session {
  caller: Text,
  brands: Brands? = none,
  units: Units? = none,
  categories: Categories = Categories.empty(),
  terms: Terms = Terms.empty(),
}

pub fn Session.respond(edit self, line: [u8]) -> Reply {
  request = json.decode_strict<Request>(line) catch e {
    return protocol.error(:bad_request, "{e}", protocol.id_in(line))
  }

  @run(request) catch BadList(bad) { protocol.error(:bad_list, "{bad.name} {bad.problem}") }
}

fn Session.run(edit self, request: Request) -> Reply {
  // What's saved is just what the reviewer sent, for their own title and under their own name.
  claim before reviews.set(category, title, saved) {
    match request {
      :review(it) => (category, title) == (it.category, it.title)
        and saved is some(review)
        and review.reviewer == old @caller
        and review.quantity.total == it.total
        and review.quantity.unit == it.unit
        and review.quantity.pack_count == it.pack_count
      :forget_review(it) => (category, title) == (it.category, it.title) and saved is none
      else => false
    }
  }

  // It's confirmed only once the store has taken it.
  claim if succeeds and request is :review(_) | :forget_review(_) and result is :ok(_) {
    reviews.set returned _
  }

  match request {
    :brands(list) => @brands = Brands(list.brands)
    :units(list) => @units = Units(list.units)
    :categories(list) => @categories = Categories(list.categories)
    :terms(list) => @terms = Terms(list.terms)
    :item(item) => return @answer(item)
    :review(it) => {
      quantity = Quantity { pack_count: it.pack_count, total: it.total, unit: it.unit }
      return set_review(it.category, it.title, Review { quantity, reviewer: @caller })
    }
    :forget_review(it) => return set_review(it.category, it.title, none)
  }

  :ok(Done {})
}

fn Session.answer(self, request: ItemRequest) -> Reply {
  // With both lists, the reply is the listing of this item, by this job's lists and this title's
  // review. So all that listing.of claims holds of it.
  claim if @brands is some(own_brands) and @units is some(own_units) {
    any reviews.find(in_category, of_title) returned saved {
      asked = listing.Item {
        title: request.title,
        category: @categories.for_item(request.category, request.title),
        category_name: request.category,
        price: request.price,
        case_count: request.case_count else 1,
        is_case_confirmed: request.case_confirmed == true,
        reviewed: saved?.quantity,
      }

      in_category == request.category
        and of_title == request.title
        and result is :listing(reply)
        and reply.id == request.id
        and reply.reviewer == saved?.reviewer
        and protocol.reports(reply, listing.of(asked, own_brands, own_units, @terms))
    }
  } else {
    result is :error(problem) and problem.code is :missing_list and problem.id == request.id
  }

  ItemRequest { id, title, category, price, case_count, case_confirmed } = request
  known_brands = @brands else return protocol.error(:missing_list, "send the brands first", id)
  known_units = @units else return protocol.error(:missing_list, "send the units first", id)
  review = reviews.find(category, title)
  item = listing.Item {
    title,
    category: @categories.for_item(category, title),
    category_name: category,
    price,
    case_count: case_count else 1,
    is_case_confirmed: case_confirmed == true,
    reviewed: review?.quantity,
  }

  made = listing.of(item, known_brands, known_units, @terms)
  :listing(protocol.listing_reply(id, made, review?.reviewer))
}

fn set_review(category: Str, title: Str, review: Review?) -> Reply {
  previous = reviews.set(category, title, review) catch e {
    Log.line("can't save a review: {e}")
    return protocol.error(if e.had_no_effect() { :not_saved } else { :maybe_saved }, "try again")
  }

  :ok(Done { previous: previous.map(it => protocol.review_reply(it)) })
}

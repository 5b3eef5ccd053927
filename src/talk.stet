// Handles one connection. Every line gets one reply, in order.
import json
import net
import server/listener
import ./protocol { Done, Reply, Request, ReviewRequest }
import ./quantity { Quantity }
import ./reviews { Review }

pub const options: listener.Options = listener.Options {
  files_per_connection: 0,
  idle_timeout: 10m,
  read_timeout: 1m,
  shutdown_timeout: 4s,
}

pub fn handle_connection(edit connection: listener.Connection) {
  loop {
    connection.mark_idle()  // A shutdown doesn't wait for a connection that is between requests.
    line = connection.read_line(protocol.max_line_size) catch :too_long {
      connection.skip_line()
      connection.send(protocol.error(:too_long, "the line is too long").line())
      continue
    }

    connection.send(respond(line).line())
  }
}

fn respond(line: [u8]) -> Reply {
  request = json.decode_strict<Request>(line) catch e { return protocol.error(:bad_request, "{e}") }

  match request {
    :review(review) => save_review(review)
  }
}

fn save_review(request: ReviewRequest) -> Reply {
  ReviewRequest { title, category, pack_count, total, unit } = request
  review = Review { quantity: Quantity { pack_count, total, unit } }
  previous = reviews.save(category, title, review) catch e {
    Log.line("can't save a review: {e}")
    return protocol.error(if e.had_no_effect() { :not_saved } else { :maybe_saved }, "try again")
  }

  :ok(Done { previous: previous.map(it => protocol.quantity_reply(it.quantity)) })
}

pub fn send_goodbye(socket: net.Conn, reason: listener.EndReason) {
  if reason is :full {
    _ = Net.write(socket, protocol.error(:busy, "try again later").line())
  }
}

// Handles one connection. Every line gets one reply, in order.
import json
import net
import server/auth_throttle
import server/config
import server/listener
import ./protocol { Done, Greeting, Reply }
import ./session { Session }

pub const options: listener.Options = listener.Options {
  files_per_connection: 0,
  memory_per_connection: 176 << 20,  // for the largest lists, while they're being read
  idle_timeout: 10m,
  read_timeout: 1m,
  shutdown_timeout: 4s,
}

pub fn handle_connection(edit connection: listener.Connection, tokens: config.Tokens) {
  claim before Session.respond(_, _) {
    auth_throttle.verify_token_text(_, _, tokens) returned :valid(_)
  }

  // Closing the connection keeps a client that speaks some other protocol from going on.
  caller = sign_in(edit connection, tokens) else return
  var session = Session { caller }
  loop {
    connection.mark_idle()  // A shutdown doesn't wait for a connection that is between requests.
    line = read_request(edit connection) catch :too_long {
      connection.send(protocol.error(:too_long, "the line is too long").line())
      connection.skip_line()  // This comes second, since the stream may end before the line does.
      continue
    }

    connection.send(session.respond(line).line())
  }
}

// A stream's last line needs no newline. One that was cut short isn't JSON, so it's refused.
fn read_request(edit connection: listener.Connection) -> List<u8> {
  connection.read_line(protocol.max_line_size) catch :closed {
    if connection.buffered_size() > protocol.max_line_size { fail listener.EndReason.too_long }
    connection.read_some(protocol.max_line_size)
  }
}

// Answers the greeting, and returns the caller's name if their token is good.
fn sign_in(edit connection: listener.Connection, tokens: config.Tokens) -> Text? {
  connection.mark_idle()
  line = connection.read_line(protocol.max_greeting_size).utf8_lossy()
  outcome = match json.try_decode<Greeting>(line) {
    some(:hello(hello)) => auth_throttle.verify_token_text(connection.socket, hello.token, tokens)
    none => :invalid
  }

  reply: Reply = match outcome {
    :valid(_) => :ok(Done {})
    :invalid => protocol.error(:unauthorized, "begin with hello and a valid token")
    :try_later => protocol.error(:busy, "try again later")
  }

  connection.send(reply.line())
  if outcome is :valid(name) { name } else { none }
}

pub fn send_goodbye(socket: net.Conn, reason: listener.EndReason) {
  if reason is :full {
    _ = Net.write(socket, protocol.error(:busy, "try again later").line())
  }
}

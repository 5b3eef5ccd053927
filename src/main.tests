// These tests run the real main on a simulated network, disk and clock.
import tasks
import server/scenarios { checkpoint, send_sigterm, write_bytes }

with scenarios

const ok = `{"type":"ok"}`

fn with_server(scenario: fn()) {
  tokens = "TOKENS=job:0123456789abcdef-job,ayla:0123456789abcdef-ayla"
  scenarios.run(main, settings: [tokens, "--listen", "127.0.0.1:8090"], scenario)
}

// Sends a line on the named connection, which stays open, and returns the reply.
fn send(connection: Str, line: Str) -> Text {
  write_bytes(connection, "{line}\n", 10s).bytes().utf8_lossy().trim_end()
}

fn sign_in(connection: Str, name: Str = "ayla") {
  expect send(connection, `{"op":"hello","token":"0123456789abcdef-` + name + `"}`) == ok
}

fn review(title: Str, total: Int) -> Text {
  `{"op":"review","category":"Kola","unit":"ml",` + "\"title\":\"{title}\",\"total\":{total}}"
}

fn replaced(total: Int) -> Text {
  `{"type":"ok","previous":{"quantity":{"pack_count":1,"total":`
    + "{total}"
    + `,"unit":"ml"},"reviewer":"ayla"}}`
}

test "a stranger is turned away, and their later lines aren't run" {
  first_line = each(`{"op":"hello","token":"guess"}`, `{"op":"hello","token":""}`, "merhaba")
  with_server(() => {
    reply = write_bytes("stranger", "{first_line}\n{review("KOLA", 1)}\n", 1s)
    expect reply.bytes().contains(`"code":"unauthorized"`)
    expect reply.is_closed()

    sign_in("a")
    expect send("a", review("KOLA", 2)) == ok
  })
}

test "of two reviews at once, the later one is told what it replaced" {
  with_server(() => {
    for connection in ["1000", "4000"] { sign_in(connection) }
    replies = simulate(only: [], () => tasks.map([1000, 4000], n => send("{n}", review("KOLA", n))))
    expect replies == [ok, replaced(1000)] or replies == [replaced(4000), ok]
  })
}

test "reviews are of the same title if only case differs, but not if a dot does" {
  with_server(() => {
    sign_in("a")
    expect send("a", review("KIZILAY", 1)) == ok
    expect send("a", review("KİZİLAY", 2)) == ok
    expect send("a", review("Kızılay", 3)) == replaced(1)
  })
}

test "a review of no amount is refused" {
  with_server(() => {
    sign_in("a")
    expect send("a", review("KOLA", 0)).contains(`"code":"bad_request"`)
    expect send("a", review("KOLA", 1)) == ok
  })
}

test "a shutdown doesn't wait for an idle client" {
  with_server(() => {
    sign_in("a")
    expect send("a", review("KOLA", 1000)) == ok
    since = checkpoint()
    send_sigterm()
    expect since.exit_codes() == [0]
    elapsed_ms = checkpoint().at - since.at
    expect elapsed_ms < 1000
  })
}

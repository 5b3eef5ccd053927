// Runs the built server on its largest inputs, with several jobs streaming at once.
import exec
import net
import settings
import tasks
import server/listener

const token = "0123456789abcdef"
const max_line_size = 2 << 20
const ok = `{"type":"ok"}`

fn expect_reply(edit connection: listener.Connection, part: Str) {
  reply = connection.read_line(1 << 20).utf8_lossy()
  if not reply.contains(part) {
    Log.line("expected {part} in {reply}")
    panic("a reply was wrong")
  }
}

fn ask(edit connection: listener.Connection, line: Str, expected: Str) {
  connection.send("{line}\n")
  expect_reply(edit connection, expected)
}

// A list of brands that fills a whole line.
fn largest_brand_list() -> Text {
  var line = `{"op":"brands","brands":[{"name":"Pınar"}`
  while line.size < max_line_size - 100 { line.add(`,{"name":"Marka ` + "{line.size}" + `"}`) }
  line + " ".repeat(max_line_size - line.size - 2) + "]}"
}

// A list of terms that all but fills one.
fn largest_term_list() -> Text {
  var line = `{"op":"terms","terms":[{"text":"%# Yağlı"},{"text":"# Saat","aliases":["#H"]}`
  line.add(`,{"text":"` + "#-".repeat(100) + `"}`)
  while line.size < max_line_size - 100 { line.add(`,{"text":"Süt %` + "{line.size}" + `"}`) }
  line + "]}"
}

fn item(id: Int, title: Str) -> Text {
  `{"op":"item","category":"Süt","price":49.90,` + "\"id\":\"{id}\",\"title\":\"{title}\"}"
}

fn largest_case(title: Str) -> Text { item(0, title).trim_suffix("}") + `,"case_count":1000}` }

fn confirmed(line: Str) -> Text { line.trim_suffix("}") + `,"case_confirmed":true}` }

fn begin_job(edit connection: listener.Connection, brands: Str) {
  ask(edit connection, `{"op":"hello","token":"` + token + `"}`, ok)
  ask(edit connection, `{"op":"units","units":[{"symbol":"ml","unit":"ml"}]}`, ok)
  ask(edit connection, brands, ok)
}

fn run_job(port: net.Port, brands: Str, terms: Str) {
  socket = net.connect("127.0.0.1", port)
  var connection = listener.wrap_outgoing(socket.id(), 1m)
  begin_job(edit connection, brands)
  ask(edit connection, brands + " ", `"code":"too_long"`)
  ask(edit connection, item(0, "1ML 2ML ".repeat(125)), `"status":"needs_review"`)
  ask(edit connection, item(0, "1/5X".repeat(250)), `"status":"needs_review"`)
  ask(edit connection, item(0, "1X".repeat(499) + "1M"), `"status":"no_quantity"`)
  ask(edit connection, item(0, "TOPLAM2ML2LI ".repeat(76)), `"status":"needs_review"`)
  ask(edit connection, largest_case("SÜT ".repeat(197) + "1001X1000ML"), `"status":"needs_review"`)
  ask(edit connection, item(0, "1LI ".repeat(125) + "2LI ".repeat(125)), `"status":"needs_review"`)
  ask(edit connection, item(0, "4+ ".repeat(327) + "+ 1ML SU BEDAVA"), `"status":"needs_review"`)
  repeated = largest_case("SÜT ".repeat(197) + "1000X1000ML")
  ask(edit connection, repeated, `"reason":"case_count"`)
  ask(edit connection, confirmed(repeated), `"total":1000000000,`)
  stream_items(edit connection)

  ask(edit connection, terms, ok)
  ask(edit connection, item(0, "1H ".repeat(331) + "200 ML"), `"status":"priced"`)
  ask(edit connection, item(0, "1-".repeat(500)), `"status":"no_quantity"`)
  stream_items(edit connection)
}

fn stream_items(edit connection: listener.Connection) {
  for first in 0..10_000 by 100 {
    batch = List.filled_by(100, i => item(first + i, "PINAR SÜT %3 YAĞLI 6X200ML") + "\n")
    connection.send(batch.join(""))
    for id in first..first + 100 {
      expect_reply(edit connection, "\"id\":\"{id}\",\"status\":\"priced\"")
    }
  }
}

// A file's last line often has no newline.
fn end_streams(port: net.Port) {
  whole = item(0, "SÜT 200 ML")
  lines: List<(Text, Text)> = [
    (whole, `"status":"priced"`),
    (whole.trim_suffix("}"), `"code":"bad_request"`),
    (whole + " ".repeat(max_line_size), `"code":"too_long"`),
    (`{"op":"review","title":"SU","category":"Su","total":500,"unit":"ml"}`, `"type":"ok"`),
  ]
  for (line, expected) in lines {
    for ending in ["\n", "\r\n", "\r", ""] { end_stream(port, line + ending, expected) }
  }
}

fn end_stream(port: net.Port, last_line: Str, expected: Str) {
  socket = net.connect("127.0.0.1", port)
  var connection = listener.wrap_outgoing(socket.id(), 1m)
  begin_job(edit connection, `{"op":"brands","brands":[]}`)
  connection.send(last_line)
  connection.flush()
  Net.shutdown(socket.id())
  expect_reply(edit connection, expected)
  _ = connection.read_some(1) catch :closed { return }
  panic("a line got two replies")
}

fn main() {
  program = Env.get("PROGRAM") else panic("PROGRAM isn't set")
  port = settings.port("PORT") else panic("PORT isn't set")
  command = exec.any_program("env", [
    "TOKENS=job:{token}",
    copy Str(program),
    "--listen",
    "127.0.0.1:{port}",
  ])
  :started(server) = exec.start(command, exec.Start { output: :pipe, error: :inherit })
    else panic("the server didn't start")
  if Exec.stream(server, :output)?.next() is none { panic("the server didn't start") }

  brands = largest_brand_list()
  terms = largest_term_list()
  _ = tasks.map_index(8, _ => run_job(port, brands, terms))
  end_streams(port)

  if exec.stop(server, :term, 10s) is not :exited(0) { panic("the server didn't stop cleanly") }
}

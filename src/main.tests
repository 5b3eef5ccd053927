// These tests run the real main on a simulated network, disk and clock.
import tasks
import server/scenarios { checkpoint, power_loss, send_sigterm, set_disk_fault, start, write_bytes }

with scenarios

const ok = `{"type":"ok"}`

fn with_server(scenario: fn()) {
  tokens = "TOKENS=job:0123456789abcdef-job,ayla:0123456789abcdef-ayla"
  scenarios.run(main, settings: [tokens, "--listen", "127.0.0.1:8090"], scenario)
}

// Sends a line on the named connection, which stays open, and returns the reply.
fn send(connection: Str, line: Str) -> Text {
  write_bytes(connection, "{line}\n", 10s).bytes().utf8_lossy().trim_end()
}

fn sign_in(connection: Str, name: Str = "ayla") {
  expect send(connection, `{"op":"hello","token":"0123456789abcdef-` + name + `"}`) == ok
}

const units = `{"op":"units","units":[{"symbol":"ml","unit":"ml"},`
  + `{"symbol":"L","aliases":["LT"],"amount":1000,"unit":"ml"}]}`

fn brands(name: Str) -> Text { `{"op":"brands","brands":[{"name":"` + name + `"}]}` }

fn begin_job(connection: Str, brand: Str = "Pınar") {
  sign_in(connection, "job")
  expect send(connection, "{brands(brand)}\n{units}") == "{ok}\n{ok}"
}

fn item(title: Str, price: Str = "100", category: Str = "Kola") -> Text {
  `{"op":"item","id":"7",` + "\"title\":\"{title}\",\"category\":\"{category}\",\"price\":{price}}"
}

fn is_held(reply: Str) -> Bool {
  reply.contains(`"status":"needs_review"`) and not reply.contains("unit_price")
}

fn review(title: Str, total: Int) -> Text {
  `{"op":"review","category":"Kola","unit":"ml",` + "\"title\":\"{title}\",\"total\":{total}}"
}

fn replaced(total: Int) -> Text {
  `{"type":"ok","previous":{"quantity":{"pack_count":1,"total":`
    + "{total}"
    + `,"unit":"ml"},"reviewer":"ayla"}}`
}

test "an item becomes a listing" {
  with_server(() => {
    begin_job("job")
    expect send("job", item("PINAR SÜT %3 YAĞLI 6X200ML", "49.90"))
      == `{"type":"listing","id":"7","status":"priced","title":"Pınar Süt %3 Yağlı 6 x 200 ml",`
        + `"brand":"Pınar","quantity":{"pack_count":6,"total":1200,"unit":"ml"},`
        + `"unit_price":41.58,"per":"l","flags":[],`
        + `"numbers":[{"text":"%3","role":"fat"},{"text":"6X200ML","role":"size"}]}`

    flagged = send("job", item("KOLA 1 L", "0.10"))
    expect flagged.contains(`"status":"flagged"`)
    expect flagged.contains(`"unit_price":0.10,"per":"l","flags":["unit_price_too_low"]`)
  })
}

test "a title is held until it's reviewed, and again once the review is forgotten" {
  with_server(() => {
    begin_job("job")
    sign_in("a")
    held = send("job", item("KOLA 4'LÜ 1 L"))
    expect is_held(held)
    expect held.contains(`[{"pack_count":4,"total":4000,"unit":"ml"},{"pack_count":4,"total":1000,`)

    expect send("a", review("KOLA 4'LÜ 1 L", 4000)) == ok
    expect send("job", item("KOLA 4'LÜ 1 L", "120"))
      .contains(`"unit_price":30.00,"per":"l","flags":[],"reviewer":"ayla"`)
    expect is_held(send("job", item("KOLA 6'LI 1 L")))
    expect is_held(send("job", item("KOLA 4'LÜ 1 L", category: "Dondurma")))

    expect send("a", `{"op":"forget_review","title":"KOLA 4'LÜ 1 L","category":"Kola"}`)
      == replaced(4000)
    expect send("job", item("KOLA 4'LÜ 1 L")) == held
  })
}

test "a bad line gets an error in its turn, and the stream goes on" {
  bad = each(
    item("SU", "-1"),
    item("SU", "1.005"),
    item("SU", "1e99"),
    item(" "),
    item("A".repeat(1001)),
  )
  with_server(() => {
    begin_job("job")
    replies = send("job", "{item("SU 1 L")}\n{bad}\nmerhaba\n{item("SU 2 L")}")
    [first, refused, garbled, last] = replies.lines() else panic("expected four replies")
    expect first.contains(`"unit_price":100.00`) and last.contains(`"unit_price":50.00`)
    expect refused.starts_with(`{"type":"error","id":"7","code":"bad_request"`)
    expect garbled.starts_with(`{"type":"error","code":"bad_request"`)
  })
}

test "items need both lists, and a bad list leaves the old one in place" {
  with_server(() => {
    sign_in("job")
    for list in [brands("Pınar"), units] {
      expect send("job", item("SU 1 L")).contains(`"code":"missing_list"`)
      expect send("job", list) == ok
    }

    expect send("job", brands("&")).contains(`"code":"bad_list"`)
    expect send("job", item("PINAR SU 1 L")).contains(`"brand":"Pınar"`)
  })
}

test "jobs that run at once each use their own lists" {
  with_server(() => {
    replies = simulate(only: [], () => tasks.map(["Coca-Cola", "Coca Cola"], name => {
      begin_job(name, brand: name)
      send(name, item("COCACOLA 1 L"))
    }))

    expect replies[0].contains(`"brand":"Coca-Cola"`) and replies[1].contains(`"brand":"Coca Cola"`)
  })
}

test "jobs that run at once each use their own units and limits" {
  with_server(() => {
    replies = simulate(
      only: [],
      () => tasks.map([(250, 500), (1000, 50)], ((bottle, max_price)) => {
        job = "job {bottle}"
        begin_job(job)
        unit = `{"op":"units","units":[{"symbol":"ŞİŞE","unit":"ml","amount":`
        limit = `{"op":"categories","categories":[{"name":"Kola","unit":"ml","max_unit_price":`
        expect send(job, unit + "{bottle}}]}") == ok
        expect send(job, limit + "{max_price}}]}") == ok
        send(job, item("KOLA 1 ŞİŞE"))
      }),
    )

    expect replies[0].contains(`"unit_price":400.00,"per":"l","flags":[]`)
    expect replies[1].contains(`"unit_price":100.00,"per":"l","flags":["unit_price_too_high"]`)
  })
}

fn terms(entries: Str) -> Text { `{"op":"terms","terms":[` + entries + "]}" }

const light = `{"text":"Light","aliases":["LIGHT"]}`

test "jobs that run at once each use their own terms, in the terms' own categories" {
  jobs: List<(Text, Text)> = [
    ("Light", light),
    ("LIGHT", `{"text":"LIGHT","categories":["KOLA"]}`),
    ("lıght", `{"text":"LIGHT","categories":["Süt"]},{"text":"lıght"}`),
    ("Lıght", ""),
  ]
  with_server(() => {
    _ = simulate(only: [], () => tasks.map(jobs, ((shown, entries)) => {
      begin_job(shown)
      if entries != "" { expect send(shown, terms(entries)) == ok }
      expect send(shown, item("PINAR LIGHT SÜT 1 LT")).contains("\"Pınar {shown} Süt 1 L\"")
    }))
  })
}

test "terms may come first, a bad list leaves them in place, and an empty one removes them" {
  with_server(() => {
    sign_in("job")
    for list in [terms(light), brands("Pınar"), units] { expect send("job", list) == ok }
    for (entry, problem) in [
      (`{"text":"#"}`, `"bad_list","message":"# `),
      (`{"text":"Total 12","aliases":["TOTAL 21"]}`, `"bad_list","message":"TOTAL 21 `),
      (`{"text":"# Saat","aliases":["48H"]}`, `"bad_list","message":"48H `),
      (`{"text":"Sade","categories":[" "]}`, `"bad_request"`),
    ] {
      expect send("job", terms(entry)).contains(problem)
      expect send("job", item("PINAR LIGHT SÜT 1 LT")).contains("Pınar Light Süt 1 L")
    }

    expect send("job", terms("")) == ok
    expect send("job", item("PINAR LIGHT SÜT 1 LT")).contains("Pınar Lıght Süt 1 L")
  })
}

test "a review sets a title's quantity, whatever terms a job has" {
  title = "COLGATE TOTAL 12 X 75 ML"
  with_server(() => {
    for job in ["terms", "none"] { begin_job(job) }
    expect send("terms", terms(`{"text":"Total 12"}`)) == ok
    expect is_held(send("terms", item(title)))

    expect send("terms", review(title, 900).trim_suffix("}") + `,"pack_count":12}`) == ok
    for job in ["terms", "none"] {
      expect send(job, item(title, "90")).contains(
        `{"pack_count":12,"total":900,"unit":"ml"},"unit_price":100.00,"per":"l","flags":[],"reviewer"`
      )
    }
  })
}

test "each of a job's limits flags a result just past it" {
  with_server(() => {
    begin_job("job")
    limits = `{"op":"categories","categories":[{"name":"KOLA","unit":"ml",`
      + `"min_size":200,"max_size":2000,"min_unit_price":10,"max_unit_price":90}]}`
    expect send("job", limits) == ok
    for (title, price, flags) in [
      ("200 ML", "18", ""),
      ("2 L", "20", ""),
      ("199 ML", "10", `"size_too_small"`),
      ("2001 ML", "100", `"size_too_large"`),
      ("1 L", "9.99", `"unit_price_too_low"`),
      ("1 L", "90.01", `"unit_price_too_high"`),
    ] {
      expect send("job", item(title, price)).contains("\"flags\":[{flags}]")
    }
  })
}

fn by_case(line: Str, case_count: Str) -> Text {
  line.trim_suffix("}") + ",\"case_count\":{case_count}}"
}

test "a case count multiplies its own item, and not the next" {
  cola = item("KOLA 330 ML", "480", "Gazlı İçecek")
  start = `{"type":"listing","id":"7","status":"priced","title":"Kola 330 ml","quantity":`
  end = `,"per":"l","flags":[],"numbers":[{"text":"330 ML","role":"size"}]}`
  with_server(() => {
    begin_job("job")
    expect send("job", by_case(cola, "24"))
      == start + `{"pack_count":24,"total":7920,"unit":"ml"},"unit_price":60.61` + end

    for line in [cola, by_case(cola, "1"), by_case(cola, "null")] {
      expect send("job", line)
        == start + `{"pack_count":1,"total":330,"unit":"ml"},"unit_price":1454.55` + end
    }
  })
}

test "a review is of the title, and each job's case count multiplies it" {
  cola = item("KOLA 4'LÜ 1 LT", "450", "Gazlı İçecek")
  jobs: List<(Text, Text)> = [
    (by_case(cola, "3"), `{"pack_count":12,"total":12000,"unit":"ml"},"unit_price":37.50,`),
    (cola, `{"pack_count":4,"total":4000,"unit":"ml"},"unit_price":112.50,`),
  ]
  with_server(() => {
    begin_job("job")
    held = send("job", by_case(cola, "3"))
    expect is_held(held) and held == send("job", cola)

    answer = `{"op":"review","title":"KOLA 4'LÜ 1 LT","category":"Gazlı İçecek",`
      + `"pack_count":4,"total":4000,"unit":"ml"}`
    expect send("job", answer) == ok
    _ = simulate(only: [], () => tasks.map(jobs, ((line, priced)) => {
      begin_job(line)
      expect send(line, line).contains(priced)
    }))
  })
}

test "a case count that isn't a whole number from 1 to 1000 is refused, and the stream goes on" {
  bad = each("0", "1001", "2.5", `"24"`, "-1", "1e99", "24.0", `""`, "true")
  with_server(() => {
    begin_job("job")
    replies = send("job", "{by_case(item("SU 1 L"), bad)}\n{by_case(item("SU 2 ML"), "1000")}")
    [refused, next] = replies.lines() else panic("expected two replies")
    expect refused.starts_with(`{"type":"error","id":"7","code":"bad_request"`)
    expect next.contains(`{"pack_count":1000,"total":2000,"unit":"ml"},"unit_price":50.00`)
  })
}

fn confirmed(line: Str, value: Str = "true") -> Text {
  line.trim_suffix("}") + ",\"case_confirmed\":{value}}"
}

fn is_held_for_case(reply: Str) -> Bool {
  is_held(reply) and reply.contains(`"reason":"case_count"`)
}

test "a case count that repeats the title's count is held, unless that very item confirms it" {
  cola = by_case(item("KOLA 12X330 ML", "2880", "Gazlı İçecek"), "12")
  with_server(() => {
    begin_job("job")
    held = send("job", cola)
    expect is_held_for_case(held)
    expect held.contains(`"candidates":[{"pack_count":12,"total":3960,"unit":"ml"}]`)

    priced = send("job", confirmed(cola))
    expect priced.contains(`{"pack_count":144,"total":47520,"unit":"ml"},"unit_price":60.61`)
    expect not priced.contains("reason")
    for line in [cola, confirmed(cola, "false"), confirmed(cola, "null")] {
      expect send("job", line) == held
    }

    for bad in [`"yes"`, `"true"`, "1", "0", "[]"] {
      expect send("job", confirmed(cola, bad))
        .starts_with(`{"type":"error","id":"7","code":"bad_request"`)
    }
  })
}

test "a title that's held for itself has no reason, and confirming its case doesn't settle it" {
  cola = item("KOLA 4'LÜ 1 LT", "450", "Gazlı İçecek")
  case = by_case(cola, each("3", "4"))
  with_server(() => {
    begin_job("job")
    held = send("job", cola)
    expect is_held(held) and not held.contains("reason")
    for line in [case, confirmed(case), confirmed(cola)] { expect send("job", line) == held }
  })
}

test "a reviewed total is multiplied by its count only for the job that confirms the case" {
  milk = by_case(item("SÜT 6'LI TOPLAM 1200 ML", "540", "Süt"), "6")
  jobs: List<(Text, Text)> = [
    (milk, `"reason":"case_count"`),
    (confirmed(milk), `{"pack_count":36,"total":7200,"unit":"ml"},"unit_price":75.00,`),
  ]
  with_server(() => {
    sign_in("a")
    answer = `{"op":"review","title":"SÜT 6'LI TOPLAM 1200 ML","category":"Süt",`
      + `"pack_count":6,"total":1200,"unit":"ml"}`
    expect send("a", answer) == ok
    _ = simulate(only: [], () => tasks.map(jobs, ((line, part)) => {
      begin_job(line)
      expect send(line, line).contains(part)
    }))
  })
}

test "a title with no amount gets a listing with no price" {
  with_server(() => {
    begin_job("job")
    expect send("job", item("KOLA"))
      == `{"type":"listing","id":"7","status":"no_quantity","title":"Kola","numbers":[]}`
  })
}

// Items whose reviews a careless key would mix up.
table Product | category: Str | title: Str {
  plain       | "Su"          | "SIRMA 4'LÜ 1,5 L"
  dotted      | "Su"          | "SİRMA 4'LÜ 1,5 L"
  no_comma    | "Su"          | "SIRMA 4'LÜ 15 L"
  refiled     | "Soda"        | "SIRMA 4'LÜ 1,5 L"
  shifted     | "Su Sırma"    | "4'LÜ 1,5 L"
}

type Action = review(Product) | forget(Product) | power_cut
type Actions = List<Action> where it.size <= 8

test "the server agrees with a plain map of reviews" (actions: Actions) {
  with_server(() => {
    begin_job("job")
    var job = "job", totals = Map<Product, Int>()
    for at, action in actions {
      match action {
        :review(it) | :forget(it) => {
          op = if action is :review(_) {
            totals[it] = 101 + at
            `{"op":"review","unit":"ml","total":` + "{101 + at}"
          } else {
            _ = totals.swap_remove(it)
            `{"op":"forget_review"`
          }

          request = "{op},\"category\":\"{it.category}\",\"title\":\"{it.title}\"}"
          expect send(job, request).starts_with(`{"type":"ok"`)
        }
        :power_cut => {
          power_loss()
          start([])
          job = "job {at}"
          begin_job(job)
        }
      }

      for it in Product.all {
        reply = send(job, item(it.title, category: it.category))
        expect match totals.get(it) {
          some(total) => reply.contains(`"quantity":{"pack_count":1,"total":` + "{total},")
          none => is_held(reply)
        }
      }
    }
  })
}

test "whatever fails, a confirmed review is kept" {
  with_server(() => {
    sign_in("a")
    reply = simulate(() => send("a", review("KOLA 4'LÜ 1 L", 4000)))
    power_loss()
    start([])

    begin_job("job")
    after = send("job", item("KOLA 4'LÜ 1 L"))
    expect if is_held(after) {
      reply != ok
    } else {
      after.contains(`"unit_price":25.00`) and not reply.contains("not_saved")
    }
  })
}

test "a review that can't be saved prices nothing" {
  with_server(() => {
    begin_job("job")
    set_disk_fault(:full)
    expect send("job", review("KOLA 4'LÜ 1 L", 4000)).contains(`"code":"not_saved"`)
    expect is_held(send("job", item("KOLA 4'LÜ 1 L")))
  })
}

test "a stranger is turned away, and their later lines aren't run" {
  first_line = each(`{"op":"hello","token":"guess"}`, `{"op":"hello","token":""}`, "merhaba")
  with_server(() => {
    reply = write_bytes("stranger", "{first_line}\n{review("KOLA", 1)}\n", 1s)
    expect reply.bytes().contains(`"code":"unauthorized"`)
    expect reply.is_closed()

    sign_in("a")
    expect send("a", review("KOLA", 2)) == ok
  })
}

test "of two reviews at once, the later one is told what it replaced" {
  with_server(() => {
    for connection in ["1000", "4000"] { sign_in(connection) }
    replies = simulate(only: [], () => tasks.map([1000, 4000], n => send("{n}", review("KOLA", n))))
    expect replies == [ok, replaced(1000)] or replies == [replaced(4000), ok]
  })
}

test "reviews are of the same title if only case differs, but not if a dot does" {
  with_server(() => {
    sign_in("a")
    expect send("a", review("KIZILAY", 1)) == ok
    expect send("a", review("KİZİLAY", 2)) == ok
    expect send("a", review("Kızılay", 3)) == replaced(1)
  })
}

test "a review of no amount is refused" {
  with_server(() => {
    sign_in("a")
    expect send("a", review("KOLA", 0)).contains(`"code":"bad_request"`)
    expect send("a", review("KOLA", 1)) == ok
  })
}

test "a shutdown doesn't wait for an idle client" {
  with_server(() => {
    sign_in("a")
    expect send("a", review("KOLA", 1000)) == ok
    since = checkpoint()
    send_sigterm()
    expect since.exit_codes() == [0]
    elapsed_ms = checkpoint().at - since.at
    expect elapsed_ms < 1000
  })
}

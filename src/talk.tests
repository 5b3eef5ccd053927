import tasks
import ./samples { nth_word }

// A request that fills a line with as many different names as it can.
fn full_line(start: Str, before_name: Str, after_name: Str, end: Str) -> Text {
  var line: Text = start, n = 26
  while line.size < protocol.max_line_size - 100 {
    line.add("{before_name}\"{nth_word(n)}\"{after_name},")
    n += 1
  }

  line.trim_suffix(",") + end
}

test "the largest lists, sent again and again, fit in a connection's memory" {
  name = "q".repeat(200)
  lines = [
    full_line(`{"op":"brands","brands":[`, `{"name":`, "}", "]}"),
    full_line(`{"op":"units","units":[`, `{"unit":"g","symbol":`, "}", "]}"),
    full_line(`{"op":"categories","categories":[`, `{"unit":"g","name":`, "}", "]}"),
    full_line(`{"op":"terms","terms":[`, `{"text":`, "}", "]}"),
    full_line(`{"op":"terms","terms":[{"text":"q","categories":[`, "", "", "]}]}"),
    full_line(`{"op":"terms","terms":[{"text":"` + name + `","aliases":[`, "", "", "]}]}"),
    full_line(`{"op":"brands","brands":[{"name":"` + name + `","aliases":[`, "", "", "]}]}"),
    full_line(
      `{"op":"units","units":[{"symbol":"` + name + `","aliases":[`,
      "",
      "",
      `],"unit":"g"}]}`,
    ),
  ]
  tasks.isolated(limits: tasks.Limits { memory: options.memory_per_connection }, () => {
    var session = Session { caller: "job" }
    for line in lines + lines.reversed() { expect session.respond(line) is :ok(_) }
  })
}

import sim
import ./samples { sample_units }

// Each match as it's written, and as it's shown.
fn matches_of(entries: [Entry], text: Str, category: Str = "Gıda") -> Text {
  title = tokens.split(text, sample_units())
  Terms(entries).find(title, category).map(it => "{title.as_written(it.span)}={it.text}").join("; ")
}

fn matches(texts: [Name], title: Str) -> Text {
  matches_of(texts.map(text => Entry { text }), title)
}

test "a term matches entire words and numbers, in any case, with I and İ distinct" {
  expect matches(["Light"], "light (LİGHT) ('LİGHT') LİGHT'IN")
    == "light=Light; LİGHT=Light; LİGHT=Light; LİGHT=Light"
  expect matches(["Light"], each("LIGHT", "LİGHTS", "DELİGHT", "Lİ GHT", "DE'LİGHT")) == ""
  expect matches(["Dana Eti"], "DANAETİ") == ""
  expect matches(["Total 12"], each("TOTAL 125", "TOTAL 12,5", "TOTAL 1 2", "TOTAL 012")) == ""
}

test "# stands for one number in digits" {
  number = each("48", "0,8", ",8", "1.000", "007")
  expect matches(["# Saat"], "{number}SAAT") == "{number}SAAT={number} Saat"
  expect matches(["# Saat"], "{each("#", "N", "½", "İKİ", "B12", "")} SAAT") == ""
  expect matches(["# Yaş 2 No:#"], "6 YAŞ 2 NO:4") == "6 YAŞ 2 NO:4=6 Yaş 2 No:4"
}

test "marks count, but spaces beside a number or a mark don't" {
  expect matches(["3+1", "H & S"], "3 + 1 H&S") == "3 + 1=3+1; H&S=H & S"
  expect matches([each("No.5", "No.#")], "NO .5 NO. 5") == "NO .5=No.5; NO. 5=No.5"
  expect matches(["3+1", "Dana Eti", "4x4"], each("3-1", "3 1", "31", "DANA-ETİ", "4*4")) == ""
}

test "the mark of a count's ending counts too" {
  expect matches(["7'li"], "7’Lİ 7 ' Lİ") == "7'Lİ=7'li; 7 ' Lİ=7'li"
  expect matches(["7'li", "Li"], each("7Lİ", "7 Lİ", "7-Lİ", "7'LI")) == ""
  expect matches_of([Entry { text: "7'li", aliases: ["7Lİ"] }], "7 Lİ") == "7 Lİ=7'li"
}

test "a term is shown with its own kind of apostrophe" {
  expect matches(["#’li", "`"], "7'Lİ '") == "7'Lİ=7’li; '=`"
}

test "a code is matched whole" {
  expect matches([each("B12", "B#")], "B12 B 12") == "B12=B12; B 12=B12"
  expect matches(["Vitamin B", "B1"], "VİTAMİN B12") == ""
}

test "units and times signs are matched as they're written" {
  expect matches(["# Gr"], "5GR.X2 6GRX2") == "5GR.=5 Gr; 6GR=6 Gr"
  expect matches(["# Gr", "# Gr."], "5 GR.") == "5 GR.=5 Gr."
  expect matches(["# Gr Lif"], "5 GR. LİF") == ""
  expect matches(["30cmx15m", "X6"], "30CMX15M 2MLX6") == "30CMX15M=30cmx15m; X6=X6"
}

test "the first match in the title wins, then the longest, then the first in the list" {
  expect matches(["Eti Form Kepekli", "Dana Eti", "Form"], "DANA ETİ FORM KEPEKLİ")
    == "DANA ETİ=Dana Eti; FORM=Form"
  expect matches(["Dana", "Dana Eti", "Dana Eti Sote"], "DANA ETİ") == "DANA ETİ=Dana Eti"
  expect matches(["# saat", "48 Saat"], "48 SAAT") == "48 SAAT=48 saat"
  expect matches(["48 Saat", "# saat", "48 SAAT"], "48 SAAT") == "48 SAAT=48 Saat"
}

test "a term with categories applies only in those, and hides no other term elsewhere" {
  entries = [Entry { text: "Dana Eti", categories: ["Et", "Hazır Yemek"] }, Entry { text: "Eti" }]
  expect matches_of(entries, "DANA ETİ", each("ET", " HAZIR  YEMEK")) == "DANA ETİ=Dana Eti"
  expect matches_of(entries, "DANA ETİ", each("Et Ürünleri", "HAZİR YEMEK")) == "ETİ=Eti"
}

test "a spelling needs more than numbers" {
  bad: Name = each("#", "12", "# 0,8 #", "½", "\u{200b}")
  expect Terms([Entry { text: bad }]) fails BadList { name: bad, .. }
  expect Terms([Entry { text: "# Saat", aliases: ["#"] }]) fails BadList { name: "#", .. }
}

test "an alias needs its text's numbers and #s, in order" {
  (text, alias) = each(
    ("Total 12", "TOTAL 21"),
    ("Total 12", "TOTAL 1 2"),
    ("Total 12", "TOTAL #"),
    ("# Saat", "48H"),
    ("3+1", "1+3"),
    ("#+1", "1+#"),
    ("B12", "B6"),
    ("0,8 Asit", "0.8 ASİT"),
    ("7'li", "YEDİLİ"),
    ("m²", "M2"),
  )
  _ = Terms([Entry { text, aliases: [alias] }]) catch e {
    expect e.name == alias
    return
  }

  panic("{alias} was accepted")
}

// ## A slow model, on titles and terms that are already split

fn any_parts(choices: [Text], most: Int) -> List<Text> {
  List.filled_by(1 + Sim.below(most), _ => sim.one_of(choices))
}

fn fits(term: [Text], rest: [Text]) -> Bool {
  if term.size > rest.size { return false }
  for at, part in term {
    is_same = if part == "#" { rest[at][0].is_digit() } else { part == turkish.lower(rest[at]) }
    if not is_same { return false }
  }

  true
}

fn model_matches(listed: [List<Text>], title: [Text]) -> List<Text> {
  if title.is_empty() { return [] }
  fitting = listed.filter(term => fits(term, title))
  size = fitting.map(term => term.size).max() else return model_matches(listed, title[1..])
  term = fitting.filter(it => it.size == size)[0]
  shown = List.filled_by(size, at => if term[at] == "#" { title[at] } else { term[at] })
  [shown.join(" ")] + model_matches(listed, title[size..])
}

// Leaves out some of the spaces that don't keep two words or two numbers apart.
fn loosely_spaced(parts: [Text]) -> Text {
  var written = " "
  for part in parts {
    last = written[written.size - 1]
    is_needed = (last.is_digit() and part[0].is_digit()) or (last >= 'A' and part[0] >= 'A')
    written += if is_needed or Sim.below(2) == 0 { " {part}" } else { part }
  }

  written
}

test "the matches are those of trying every term at every place" (is_coffee: Bool) {
  category = if is_coffee { "KAHVE" } else { "Gıda" }
  var entries = List<Entry>(), listed = List<List<Text>>()
  for _ in 0..30 {
    term = any_parts(["sır", "sir", "sırma", "ml", "1", "12", "#", "#", "+", "-"], 3)
    if term.all(it => it is "1" | "12" | "#") { continue }
    is_for_coffee = Sim.below(3) == 0
    entries.push(Entry {
      text: term.join(" "),
      categories: if is_for_coffee { ["Kahve"] } else { [] },
    })

    if is_coffee or not is_for_coffee { listed.push(term) }
  }

  terms = Terms(entries)
  for _ in 0..20 {
    parts = any_parts(["SIR", "SİR", "Sırma", "ML", "1", "12", "1,2", "#", "+", "-"], 10)
    title = loosely_spaced(parts)
    found = terms.find(tokens.split(title, sample_units()), category)
    expect (title, found.map(it => it.text)) == (title, model_matches(listed, parts))
  }
}

// The catalog job's list of units.
import unicode
import ./names { BadList, Name }
import ./quantity { Amount, Measure }
import ./turkish

// A kilogram has the symbol "kg", and is an amount of 1000 in the unit g.
pub data Entry { symbol: Name, aliases: List<Name> = [], amount: Amount = 1, unit: Measure }

pub data Unit { symbol: Text, amount: Amount, measure: Measure }

// `by_spelling` holds positions in `all`.
pub type Units { all: List<Unit>, by_spelling: Map<Text, Int> }

pub fn Units.new(entries: [Entry]) -> Units {
  all = entries.map(it => {
    Unit { symbol: turkish.clean(it.symbol), amount: it.amount, measure: it.unit }
  })

  var by_spelling = Map<Text, Int>()
  for position, entry in entries {
    for spelling in [entry.symbol] + entry.aliases {
      key = turkish.key(spelling)
      if key.is_empty() or key == "x" or not key.chars.all(unicode.is_letter) {
        fail BadList { name: spelling, problem: "must be one word of letters, and not X" }
      }

      if all[by_spelling.get_or_insert(key, position)] != all[position] {
        fail BadList { name: spelling, problem: "names two units" }
      }
    }
  }

  Units { all, by_spelling }
}

pub fn Units.find(self, word: Str) -> Unit? { @all[try @by_spelling.get(turkish.lower(word))] }

// These words follow a count, whether or not the job lists them.
pub fn is_container(keyword: Str) -> Bool { keyword is "paket" | "kutu" | "sise" | "koli" }

// The catalog job's list of units.
import unicode
import ./names { BadList, Name }
import ./quantity { Amount, Measure }
import ./turkish

// A kilogram has the symbol "kg", and is an amount of 1000 in the unit g.
pub data Entry { symbol: Name, aliases: List<Name> = [], amount: Amount = 1, unit: Measure }

pub data Unit { symbol: Text, amount: Amount, measure: Measure }
pub type Units { by_spelling: Map<Text, Unit> }

pub fn Units.new(entries: [Entry]) -> Units {
  var by_spelling = Map<Text, Unit>()
  for entry in entries {
    unit = Unit { symbol: turkish.clean(entry.symbol), amount: entry.amount, measure: entry.unit }
    for spelling in [entry.symbol] + entry.aliases {
      key = turkish.key(spelling)
      if key.is_empty() or key == "x" or not key.chars.all(unicode.is_letter) {
        fail BadList { name: spelling, problem: "must be one word of letters, and not X" }
      }

      if by_spelling.get_or_insert(key, unit) != unit {
        fail BadList { name: spelling, problem: "names two units" }
      }
    }
  }

  Units { by_spelling }
}

pub fn Units.find(self, word: Str) -> Unit? { @by_spelling.get(turkish.lower(word)) }

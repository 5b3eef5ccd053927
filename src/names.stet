// What the lists of units, brands, categories and terms have in common.
import unicode

pub type Name = Text
  where it.size <= 200 and not unicode.trim(it).is_empty(), "must be 1 to 200 bytes, and not blank"

pub data BadList { name: Text, problem: Text }

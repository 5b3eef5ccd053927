// What's plausible in each category.
import ./holders
import ./names { BadList, Name }
import ./price { Price }
import ./quantity { Amount, Measure }
import ./turkish

// A size is that of one pack, in grams or milliliters, or else the number of pieces.
pub data Limits { min_size: Amount, max_size: Amount, min_unit_price: Price, max_unit_price: Price }

// Prices go out of date, so these only catch wild ones, and leave closer limits to the job.
fn general_limits(measure: Measure) -> Limits {
  match measure {
    :g => Limits { min_size: 0.1, max_size: 50_000, min_unit_price: 1, max_unit_price: 100_000 }
    :ml => Limits { min_size: 1, max_size: 25_000, min_unit_price: 1, max_unit_price: 100_000 }
    :piece => Limits { min_size: 1, max_size: 2000, min_unit_price: 0.01, max_unit_price: 10_000 }
  }
}

pub type Category = known(Measure, Limits) | unknown

pub fn Category.expects(self, measure: Measure) -> Bool {
  if self is :known(own, _) { own == measure } else { true }
}

pub fn Category.limits(self, measure: Measure) -> Limits {
  if self is :known(own, limits) and own == measure { limits } else { general_limits(measure) }
}

pub fn Category.is_by_piece(self) -> Bool { self is :known(:piece, _) }

// A limit that's left out is the general one.
pub data Entry {
  name: Name,
  unit: Measure,
  min_size: Amount? = none,
  max_size: Amount? = none,
  min_unit_price: Price? = none,
  max_unit_price: Price? = none,
}

fn Entry.limits(self) -> Limits {
  general = general_limits(@unit)
  Limits {
    min_size: @min_size else general.min_size,
    max_size: @max_size else general.max_size,
    min_unit_price: @min_unit_price else general.min_unit_price,
    max_unit_price: @max_unit_price else general.max_unit_price,
  }
}

fn sized(names: [Name], unit: Measure, min_size: Amount, max_size: Amount) -> List<Entry> {
  names.map(name => Entry { name, unit, min_size, max_size })
}

// README.md lists these. A minimum above a real pack's size gets its multipack multiplied twice.
const built_in_entries: List<Entry> = sized(["süt"], :ml, 60, 5000)
  + sized(["ayran", "gazlı içecek", "maden suyu", "meyve suyu"], :ml, 150, 5000)
  + sized(["su", "sıvı yağ"], :ml, 100, 20_000)
  + sized(["yoğurt"], :g, 30, 10_000)
  + sized(["konserve"], :g, 40, 10_000)
  + sized(["çay", "kahve"], :g, 1, 5000)
  + sized(["makarna"], :g, 50, 50_000)
  + sized(["un", "bakliyat"], :g, 200, 50_000)
  + sized(["yumurta", "tuvalet kağıdı", "kağıt havlu", "çöp torbası"], :piece, 1, 200)
  + sized(["bebek bezi"], :piece, 1, 500)

const built_in: Map<Text, Category> =
  Map.of(built_in_entries, entry => (Text(entry.name), Category.known(entry.unit, entry.limits())))

// The job's own categories, which come before the built-in ones.
pub type Categories { by_key: Map<Text, Category> }

pub fn Categories.empty() -> Categories { Categories { by_key: Map() } }

pub fn Categories.new(entries: [Entry]) -> Categories {
  var by_key = Map<Text, Category>()
  for entry in entries {
    limits = entry.limits()
    if limits.min_size > limits.max_size or limits.min_unit_price > limits.max_unit_price {
      fail BadList { name: entry.name, problem: "has a minimum above its maximum" }
    }

    key = turkish.key(entry.name)
    if by_key.has(key) {
      fail BadList { name: entry.name, problem: "is listed twice" }
    }

    by_key[key] = :known(entry.unit, limits)
  }

  Categories { by_key }
}

pub fn Categories.for_item(self, name: Str, title: Str) -> Category {
  key = turkish.key(name)
  listed = @by_key.get(key) else built_in.get(key) else Category.unknown
  if listed.is_by_piece() or not holders.is_named_in("{key} {turkish.clean(title)}") {
    return listed
  }

  :known(:piece, general_limits(:piece))
}

// What may stand between the two ends of a range. That depends on where it is, so 400—600 G with an
// em dash is no range, though 7—14 KG is.

// Between any two numbers, as in 400-600 G or 8/10 CM.
pub fn joins_numbers(keyword: Str) -> Bool { keyword is "-" | "–" | "/" }

// After the first end's own unit, as in 7KG-14KG.
pub fn joins_amounts(keyword: Str) -> Bool { keyword == "-" }

// Between two numbers of kilograms, which may be a baby's weight.
pub fn joins_kilograms(keyword: Str) -> Bool {
  is_dash_or_slash(keyword) or keyword is "~" | "ile" | "ila"
}

// Unlike İLE, these may also join two numbers that aren't a range, as in 210/140 G.
pub fn is_dash_or_slash(keyword: Str) -> Bool {
  joins_numbers(keyword) or keyword is "‐" | "—" | "−"
}

// The scenarios to test, which are every combination of some flows, sea levels and roughnesses.
import ./river { Scenario }
import ./units { Elevation, Flow, Roughness }

// This only stops a mistyped step from filling the memory.
const max_values = 1_000_000

const comma_advice = "has a comma that may be inside a number. Write one number with no comma, as "
  + "1740 or 0.03. If you meant two, give the option once for each."

pub table Problem | message: Str {
  malformed       | "needs numbers or FROM:TO:STEP ranges, separated by commas"
  backward        | "needs ranges that go upward, in steps of at least 0.000001"
  too_many        | "has more than a million values"
  out_of_range    | "has a value that's out of range"
  comma           | comma_advice
}

pub data Sweep { flows: List<Flow>, seas: List<Elevation>, roughnesses: List<Roughness> }

pub fn Sweep.size(self) -> Int { @flows.size * @seas.size * @roughnesses.size }

// The flow changes fastest and the sea level slowest.
pub fn Sweep.scenario(self, index: Int) -> Scenario {
  require 0 <= index < @size()

  condition = index / @flows.size
  Scenario {
    flow: @flows[index % @flows.size],
    sea: @seas[condition / @roughnesses.size],
    roughness: @roughnesses[condition % @roughnesses.size],
  }
}

pub fn Sweep.scenarios(self, start: Int, end: Int) -> List<Scenario> {
  List.filled_by(end - start, i => @scenario(start + i))
}

// Reads lists such as "0.5,1:3:0.25", and returns all their values in rising order, with no
// repeats.
pub fn parse_values<T>(lists: [Text], checked: fn(Int) -> T?) -> List<T> {
  // Only the commas that the user wrote are in doubt, and not those that join the lists.
  if lists.any(list => has_comma_in_number(list)) { fail Problem.comma }
  var values = List<Int>()
  text = lists.join(",")
  for item in text.split(',') {
    numbers = item.split(':').list().map(part => units.parse(part) else fail Problem.malformed)
    (from, to, step) = match numbers {
      [only] => (only, only, 1)
      [first, last, gap] => (first, last, gap)
      else => fail Problem.malformed
    }

    if checked(from) is none or checked(to) is none { fail Problem.out_of_range }
    if to < from or step <= 0 { fail Problem.backward }
    count = (to - from) / step + 1
    if count > max_values - values.size { fail Problem.too_many }
    for i in 0..count { values.push(from + i * step) }
  }

  values.sort()
  values.dedup()
  values.map(value => checked(value) else panic("it's between two values that are in range"))
}

// Whether a comma looks like part of a number, as in 2,000, 0,03 or 1,740.
fn has_comma_in_number(list: Str) -> Bool {
  var follows_lone_digit = false
  for i, item in list.split(',').list() {
    digits = item.bytes.find_where(byte => not byte.is_digit()) else item.size
    if i > 0 and digits >= 2 and item.starts_with("0") { return true }
    if follows_lone_digit and digits == 3 { return true }
    follows_lone_digit = item.trim_start().bytes is ['1'..='9']
  }

  false
}

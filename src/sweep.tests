import sim
import ./shapes { micro }

fn seas(text: Str) -> Text {
  parse_values([text], n => Elevation.of(n)).map(n => units.text(n)).join(" ")
}

expect seas("2,-0.5,2.0") == "-0.5 2"
expect seas("0:0.3:0.1") == "0 0.1 0.2 0.3"
expect seas("-1:1:0.75,9") == "-1 -0.25 0.5 9"
expect seas("1:1:9e12") == "1"

expect seas("") fails :malformed
expect seas("1,") fails :malformed
expect seas("1:2") fails :malformed
expect seas("2:1:1") fails :backward
expect seas("1:2:0") fails :backward
expect seas("0:1:0.000001") fails :too_many
expect seas("-9e12:9e12:1") fails :out_of_range

test "a sweep has every combination once, in order" {
  sweep = Sweep { flows: [1, 2], seas: [3, 4], roughnesses: [5, 6, 7] }
  var expected = List<Scenario>()
  for sea in sweep.seas {
    for roughness in sweep.roughnesses {
      for flow in sweep.flows { expected.push(Scenario { flow, sea, roughness }) }
    }
  }

  expect List.filled_by(sweep.size(), i => sweep.scenario(i)) == expected
}

fn flows(text: Str) -> List<Flow> { parse_values([text], n => Flow.of(n)) }

fn is_refused(text: Str) -> Bool {
  _ = flows(text) catch problem { return problem is :comma }
  false
}

test "a number written with a comma is refused, wherever it is in a list" (_seed: u8) {
  number = sim.one_of([
    (1000 + Sim.below(9000)).with_commas(),
    (1000 * Sim.below(9000) + 10_000 + Sim.below(100)).with_commas(),
    "{Sim.below(100)},0{Sim.below(1000)}",
  ])
  before = sim.one_of(["", "0.5,", "20,", "20, ", "0:2:1,"])
  after = sim.one_of(["", ".5", ",7", ":9999999:999999"])
  expect is_refused("{before}{number}{after}")
}

// Each item has its own value, and says how it begins.
table Item | written: Str | value: F64 | is_digit: Bool | is_group: Bool | is_padded: Bool {
  zero     | "0"          | 0.0        | false          | false          | false
  one      | "1"          | 1.0        | true           | false          | false
  nine     | "9"          | 9.0        | true           | false          | false
  signed   | "+2"         | 2.0        | false          | false          | false
  pointed  | "5.0"        | 5.0        | false          | false          | false
  half     | "0.5"        | 0.5        | false          | false          | false
  tens     | "12"         | 12.0       | false          | false          | false
  group    | "740"        | 740.0      | false          | true           | false
  fraction | "100.25"     | 100.25     | false          | true           | false
  range    | "500:500:1"  | 500.0      | false          | true           | false
  spaced   | " 200"       | 200.0      | false          | false          | false
  long     | "1000"       | 1000.0     | false          | false          | false
  padded   | "03"         | 3.0        | false          | false          | true
}

test "a list means what its items do, unless a comma is in doubt" {
  items = [each(Item.all), each(Item.all), each(Item.all)]
  text = items.map(item => item.written).join(",")
  if [1, 2].any(i => items[i].is_padded or (items[i - 1].is_digit and items[i].is_group)) {
    expect is_refused(text)
  } else {
    var expected = items.map(item => Flow(micro(item.value))).sorted()
    expected.dedup()
    expect flows(text) == expected
  }
}

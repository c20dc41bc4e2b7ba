import ./shapes { rectangle, section }

expect Range.parse("-1.5:2e3") == Range { from: -1_500_000, to: 2_000_000_000 }
expect Range.parse("7:7.0000004") == Range { from: 7_000_000, to: 7_000_000 }
expect Range.parse("7.000001:7") fails Problem.backward
expect Range.parse("1e300:7") fails Problem.backward

test "anything but two numbers joined by a colon is refused" {
  text = each("", ":", "1", "1:", ":1", "1:2:1", "1::2", "1,2", "1:2,3:4", "a:b", "0:inf", "nan:1")
  expect Range.parse(text) fails Problem.malformed
}

fn picked_by(text: Str) -> List<Bool> {
  var sections = [-1e8, 0.0, 10.0, 1e8].map(station => section(station, rectangle(10.0, 0.0)))
  Range.parse(text).pick(edit sections)
  sections.map(each => each.is_picked)
}

expect picked_by("0:10") == [false, true, true, false]
expect picked_by("0.000001:10") == [false, false, true, false]
expect picked_by("0:9.999999") == [false, true, false, false]
expect picked_by("10:10") == [false, false, true, false]
expect picked_by("5:99999999999999") == [false, false, true, true]
expect picked_by("-1e308:1e308") == [true, true, true, true]
expect picked_by("0.000001:9.999999") fails Problem.empty
expect picked_by("1e30:1e40") fails Problem.empty

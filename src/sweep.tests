fn seas(text: Str) -> Text {
  parse_values(text, n => Elevation.of(n)).map(n => units.text(n)).join(" ")
}

expect seas("2,-0.5,2.0") == "-0.5 2"
expect seas("0:0.3:0.1") == "0 0.1 0.2 0.3"
expect seas("-1:1:0.75,9") == "-1 -0.25 0.5 9"
expect seas("1:1:9e12") == "1"

expect seas("") fails :malformed
expect seas("1,") fails :malformed
expect seas("1:2") fails :malformed
expect seas("2:1:1") fails :backward
expect seas("1:2:0") fails :backward
expect seas("0:1:0.000001") fails :too_many
expect seas("-9e12:9e12:1") fails :out_of_range

test "a sweep has every combination once, in order" {
  sweep = Sweep { flows: [1, 2], seas: [3, 4], roughnesses: [5, 6, 7] }
  var expected = List<Scenario>()
  for sea in sweep.seas {
    for roughness in sweep.roughnesses {
      for flow in sweep.flows { expected.push(Scenario { flow, sea, roughness }) }
    }
  }

  expect List.filled_by(sweep.size(), i => sweep.scenario(i)) == expected
}

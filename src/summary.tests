import ./shapes { lowland_river, micro }

// The lower seas never lose the clearance, and the lowest is flagged.
test "families give the plain solver's summary" {
  var sections = lowland_river(40, 300.0)
  for i, edit section in sections { section.left_dike = micro(5.0 + 0.01 * F64(i % 7)) }
  sweep = Sweep {
    flows: [0, micro(100.0), micro(300.0), micro(500.0)],
    seas: List.filled_by(8, n => micro(0.7 * F64(n))),
    roughnesses: [20_000, 35_000],
  }

  study = Study { sections, sweep, required: 500_000 }
  text = report(study)
  expect text == report(Study { ..study, is_plain: true })
  expect text.contains("never") and text.contains("It loses its clearance first")
}

import sim
import ./plain
import ./shapes { any_river, any_scenario }

test "the upsets are the steps that aren't calm, until patience runs out" (_seed: u8) {
  (sections, _) = any_river(6, has_banks: each(false, true))
  scenarios = List.filled_by(70 - Sim.below(70), _ => any_scenario())
  patience = Sim.below(6)
  var batch = Batch.at_sea(sections[0].geometry, scenarios), lookout = Lookout.new(batch, patience)
  for i in 1..6 {
    batch.step(sections, i)
    lookout.observe(batch, sections, i)
  }

  for n, upsets in lookout.upsets {
    depths = plain.profile(sections, scenarios[n]).map(stage => F64(stage.depth))
    var expected = List<Int>(), noted = List<Int>()
    for i in 1..6 {
      is_calm = are_calm(sections, i, Forcing.of(scenarios[n]), depths[i - 1], depths[i])
      if expected.size > patience or not is_calm { expected.push(i) }
    }

    for upset in upsets {
      expect F64(upset.depth_before) == depths[upset.first - 1] and not noted.has(upset.first - 1)
      for i in upset.first..(upset.end else 6) { noted.push(i) }
    }

    expect noted == expected
  }
}

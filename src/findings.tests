import sim
import ./lanes { Batch }
import ./legs { Patrol }
import ./shapes { any_river, any_scenario, picking, picking_any, rectangle, scenario, section }
import ./geometry

// Walks every scenario up the whole river.
fn walked_findings(
  sections: [Section],
  scenarios: [Scenario],
  required: Clearance,
) -> List<Findings> {
  var patrol = Patrol.new(Batch.at_sea(sections[0].geometry, scenarios), required)
  var all = List.filled(scenarios.size, Findings.blank())
  for number in 0..legs.count(sections.size) {
    patrol.walk(sections, number, (_, _) => {})
    for n, edit found in all { found.add(number, patrol.leg(n)) }
  }

  all
}

test "the lanes' findings are those of the plain profiles" (_seed: u8) {
  (sections, _) = any_river(1 + Sim.below(6))
  scenarios = List.filled_by(70 - Sim.below(70), _ => any_scenario())
  required = 500_000 * Sim.below(3)
  expect walked_findings(sections, scenarios, required)
    == scenarios.map(scenario => plain_findings(sections, scenario, required))
}

test "the lanes' findings are the plain ones if only some sections are picked" (_seed: u8) {
  sections = picking_any(any_river(1 + Sim.below(20)).0)
  scenarios = List.filled_by(1 + Sim.below(8), _ => any_scenario())
  required = 500_000 * Sim.below(3)
  expect walked_findings(sections, scenarios, required)
    == scenarios.map(scenario => plain_findings(sections, scenario, required))
}

// The water is 100 km deep at the last section, and the picked one has nearly 20 km to spare.
test "no water is deep enough, and no clearance large enough, to name a dike that isn't picked" {
  river = [
    section(0.0, rectangle(1e8, -1e4), dike: 1e4),
    section(1e6, rectangle(0.000001, -1e4), dike: 1e4),
  ]
  (sections, chosen) = (picking(river.list(), 0, 1), scenario(1e7, -9990.0))
  expect plain.profile(sections, chosen)[1].depth == geometry.max_depth
  expected = Findings {
    ..Findings.blank(),
    margin: Margin { clearance: 19_990_000_000, is_flagged: true },
    flagged: Positions.of([1]),
  }

  expect walked_findings(sections, [chosen], 10_000_000_000) == [expected]
  expect plain_findings(sections, chosen, 10_000_000_000) == expected
}

// Still water is exactly level, so the clearances tie, and land on each limit and just beside it.
test "a micrometer decides the findings, on a river with several words of sections" {
  sections = List.filled_by(150, i => {
    section(F64(i), rectangle(10.0, 0.0), dike: if i < 70 { 3.0 } else { 2.0 + F64(i % 2) })
  })

  scenarios = [1.5, 1.500001, 2.0, 2.000001, 3.0, 3.000001].map(sea => scenario(0.0, sea))
  found = walked_findings(sections, scenarios, 500_000)
  expect found == scenarios.map(each => plain_findings(sections, each, 500_000))
  expect found.map(each => each.first_too_close) == [none, 70, 70, 70, 0, 0]
  expect found.map(each => each.overtopped.words.sum(word => word.count_ones()))
    == [0, 0, 0, 40, 40, 150]
  expect found.all(each => each.weakest == 70)
}

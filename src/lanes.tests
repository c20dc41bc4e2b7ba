import sim
import ./climb
import ./shapes {
  any_ditch, any_extreme_river, any_extreme_scenario, any_magnitude, any_river, any_scenario,
  lowland_river, points_of, rectangle, scenario, section, with_floodplain,
}

fn expect_plain_answers(sections: [Section], scenarios: [Scenario]) {
  for k, stages in climb.profiles(sections, scenarios) {
    expect stages == plain.profile(sections, scenarios[k])
  }
}

test "each lane gets the plain solver's answer, whatever is in the other lanes" (_seed: u8) {
  (sections, _) = any_river(1 + Sim.below(8), has_banks: each(false, true))
  expect_plain_answers(sections, List.filled_by(80 - Sim.below(80), _ => any_scenario()))
}

test "the lanes give the plain answers for extreme scenarios in extreme rivers" {
  river_width = each(0.000001, 10.0, 1e8)
  (gap, bed_rise) = (each(0.000001, 1e7), each(-4000.0, 0.0, 4000.0))
  sections =
    List.filled_by(3, i => section(gap * F64(i), rectangle(river_width, bed_rise * F64(i))))
  var scenarios = List<Scenario>()
  for flow in [0.0, 0.000001, 1e7] {
    for sea in [-1e4, 0.000001, 1e4] {
      for roughness in [0.0, 0.000001, 10.0] { scenarios.push(scenario(flow, sea, roughness)) }
    }
  }

  expect_plain_answers(sections, scenarios)
}

// Each is also solved alone, since the first lane of a group picks the band that the rest try.
test "the lanes give the plain answers for scenarios and rivers of any size" (_seed: u8) {
  sections = any_extreme_river(4, has_banks: each(false, true))
  scenarios = List.filled_by(6, _ => any_extreme_scenario())
  expect_plain_answers(sections, scenarios)
  for chosen in scenarios { expect_plain_answers(sections, [chosen]) }
}

// The friction slope in the sluice is so steep that the forecast above it overflows.
test "the lanes give the plain answer for a flood through a sluice, below a valley" {
  valley = points_of(List.filled_by(19, i => (100.0 * F64(i), 0.25 * F64(i))))
  sections = [section(0.0, rectangle(0.1, 0.0)), section(20_000.0, valley)]
  expect_plain_answers(sections, [scenario(1000.0, 1.0, roughness: 0.1)])
}

test "the lanes give the plain answers for trickles from a ditch onto a shelf" (_seed: u8) {
  ditch = any_ditch()
  sections = [section(0.0, rectangle(1000.0, -10.0)), section(1.0, ditch)]
  expect_plain_answers(sections, List.filled_by(width, k => {
    sea = ditch[2].elevation + k - 4
    Scenario { ..scenario(any_magnitude(-6, -4), 0.0, roughness: 0.0), sea }
  }))
}

// These levels pass through the floodplain's, where the larger flows have two solutions or none.
test "the lanes give the plain answers close to critical flow, or to a floodplain" {
  sections = List.filled_by(4, i => section(F64(i), with_floodplain(0.01 * F64(i % 2))))
  flow = each(5.0, 30.0, 80.0)
  expect_plain_answers(sections, List.filled_by(32, k => scenario(flow, 1.9 + 0.005 * F64(k))))
}

// Whole groups share a band here, or straddle a few, and the forecasts mostly hit.
test "the lanes give the plain answers for similar scenarios in a smooth river" (_seed: u8) {
  sections = lowland_river(6, sim.one_of([1.0, 50.0, 2000.0]), has_banks: each(false, true))
  (flow, sea) = (F64(Sim.below(4000)), F64(Sim.below(100)) / 10.0)
  expect_plain_answers(
    sections,
    List.filled_by(70, k => scenario(flow + F64(k), sea + 0.001 * F64(k))),
  )
}

test "the lanes give the plain answers where only some sections are divided" (_seed: u8) {
  rivers = [lowland_river(8, 50.0), lowland_river(8, 50.0, has_banks: true)]
  sections = List.filled_by(8, i => copy rivers[Sim.below(2)][i])
  expect_plain_answers(sections, List.filled_by(70, k => scenario(40.0 * F64(k), 6.0)))
}

// The tests above would also pass if every lane were handed to the plain solver.
test "the forecasts of an ordinary river nearly all hit, and the search solves the rest" {
  sections = lowland_river(61, 100.0)
  sea = each(4.0, 7.0)
  scenarios = List.filled_by(width, k => scenario(12.0 * F64(k), sea))
  var batch = Batch.at_sea(sections[0].geometry, scenarios), misses = 0
  for i in 1..sections.size {
    batch.step(sections, i)
    misses += batch.missed.size
    for j in 0..batch.missed.size {
      expect batch.searches[j / search.width].answer(j % search.width) is not none
    }
  }

  expect 0 < misses < 60 * width / 10
  expect batch.groups[0].depth[0] == sea * 1e6
}

test "the search solves every lane of an ordinary river that has banks" {
  sections = lowland_river(21, 100.0, has_banks: true)
  sea = each(4.0, 7.0)
  scenarios = List.filled_by(width, k => scenario(12.0 * F64(k), sea))
  var batch = Batch.at_sea(sections[0].geometry, scenarios)
  for i in 1..sections.size {
    batch.step(sections, i)
    for j in 0..width {
      expect batch.searches[j / search.width].answer(j % search.width) is not none
    }
  }
}

// A lane's forecast is only as good as what it's fed, so this feeds the check directly.
test "no depth is accepted but the plain solver's" (_seed: u8) {
  (sections, _) = any_river(2)
  (geometry, reach) = (sections[1].geometry, Reach.between(sections[0], sections[1]))
  chosen = any_scenario()
  answer = plain.profile(sections, chosen)[1]
  var lanes = copy Batch.at_sea(sections[0].geometry, List.filled(width, chosen)).groups[0]
  var seating = Seats.new(), seat_depths = [F32(0); width]
  for k in 0..width {
    lanes.depth[k] = F64(if k < 9 { answer.depth + k - 4 } else { Sim.below(8_000_000) })
    seat_depths[k] = F32(lanes.depth[k])
  }

  seating.move(geometry, seat_depths, lanes.used, lanes.flow_squared, lanes.most_flow_squared)
  lanes.check_depths(seating, reach)
  for k in 0..width {
    if (lanes.missed >> k) & 1 == 0 {
      expect Stage { depth: to_depth(lanes.depth[k]), is_flagged: false } == answer
    }
  }
}

test "results come back in the scenarios' own order" (_seed: u8) {
  scenarios = List.filled_by(Sim.below(20), _ => any_scenario())
  expect with_similar_together(scenarios, sorted => sorted.list()) == scenarios
}

test "scenarios carry on in another batch, and when later ones are dropped" (_seed: u8) {
  (sections, _) = any_river(4)
  scenarios = List.filled_by(70, _ => any_scenario())
  var first = Batch.at_sea(sections[0].geometry, scenarios), second = Batch.new()
  first.step(sections, 1)
  for n in reverse 0..70 { second.add(first.progress(n)) }
  second.step(sections, 2)
  second.truncate(sim.one_of([1, 63, 64, 65]))
  second.step(sections, 3)
  expect second.flagged.all(n => n < second.size)
  for n in 0..second.size {
    stage = Stage { depth: second.progress(n).depth, is_flagged: second.flagged.has(n) }
    expect stage == plain.profile(sections, scenarios[69 - n])[3]
  }
}

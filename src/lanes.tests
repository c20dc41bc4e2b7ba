import sim
import ./shapes {
  any_river, any_scenario, points_of, rectangle, scenario, section, with_floodplain,
}

fn expect_plain_answers(sections: [Section], scenarios: [Scenario]) {
  for k, stages in profiles(sections, scenarios) {
    expect stages == plain.profile(sections, scenarios[k])
  }
}

test "each lane gets the plain solver's answer, whatever is in the other lanes" (_seed: u8) {
  (sections, _) = any_river(1 + Sim.below(8))
  expect_plain_answers(sections, List.filled_by(48 - Sim.below(48), _ => any_scenario()))
}

test "so do extreme scenarios, in extreme rivers" {
  river_width = each(0.000001, 10.0, 1e8)
  (gap, bed_rise) = (each(0.000001, 1e7), each(-4000.0, 0.0, 4000.0))
  sections =
    List.filled_by(3, i => section(gap * F64(i), rectangle(river_width, bed_rise * F64(i))))
  var scenarios = List<Scenario>()
  for flow in [0.0, 0.000001, 1e7] {
    for sea in [-1e4, 0.000001, 1e4] {
      for roughness in [0.0, 0.000001, 10.0] { scenarios.push(scenario(flow, sea, roughness)) }
    }
  }

  expect_plain_answers(sections, scenarios)
}

// These levels pass through the floodplain's, where the larger flows have two solutions or none.
test "so do lanes that are close to critical flow, or to a floodplain" {
  sections = List.filled_by(4, i => section(F64(i), with_floodplain(0.01 * F64(i % 2))))
  flow = each(5.0, 30.0, 80.0)
  expect_plain_answers(sections, List.filled_by(width, k => scenario(flow, 1.9 + 0.005 * F64(k))))
}

// The tests above would also pass if every lane were handed to the plain solver.
test "the lanes solve an ordinary river by themselves" {
  ground =
    points_of([(0.0, 3.0), (40.0, 2.5), (50.0, -3.0), (150.0, -3.5), (160.0, 2.0), (300.0, 2.4)])
  channel = Channel.new(ground)
  var lanes = Lanes {}
  for k in 0..width {
    _ = lanes.start(k, channel, scenario(500.0 * F64(k) / F64(width), 1.0))
  }

  for i in 0..60 {
    reach = Reach { length: 500e6, bed_rise: if i % 2 == 0 { 300_000.0 } else { -280_000.0 } }
    expect lanes.step_upstream(channel, reach, all_lanes) == 0
  }

  expect lanes.depth[0] == 3_900_000.0
}

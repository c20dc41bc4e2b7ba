import sim
import ./model
import ./plain
import ./shapes {
  any_banks, any_extreme_river, any_extreme_scenario, any_points, banks_at, micro, points_of,
  rectangle,
}

fn printed(flows: [Int; 3]) -> Text { flows.map(flow => units.text(flow)).join(" ") }

test "the largest gets the rest, and on a tie that's the channel, and then the left" {
  expect printed(split(micro(100.0), [full, full, full])) == "33.33 33.34 33.33"
  expect printed(split(micro(0.035), [full, 0, full])) == "0.025 0 0.01"
  expect printed(split(micro(0.035), [0, full, full])) == "0 0.025 0.01"
  expect printed(split(micro(1.0), [full / 2, full / 4, full])) == "0.28 0.14 0.58"
  expect printed(split(1, [full / 2, 0, full])) == "0 0 0.000001"
}

// The two sides' sums are made in opposite orders, so their last digits can differ.
test "mirrored floodplains tie" (_seed: u8) {
  side = any_points(0.0)
  edge = side[side.size - 1].offset
  points = side + side.reversed().map(point => {
    geometry.Point { ..point, offset: 2 * edge + micro(1.0) - point.offset }
  })

  bank = units.to_float(edge - Sim.below(10) * 100_000)
  mirrored = Geometry.divided(points, banks_at(bank, units.to_float(2 * edge) + 1.0 - bank, [
    0.1, 100.0, 0.1,
  ]))
  [left, _, right] = part_flows(mirrored, micro(7.0) + Sim.below(1_000_000), micro(100.005))
  expect right % hundredth == 0 and 0 < left - right < 3 * hundredth
}

test "an exact share isn't rounded down" (_seed: u8) {
  valley = points_of([(0.0, 3.3), (7.0, 1.1), (20.0, 0.0), (33.0, 1.1), (40.0, 3.3)])
  (factor, expected) = each((1.0, "0 150 150"), (2.0, "0 200 100"), (0.2, "0 50 250"))
  halved = Geometry.divided(valley, banks_at(0.0, 20.0, [1.0, 1.0, factor]))
  expect printed(part_flows(halved, 1 + Sim.below(9_000_000), micro(300.0))) == expected
}

test "a floodplain that's level with the water is dry, even for the largest flow" {
  shelf = points_of([(0.0, 0.0), (1.0, 0.0), (1.0, 2.0), (1e6, 2.0)])
  divided = Geometry.divided(shelf, banks_at(0.0, 1.0, [0.1, 100.0, 0.1]))
  expect printed(part_flows(divided, micro(2.0), micro(1e7))) == "0 10000000 0"
  expect part_flows(divided, micro(2.0) + 1, micro(1e7))[2] > 0
}

test "the flows are in proportion to the textbook model's conveyances" (_seed: u8) {
  points = any_points(0.0)
  banks = any_banks(points)
  divided = Geometry.divided(points, banks)
  (depth, flow) = (1 + Sim.below(8_000_000), Sim.below(5000_000_000))
  expected = model.part_conveyances(points, banks, units.to_float(divided.bed + depth))
  if expected.sum() == 0.0 { return }  // This is a slot of no width, where no flow is solved.
  flows = part_flows(divided, depth, flow)
  expect flows.sum() == flow and flows.count(share => share % hundredth == 0) >= 2
  for p, share in flows {
    over = F64(share) - F64(flow) * expected[p] / expected.sum()
    expect expected[p] > 0.0 or share == 0
    if over > 1.0 {
      expect over < 20_001.0 and expected.all(other => other <= expected[p] * (1.0 + 1e-9))
    } else {
      expect over > -10_001.0
    }
  }
}

test "any solved level has a part to carry its flow" (_seed: u8) {
  (sections, chosen) = (any_extreme_river(3, has_banks: true), any_extreme_scenario())
  for i, stage in plain.profile(sections, chosen) {
    expect part_flows(sections[i].geometry, stage.depth, chosen.flow).sum() == chosen.flow
  }
}

test "with no flow, all three are 0, even in a section that's dry" {
  dry = Geometry.divided(rectangle(10.0, 0.0), banks_at(2.0, 8.0, [1.0; 3]))
  expect part_flows(dry, each(0, 1_000_000), 0) == [0, 0, 0]
}

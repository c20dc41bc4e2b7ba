import sim
import ./bracket { Detail }
import ./readings
import ./river { Section }
import ./shapes {
  any_banks, any_irregular_river, any_river, banks_at, lowland_river, micro, picking, picking_any,
  points_of, rectangle, section, with_floodplain,
}
import ./units { Clearance }
import ./plain

fn expect_plain_findings(sections: [Section], families: [Family], required: Clearance) {
  verdicts = solve(Inquiry { sections, required, detail: :verdict }, families)
  detailed = solve(Inquiry { sections, required, detail: :findings }, families)
  for f, family in families {
    for n, sea in family.seas {
      chosen = Scenario { flow: family.flow, sea, roughness: family.roughness }
      expected = findings.plain_findings(sections, chosen, required)
      found = detailed[f].findings(n)
      for margin in [verdicts[f].margin(n), found.margin] {
        expect margin.verdict(required) == expected.margin.verdict(required)
        expect margin.is_flagged == expected.margin.is_flagged
      }

      expect verdicts[f].floor(n) <= expected.margin.clearance
      expect Findings { ..found, margin: expected.margin } == expected
      expect readings.clearance_millimeters(found.margin.clearance)
        == readings.clearance_millimeters(expected.margin.clearance)
    }
  }
}

// Returns a gently sloping river with a few sills and narrows.
fn any_lowland(has_banks: Bool) -> List<Section> {
  (gap, slope) = (sim.one_of([10.0, 200.0, 1500.0]), sim.one_of([0.0, 2e-5, 2e-4]))
  has_floodplain = Sim.below(2) == 0
  banks = if has_banks { any_banks(rectangle(15.0, 0.0)) } else { none }
  List.filled_by(sim.one_of([17, 64, 70, 140]), i => {
    sill = if Sim.below(50) == 0 { 0.03 * F64(Sim.below(100)) } else { 0.0 }
    bed = slope * gap * F64(i) + 0.01 * F64(Sim.below(20)) + sill
    points = if has_floodplain {
      with_floodplain(bed)
    } else {
      rectangle(F64(15 + Sim.below(9)), bed)
    }

    section(gap * F64(i), points, banks: banks)
  })
}

fn any_seas() -> List<Elevation> {
  (lowest, step) = (Sim.below(3_000_000), sim.one_of([1, 30, 2000, 200_000]))
  List.filled_by(1 + Sim.below(12), n => lowest + n * step)
}

// Some dikes are put at one member's water, or the clearance above it, give or take a micrometer.
test "each member gets the plain solver's findings" (_seed: u8) {
  var sections = any_lowland(has_banks: each(false, true))
  (seas, required) = (any_seas(), sim.one_of([0, 300, 500_000]))
  family = Family { flow: micro(F64(Sim.below(40))), roughness: Sim.below(40_000), seas }
  chosen = Scenario { flow: family.flow, sea: sim.one_of(seas), roughness: family.roughness }
  (rarity, offsets) =
    (sim.one_of([3, 40]), [required + 7000, required, 0, -2000][..1 + Sim.below(4)].list())
  for i, stage in plain.profile(sections, chosen) {
    level = sections[i].level(stage) + sim.one_of(offsets) + Sim.below(3) - 1
    if Sim.below(rarity) == 0 and Elevation.of(level) is some(top) { sections[i].left_dike = top }
  }

  expect_plain_findings(sections, [family], required)
  expect_plain_findings(picking_any(sections), [family], required)
}

test "families of several sizes get the plain findings in a rough river" (_seed: u8) {
  (sections, _) = any_river(15 + Sim.below(6), has_banks: each(false, true))
  seas = any_seas()
  families = List.filled_by(3, _ => Family {
    flow: micro(F64(Sim.below(100)) * sim.one_of([0.01, 1.0])),
    roughness: 30_000,
    seas: seas[Sim.below(seas.size)..],
  })

  expect_plain_findings(sections, families, 500_000)
}

// The weakest section is above the mouth, where the members may be out of order.
test "an irregular river's families get the plain findings, from a dry bed upward" (_seed: u8) {
  var sections = any_irregular_river(has_banks: each(false, true))
  seas = List<Elevation>.filled_by(9, n => micro(0.5 * F64(n) - 0.5))
  family = Family { flow: micro(sim.one_of([83.0, 130.0])), roughness: 80_000, seas }
  sections[16 + Sim.below(8)].left_dike = micro(5.0)
  expect_plain_findings(sections, [family], 500_000)
}

// Below the long reach, the floodplain starts to carry water at the middle sea. So above it, that
// member's water is a little higher than the others'. The weakest dike is in the mouth.
test "a member can overtop a dike that the outer ones both stay below" {
  var sections = List.filled_by(20, i => section(F64(i), with_floodplain(0.0)))
  sections[0].left_dike = micro(1.0)
  sections.push(section(4020.0, rectangle(10.0, 0.0)))
  family = Family { flow: micro(10.0), roughness: 30_000, seas: [2_185_300, 2_185_800, 2_186_300] }
  levels = family.seas.map(sea => {
    plain.profile(sections, Scenario { flow: family.flow, sea, roughness: 30_000 })[20].depth
  })

  sections[20].left_dike = levels[1] - 1
  expect max(levels[0], levels[2]) < sections[20].left_dike
  expect_plain_findings(sections, [family], 500_000)
}

// Below the long reach, a smooth shelf beside a choked channel takes over the flow within a few
// centimeters. The whole section is deep, so its shape gives no hint of that. The middle member's
// water ends up the highest, by far.
test "a member that's just over a smooth floodplain can be the only one to overtop a dike" {
  shelf = points_of([(0.0, 0.0), (10.0, 0.0), (10.0, 10.0), (20.0, 10.0)])
  banks = banks_at(0.0, 10.0, [1.0, 100.0, 0.1])
  var sections = List.filled_by(20, i => section(0.001 * F64(i), shelf, banks: banks))
  sections[0].left_dike = micro(1.0)
  sections.push(section(1000.0, rectangle(10.0, 0.0), banks: banks_at(0.0, 10.0, [50.0; 3])))
  family = Family { flow: micro(5.0), roughness: 30_000, seas: [9_500_000, 10_000_000, 10_200_000] }
  levels = family.seas.map(sea => {
    plain.profile(sections, Scenario { flow: family.flow, sea, roughness: 30_000 })[20].depth
  })

  sections[20].left_dike = levels[1] - 1000
  expect max(levels[0], levels[2]) < sections[20].left_dike - 100_000
  expect_plain_findings(sections, [family], 500_000)
}

test "extreme families get the plain findings in extreme rivers" {
  (river_width, gap) = (each(0.000001, 1e8), each(0.000001, 1e6))
  bed_rise = each(-400.0, 0.0, 400.0)
  sections =
    List.filled_by(20, i => section(gap * F64(i), rectangle(river_width, bed_rise * F64(i))))
  seas: List<Elevation> = [micro(-1e4), 1, micro(99.9), micro(100.0), micro(1e4)]
  var families = List<Family>()
  for flow in [0, 1, micro(1e7)] {
    for roughness in [0, micro(10.0)] { families.push(Family { flow, roughness, seas }) }
  }

  expect_plain_findings(sections, families, 500_000)
  expect_plain_findings(picking(sections, 1, 2), families, 500_000)
}

// Friction piles the water up in a slot, in calm steps. The two higher members run out of depth at
// the top, and the lowest just doesn't. The step after that, if any, is onto a bed 20 km higher.
test "a member is flagged where it runs out of depth, even if that section isn't picked" {
  var sections = List.filled_by(40, i => section(33_750.0 * F64(i), rectangle(1.0, -1e4)))
  if each(false, true) {
    sections.push(section(33_750.0 * 39.0 + 1.0, rectangle(1.0, 1e4)))
  }

  family = Family { flow: micro(1000.0), roughness: micro(10.0), seas: [0, micro(9e3), micro(1e4)] }
  flags = family.seas.map(sea => {
    plain.profile(sections, Scenario { flow: family.flow, sea, roughness: family.roughness })
      .any(stage => stage.is_flagged)
  })

  expect flags == [false, true, true]
  expect_plain_findings(picking(sections, 0, 1), [family], 0)
}

// No sea matters above the weir in the mouth, and the weakest dike is further upstream.
test "members that leave the mouth with the same water have exact floors" {
  var sections = lowland_river(70, 100.0)
  sections[5] = section(500.0, rectangle(100.0, 7.0))
  sections[40].left_dike = micro(9.0)
  family = Family {
    flow: micro(50.0),
    roughness: 30_000,
    seas: [micro(4.0), micro(4.5), micro(5.0)],
  }

  solved = solve(Inquiry { sections, required: 500_000, detail: :verdict }, [family])[0]
  middle = Scenario { flow: family.flow, sea: family.seas[1], roughness: family.roughness }
  expected = findings.plain_findings(sections, middle, 500_000)
  expect expected.weakest == 40 and solved.floor(1) == expected.margin.clearance
}

// The tests above would also pass if no bracket were ever settled.
test "an ordinary family is settled by its lowest and highest members" {
  var sections = lowland_river(70, 100.0, has_banks: each(false, true))
  (flow, detail) = each((400.0, Detail.verdict), (50.0, Detail.findings))
  if detail is :findings {
    sections[30] = section(3000.0, rectangle(100.0, 7.0))  // Above this weir, no sea matters.
  }

  if each(false, true) { sections = picking(sections, 40, 50) }
  seas = List<Elevation>.filled_by(9, n => micro(4.0 + 0.1 * F64(n)))
  inquiry = Inquiry { sections, required: 500_000, detail }
  members = solve_mouths(inquiry, [Family { flow: micro(flow), roughness: 30_000, seas }])[0]
  var all = [Solved.new(members)]
  expect solve_extremes(inquiry, edit all).is_empty()
}

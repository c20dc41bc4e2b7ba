import sim
import ./plain
import ./shapes { micro, rectangle, section, with_floodplain }
import ./sweep { Sweep }

// Goes straight by the plain solver's stages.
fn least_clearance(study: Study, index: Int) -> Int {
  stages = plain.profile(study.sections, study.sweep.scenario(index))
  List.filled_by(stages.size, i => study.sections[i].height() - stages[i].depth).min()
    else panic("a river has a section")
}

// The weakest dike is above the mouth, and the scenarios are often within a micrometer of a tie.
// Over a long reach a higher sea can give lower water, and above a weir no sea matters.
test "families find the very scenario that comes closest" (_seed: u8) {
  (gap, slope) = (sim.one_of([1.0, 50.0]), sim.one_of([0.0, 0.0, 0.02]))
  (long_reach, weir) = (sim.one_of([0.0, 4000.0]), sim.one_of([0.0, 3.0]))
  var sections = List.filled_by(24, i => {
    bed = slope * gap * F64(i) + if i == 18 { weir } else { 0.0 }
    points = if i < 20 { with_floodplain(bed) } else { rectangle(10.0, bed) }
    section(gap * F64(i) + if i < 20 { 0.0 } else { long_reach }, points)
  })

  sections[16 + Sim.below(8)].left_dike = micro(60.0)
  (flow_step, sea_step) = (sim.one_of([1, 10, 100_000]), sim.one_of([1, 200, 300_000]))
  sweep = Sweep {
    flows: List.filled_by(1 + Sim.below(4), n => micro(10.0) + n * flow_step),
    seas: List.filled_by(4 + Sim.below(4), n => 2_185_300 + n * sea_step),
    roughnesses: [30_000, 30_001],
  }

  study = Study { sections, sweep, required: 500_000 }
  clearances = List.filled_by(sweep.size(), index => least_clearance(study, index))
  found = tally_by_family(study).closest else panic("no scenario loses the clearance")
  expect clearances.min() == found.clearance and clearances.find(found.clearance) == found.index
}

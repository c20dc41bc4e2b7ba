// The CSV report that has a row for each water level.
import ./river { Scenario, Section, Stage }
import ./safety
import ./study { Study }
import ./units { Clearance }

// Levels are printed to the millimeter, and rounded toward danger.
pub fn level_millimeters(section: Section, stage: Stage) -> Int {
  claim result * 1000 >= section.channel.bed
  claim 0 <= result * 1000 - (section.channel.bed + stage.depth) < 1000

  section.level(stage).ceil_div(1000)
}

pub fn clearance_millimeters(clearance: Int) -> Int {
  claim 0 <= clearance - result * 1000 < 1000
  claim (result < 0) == (clearance < 0)

  clearance.floor_div(1000)
}

pub fn write_profiles<E>(study: Study, write: fn([u8]) fails E) {
  write("flow,sea,roughness,station,bed,level,clearance,dikes,flagged\n")
  places = study.sections.map(each => "{units.text(each.station)},{units.text(each.channel.bed)},")
  study.run(
    (scenario, stages) => profile_rows(study, places, scenario, stages),
    rows => write(rows),
    batches_per_round: study.batches_with(levels: 1_000_000),
  )
}

// `places` has the cells for each section's station and bed.
fn profile_rows(study: Study, places: [Text], scenario: Scenario, stages: [Stage]) -> List<u8> {
  var start = List<u8>()
  scenario.add_cells(edit start)
  var rows = List<u8>()
  for i, section in study.sections {
    stage = stages[i]
    clearance = safety.clearance(section, stage)
    rows.extend(start)
    rows.extend(places[i])
    units.add_millimeters(edit rows, level_millimeters(section, stage))
    rows.push(',')
    units.add_millimeters(edit rows, clearance_millimeters(clearance))
    rows.push(',')
    rows.extend(dike_status(clearance, study.required))
    rows.extend(if stage.is_flagged { ",yes\n" } else { ",no\n" })
  }

  rows
}

// One section is never called safe, since another may be flagged.
fn dike_status(clearance: Int, required: Clearance) -> Str {
  if clearance < 0 { "overtopped" } else if clearance < required { "too_close" } else { "clear" }
}

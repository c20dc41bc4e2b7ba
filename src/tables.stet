// The two CSV reports, which have a row for each scenario or for each water level.
import ./river { Scenario, Section, Stage }
import ./safety
import ./study { Study }
import ./units { Clearance }

// Levels are printed to the millimeter, and rounded toward danger.
pub fn level_millimeters(section: Section, stage: Stage) -> Int {
  claim result * 1000 >= section.channel.bed
  claim 0 <= result * 1000 - (section.channel.bed + stage.depth) < 1000

  section.level(stage).ceil_div(1000)
}

pub fn clearance_millimeters(clearance: Int) -> Int {
  claim 0 <= clearance - result * 1000 < 1000
  claim (result < 0) == (clearance < 0)

  clearance.floor_div(1000)
}

pub fn write_scenarios<E>(study: Study, write: fn([u8]) fails E) {
  write("flow,sea,roughness,verdict,first_too_close,weakest,clearance,overtopped,flagged\n")
  stations = study.sections.map(section => units.text(section.station))
  study.run(
    (scenario, stages) => scenario_row(study, stations, scenario, stages),
    rows => write(rows),
    batches_per_round: study.batches_with(levels: 4_000_000),
  )
}

pub fn write_profiles<E>(study: Study, write: fn([u8]) fails E) {
  write("flow,sea,roughness,station,bed,level,clearance,dikes,flagged\n")
  places = study.sections.map(each => "{units.text(each.station)},{units.text(each.channel.bed)},")
  study.run(
    (scenario, stages) => profile_rows(study, places, scenario, stages),
    rows => write(rows),
    batches_per_round: study.batches_with(levels: 1_000_000),
  )
}

fn scenario_row(study: Study, stations: [Text], scenario: Scenario, stages: [Stage]) -> List<u8> {
  outcome = safety.judge(study.sections, stages, study.required)
  var row = concat([scenario_cells(scenario), outcome.verdict.name, ","])
  if safety.first_too_close(study.sections, stages, study.required) is some(i) {
    row.extend(stations[i])
  }

  row.extend(",{stations[outcome.weakest.worst]},")
  units.add_millimeters(edit row, clearance_millimeters(outcome.weakest.clearance))
  add_list_cell(edit row, stations, safety.overtopped(study.sections, stages))
  add_list_cell(edit row, stations, safety.flagged(stages))
  row.push('\n')
  row
}

fn add_list_cell(edit row: List<u8>, stations: [Text], positions: [Size]) {
  row.push(',')
  for i, position in positions {
    if i > 0 { row.push(' ') }
    row.extend(stations[position])
  }
}

// `places` has the cells for each section's station and bed.
fn profile_rows(study: Study, places: [Text], scenario: Scenario, stages: [Stage]) -> List<u8> {
  start = scenario_cells(scenario)
  var rows = List<u8>()
  for i, section in study.sections {
    stage = stages[i]
    clearance = safety.clearance(section, stage)
    rows.extend(start)
    rows.extend(places[i])
    units.add_millimeters(edit rows, level_millimeters(section, stage))
    rows.push(',')
    units.add_millimeters(edit rows, clearance_millimeters(clearance))
    rows.push(',')
    rows.extend(dike_status(clearance, study.required))
    rows.extend(if stage.is_flagged { ",yes\n" } else { ",no\n" })
  }

  rows
}

// One section is never called safe, since another may be flagged.
fn dike_status(clearance: Int, required: Clearance) -> Str {
  if clearance < 0 { "overtopped" } else if clearance < required { "too_close" } else { "clear" }
}

fn scenario_cells(scenario: Scenario) -> Text {
  "{units.text(scenario.flow)},{units.text(scenario.sea)},{units.text(scenario.roughness)},"
}

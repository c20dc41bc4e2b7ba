// The CSV report of where the water goes, which has a row for each water level at a picked section.
import ./cells { Cells }
import ./readings
import ./river { Scenario, Section, Stage }
import ./shares
import ./study { Study }
import ./units

// A core solves and prints about this many rows at a time, or else one scenario's.
const piece_rows = 1 << 17

pub fn write<E: Copy>(study: Study, write_out: concurrent fn([u8]) fails E) {
  write_out("flow,sea,roughness,station,level,left,channel,right,flagged\n")
  stations = Cells.new(study.sections.size, (edit out, i) => {
    units.add_text(edit out, study.sections[i].station)
    out.push(',')
  })

  piece = max(piece_rows / study.sections.size, 1)
  cells.write_pages(0, study.sweep.size(), piece, write_out, (start, end) => {
    var page = List<u8>()
    scenarios = study.sweep.scenarios(start, end)
    for n, stages in study.profiles(scenarios) {
      add_rows(edit page, study.sections, stations, scenarios[n], stages)
    }

    page
  })
}

fn add_rows(
  edit page: List<u8>,
  sections: [Section],
  stations: Cells,
  scenario: Scenario,
  stages: [Stage],
) {
  var head = List<u8>()
  scenario.add_cells(edit head)
  for i, stage in stages {
    if not sections[i].is_picked { continue }
    page.extend(head)
    stations.add_run(i, i + 1, edit page)
    units.add_millimeters(edit page, readings.level_millimeters(sections[i], stage))
    for share in shares.part_flows(sections[i].geometry, stage.depth, scenario.flow) {
      page.push(',')
      units.add_text(edit page, share)
    }

    page.extend(if stage.is_flagged { ",yes\n" } else { ",no\n" })
  }
}

// The CSV report that has a row for each scenario.
import ./cells { Cells, Page }
import ./findings
import ./history { Brief, History }
import ./positions { Positions }
import ./slabs { Slab }
import ./study { Study }
import ./units

// A slab's histories take a bit for each family and section, and a few bytes for each scenario.
const most_families = 1 << 15
const most_bits = 1 << 27

// A core prints at most about this much at a time, so that it stays in the cache.
const piece_size = 1024 * 1024

pub fn write<E: Copy>(study: Study, write_out: concurrent fn([u8]) fails E) {
  write_out("flow,sea,roughness,verdict,first_too_close,weakest,clearance,overtopped,flagged\n")
  stations = Cells.new(study.sections.size, (edit out, i) => {
    units.add_text(edit out, study.sections[i].station)
    out.push(' ')
  })

  if study.is_plain {
    write_plain_rows(study, stations, write_out)
    return
  }

  var next = 0
  while next < study.sweep.size() {
    slab =
      Slab.starting_at(next, study.sweep, (most_bits / study.sections.size).clamp(1, most_families))
    write_slab(study, slab, stations, write_out)
    next = slab.end
  }
}

fn write_plain_rows<E: Copy>(
  study: Study,
  stations: Cells,
  write_out: concurrent fn([u8]) fails E,
) {
  cells.write_pages(0, study.sweep.size(), rows_per_piece(stations), write_out, (start, end) => {
    var rows = Rows.new()
    for index in start..end {
      found = findings.plain_findings(study.sections, study.sweep.scenario(index), study.required)
      (rows.overtopped, rows.flagged) = (found.overtopped, found.flagged)
      rows.add(study, stations, index, Brief.of(found, study.required))
    }

    rows.page
  })
}

fn write_slab<E: Copy>(
  study: Study,
  slab: Slab,
  stations: Cells,
  write_out: concurrent fn([u8]) fails E,
) {
  proved require not study.is_plain

  histories = slab.solve(study, :findings, family => {
    History.new(family.size(), study.required, n => family.findings(n))
  })

  cells.write_pages(slab.start, slab.end, rows_per_piece(stations), write_out, (start, end) => {
    var rows = Rows.new()
    for index in start..end {
      (family, member) = slab.place(index)
      brief = histories[family].recall(member, edit rows.overtopped, edit rows.flagged)
      rows.add(study, stations, index, brief)
    }

    rows.page
  })
}

fn rows_per_piece(stations: Cells) -> Size { max(piece_size / (stations.total_size() + 128), 1) }

// The rows so far, and the lists of the next one.
type Rows { page: List<u8>, overtopped: Positions, flagged: Positions }

fn Rows.new() -> Rows {
  var page = List<u8>()
  page.reserve(piece_size)
  Rows { page, overtopped: Positions.new(), flagged: Positions.new() }
}

fn Rows.add(edit self, study: Study, stations: Cells, index: Int, brief: Brief) {
  study.sweep.scenario(index).add_cells(edit @page)
  @page.extend(brief.verdict.name)
  @page.push(',')
  if brief.first_too_close is some(i) { @page.extend(stations.run(i, i + 1).trim_end()) }
  @page.push(',')
  @page.extend(stations.run(brief.weakest, brief.weakest + 1).trim_end())
  @page.push(',')
  units.add_millimeters(edit @page, brief.clearance)
  @page.push(',')
  add_list(edit @page, @overtopped, stations)
  @page.push(',')
  add_list(edit @page, @flagged, stations)
  @page.push('\n')
}

// Each station's cell ends with a space.
simd fn add_list(edit out: List<u8>, positions: Positions, stations: Cells) {
  positions.each_run((first, end) => stations.add_run(first, end, edit out))
  if not positions.words.is_empty() { out.pop() }
}

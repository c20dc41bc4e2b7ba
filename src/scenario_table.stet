// The CSV report that has a row for each scenario.
import ./cells { Cells, Page }
import ./history { Brief, History }
import ./slabs { Slab }
import ./study { Study }
import ./units
import ./watch { Positions }

// A slab's histories take a bit for each family and section, and a few bytes for each scenario.
const most_families = 1 << 15
const most_bits = 1 << 27

// A core prints at most about this much at a time, so that it stays in the cache.
const piece_size = 256 * 1024

pub fn write<E: Copy>(study: Study, write_out: concurrent fn([u8]) fails E) {
  write_out("flow,sea,roughness,verdict,first_too_close,weakest,clearance,overtopped,flagged\n")
  stations = Cells.new(study.sections.size, (edit out, i) => {
    units.add_text(edit out, study.sections[i].station)
    out.push(' ')
  })

  if study.is_plain {
    write_plain_rows(study, stations, write_out)
    return
  }

  var next = 0
  while next < study.sweep.size() {
    slab =
      Slab.starting_at(next, study.sweep, (most_bits / study.sections.size).clamp(1, most_families))
    write_slab(study, slab, stations, write_out)
    next = slab.end
  }
}

fn write_plain_rows<E: Copy>(
  study: Study,
  stations: Cells,
  write_out: concurrent fn([u8]) fails E,
) {
  cells.write_pages(0, study.sweep.size(), rows_per_piece(stations), write_out, (start, end) => {
    var rows = Rows.new()
    for index in start..end {
      found = watch.plain_findings(study.sections, study.sweep.scenario(index), study.required)
      (rows.overtopped, rows.flagged) = (found.overtopped, found.flagged)
      rows.add(study, stations, index, Brief.of(found, study.required))
    }

    rows.page
  })
}

fn write_slab<E: Copy>(
  study: Study,
  slab: Slab,
  stations: Cells,
  write_out: concurrent fn([u8]) fails E,
) {
  histories = slab.solve(study, :findings, members => {
    History.new(members.size, study.required, n => members[n].findings())
  })

  cells.write_pages(slab.start, slab.end, rows_per_piece(stations), write_out, (start, end) => {
    var rows = Rows.new()
    for index in start..end {
      (family, member) = slab.place(index)
      brief = histories[family].recall(member, edit rows.overtopped, edit rows.flagged)
      rows.add(study, stations, index, brief)
    }

    rows.page
  })
}

fn rows_per_piece(stations: Cells) -> Size { max(piece_size / (stations.total_size() + 64) - 2, 1) }

// The rows so far, and the parts of the next one.
type Rows { page: Page, head: List<u8> = [], overtopped: Positions, flagged: Positions }

fn Rows.new() -> Rows {
  var page = Page.new()
  page.bytes.reserve(piece_size)
  Rows { page, overtopped: Positions.of([]), flagged: Positions.of([]) }
}

fn Rows.add(edit self, study: Study, stations: Cells, index: Int, brief: Brief) {
  @head.clear()
  study.sweep.scenario(index).add_cells(edit @head)
  @head.extend(brief.verdict.name)
  @head.push(',')
  if brief.first_too_close is some(i) { @head.extend(stations.run(i, i + 1).trim_end()) }
  @head.push(',')
  @head.extend(stations.run(brief.weakest, brief.weakest + 1).trim_end())
  @head.push(',')
  units.add_millimeters(edit @head, brief.clearance)
  @head.push(',')
  @page.add(@head)
  @page.make_room(2 * stations.total_size() + cells.spare)
  @page.size = put_list(@overtopped, ',', stations, edit @page.bytes, @page.size)
  @page.size = put_list(@flagged, '\n', stations, edit @page.bytes, @page.size)
}

// Each station is followed by a space, and `ending` takes the place of the last one.
simd fn put_list(
  positions: Positions,
  ending: u8,
  stations: Cells,
  edit out: [u8],
  start: Size,
) -> Size {
  var at = start
  positions.each_run((first, end) => { at = stations.put_run(first, end, edit out, at) })
  end = max(at, start + 1)
  out[end - 1] = ending
  end
}

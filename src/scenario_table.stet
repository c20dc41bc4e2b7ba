// The CSV report that has a row for each scenario.
import ./cells { Cells, Page }
import ./river { Scenario }
import ./study { Study }
import ./readings
import ./watch { Findings, Positions }
import ./units
import ./lanes

// A batch's findings have a bit or two for each of about this many water levels.
const batch_levels = 1 << 24

// The lists of stations make the text far larger than the findings. So they're only spelled out
// when it's their turn to be written, into a page that stays in the cache.
type Rows { heads: Cells, findings: List<Findings> }

pub fn write<E: Copy>(study: Study, write_out: concurrent fn([u8]) fails E) {
  write_out("flow,sea,roughness,verdict,first_too_close,weakest,clearance,overtopped,flagged\n")
  stations = Cells.new(study.sections.size, (edit out, i) => {
    units.add_text(edit out, study.sections[i].station)
    out.push(' ')
  })

  var last = study.fold(
    study.sweep.size(),
    batch_levels,
    Page.new(),
    (start, end) => solve_rows(study, study.sweep.scenarios(start, end)),
    (edit page, take rows) => for n, found in rows.findings {
      add_row(edit page, rows.heads.run(n, n + 1), found, stations)
      page.flush_if_full(write_out)
    },
  )

  last.flush(write_out)
}

fn solve_rows(study: Study, scenarios: [Scenario]) -> Rows {
  findings = if study.is_plain {
    scenarios.map(scenario => watch.plain_findings(study.sections, scenario, study.required))
  } else {
    lanes.with_similar_together(
      scenarios,
      sorted => watch.findings(study.sections, sorted, study.required),
    )
  }

  heads =
    Cells.new(scenarios.size, (edit out, n) => add_head(edit out, study, scenarios[n], findings[n]))
  Rows { heads, findings }
}

// Appends the cells that come before the two lists.
fn add_head(edit out: List<u8>, study: Study, scenario: Scenario, found: Findings) {
  scenario.add_cells(edit out)
  out.extend(found.margin.verdict(study.required).name)
  out.push(',')
  if found.first_too_close is some(i) { units.add_text(edit out, study.sections[i].station) }
  out.push(',')
  units.add_text(edit out, study.sections[found.weakest].station)
  out.push(',')
  units.add_millimeters(edit out, readings.clearance_millimeters(found.margin.clearance))
  out.push(',')
}

fn add_row(edit page: Page, head: [u8], found: Findings, stations: Cells) {
  page.add(head)
  page.make_room(2 * stations.total_size() + cells.spare)
  page.size = put_list(found.overtopped, ',', stations, edit page.bytes, page.size)
  page.size = put_list(found.flagged, '\n', stations, edit page.bytes, page.size)
}

// Each station is followed by a space, and `ending` takes the place of the last one.
fn put_list(
  positions: Positions,
  ending: u8,
  stations: Cells,
  edit out: [u8],
  start: Size,
) -> Size {
  var at = start
  for number, word in positions.words {
    first = 64 * number
    if word == u64.max_value() {
      at = cells.put(stations.run(first, first + 64), edit out, at)
      continue
    }

    var remaining = word
    while remaining != 0 {
      at = stations.put(first + remaining.trailing_zeros(), edit out, at)
      remaining &= remaining - 1
    }
  }

  end = max(at, start + 1)
  out[end - 1] = ending
  end
}

// Compares the lanes' water with the dikes as each section is solved, so that no profile has to be
// kept. The plain versions, which define the answers, judge whole profiles with safety.stet.
import ./lanes { Lanes, Row, width }
import ./plain
import ./river { Scenario, Section }
import ./safety { Margin }
import ./units { Clearance }

// What the scenarios report says about one scenario. Sections are given by their positions.
pub data Findings {
  margin: Margin,
  weakest: Size,
  first_too_close: Size?,
  overtopped: Positions,
  flagged: Positions,
}

// A set of sections, with a bit for each. The last word is never zero.
pub type Positions { pub readonly words: List<u64> = [] }

pub fn Positions.of(positions: [Size]) -> Positions {
  var set = Positions {}
  for i in positions { set.add(i) }
  set
}

fn Positions.add(edit self, i: Size) {
  @words.grow_to(i / 64 + 1, 0)
  @words[i / 64] |= u64(1) << (i % 64)
}

pub fn plain_margins(sections: [Section], scenarios: [Scenario]) -> List<Margin> {
  scenarios.map(scenario => safety.judge(sections, plain.profile(sections, scenario), 0).margin())
}

pub fn margins(sections: [Section], scenarios: [Scenario]) -> List<Margin> {
  var least = List<Row>.filled(scenarios.size.ceil_div(width), [F64.infinity(); width])
  var is_flagged = List.filled(scenarios.size, false)
  lanes.solve(sections, scenarios, (i, batch) => {
    keep_least(edit least, batch.groups, F64(sections[i].capacity()))
    for n in batch.flagged { is_flagged[n] = true }
  })

  List.filled_by(scenarios.size, n => Margin {
    clearance: whole(least[n / width][n % width]),
    is_flagged: is_flagged[n],
  })
}

pub fn plain_findings(sections: [Section], scenario: Scenario, required: Clearance) -> Findings {
  stages = plain.profile(sections, scenario)
  outcome = safety.judge(sections, stages, required)
  Findings {
    margin: outcome.margin(),
    weakest: outcome.weakest.worst,
    first_too_close: safety.first_too_close(sections, stages, required),
    overtopped: Positions.of(safety.overtopped(sections, stages)),
    flagged: Positions.of(safety.flagged(stages)),
  }
}

pub fn findings(sections: [Section], scenarios: [Scenario], required: Clearance) -> List<Findings> {
  (group_count, word_count) = (scenarios.size.ceil_div(width), sections.size.ceil_div(64))
  var records = List.filled(group_count, Record {})
  var overtopped = List.filled(word_count * group_count, [u64(0); width])
  var flagged = List.filled(scenarios.size, Positions {})
  lanes.solve(sections, scenarios, (i, batch) => {
    edit words = overtopped.chunk(i / 64, group_count)
    keep_records(edit records, edit words, batch.groups, i, sections[i].capacity(), required)
    for n in batch.flagged { flagged[n].add(i) }
  })

  List.filled_by(scenarios.size, n => {
    (g, k) = (n / width, n % width)
    var words = List.filled_by(word_count, at => overtopped[at * group_count + g][k])
    while words.last() == 0 { words.pop() }
    cleared = whole(records[g].cleared[k])
    Findings {
      margin: Margin {
        clearance: whole(records[g].least[k]),
        is_flagged: not flagged[n].words.is_empty(),
      },
      weakest: whole(records[g].weakest[k]),
      first_too_close: if cleared < sections.size { cleared } else { none },
      overtopped: Positions { words },
      flagged: flagged[n],
    }
  })
}

// What a group of lanes has met so far.
type Record {
  least: Row = [F64.infinity(); width],  // clearance
  weakest: Row = [0.0; width],           // the first section that had it
  cleared: Row = [0.0; width],           // how many sections, from the sea, all kept the clearance
}

// `overtopped` has each lane's word for the 64 sections that this is one of.
simd fn keep_records(
  edit records: [Record],
  edit overtopped: [[u64; width]],
  groups: [Lanes],
  position: Size,
  capacity: Int,
  required: Clearance,
) {
  require records.size == groups.size, overtopped.size == groups.size

  (bit, here, top, wanted) =
    (u64(1) << (position % 64), F64(position), F64(capacity), F64(required))
  for g, edit record in records {
    edit words = overtopped[g]
    for k in 0..width {
      clearance = top - groups[g].depth[k]
      least = if clearance < record.least[k] { clearance } else { record.least[k] }
      record.weakest[k] = if clearance < record.least[k] { here } else { record.weakest[k] }
      record.least[k] = least
      record.cleared[k] = if least >= wanted { record.cleared[k] + 1.0 } else { record.cleared[k] }
      words[k] = if clearance < 0.0 { words[k] | bit } else { words[k] }
    }
  }
}

// Depths and capacities are whole numbers far below 2^53, so their differences are exact.
fn whole(number: F64) -> Int { number.to_int() else panic("a river has a section") }

simd fn keep_least(edit least: [Row], groups: [Lanes], capacity: F64) {
  require least.size == groups.size

  for g, edit row in least {
    for k in 0..width {
      clearance = capacity - groups[g].depth[k]
      row[k] = if clearance < row[k] { clearance } else { row[k] }
    }
  }
}

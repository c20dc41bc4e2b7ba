// Compares the lanes' water with the dikes as each section is solved, so that no profile has to be
// kept. The plain versions, which define the answers, judge whole profiles with safety.stet.
import ./lanes { Lanes, Row, width }
import ./plain
import ./river { Scenario, Section }
import ./safety { Margin }

pub fn plain_margins(sections: [Section], scenarios: [Scenario]) -> List<Margin> {
  scenarios.map(scenario => safety.judge(sections, plain.profile(sections, scenario), 0).margin())
}

pub fn margins(sections: [Section], scenarios: [Scenario]) -> List<Margin> {
  var least = List<Row>.filled(scenarios.size.ceil_div(width), [F64.infinity(); width])
  var is_flagged = List.filled(scenarios.size, false)
  lanes.solve(sections, scenarios, (i, batch) => {
    keep_least(edit least, batch.groups, F64(sections[i].capacity()))
    for n in batch.flagged { is_flagged[n] = true }
  })

  List.filled_by(scenarios.size, n => Margin {
    clearance: whole(least[n / width][n % width]),
    is_flagged: is_flagged[n],
  })
}

// Depths and capacities are whole numbers far below 2^53, so their differences are exact.
fn whole(micrometers: F64) -> Int { micrometers.to_int() else panic("a river has a section") }

simd fn keep_least(edit least: [Row], groups: [Lanes], capacity: F64) {
  require least.size == groups.size

  for g, edit row in least {
    for k in 0..width {
      clearance = capacity - groups[g].depth[k]
      row[k] = if clearance < row[k] { clearance } else { row[k] }
    }
  }
}

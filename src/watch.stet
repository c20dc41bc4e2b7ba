// Compares the lanes' water with the dikes as each section is solved, so that no profile has to be
// kept. The plain version, which defines the answers, judges whole profiles with safety.stet.
part proofs/watch

import ./climb { Climb }
import ./evidence { is_profile }
import ./geometry { depth_in, is_depth }
import ./lanes { Lanes, Row, smaller, width }
import ./plain
import ./river { Scenario, Section, Stage }
import ./safety { Margin, is_margin }

pub fn plain_margins(sections: [Section], scenarios: [Scenario]) -> List<Margin> {
  require sections.any(section => section.is_picked)
  claim result.size == scenarios.size
  claim every n in 0..scenarios.size {
    is_margin(result[n], sections, plain.profile(sections, scenarios[n]))
  }

  scenarios.map(scenario => safety.judge(sections, plain.profile(sections, scenario), 0).margin())
}

pub fn margins(sections: [Section], scenarios: [Scenario]) -> List<Margin> {
  require sections.any(section => section.is_picked)
  claim result.size == scenarios.size
  claim every n in 0..scenarios.size { is_margin_of(result[n], sections, scenarios[n]) }

  var least = List<Row>.filled(scenarios.size.ceil_div(width), [F64.infinity(); width])
  var is_flagged = List.filled(scenarios.size, false)
  var climb = Climb.new(sections, scenarios)
  for i in 0..sections.size {
    invariant identical(climb.sections, sections),
      climb.scenarios == scenarios,
      climb.count == max(i, 1)
    invariant every n in 0..scenarios.size {
      is_least(least[n / width][n % width], is_flagged[n], sections, climb.water(n), i)
    }

    spec before = (least, is_flagged, climb)
    if i > 0 { climb.step() }
    if sections[i].is_picked {
      keep_least(edit least, climb.batch.groups, F64(sections[i].height()))
    }

    keep_flags(edit is_flagged, climb.batch.flagged)
    prove every n in 0..scenarios.size {
      is_least(least[n / width][n % width], is_flagged[n], sections, climb.water(n), i + 1)
    } by {
      one_more_section(
        before.0[n / width][n % width],
        before.1[n],
        sections,
        before.2.water(n),
        climb.water(n),
        i,
        climb.batch.groups[n / width].depth[n % width],
      )
    }
  }

  all = List.filled_by(scenarios.size, n => Margin {
    clearance: whole(least[n / width][n % width]),
    is_flagged: is_flagged[n],
  })

  prove every n in 0..scenarios.size { is_margin_of(all[n], sections, scenarios[n]) } by {
    least_is_margin(all[n], least[n / width][n % width], sections, climb.water(n), scenarios[n])
  }

  all
}

// Whether this is the margin of the water that the lanes give a scenario.
pub spec fn is_margin_of(margin: Margin, sections: [Section], scenario: Scenario) -> Bool {
  opaque

  any stages: List<Stage> {
    stages.size == sections.size
      and is_profile(stages, sections, scenario)
      and is_margin(margin, sections, stages)
  }
}

// Depths and heights are whole numbers far below 2^53, so their differences are exact.
fn whole(number: F64) -> Int { number.to_int() else panic("a section is picked") }

simd fn keep_least(edit least: [Row], groups: [Lanes], height: F64) {
  require least.size == groups.size
  claim least.size == groups.size
  claim every g in 0..groups.size {
    every k in 0..width {
      identical(least[g][k], smaller(height - groups[g].depth[k], (old least)[g][k]))
    }
  }

  for g, edit row in least {
    for k in 0..width { row[k] = smaller(height - groups[g].depth[k], row[k]) }
  }
}

fn keep_flags(edit is_flagged: [Bool], flagged: [Size]) {
  claim is_flagged.size == (old is_flagged).size
  claim every n in 0..is_flagged.size { is_flagged[n] == ((old is_flagged)[n] or flagged.has(n)) }

  for n in flagged { is_flagged[n] = true }
}

// Compares the lanes' water with the dikes as each section is solved, so that no profile has to be
// kept. The plain versions, which define the answers, judge whole profiles with safety.stet.
part proofs/watch

import ./climb { Climb }
import ./evidence { is_profile }
import ./geometry { depth_in, is_depth }
import ./lanes { Lanes, Row, smaller, width }
import ./legs { Leg, end_of, first_of }
import ./plain
import ./positions { Positions }
import ./river { Scenario, Section, Stage }
import ./safety { Margin, is_margin, margins_along }
import ./units { Clearance }

// What the scenarios report says about one scenario. Sections are given by their positions.
pub data Findings {
  margin: Margin,
  weakest: Size,
  first_too_close: Size?,
  overtopped: Positions,
  flagged: Positions,
}

// Whether these are the findings for the sections from position `first` upstream.
pub spec fn Findings.describes(self, margins: [Margin], first: Int, required: Clearance) -> Bool {
  0 <= first <= margins.size
    and (every i: Size {
      @overtopped.has(i) == (first <= i < margins.size and margins[i].clearance < 0)
    })
    and (every i: Size {
      @flagged.has(i) == (first <= i < margins.size and margins[i].is_flagged)
    })
    and @margin.is_flagged == (any i in first..margins.size { margins[i].is_flagged })
    and @has_first_too_close(margins, first, required)
    and if first == margins.size {
      @margin.clearance == Int.max_value()
    } else {
      @has_weakest(margins, first)
    }
}

spec fn Findings.has_first_too_close(
  self,
  margins: [Margin],
  first: Int,
  required: Clearance,
) -> Bool {
  stop = @first_too_close else margins.size
  0 <= first <= stop <= margins.size
    and (every i in first..stop { margins[i].clearance >= required })
    and (@first_too_close is none or (stop < margins.size and margins[stop].clearance < required))
}

spec fn Findings.has_weakest(self, margins: [Margin], first: Int) -> Bool {
  0 <= first <= @weakest < margins.size
    and margins[@weakest].clearance == @margin.clearance
    and (every i in first..@weakest { margins[i].clearance > @margin.clearance })
    and every i in first..margins.size { margins[i].clearance >= @margin.clearance }
}

// Findings that describe a whole profile say what the plain solver's judge would.
pub proof fn findings_are_judged(
  found: Findings,
  sections: [Section],
  stages: [Stage],
  required: Clearance,
) {
  require stages.size == sections.size, sections.size <= 1 << 48
  require any section in sections { section.is_picked }
  require found.describes(margins_along(sections, stages), 0, required)
  claim found.margin.verdict(required) == safety.verdict_of(sections, stages, required)
  claim found.weakest == safety.judge(sections, stages, required).weakest.worst
  claim found.first_too_close == safety.first_too_close(sections, stages, required)
  claim every i: Size {
    found.overtopped.has(i) == (i < sections.size and safety.threatens(sections[i], stages[i], 0))
  }

  claim every i: Size {
    found.flagged.has(i) == (i < sections.size and stages[i].is_flagged)
  }

  margins = margins_along(sections, stages)
  prove every i in 0..sections.size {
    margins[i].clearance == safety.judged_height(sections[i]) - stages[i].depth
      and margins[i].is_flagged == stages[i].is_flagged
  }

  prove is_margin(found.margin, sections, stages)
}

// Returns the findings for no sections at all.
pub fn Findings.blank() -> Findings {
  claim every margins: List<Margin> {
    every required: Clearance { result.describes(margins, margins.size, required) }
  }

  Findings {
    margin: Margin { clearance: Int.max_value(), is_flagged: false },
    weakest: 0,
    first_too_close: none,
    overtopped: Positions.new(),
    flagged: Positions.new(),
  }
}

// Takes in the leg that has this number. They may come in any order.
pub fn Findings.add(edit self, number: Size, leg: Leg) {
  claim @is_joined(old self, first_of(number) / 64, leg)

  // So it extends the findings for all that's upstream of that leg.
  claim every margins: List<Margin> {
    every required: Clearance {
      (first, end) = (first_of(number), end_of(number, margins.size))
      if (old self).describes(margins, end, required)
          and leg.describes(margins, first, end, required) {
        @describes(margins, first, required)
      }
    }
  }

  word = legs.start(number) / 64
  weakest = 64 * word + Int(leg.weakest)
  if (leg.clearance, weakest) < (@margin.clearance, @weakest) {
    (@margin.clearance, @weakest) = (leg.clearance, weakest)
  }

  if leg.first_too_close is some(bit) {
    position = 64 * word + Int(bit)
    @first_too_close = min(position, @first_too_close else position)
  }

  if leg.flagged != 0 { @margin.is_flagged = true }
  @overtopped.add_word(word, leg.overtopped)
  @flagged.add_word(word, leg.flagged)
}

pub fn plain_margins(sections: [Section], scenarios: [Scenario]) -> List<Margin> {
  require sections.any(section => section.is_picked)
  claim result.size == scenarios.size
  claim every n in 0..scenarios.size {
    is_margin(result[n], sections, plain.profile(sections, scenarios[n]))
  }

  scenarios.map(scenario => safety.judge(sections, plain.profile(sections, scenario), 0).margin())
}

pub fn margins(sections: [Section], scenarios: [Scenario]) -> List<Margin> {
  require sections.any(section => section.is_picked)
  claim result.size == scenarios.size
  claim every n in 0..scenarios.size { is_margin_of(result[n], sections, scenarios[n]) }

  var least = List<Row>.filled(scenarios.size.ceil_div(width), [F64.infinity(); width])
  var is_flagged = List.filled(scenarios.size, false)
  var climb = Climb.new(sections, scenarios)
  for i in 0..sections.size {
    invariant identical(climb.sections, sections),
      climb.scenarios == scenarios,
      climb.count == max(i, 1)
    invariant every n in 0..scenarios.size {
      is_least(least[n / width][n % width], is_flagged[n], sections, climb.water(n), i)
    }

    spec before = (least, is_flagged, climb)
    if i > 0 { climb.step() }
    if sections[i].is_picked {
      keep_least(edit least, climb.batch.groups, F64(sections[i].height()))
    }

    keep_flags(edit is_flagged, climb.batch.flagged)
    prove every n in 0..scenarios.size {
      is_least(least[n / width][n % width], is_flagged[n], sections, climb.water(n), i + 1)
    } by {
      one_more_section(
        before.0[n / width][n % width],
        before.1[n],
        sections,
        before.2.water(n),
        climb.water(n),
        i,
        climb.batch.groups[n / width].depth[n % width],
      )
    }
  }

  all = List.filled_by(scenarios.size, n => Margin {
    clearance: whole(least[n / width][n % width]),
    is_flagged: is_flagged[n],
  })

  prove every n in 0..scenarios.size { is_margin_of(all[n], sections, scenarios[n]) } by {
    least_is_margin(all[n], least[n / width][n % width], sections, climb.water(n), scenarios[n])
  }

  all
}

// Whether this is the margin of the water that the lanes give a scenario.
pub spec fn is_margin_of(margin: Margin, sections: [Section], scenario: Scenario) -> Bool {
  opaque

  any stages: List<Stage> {
    stages.size == sections.size
      and is_profile(stages, sections, scenario)
      and is_margin(margin, sections, stages)
  }
}

pub fn plain_findings(sections: [Section], scenario: Scenario, required: Clearance) -> Findings {
  claim result.describes(margins_along(sections, plain.profile(sections, scenario)), 0, required)

  stages = plain.profile(sections, scenario)
  outcome = safety.judge(sections, stages, required)
  spec margins = margins_along(sections, stages)
  prove every i in 0..sections.size {
    margins[i].clearance == safety.judged_height(sections[i]) - stages[i].depth
      and margins[i].is_flagged == stages[i].is_flagged
  }

  Findings {
    margin: outcome.margin(),
    weakest: outcome.weakest.worst,
    first_too_close: safety.first_too_close(sections, stages, required),
    overtopped: Positions.of(safety.overtopped(sections, stages)),
    flagged: Positions.of(safety.flagged(stages)),
  }
}

// Depths and heights are whole numbers far below 2^53, so their differences are exact.
fn whole(number: F64) -> Int { number.to_int() else panic("a section is picked") }

simd fn keep_least(edit least: [Row], groups: [Lanes], height: F64) {
  require least.size == groups.size
  claim least.size == groups.size
  claim every g in 0..groups.size {
    every k in 0..width {
      identical(least[g][k], smaller(height - groups[g].depth[k], (old least)[g][k]))
    }
  }

  for g, edit row in least {
    for k in 0..width { row[k] = smaller(height - groups[g].depth[k], row[k]) }
  }
}

fn keep_flags(edit is_flagged: [Bool], flagged: [Size]) {
  claim is_flagged.size == (old is_flagged).size
  claim every n in 0..is_flagged.size { is_flagged[n] == ((old is_flagged)[n] or flagged.has(n)) }

  for n in flagged { is_flagged[n] = true }
}

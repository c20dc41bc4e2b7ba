// A scenario's findings, which the fast solver joins together from its legs. The plain version,
// which defines the answers, judges a whole profile with safety.stet.
part proofs/findings

import ./legs { Leg, end_of, first_of }
import ./plain
import ./positions { Positions }
import ./river { Scenario, Section, Stage }
import ./safety { Margin, is_margin, margins_along }
import ./units { Clearance }

// What the scenarios report says about one scenario. Sections are given by their positions.
pub data Findings {
  margin: Margin,
  weakest: Size,
  first_too_close: Size?,
  overtopped: Positions,
  flagged: Positions,
}

// Whether these are the findings for the sections from position `first` upstream.
pub spec fn Findings.describes(self, margins: [Margin], first: Int, required: Clearance) -> Bool {
  0 <= first <= margins.size
    and (every i: Size {
      @overtopped.has(i) == (first <= i < margins.size and margins[i].clearance < 0)
    })
    and (every i: Size {
      @flagged.has(i) == (first <= i < margins.size and margins[i].is_flagged)
    })
    and @margin.is_flagged == (any i in first..margins.size { margins[i].is_flagged })
    and @has_first_too_close(margins, first, required)
    and if first == margins.size {
      @margin.clearance == Int.max_value()
    } else {
      @has_weakest(margins, first)
    }
}

spec fn Findings.has_first_too_close(
  self,
  margins: [Margin],
  first: Int,
  required: Clearance,
) -> Bool {
  stop = @first_too_close else margins.size
  0 <= first <= stop <= margins.size
    and (every i in first..stop { margins[i].clearance >= required })
    and (@first_too_close is none or (stop < margins.size and margins[stop].clearance < required))
}

spec fn Findings.has_weakest(self, margins: [Margin], first: Int) -> Bool {
  0 <= first <= @weakest < margins.size
    and margins[@weakest].clearance == @margin.clearance
    and (every i in first..@weakest { margins[i].clearance > @margin.clearance })
    and every i in first..margins.size { margins[i].clearance >= @margin.clearance }
}

// Returns the findings for no sections at all.
pub fn Findings.blank() -> Findings {
  claim every margins: List<Margin> {
    every required: Clearance { result.describes(margins, margins.size, required) }
  }

  Findings {
    margin: Margin { clearance: Int.max_value(), is_flagged: false },
    weakest: 0,
    first_too_close: none,
    overtopped: Positions.new(),
    flagged: Positions.new(),
  }
}

// Takes in the leg that has this number. They may come in any order.
pub fn Findings.add(edit self, number: Size, leg: Leg) {
  claim @is_joined(old self, first_of(number) / 64, leg)

  // So it extends the findings for all that's upstream of that leg.
  claim every margins: List<Margin> {
    every required: Clearance {
      (first, end) = (first_of(number), end_of(number, margins.size))
      if (old self).describes(margins, end, required)
          and leg.describes(margins, first, end, required) {
        @describes(margins, first, required)
      }
    }
  }

  word = legs.start(number) / 64
  weakest = 64 * word + Int(leg.weakest)
  if (leg.clearance, weakest) < (@margin.clearance, @weakest) {
    (@margin.clearance, @weakest) = (leg.clearance, weakest)
  }

  if leg.first_too_close is some(bit) {
    position = 64 * word + Int(bit)
    @first_too_close = min(position, @first_too_close else position)
  }

  if leg.flagged != 0 { @margin.is_flagged = true }
  @overtopped.add_word(word, leg.overtopped)
  @flagged.add_word(word, leg.flagged)
}

pub fn plain_findings(sections: [Section], scenario: Scenario, required: Clearance) -> Findings {
  claim result.describes(margins_along(sections, plain.profile(sections, scenario)), 0, required)

  stages = plain.profile(sections, scenario)
  outcome = safety.judge(sections, stages, required)
  spec margins = margins_along(sections, stages)
  prove every i in 0..sections.size {
    margins[i].clearance == safety.judged_height(sections[i]) - stages[i].depth
      and margins[i].is_flagged == stages[i].is_flagged
  }

  Findings {
    margin: outcome.margin(),
    weakest: outcome.weakest.worst,
    first_too_close: safety.first_too_close(sections, stages, required),
    overtopped: Positions.of(safety.overtopped(sections, stages)),
    flagged: Positions.of(safety.flagged(stages)),
  }
}

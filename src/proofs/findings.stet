// Why findings give the right verdict and lists, and what adding a leg does to them.
part of findings

// Findings that describe a whole profile say what the plain solver's judge would.
pub proof fn findings_are_judged(
  found: Findings,
  sections: [Section],
  stages: [Stage],
  required: Clearance,
) {
  require stages.size == sections.size, sections.size <= 1 << 48
  require any section in sections { section.is_picked }
  require found.describes(margins_along(sections, stages), 0, required)
  claim found.margin.verdict(required) == safety.verdict_of(sections, stages, required)
  claim found.weakest == safety.judge(sections, stages, required).weakest.worst
  claim found.first_too_close == safety.first_too_close(sections, stages, required)
  claim every i: Size {
    found.overtopped.has(i) == (i < sections.size and safety.threatens(sections[i], stages[i], 0))
  }

  claim every i: Size {
    found.flagged.has(i) == (i < sections.size and stages[i].is_flagged)
  }

  margins = margins_along(sections, stages)
  prove every i in 0..sections.size {
    margins[i].clearance == safety.judged_height(sections[i]) - stages[i].depth
      and margins[i].is_flagged == stages[i].is_flagged
  }

  prove is_margin(found.margin, sections, stages)
}

// Whether these are the earlier findings along with a leg's, whose bits are in this word.
spec fn Findings.is_joined(self, was: Findings, word: Int, leg: Leg) -> Bool {
  weakest = 64 * word + Int(leg.weakest)
  is_weaker = leg.clearance < was.margin.clearance
    or (leg.clearance == was.margin.clearance and weakest < was.weakest)
  @margin.clearance == min(leg.clearance, was.margin.clearance)
    and @weakest == (if is_weaker { weakest } else { was.weakest })
    and @margin.is_flagged == (was.margin.is_flagged or leg.flagged != 0)
    and (if leg.first_too_close is some(bit) {
      @first_too_close is some(i)
        and i == min(64 * word + Int(bit), was.first_too_close else (64 * word + Int(bit)))
    } else {
      @first_too_close == was.first_too_close
    })
    and (every i: Size {
      @overtopped.has(i)
        == (was.overtopped.has(i) or (i / 64 == word and has_bit(leg.overtopped, i % 64)))
    })
    and every i: Size {
      @flagged.has(i) == (was.flagged.has(i) or (i / 64 == word and has_bit(leg.flagged, i % 64)))
    }
}

// Why the least of some floats is the least clearance.
part of watch

// Whether a lane's float and flag sum up the first `count` sections.
spec fn is_least(
  least: F64,
  is_flagged: Bool,
  sections: [Section],
  stages: [Stage],
  count: Int,
) -> Bool {
  opaque

  0 <= count <= min(sections.size, stages.size)
    and is_flagged == (any i in 0..count { stages[i].is_flagged })
    and if every i in 0..count { not sections[i].is_picked } {
      least == F64.infinity()
    } else {
      any weakest in 0..count {
        lowest = safety.clearance(sections[weakest], stages[weakest])
        sections[weakest].is_picked
          and least == F64(lowest)
          and every i in 0..count { not safety.threatens(sections[i], stages[i], lowest) }
      }
    }
}

proof fn one_more_section(
  least: F64,
  is_flagged: Bool,
  sections: [Section],
  before: [Stage],
  stages: [Stage],
  i: Size,
  lane: F64,
) {
  require is_least(least, is_flagged, sections, before, i), i < min(sections.size, stages.size)
  require every j in 0..i { stages[j] == before[j] }
  require is_depth(lane), stages[i].depth == depth_in(lane)
  claim is_least(
    if sections[i].is_picked { smaller(F64(sections[i].height()) - lane, least) } else { least },
    is_flagged or stages[i].is_flagged,
    sections,
    stages,
    i + 1,
  )

  (height, depth) = (sections[i].height(), stages[i].depth)
  prove F64(height) - lane == F64(height) - F64(depth)
}

proof fn least_is_margin(
  margin: Margin,
  least: F64,
  sections: [Section],
  stages: [Stage],
  scenario: Scenario,
) {
  require 0 < sections.size <= 1 << 48,
    stages.size == sections.size,
    is_profile(stages, sections, scenario)
  require is_least(least, margin.is_flagged, sections, stages, sections.size)
  require least.to_int() == margin.clearance
  claim is_margin_of(margin, sections, scenario)
}

// What the lanes find out about a depth, and why that makes it the plain solver's answer. There's
// no code here, only the terms of the proof of rule 1 in NOTES.md.
import ./energy { Balance, Forcing, Handover, Reach, Trial }
import ./geometry { BandShape, Geometry, Depth, PackedBand, band_is_found, depth_in, is_depth }
import ./plain { Step, has_enough, is_slow, trial_at }
import ./river { Scenario, Section, Stage }

// Nearer to critical flow than this, rounding could decide which depths are slow.
pub const max_froude_squared = 0.99

// The flow is within the slow limit of a band that starts no higher than this.
pub spec fn is_within_limit(geometry: Geometry, flow_squared: F64, micrometers: F64) -> Bool {
  any b in 0..geometry.bands.size {
    geometry.bands[b][0] <= micrometers and not (flow_squared >= F64(geometry.slow_limits[b]))
  }
}

pub spec fn seems_slow(geometry: Geometry, balance: Balance, depth: Depth) -> Bool {
  is_within_limit(geometry, balance.flow_squared, F64(depth))
    and trial_at(geometry, balance, depth).froude_squared < max_froude_squared
}

pub spec fn seems_lowest(geometry: Geometry, balance: Balance, depth: Depth) -> Bool {
  is_within_limit(geometry, balance.flow_squared, F64(depth))
    and depth > geometry.band_at(depth).bottom
    and trial_at(geometry, balance, depth).terms.is_surely_lowest()
}

// The facts about the arithmetic that the proof takes as given. They're tested.
pub spec fn can_trust(geometry: Geometry, balance: Balance) -> Bool {
  opaque

  plain.is_regular(geometry, balance)
    and (every depth: Depth {
      if seems_slow(geometry, balance, depth) { is_slow_from(geometry, balance, depth) }
    })
    and every depth: Depth {
      if seems_lowest(geometry, balance, depth) {
        is_slow_from(geometry, balance, depth - 1)
          and not has_enough(geometry, balance, depth - 1)
          and trial_at(geometry, balance, depth).terms.surplus <= 1.0
      }
    }
}

spec fn is_slow_from(geometry: Geometry, balance: Balance, lowest: Int) -> Bool {
  every depth: Depth {
    depth < lowest or is_slow(geometry, balance.flow_squared, depth)
  }
}

// The lanes have seen that the micrometer below this depth is too shallow.
pub spec fn is_above_short(geometry: Geometry, balance: Balance, depth: Depth) -> Bool {
  opaque

  seems_lowest(geometry, balance, depth)
    or (depth > 0
      and seems_slow(geometry, balance, depth - 1)
      and not has_enough(geometry, balance, depth - 1))
}

// They've seen that this depth has enough energy, and what it hands over.
pub spec fn is_enough(
  geometry: Geometry,
  balance: Balance,
  depth: Depth,
  handover: Handover,
) -> Bool {
  opaque

  has_enough(geometry, balance, depth)
    and (not can_trust(geometry, balance)
      or identical(handover, trial_at(geometry, balance, depth).handover))
}

// Whether a step has the very bits of the plain solver's. One that isn't flagged only has to if the
// arithmetic can be trusted, but it has enough energy in any case.
pub spec fn is_plain_step(
  step: Step,
  geometry: Geometry,
  forcing: Forcing,
  reach: Reach,
  downstream: Handover,
) -> Bool {
  opaque

  balance = Balance.new(forcing, reach, downstream)
  (step.stage.is_flagged or has_enough(geometry, balance, step.stage.depth))
    and if step.stage.is_flagged or can_trust(geometry, balance) {
      if plain.step_upstream(geometry, forcing, reach, downstream) returns expected {
        identical(step, expected)
      }
    } else {
      true
    }
}

pub proof fn is_pinned_down(
  geometry: Geometry,
  forcing: Forcing,
  reach: Reach,
  downstream: Handover,
  depth: Depth,
  handover: Handover,
) {
  require is_above_short(geometry, Balance.new(forcing, reach, downstream), depth)
  require is_enough(geometry, Balance.new(forcing, reach, downstream), depth, handover)
  claim is_plain_step(
    Step { stage: Stage { depth, is_flagged: false }, handover },
    geometry,
    forcing,
    reach,
    downstream,
  )

  balance = Balance.new(forcing, reach, downstream)
  if can_trust(geometry, balance) { plain.is_the_only_answer(geometry, balance, depth) }
}

// Returns what a lane works out, from a band that it has fetched.
pub spec fn lane_trial(band: PackedBand, balance: Balance, lane: F64) -> Trial {
  opaque

  shape = BandShape.unpacked(field => band[field])
  rise = lane - band[0]
  balance.try_depth(lane, shape.wetted_above(rise), shape.conveyance_above(rise))
}

// If the lane's depth is in that band, so does the plain solver, unless the section is divided.
pub proof fn trials_agree(geometry: Geometry, index: Int, balance: Balance, lane: F64) {
  require 0 <= index < geometry.bands.size, not geometry.is_divided()
  require is_depth(lane), lane > 0.0, geometry.bands[index][0] <= lane <= geometry.bands[index][1]
  claim identical(
    lane_trial(geometry.bands[index], balance, lane),
    trial_at(geometry, balance, depth_in(lane)),
  )
  claim F64(geometry.band_at(depth_in(lane)).bottom) == geometry.bands[index][0]

  searched_trials_agree(geometry, index, balance, lane)
}

// Returns what the search works out, at any section, from the band that has this index.
pub spec fn searched_trial(geometry: Geometry, index: Int, balance: Balance, lane: F64) -> Trial {
  opaque

  require 0 <= index < geometry.bands.size

  band = geometry.bands[index]
  water = BandShape.unpacked(field => band[field]).wetted_above(lane - band[0])
  balance.try_depth(lane, water, geometry.conveyance_in(index, lane - band[0]))
}

pub proof fn searched_trials_agree(geometry: Geometry, index: Int, balance: Balance, lane: F64) {
  require 0 <= index < geometry.bands.size
  require is_depth(lane), lane > 0.0, geometry.bands[index][0] <= lane <= geometry.bands[index][1]
  claim identical(
    searched_trial(geometry, index, balance, lane),
    trial_at(geometry, balance, depth_in(lane)),
  )
  claim F64(geometry.band_at(depth_in(lane)).bottom) == geometry.bands[index][0]

  (depth, band) = (depth_in(lane), geometry.band(index))
  prove geometry.bands[index][0] == F64(band.bottom) and geometry.bands[index][1] == F64(band.top)
  band_is_found(geometry, index, depth)
  prove identical(lane - geometry.bands[index][0], F64(depth) - F64(band.bottom))
}

// Whether a scenario starts as the plain solver does, and then takes plain steps.
pub spec fn is_run(steps: [Step], sections: [Section], scenario: Scenario) -> Bool {
  forcing = Forcing.of(scenario)
  1 <= steps.size <= sections.size
    and (if plain.start_at_sea(sections[0].geometry, forcing, scenario.sea) returns first {
      identical(steps[0], first)
    })
    and every i in 1..steps.size {
      is_plain_step(
        steps[i],
        sections[i].geometry,
        forcing,
        Reach.between(sections[i - 1], sections[i]),
        steps[i - 1].handover,
      )
    }
}

// Whether this is the water that the lanes can give a scenario.
pub spec fn is_profile(stages: [Stage], sections: [Section], scenario: Scenario) -> Bool {
  opaque

  stages.size == sections.size and any steps: List<Step> {
    is_run(steps, sections, scenario)
      and steps.size == stages.size
      and every i in 0..steps.size { steps[i].stage == stages[i] }
  }
}

pub proof fn run_gives_profile(
  steps: [Step],
  stages: [Stage],
  sections: [Section],
  scenario: Scenario,
) {
  require is_run(steps, sections, scenario), steps.size == stages.size, stages.size == sections.size
  require every i in 0..steps.size { steps[i].stage == stages[i] }
  require sections.size <= 1 << 48
  claim is_profile(stages, sections, scenario)
}

// Rule 1 in NOTES.md. If the arithmetic can be trusted at each step of a run, its water is the
// plain solver's.
pub proof fn run_is_plain(steps: [Step], sections: [Section], scenario: Scenario) {
  require is_run(steps, sections, scenario), steps.size == sections.size
  require every i in 1..steps.size {
    can_trust(
      sections[i].geometry,
      Balance.new(
        Forcing.of(scenario),
        Reach.between(sections[i - 1], sections[i]),
        steps[i - 1].handover,
      ),
    )
  }

  claim every i in 0..steps.size { plain.profile(sections, scenario)[i] == steps[i].stage }
}

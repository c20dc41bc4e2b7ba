// The plain solver, which defines the answer. It takes one scenario at a time, and only bisects.
part proofs/plain

import ./energy { Balance, Forcing, Handover, Reach, Trial }
import ./geometry { Band, Geometry, Depth, band_follows, band_is_found, max_depth }
import ./river { Scenario, Section, Stage }
import ./units { Elevation }

pub data Step { stage: Stage, handover: Handover }

// Returns the water at each section.
pub fn profile(sections: [Section], scenario: Scenario) -> List<Stage> {
  require sections.size > 0
  claim result.size == sections.size
  claim every steps: List<Step> {
    if is_chain(steps, sections, scenario) {
      every i in 0..steps.size { result[i] == steps[i].stage }
    }
  }

  forcing = Forcing.of(scenario)
  var last = start_at_sea(sections[0].geometry, forcing, scenario.sea)
  var stages: List<Stage> = [last.stage]
  for i in 1..sections.size {
    invariant stages.size == i
    invariant every steps: List<Step> {
      if is_chain(steps, sections, scenario) {
        identical(last, steps[i - 1]) and every j in 0..i { stages[j] == steps[j].stage }
      }
    }

    reach = Reach.between(sections[i - 1], sections[i])
    last = step_upstream(sections[i].geometry, forcing, reach, last.handover)
    stages.push(last.stage)
  }

  stages
}

// Whether these are the steps that `profile` takes.
pub spec fn is_chain(steps: [Step], sections: [Section], scenario: Scenario) -> Bool {
  forcing = Forcing.of(scenario)
  steps.size == sections.size
    and steps.size > 0
    and (if start_at_sea(sections[0].geometry, forcing, scenario.sea) returns first {
      identical(steps[0], first)
    })
    and every i in 1..steps.size {
      reach = Reach.between(sections[i - 1], sections[i])
      if step_upstream(sections[i].geometry, forcing, reach, steps[i - 1].handover) returns next {
        identical(steps[i], next)
      }
    }
}

// The sea sets the level at the first section, unless it's too low for slow flow there.
pub fn start_at_sea(geometry: Geometry, forcing: Forcing, sea: Elevation) -> Step {
  claim result.stage.is_flagged or geometry.bed + result.stage.depth == sea
  claim result.stage.is_flagged
    == (sea <= geometry.bed or not is_slow(geometry, forcing.flow_squared, sea - geometry.bed))

  // A flag never puts the water below the sea.
  claim if changes_once(geometry, forcing.flow_squared) { geometry.bed + result.stage.depth >= sea }

  if is_slow_at_sea(geometry, forcing, sea) {
    depth = sea - geometry.bed
    return Step {
      stage: Stage { depth, is_flagged: false },
      handover: Handover.at(geometry, forcing, depth),
    }
  }

  flagged(geometry, forcing, highest_critical_depth(slow_ranges(geometry, forcing.flow_squared)))
}

pub fn is_slow_at_sea(geometry: Geometry, forcing: Forcing, sea: Elevation) -> Bool {
  depth = sea - geometry.bed
  depth > 0 and geometry.band_at(depth).wetted_at(depth).is_slow(forcing.flow_squared)
}

// Finds the highest depth at which slow flow balances, rounded up to a micrometer.
pub fn step_upstream(
  geometry: Geometry,
  forcing: Forcing,
  reach: Reach,
  downstream: Handover,
) -> Step {
  claim is_answer(result, geometry, Balance.new(forcing, reach, downstream))

  // Water that was short of energy would hide the overtopping here and upstream, even with a flag.
  claim is_high_enough(result.stage, geometry, Balance.new(forcing, reach, downstream))

  balance = Balance.new(forcing, reach, downstream)
  solve_balance(geometry, forcing, balance, slow_ranges(geometry, forcing.flow_squared))
}

// Takes the flow's `slow_ranges`.
pub fn solve_balance(
  geometry: Geometry,
  forcing: Forcing,
  balance: Balance,
  ranges: [Range],
) -> Step {
  claim if are_slow_ranges(ranges, geometry, balance.flow_squared) {
    is_answer(result, geometry, balance)
  }

  claim is_high_enough(result.stage, geometry, balance)

  for at, range in reverse ranges {
    // No higher range has a depth that balances.
    invariant every later in at..ranges.size { not crosses(geometry, balance, ranges[later]) }

    if has_enough(geometry, balance, range.low) or not has_enough(geometry, balance, range.high) {
      continue
    }

    depth = bisect(range, middle => has_enough(geometry, balance, middle))
    proof found_the_highest(geometry, balance, ranges, at, depth)
    return Step {
      stage: Stage { depth, is_flagged: false },
      handover: trial_at(geometry, balance, depth).handover,
    }
  }

  proof none_balances(geometry, balance, ranges)

  // The water passes through critical depth, unless the balance asks for more than any depth has.
  critical = highest_critical_depth(ranges)
  flagged(
    geometry,
    forcing,
    if has_enough(geometry, balance, critical) { critical } else { max_depth },
  )
}

fn flagged(geometry: Geometry, forcing: Forcing, depth: Depth) -> Step {
  claim result.stage == Stage { depth, is_flagged: true }

  Step { stage: Stage { depth, is_flagged: true }, handover: Handover.at(geometry, forcing, depth) }
}

pub fn trial_at(geometry: Geometry, balance: Balance, depth: Depth) -> Trial {
  index = geometry.band_index(F64(depth))
  band = geometry.band(index)
  conveyance = geometry.conveyance_in(index, F64(depth - band.bottom))
  balance.try_depth(F64(depth), band.wetted_at(depth), conveyance)
}

pub fn has_enough(geometry: Geometry, balance: Balance, depth: Depth) -> Bool {
  trial_at(geometry, balance, depth).terms.surplus >= 0.0
}

// Both ends are included.
pub data Range { low: Depth, high: Depth }

// Returns the depths at which the flow is slow, in rising order. There can be several ranges, since
// water that has just spread over a floodplain is shallow on average.
pub fn slow_ranges(geometry: Geometry, flow_squared: F64) -> List<Range> {
  claim are_slow_ranges(result, geometry, flow_squared)

  var ranges = List<Range>()
  for i in 0..geometry.bands.size {
    invariant are_slow_below(ranges, geometry, flow_squared, geometry.depths_below(i))

    part = slow_part(geometry, i, flow_squared)
    if part is some(range) { join(edit ranges, range) }
  }

  ranges
}

// Returns the depths in one band at which the flow is slow.
fn slow_part(geometry: Geometry, index: Size, flow_squared: F64) -> Range? {
  require index < geometry.bands.size
  claim is_slow_part(result, geometry, flow_squared, geometry.band(index))

  band = geometry.band(index)
  proof band_has_its_depths(geometry, index, flow_squared)
  var range = Range { low: band.bottom, high: band.top }
  starts_slow = band.wetted_at(band.bottom).is_slow(flow_squared)
  ends_slow = band.wetted_at(band.top).is_slow(flow_squared)
  if not starts_slow and not ends_slow { return none }
  if starts_slow != ends_slow {
    change = bisect(range, middle => band.wetted_at(middle).is_slow(flow_squared) == ends_slow)
    if ends_slow { range.low = change } else { range.high = change - 1 }
  }

  range
}

fn join(edit ranges: List<Range>, range: Range) {
  proved require are_apart(ranges), range.low <= range.high
  proved require every other in ranges { other.high < range.low }
  claim are_apart(ranges), every other in ranges { other.high <= range.high }
  claim every depth: Depth {
    holds(ranges, depth) == (holds(old ranges, depth) or range.low <= depth <= range.high)
  }

  if edit ranges.last() is some(last) and last.high + 1 == range.low {
    last.high = range.high
  } else {
    ranges.push(range)
  }
}

// Returns the depth from which the flow is slow all the way up, or else the greatest depth.
fn highest_critical_depth(ranges: [Range]) -> Depth {
  if ranges.last() is some(top) and top.high == max_depth { top.low } else { max_depth }
}

// Returns the first depth that passes a test, which the range's low end fails and its high end
// passes.
fn bisect(range: Range, passes: fn(Depth) -> Bool) -> Depth {
  claim if range.low < range.high and not passes(range.low) and passes(range.high) {
    range.low < result <= range.high and passes(result) and not passes(result - 1)
  }

  var low = range.low, high = range.high
  while high - low > 1 {
    middle = (low + high) / 2
    if passes(middle) { high = middle } else { low = middle }
  }

  high
}

pub spec fn is_slow(geometry: Geometry, flow_squared: F64, depth: Depth) -> Bool {
  opaque

  geometry.band_at(depth).wetted_at(depth).is_slow(flow_squared)
}

// Slow flow balances within the micrometer below this depth.
pub spec fn balances(geometry: Geometry, balance: Balance, depth: Depth) -> Bool {
  depth > 0
    and is_slow(geometry, balance.flow_squared, depth - 1)
    and is_slow(geometry, balance.flow_squared, depth)
    and not has_enough(geometry, balance, depth - 1)
    and has_enough(geometry, balance, depth)
}

// Within a band, the flow changes between fast and slow at most once.
pub spec fn changes_once(geometry: Geometry, flow_squared: F64) -> Bool {
  opaque

  every i in 0..geometry.bands.size { changes_once_in(geometry, flow_squared, geometry.band(i)) }
}

spec fn changes_once_in(geometry: Geometry, flow_squared: F64, band: Band) -> Bool {
  every high in band.bottom..band.top + 1 {
    every low in band.bottom..high {
      if is_slow(geometry, flow_squared, low) == is_slow(geometry, flow_squared, high) {
        every depth in low..high {
          is_slow(geometry, flow_squared, depth) == is_slow(geometry, flow_squared, high)
        }
      }
    }
  }
}

// While the flow is slow, water that has enough energy still has it a micrometer deeper.
pub spec fn deeper_has_more(geometry: Geometry, balance: Balance) -> Bool {
  opaque

  every depth in 0..max_depth {
    if is_slow(geometry, balance.flow_squared, depth)
        and is_slow(geometry, balance.flow_squared, depth + 1)
        and has_enough(geometry, balance, depth) {
      has_enough(geometry, balance, depth + 1)
    }
  }
}

// What rule 2 in NOTES.md rests on. Both facts hold in exact arithmetic, and are tested in floats.
pub spec fn is_regular(geometry: Geometry, balance: Balance) -> Bool {
  changes_once(geometry, balance.flow_squared) and deeper_has_more(geometry, balance)
}

// Unless it's flagged, it's where the water first has enough energy. In a regular section it's
// flagged exactly if no slow flow balances, and is otherwise the highest depth that does.
pub spec fn is_answer(step: Step, geometry: Geometry, balance: Balance) -> Bool {
  Stage { depth, is_flagged } = step.stage
  (is_flagged
      or (depth > 0
        and has_enough(geometry, balance, depth)
        and not has_enough(geometry, balance, depth - 1)
        and identical(step.handover, trial_at(geometry, balance, depth).handover)))
    and if is_regular(geometry, balance) {
      if is_flagged {
        none_balance(geometry, balance)
      } else {
        is_highest_balance(geometry, balance, depth)
      }
    } else {
      true
    }
}

spec fn is_high_enough(stage: Stage, geometry: Geometry, balance: Balance) -> Bool {
  stage.depth == max_depth or has_enough(geometry, balance, stage.depth)
}

pub spec fn none_balance(geometry: Geometry, balance: Balance) -> Bool {
  opaque

  every depth: Depth { not balances(geometry, balance, depth) }
}

pub spec fn is_highest_balance(geometry: Geometry, balance: Balance, depth: Depth) -> Bool {
  opaque

  balances(geometry, balance, depth)
    and every other: Depth { other <= depth or not balances(geometry, balance, other) }
}

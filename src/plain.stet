// The plain solver, which defines the answer. It takes one scenario at a time, and only bisects.
import ./channel { Channel, Depth, max_depth }
import ./energy { Balance, Forcing, Handover, Reach, Trial }
import ./river { Scenario, Section, Stage }
import ./units { Elevation }

pub data Step { stage: Stage, handover: Handover }

// Returns the water at each section.
pub fn profile(sections: [Section], scenario: Scenario) -> List<Stage> {
  require sections.size > 0
  claim result.size == sections.size

  forcing = Forcing.of(scenario)
  var last = start_at_sea(sections[0].channel, forcing, scenario.sea)
  var stages: List<Stage> = [last.stage]
  for i in 1..sections.size {
    reach = Reach.between(sections[i - 1], sections[i])
    last = step_upstream(sections[i].channel, forcing, reach, last.handover)
    stages.push(last.stage)
  }

  stages
}

// The sea sets the level at the first section, unless it's too low for slow flow there.
pub fn start_at_sea(channel: Channel, forcing: Forcing, sea: Elevation) -> Step {
  claim result.stage.is_flagged or channel.bed + result.stage.depth == sea

  if is_slow_at_sea(channel, forcing, sea) {
    depth = sea - channel.bed
    return Step {
      stage: Stage { depth, is_flagged: false },
      handover: Handover.at(channel, forcing, depth),
    }
  }

  flagged(channel, forcing, highest_critical_depth(slow_ranges(channel, forcing.flow_squared)))
}

pub fn is_slow_at_sea(channel: Channel, forcing: Forcing, sea: Elevation) -> Bool {
  depth = sea - channel.bed
  depth > 0 and channel.band_at(depth).wetted_at(depth).is_slow(forcing.flow_squared)
}

// Finds the highest depth at which slow flow balances, rounded up to a micrometer.
pub fn step_upstream(
  channel: Channel,
  forcing: Forcing,
  reach: Reach,
  downstream: Handover,
) -> Step {
  balance = Balance.new(forcing, reach, downstream)
  solve_balance(channel, forcing, balance, slow_ranges(channel, forcing.flow_squared))
}

// Takes the flow's `slow_ranges`.
pub fn solve_balance(
  channel: Channel,
  forcing: Forcing,
  balance: Balance,
  ranges: [Range],
) -> Step {
  for range in reverse ranges {
    if has_enough(channel, balance, range.low) or not has_enough(channel, balance, range.high) {
      continue
    }

    depth = bisect(range, middle => has_enough(channel, balance, middle))
    return Step {
      stage: Stage { depth, is_flagged: false },
      handover: trial_at(channel, balance, depth).handover,
    }
  }

  // The water passes through critical depth, unless the balance asks for more than any depth has.
  critical = highest_critical_depth(ranges)
  flagged(
    channel,
    forcing,
    if has_enough(channel, balance, critical) { critical } else { max_depth },
  )
}

fn flagged(channel: Channel, forcing: Forcing, depth: Depth) -> Step {
  Step { stage: Stage { depth, is_flagged: true }, handover: Handover.at(channel, forcing, depth) }
}

fn trial_at(channel: Channel, balance: Balance, depth: Depth) -> Trial {
  band = channel.band_at(depth)
  water = band.wetted_at(depth)
  balance.try_depth(band.banks, F64(depth), water, water.conveyance())
}

pub fn has_enough(channel: Channel, balance: Balance, depth: Depth) -> Bool {
  trial_at(channel, balance, depth).terms.surplus >= 0.0
}

// Both ends are included.
pub data Range { low: Depth, high: Depth }

// Returns the depths at which the flow is slow, in rising order. There can be several ranges, since
// water that has just spread over a floodplain is shallow on average.
pub fn slow_ranges(channel: Channel, flow_squared: F64) -> List<Range> {
  var ranges = List<Range>()
  for i in 0..channel.bands.size {
    band = channel.band(i)
    var range = Range { low: band.bottom, high: band.top }
    starts_slow = band.wetted_at(band.bottom).is_slow(flow_squared)
    ends_slow = band.wetted_at(band.top).is_slow(flow_squared)
    if not starts_slow and not ends_slow { continue }
    if starts_slow != ends_slow {
      change = bisect(range, middle => band.wetted_at(middle).is_slow(flow_squared) == ends_slow)
      if ends_slow { range.low = change } else { range.high = change - 1 }
    }

    if edit ranges.last() is some(last) and last.high + 1 == range.low {
      last.high = range.high
    } else {
      ranges.push(range)
    }
  }

  ranges
}

// Returns the depth from which the flow is slow all the way up, or else the greatest depth.
fn highest_critical_depth(ranges: [Range]) -> Depth {
  if ranges.last() is some(top) and top.high == max_depth { top.low } else { max_depth }
}

// Returns the first depth that passes a test, which the range's low end fails and its high end
// passes.
fn bisect(range: Range, passes: fn(Depth) -> Bool) -> Depth {
  var low = range.low, high = range.high
  while high - low > 1 {
    middle = (low + high) / 2
    if passes(middle) { high = middle } else { low = middle }
  }

  high
}

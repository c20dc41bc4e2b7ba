// The fast solver, in which each SIMD lane has its own scenario.
//
// At each section, a lane takes Newton steps until it has tried two neighboring depths, of which
// only the upper has enough energy. If the flow is slow from there all the way up, the surplus only
// rises, so that's the depth that the plain solver bisects to. Any other lane is handed to the
// plain solver for that one section. Either way the next section starts from the very same numbers.
import masks
import ./channel { Banks, Channel, Wetted, max_depth, to_depth }
import ./energy { Balance, Forcing, Handover, Reach }
import ./plain { Step }
import ./river { Scenario, Section, Stage }

// This is several vectors' worth, so that one's arithmetic can run while another's is waiting.
pub const width = 32
const all_lanes = u32.max_value()

// A lane usually settles in four rounds.
const max_rounds = 16

// Nearer to critical flow than this, rounding could decide which depths are slow.
const max_froude_squared = 0.99

// A depth that's never tried, and so stands for a bound that hasn't been found.
const unknown_high = F64(max_depth + 1)

pub type Row = [F64; width]

const zeros: Row = [0.0; width]

// Scenarios that step upstream together. Scenario number `n` is in lane `n % width` of group
// `n / width`. The last group may have spare lanes, whose numbers mean nothing.
pub type Batch {
  pub readonly groups: List<Lanes>,
  pub readonly flagged: List<Size>,  // the scenarios that are flagged at the last section
}

// Solves each section in turn, from the sea, and shows it to `visit` with its position.
pub fn solve(sections: [Section], scenarios: [Scenario], visit: fn(Size, Batch)) {
  require sections.size > 0

  var batch = Batch { groups: List.filled(scenarios.size.ceil_div(width), Lanes {}), flagged: [] }
  for n, scenario in scenarios {
    stage = batch.groups[n / width].start(n % width, sections[0].channel, scenario)
    if stage.is_flagged { batch.flagged.push(n) }
  }

  visit(0, batch)
  for i in 1..sections.size {
    channel = sections[i].channel
    reach = Reach.between(sections[i - 1], sections[i])
    batch.flagged.clear()
    for g, edit lanes in batch.groups {
      used = all_lanes >> max((g + 1) * width - scenarios.size, 0)
      var unsolved = lanes.step_upstream(channel, reach, used)
      while unsolved != 0 {
        k = unsolved.trailing_zeros()
        unsolved &= unsolved - 1
        step = plain.step_upstream(channel, lanes.forcing(k), reach, lanes.handover(k))
        lanes.resume_from(k, step)
        if step.stage.is_flagged { batch.flagged.push(g * width + k) }
      }
    }

    visit(i, batch)
  }
}

// Returns the water at each section, for each scenario.
pub fn profiles(sections: [Section], scenarios: [Scenario]) -> List<List<Stage>> {
  require sections.size > 0

  unsolved = Stage { depth: 0, is_flagged: false }
  var all = List.filled_by(scenarios.size, _ => List.filled(sections.size, unsolved))
  solve(sections, scenarios, (i, batch) => {
    for n, edit stages in all {
      stages[i].depth = to_depth(batch.groups[n / width].depth[n % width])
    }

    for n in batch.flagged { all[n][i].is_flagged = true }
  })

  all
}

// Each lane's scenario, and the water at the last section that it has solved.
pub type Lanes {
  flow_squared: Row = zeros,
  friction: Row = zeros,
  pub readonly depth: Row = zeros,
  energy: Row = zeros,
  conveyance: Row = zeros,
}

inline fn Lanes.forcing(self, k: Int) -> Forcing {
  Forcing { flow_squared: @flow_squared[k], friction: @friction[k] }
}

inline fn Lanes.handover(self, k: Int) -> Handover {
  Handover { energy: @energy[k], conveyance: @conveyance[k] }
}

// Gives a lane its scenario, and returns the water at the sea.
fn Lanes.start(edit self, k: Int, channel: Channel, scenario: Scenario) -> Stage {
  forcing = Forcing.of(scenario)
  (@flow_squared[k], @friction[k]) = (forcing.flow_squared, forcing.friction)
  step = plain.start_at_sea(channel, forcing, scenario.sea)
  @resume_from(k, step)
  step.stage
}

fn Lanes.resume_from(edit self, k: Int, step: Step) {
  @depth[k] = F64(step.stage.depth)
  @energy[k] = step.handover.energy
  @conveyance[k] = step.handover.conveyance
}

// Solves the next section in the lanes whose bits are set in `used`. Returns a bit for each lane
// that it couldn't solve, and leaves those lanes as they were.
simd fn Lanes.step_upstream(edit self, channel: Channel, reach: Reach, used: u32) -> u32 {
  // The first guess keeps the water's surface at the friction slope of the last section.
  var depth = zeros
  for k in 0..width {
    loss = @friction[k] * reach.length / (4.0 * @conveyance[k] * @conveyance[k])
    depth[k] = between((@depth[k] - reach.bed_rise + loss).ceil(), 0.0, unknown_high)
  }

  // `low` is too shallow, or not surely slow. `high` has enough energy, and would hand over these.
  var low = zeros, high = [unknown_high; width], energy = zeros, conveyance = zeros
  var short = [-1.0; width]  // The last depth that was surely slow, and short of energy.
  var seats = Seats {}, strayed = used, own_conveyance = zeros
  for _ in 0..max_rounds {
    seats.move(channel, depth, strayed)

    // A round is one long chain of arithmetic. In short loops, more vectors are under way at once.
    for k in 0..width { own_conveyance[k] = seats.wetted(k, depth[k]).conveyance() }
    for k in 0..width {
      balance = Balance.new(@forcing(k), reach, @handover(k))
      trial =
        balance.try_depth(seats.banks(k), depth[k], seats.wetted(k, depth[k]), own_conveyance[k])
      is_slow =
        (trial.froude_squared < max_froude_squared) & (@flow_squared[k] < seats.slow_limit[k])
      has_enough = is_slow & (trial.surplus >= 0.0)
      low[k] = if has_enough { low[k] } else { depth[k] }
      high[k] = if has_enough { depth[k] } else { high[k] }
      short[k] = if is_slow & (trial.surplus < 0.0) { depth[k] } else { short[k] }
      energy[k] = if has_enough { trial.handover.energy } else { energy[k] }
      conveyance[k] = if has_enough { trial.handover.conveyance } else { conveyance[k] }

      // A settled lane keeps its depth, so further rounds change nothing in it.
      next = next_depth(if is_slow { depth[k] - trial.excess } else { -1.0 }, low[k], high[k])
      depth[k] = if high[k] - low[k] > 1.0 { next } else { depth[k] }
    }

    if masks.bitmask_x32(k => high[k] - low[k] > 1.0) & used == 0 { break }
    strayed =
      masks.bitmask_x32(k => (depth[k] < seats.bottom(k)) | (depth[k] > seats.top(k))) & used
  }

  for k in 0..width {
    is_solved = (short[k] + 1.0 == high[k]) & (high[k] < unknown_high)
    @depth[k] = if is_solved { high[k] } else { @depth[k] }
    @energy[k] = if is_solved { energy[k] } else { @energy[k] }
    @conveyance[k] = if is_solved { conveyance[k] } else { @conveyance[k] }
  }

  ~masks.bitmask_x32(k => (short[k] + 1.0 == high[k]) & (high[k] < unknown_high)) & used
}

// Takes Newton's estimate if it's within the bounds. Otherwise it halves them, but goes no more
// than about twice as deep.
inline fn next_depth(estimate: F64, low: F64, high: F64) -> F64 {
  (middle, doubled) = (0.5 * (low + high), 2.0 * low + 100_000.0)
  fallback = if middle < doubled { middle } else { doubled }
  between(
    (if (estimate >= low) & (estimate <= high) { estimate } else { fallback }).ceil(),
    low,
    high,
  )
}

// Returns the nearest whole number to `depth` that's strictly between the bounds.
inline fn between(depth: F64, low: F64, high: F64) -> F64 {
  above = if depth > low { depth } else { low + 1.0 }
  if above < high { above } else { high - 1.0 }
}

// The band that each lane's depth is in, laid out so that a vector loads one field for many lanes.
type Seats { bands: [Row; 8] = [zeros; 8], slow_limit: Row = zeros }

// Finds the bands of the lanes whose bits are set. Neighboring lanes have similar scenarios, so
// each search walks on from where the last one ended.
inline fn Seats.move(edit self, channel: Channel, depths: Row, moving: u32) {
  if moving == 0 { return }
  var remaining = moving
  var at = channel.band_index(depths[moving.trailing_zeros()])
  while remaining != 0 {
    k = remaining.trailing_zeros()
    remaining &= remaining - 1
    while channel.bands[at][1] < depths[k] { at += 1 }
    while at > 0 and channel.bands[at - 1][1] >= depths[k] { at -= 1 }
    for field in 0..8 { @bands[field][k] = channel.bands[at][field] }
    @slow_limit[k] = F64(channel.slow_limits[at])
  }
}

inline fn Seats.bottom(self, k: Int) -> F64 { @bands[0][k] }
inline fn Seats.top(self, k: Int) -> F64 { @bands[1][k] }
inline fn Seats.banks(self, k: Int) -> Banks { Banks.unpacked(field => @bands[field][k]) }

inline fn Seats.wetted(self, k: Int, depth: F64) -> Wetted {
  @banks(k).wetted_above(depth - @bottom(k))
}

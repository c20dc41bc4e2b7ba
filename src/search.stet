// Newton's method in SIMD lanes, for the few scenarios whose forecast has missed.
//
// A lane takes steps until it has a depth with enough energy, and knows that the one below hasn't.
// If the flow is slow from there all the way up, the surplus only rises, so that's the depth that
// the plain solver bisects to. Any other lane is left unsolved.
import masks
import cpu/simd
import cpu/simd512
import ./channel { Banks, Channel, Wetted, max_depth }
import ./energy { Balance, Forcing, Handover, Reach }

pub const width = 16

// A lane usually settles in one round or two.
const max_rounds = 12

// Nearer to critical flow than this, rounding could decide which depths are slow.
const max_froude_squared = 0.99

// A depth that's never tried, and so stands for a bound that hasn't been found.
const unknown_high = F64(max_depth + 1)

type Row = [F64; width]

// One vector of lanes.
pub type Search {
  balance: [Row; 4] = [[0.0; width]; 4],  // the fields of a Balance
  depth: Row = [0.0; width],              // the next to try

  // `low` is too shallow, or not surely slow. `high` has enough energy, and would hand over these.
  low: Row = [0.0; width],
  high: Row = [0.0; width],
  energy: Row = [0.0; width],
  conveyance: Row = [0.0; width],
  short: Row = [0.0; width],  // the last depth that was surely slow, and short of energy

  // The band that each depth is in, and the water's own conveyance there.
  band: [Row; 8] = [[0.0; width]; 8],
  slow_limit: [F32; width] = [0.0; width],
  own_conveyance: Row = [0.0; width],

  // These have a bit for each lane.
  unsettled: u16 = 0,
  strayed: u16 = 0,  // from its band
}

pub fn Search.new() -> Search { Search {} }

// The guess has to be a whole number, unless it's infinite or not a number.
pub inline fn Search.load(edit self, k: Int, balance: Balance, guess: F64) {
  (@balance[0][k], @balance[1][k]) = (balance.flow_squared, balance.friction)
  (@balance[2][k], @balance[3][k]) = (balance.energy, balance.downstream_conveyance)
  @depth[k] = guess
}

// Returns a lane's depth and handover, if it has been solved.
pub inline fn Search.answer(self, k: Int) -> (F64, Handover)? {
  if @short[k] + 1.0 != @high[k] or @high[k] == unknown_high { return none }
  (@high[k], Handover { energy: @energy[k], conveyance: @conveyance[k] })
}

// Solves the first `count` lanes. A round is one long chain of arithmetic, so the vectors take
// turns at each part of it.
pub simd fn run(edit searches: [Search], count: Size, channel: Channel) {
  require searches.size == count.ceil_div(width)

  simd.enable_gathers()
  simd512.enable()
  for i, edit lanes in searches { lanes.begin(min(count - i * width, width)) }
  for _ in 0..max_rounds {
    for edit lanes in searches {
      if lanes.strayed != 0 { lanes.find_bands(channel) }
    }

    for edit lanes in searches {
      if lanes.unsettled != 0 { lanes.measure() }
    }

    for edit lanes in searches {
      if lanes.unsettled != 0 { lanes.step() }
    }

    if searches.all(lanes => lanes.unsettled == 0) { return }
  }
}

inline fn Search.begin(edit self, count: Int) {
  for k in 0..width {
    @depth[k] = between(@depth[k], 0.0, unknown_high)
    (@low[k], @high[k], @short[k]) = (0.0, unknown_high, -1.0)
  }

  @unsettled = u16.max_value() >> (width - count)
  @strayed = @unsettled
}

inline fn Search.find_bands(edit self, channel: Channel) {
  var depths = [F32(0); width]
  for k in 0..width { depths[k] = F32(@depth[k] + 0.5) }
  indexes = channel.sketch.find_bands(depths)
  for k in 0..width { @slow_limit[k] = channel.slow_limits[Int(indexes[k])] }
  channel.fetch_bands(indexes, edit @band)
}

inline fn Search.banks(self, k: Int) -> Banks { Banks.unpacked(field => @band[field][k]) }

inline fn Search.wetted(self, k: Int) -> Wetted { @banks(k).wetted_above(@depth[k] - @band[0][k]) }

inline fn Search.is_in_band(self, k: Int) -> Bool {
  (@depth[k] >= @band[0][k]) & (@depth[k] <= @band[1][k])
}

inline fn Search.measure(edit self) {
  for k in 0..width { @own_conveyance[k] = @wetted(k).conveyance() }
}

inline fn Search.step(edit self) {
  for k in 0..width {
    depth = @depth[k]
    balance = Balance {
      flow_squared: @balance[0][k],
      friction: @balance[1][k],
      energy: @balance[2][k],
      downstream_conveyance: @balance[3][k],
    }

    trial = balance.try_depth(@banks(k), depth, @wetted(k), @own_conveyance[k])

    // The sketch can pick the wrong band for a depth at its very edge, which then proves nothing.
    is_slow = @is_in_band(k)
      & (trial.froude_squared < max_froude_squared)
      & (balance.flow_squared < F64(@slow_limit[k]))
    has_enough = is_slow & (trial.terms.surplus >= 0.0)
    is_lowest = is_slow & trial.terms.is_surely_lowest() & (depth > @band[0][k])
    low = if is_lowest { depth - 1.0 } else if has_enough { @low[k] } else { depth }
    high = if has_enough { depth } else { @high[k] }
    (@low[k], @high[k]) = (low, high)
    @short[k] = if is_lowest | (is_slow & (trial.terms.surplus < 0.0)) { low } else { @short[k] }
    @energy[k] = if has_enough { trial.handover.energy } else { @energy[k] }
    @conveyance[k] = if has_enough { trial.handover.conveyance } else { @conveyance[k] }

    // A settled lane keeps its depth, so further rounds change nothing in it.
    next = next_depth(if is_slow { depth - trial.excess } else { -1.0 }, low, high)
    @depth[k] = if high - low > 1.0 { next } else { depth }
  }

  @unsettled &= masks.bitmask_x16(k => @high[k] - @low[k] > 1.0)
  @strayed = @unsettled & ~masks.bitmask_x16(k => @is_in_band(k))
}

// Takes Newton's estimate if it's within the bounds. Otherwise it halves them, but goes no more
// than about twice as deep.
inline fn next_depth(estimate: F64, low: F64, high: F64) -> F64 {
  (middle, doubled) = (0.5 * (low + high), 2.0 * low + 100_000.0)
  fallback = if middle < doubled { middle } else { doubled }
  between(
    (if (estimate >= low) & (estimate <= high) { estimate } else { fallback }).ceil(),
    low,
    high,
  )
}

// Returns the nearest whole number to `depth` that's strictly between the bounds.
inline fn between(depth: F64, low: F64, high: F64) -> F64 {
  above = if depth > low { depth } else { low + 1.0 }
  if above < high { above } else { high - 1.0 }
}

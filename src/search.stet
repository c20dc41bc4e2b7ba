// Newton's method in SIMD lanes, for the few scenarios whose forecast has missed, and for all of
// them at a section that's divided into parts.
//
// A lane takes steps until it has a depth with enough energy, and knows that the one below hasn't.
// If the flow is slow from there all the way up, the surplus only rises, so that's the depth that
// the plain solver bisects to. Any other lane is left unsolved.
part proofs/search

import masks
import cpu/simd
import cpu/simd512
import ./energy { Balance, Handover, Trial }
import ./evidence { is_above_short, is_enough, max_froude_squared }
import ./geometry {
  BandShape, Geometry, Conveyance, Depth, PackedBand, Wetted, depth_in, fetch_bands, is_depth,
  is_whole, max_depth, whole_above,
}
import ./parts { Part }

pub const width = 16

// A lane usually settles in one round or two.
const max_rounds = 12

// A depth that's never tried, and so stands for a bound that hasn't been found.
const unknown_high = F64(max_depth + 1)

type Row = [F64; width]

// The fields of each lane's Conveyance.
type Measured = [Row; 2]

inline fn measure_in(measured: Measured, k: Int) -> Conveyance {
  Conveyance { value: measured[0][k], growth: measured[1][k] }
}

inline fn measure_each(measure: fn(Int) -> Conveyance) -> Measured {
  claim every k in 0..width { identical(measure_in(result, k), measure(k)) }

  var measured = [[0.0; width]; 2]
  for k in 0..width {
    conveyance = measure(k)
    (measured[0][k], measured[1][k]) = (conveyance.value, conveyance.growth)
  }

  measured
}

// One vector of lanes.
pub type Search {
  balance: [Row; 4] = [[0.0; width]; 4],  // the fields of a Balance
  depth: Row = [0.0; width],              // the next to try

  // `low` is too shallow, or not surely slow. `high` has enough energy, and would hand over these.
  low: Row = [0.0; width],
  high: Row = [0.0; width],
  energy: Row = [0.0; width],
  conveyance: Row = [0.0; width],
  short: Row = [0.0; width],  // the last depth that was surely slow, and short of energy

  // The band that each depth is in, and the conveyance there.
  index: [u32; width] = [0; width],
  band: [Row; 8] = [[0.0; width]; 8],
  slow_limit: [F32; width] = [0.0; width],
  measured: Measured = [[0.0; width]; 2],

  // These have a bit for each lane.
  unsettled: u16 = 0,
  strayed: u16 = 0,  // from its band
}

pub fn Search.new() -> Search { Search {} }

// The guess has to be a whole number, unless it's infinite or not a number.
pub inline fn Search.load(edit self, k: Int, balance: Balance, guess: F64) {
  require 0 <= k < width
  claim identical(@balance_of(k), balance), identical(@guess(k), guess)
  claim every other in 0..width {
    other == k
      or (identical(@balance_of(other), (old self).balance_of(other))
        and identical(@guess(other), (old self).guess(other)))
  }

  (@balance[0][k], @balance[1][k]) = (balance.flow_squared, balance.friction)
  (@balance[2][k], @balance[3][k]) = (balance.energy, balance.downstream_conveyance)
  @depth[k] = guess
}

// Returns a lane's depth and handover, if it has been solved.
pub inline fn Search.answer(self, k: Int) -> (F64, Handover)? {
  if @short[k] + 1.0 != @high[k] or @high[k] == unknown_high { return none }
  (@high[k], Handover { energy: @energy[k], conveyance: @conveyance[k] })
}

pub inline fn Search.balance_of(self, k: Int) -> Balance {
  Balance {
    flow_squared: @balance[0][k],
    friction: @balance[1][k],
    energy: @balance[2][k],
    downstream_conveyance: @balance[3][k],
  }
}

pub spec fn Search.guess(self, k: Int) -> F64 {
  require 0 <= k < width

  @depth[k]
}

// If a lane has an answer, it has the evidence for it.
pub spec fn Search.is_sound(self, k: Int, geometry: Geometry, balance: Balance) -> Bool {
  require 0 <= k < width

  if @answer(k) is some((depth, handover)) {
    is_depth(depth)
      and is_above_short(geometry, balance, depth_in(depth))
      and is_enough(geometry, balance, depth_in(depth), handover)
  } else {
    true
  }
}

// Solves the first `count` lanes. A round is one long chain of arithmetic, so the vectors take
// turns at each part of it.
pub simd fn run(edit searches: [Search], count: Size, geometry: Geometry) {
  require searches.size == count.ceil_div(width)
  claim searches.size == (old searches).size
  claim every i in 0..searches.size {
    every k in 0..width {
      if is_whole((old searches)[i].guess(k)) {
        searches[i].is_sound(k, geometry, (old searches)[i].balance_of(k))
      }
    }
  }

  simd.enable_gathers()
  simd512.enable()
  spec start = searches
  for i, edit lanes in searches { lanes.begin(min(count - i * width, width)) }
  for _ in 0..max_rounds {
    invariant every j in 0..searches.size { searches[j].follows(start[j], geometry) }

    for i, edit lanes in searches {
      invariant every j in 0..searches.size { searches[j].follows(start[j], geometry) }
      invariant every j in 0..i { searches[j].is_seated(geometry) }

      if lanes.strayed != 0 { lanes.find_bands(geometry) }
    }

    for i, edit lanes in searches {
      invariant every j in 0..i {
        searches[j].unsettled == 0 or searches[j].is_measured(geometry)
      }

      if lanes.unsettled != 0 { lanes.measure(geometry) }
    }

    for i, edit lanes in searches {
      invariant every j in 0..searches.size {
        searches[j].follows(start[j], geometry) and searches[j].is_seated(geometry)
      }

      invariant every j in i..searches.size {
        searches[j].unsettled == 0 or searches[j].is_measured(geometry)
      }

      spec before = lanes
      if lanes.unsettled != 0 {
        lanes.step()
        proof has_stepped(lanes, before, start[i], geometry)
      }
    }

    if searches.all(lanes => lanes.unsettled == 0) { break }
  }

  prove every i in 0..searches.size {
    every k in 0..width {
      if is_whole(start[i].guess(k)) { searches[i].is_sound(k, geometry, start[i].balance_of(k)) }
    }
  } by {
    has_ended(searches[i], start[i], k, geometry)
  }
}

inline fn Search.begin(edit self, count: Int) {
  require 1 <= count <= width
  claim identical(@balance, old @balance), @strayed != 0
  claim every k in 0..width { @bounds(k).is_fresh((old @depth)[k]) }

  for k in 0..width {
    @depth[k] = between(@depth[k], 0.0, unknown_high)
    (@low[k], @high[k], @short[k]) = (0.0, unknown_high, -1.0)
  }

  @unsettled = u16.max_value() >> (width - count)
  @strayed = @unsettled
}

inline fn Search.find_bands(edit self, geometry: Geometry) {
  claim identical(self, Search { ..old self, index: @index, band: @band, slow_limit: @slow_limit })
  claim @is_seated(geometry)

  var depths = [F32(0); width]
  for k in 0..width { depths[k] = F32(@depth[k] + 0.5) }
  indexes = geometry.sketch.find_bands(depths)
  @index = indexes
  for k in 0..width { @slow_limit[k] = geometry.slow_limits[Int(indexes[k])] }
  fetch_bands(geometry.bands, indexes, edit @band)
}

inline fn Search.band_shape(self, k: Int) -> BandShape {
  BandShape.unpacked(field => @band[field][k])
}

inline fn Search.rise(self, k: Int) -> F64 { @depth[k] - @band[0][k] }

inline fn Search.wetted(self, k: Int) -> Wetted { @band_shape(k).wetted_above(@rise(k)) }

inline fn Search.is_in_band(self, k: Int) -> Bool {
  (@depth[k] >= @band[0][k]) & (@depth[k] <= @band[1][k])
}

inline fn Search.measure(edit self, geometry: Geometry) {
  proved require @is_seated(geometry)
  claim identical(self, Search { ..old self, measured: @measured })
  claim @is_measured(geometry)

  @measured = if geometry.is_divided() { @measure_divided(geometry) } else { @measure_whole() }
}

inline fn Search.measure_whole(self) -> Measured {
  claim every k in 0..width {
    identical(measure_in(result, k), @band_shape(k).conveyance_above(@rise(k)))
  }

  measure_each(k => @band_shape(k).conveyance_above(@rise(k)))
}

inline fn Search.measure_divided(self, geometry: Geometry) -> Measured {
  require geometry.is_divided()
  claim every k in 0..width {
    identical(measure_in(result, k), geometry.conveyance_in(Int(@index[k]), @rise(k)))
  }

  left = @measure_part(geometry.parts[0])
  main = @measure_part(geometry.parts[1])
  right = @measure_part(geometry.parts[2])
  measure_each(k => measure_in(left, k).plus(measure_in(main, k)).plus(measure_in(right, k)))
}

inline fn Search.measure_part(self, part: Part) -> Measured {
  claim every k in 0..width {
    identical(measure_in(result, k), part.conveyance_in(Int(@index[k]), @rise(k)))
  }

  var band = [[0.0; width]; 8]
  fetch_bands(part.bands, @index, edit band)
  measure_each(k => {
    BandShape.unpacked(field => band[field][k]).conveyance_above(@rise(k)).times(part.weight)
  })
}

inline fn Search.step(edit self) {
  claim identical(@balance, old @balance),
    identical(@index, old @index),
    identical(@band, old @band),
    identical(@slow_limit, old @slow_limit)
  claim every k in 0..width { identical(@bounds(k), (old self).narrowed(k)) }

  for k in 0..width {
    invariant every j in 0..k { identical(@bounds(j), (old self).narrowed(j)) }
    invariant every j in k..width { identical(@bounds(j), (old self).bounds(j)) }

    next = @narrowed(k)
    (@depth[k], @low[k], @high[k], @short[k]) = (next.depth, next.low, next.high, next.short)
    (@energy[k], @conveyance[k]) = (next.handover.energy, next.handover.conveyance)
  }

  @unsettled &= masks.bitmask_x16(k => @high[k] - @low[k] > 1.0)
  @strayed = @unsettled & ~masks.bitmask_x16(k => @is_in_band(k))
}

// One lane's share of the fields that a step changes.
type Bounds { depth: F64, low: F64, high: F64, short: F64, handover: Handover }

inline fn Search.bounds(self, k: Int) -> Bounds {
  handover = Handover { energy: @energy[k], conveyance: @conveyance[k] }
  Bounds { depth: @depth[k], low: @low[k], high: @high[k], short: @short[k], handover }
}

inline fn Search.narrowed(self, k: Int) -> Bounds {
  trial = @balance_of(k).try_depth(@depth[k], @wetted(k), measure_in(@measured, k))

  // The sketch can pick the wrong band for a depth at its very edge, which then proves nothing.
  is_slow = @is_in_band(k)
    & (trial.froude_squared < max_froude_squared)
    & (@balance[0][k] < F64(@slow_limit[k]))
  is_lowest = is_slow & trial.terms.is_surely_lowest() & (@depth[k] > @band[0][k])
  @bounds(k).after(trial, is_slow, is_lowest)
}

inline fn Bounds.after(self, trial: Trial, is_slow: Bool, is_lowest: Bool) -> Bounds {
  has_enough = is_slow & (trial.terms.surplus >= 0.0)
  low = if is_lowest { @depth - 1.0 } else if has_enough { @low } else { @depth }
  high = if has_enough { @depth } else { @high }
  next = next_depth(if is_slow { @depth - trial.excess } else { -1.0 }, low, high)
  Bounds {
    // A settled lane keeps its depth, so further rounds change nothing in it.
    depth: if high - low > 1.0 { next } else { @depth },
    low,
    high,
    short: if is_lowest | (is_slow & (trial.terms.surplus < 0.0)) { low } else { @short },
    handover: Handover {
      energy: if has_enough { trial.handover.energy } else { @handover.energy },
      conveyance: if has_enough { trial.handover.conveyance } else { @handover.conveyance },
    },
  }
}

// Takes Newton's estimate if it's within the bounds. Otherwise it halves them, but goes no more
// than about twice as deep.
inline fn next_depth(estimate: F64, low: F64, high: F64) -> F64 {
  claim if is_depth(low) and is_high(high) and high - low > 1.0 {
    is_depth(result) and result > 0.0
  }

  (middle, doubled) = (0.5 * (low + high), 2.0 * low + 100_000.0)
  fallback = if middle < doubled { middle } else { doubled }
  chosen = if (estimate >= low) & (estimate <= high) { estimate } else { fallback }
  between(whole_above(chosen), low, high)
}

// Returns the nearest whole number to `depth` that's strictly between the bounds.
inline fn between(depth: F64, low: F64, high: F64) -> F64 {
  claim if is_whole(depth) and is_depth(low) and is_high(high) and high - low > 1.0 {
    is_depth(result) and result > 0.0
  } by {
    neighbors(low)
    neighbors(high)
  }

  above = if depth > low { depth } else { low + 1.0 }
  if above < high { above } else { high - 1.0 }
}

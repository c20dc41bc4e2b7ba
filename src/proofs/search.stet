// Why each bound that a search keeps is backed by a trial of the plain solver's own.
part of search

spec fn is_high(high: F64) -> Bool { high == unknown_high or (is_depth(high) and high > 0.0) }

proof fn neighbors(x: F64) {
  claim if is_depth(x) {
    x + 1.0 == F64(depth_in(x) + 1) and x - 1.0 == F64(depth_in(x) - 1)
  }

  if is_depth(x) {
    prove x + 1.0 == F64(depth_in(x)) + F64(1)
    prove x - 1.0 == F64(depth_in(x)) - F64(1)
  }
}

spec fn Bounds.is_fresh(self, guess: F64) -> Bool {
  @low == 0.0
    and @high == unknown_high
    and @short == -1.0
    and (not is_whole(guess) or (is_depth(@depth) and @depth > 0.0))
}

spec fn Bounds.is_backed(self, geometry: Geometry, balance: Balance) -> Bool {
  opaque

  is_depth(@depth)
    and @depth > 0.0
    and is_depth(@low)
    and is_high(@high)
    and (@high == unknown_high or is_enough(geometry, balance, depth_in(@high), @handover))
    and (@short == -1.0
      or (is_depth(@short)
        and (depth_in(@short) == max_depth
          or is_above_short(geometry, balance, depth_in(@short) + 1))))
}

spec fn Search.packed_band(self, k: Int) -> PackedBand {
  require 0 <= k < width

  [
    @band[0][k],
    @band[1][k],
    @band[2][k],
    @band[3][k],
    @band[4][k],
    @band[5][k],
    @band[6][k],
    @band[7][k],
  ]
}

spec fn is_fetched(index: u32, band: PackedBand, slow_limit: F32, geometry: Geometry) -> Bool {
  opaque

  index < geometry.bands.size
    and identical(band, geometry.bands[Int(index)])
    and identical(slow_limit, geometry.slow_limits[Int(index)])
}

spec fn Search.is_seated(self, geometry: Geometry) -> Bool {
  every k in 0..width {
    is_fetched(@index[k], @packed_band(k), @slow_limit[k], geometry)
  }
}

spec fn Search.is_measured(self, geometry: Geometry) -> Bool {
  every k in 0..width {
    is_measure(measure_in(@measured, k), @index[k], @rise(k), geometry)
  }
}

spec fn is_measure(measure: Conveyance, index: u32, rise: F64, geometry: Geometry) -> Bool {
  opaque

  index < geometry.bands.size and identical(measure, geometry.conveyance_in(Int(index), rise))
}

// Whether this is a later state of the search that was loaded as `start`.
spec fn Search.follows(self, start: Search, geometry: Geometry) -> Bool {
  identical(@balance, start.balance)
    and (@strayed != 0 or @is_seated(geometry))
    and every k in 0..width {
      not is_whole(start.depth[k]) or @bounds(k).is_backed(geometry, start.balance_of(k))
    }
}

proof fn stays_backed(
  bounds: Bounds,
  trial: Trial,
  is_slow: Bool,
  is_lowest: Bool,
  geometry: Geometry,
  balance: Balance,
) {
  require bounds.is_backed(geometry, balance)
  require if is_slow and trial.terms.surplus >= 0.0 {
    is_enough(geometry, balance, depth_in(bounds.depth), trial.handover)
  }

  require if is_lowest { is_above_short(geometry, balance, depth_in(bounds.depth)) }
  require if is_slow and trial.terms.surplus < 0.0 and depth_in(bounds.depth) < max_depth {
    is_above_short(geometry, balance, depth_in(bounds.depth) + 1)
  }

  claim bounds.after(trial, is_slow, is_lowest).is_backed(geometry, balance)

  neighbors(bounds.depth)
}

proof fn lane_is_narrowed(lanes: Search, k: Int, geometry: Geometry) {
  require 0 <= k < width
  require is_fetched(lanes.index[k], lanes.packed_band(k), lanes.slow_limit[k], geometry)
  require is_measure(measure_in(lanes.measured, k), lanes.index[k], lanes.rise(k), geometry)
  require lanes.bounds(k).is_backed(geometry, lanes.balance_of(k))
  claim lanes.narrowed(k).is_backed(geometry, lanes.balance_of(k))

  (band, balance, depth) = (lanes.packed_band(k), lanes.balance_of(k), lanes.depth[k])
  trial = evidence.searched_trial(geometry, Int(lanes.index[k]), balance, depth)
  is_slow = lanes.is_in_band(k)
    and trial.froude_squared < max_froude_squared
    and balance.flow_squared < F64(lanes.slow_limit[k])
  is_lowest = is_slow and trial.terms.is_surely_lowest() and depth > band[0]
  prove identical(lanes.narrowed(k), lanes.bounds(k).after(trial, is_slow, is_lowest))
  if is_slow {
    evidence.searched_trials_agree(geometry, Int(lanes.index[k]), balance, depth)
    prove evidence.is_within_limit(geometry, balance.flow_squared, F64(depth_in(depth)))
    prove if is_lowest { evidence.seems_lowest(geometry, balance, depth_in(depth)) }
  }

  stays_backed(lanes.bounds(k), trial, is_slow, is_lowest, geometry, balance)
}

proof fn has_stepped(now: Search, before: Search, start: Search, geometry: Geometry) {
  require before.follows(start, geometry), before.is_seated(geometry), before.is_measured(geometry)
  require identical(now.balance, before.balance),
    identical(now.index, before.index),
    identical(now.band, before.band),
    identical(now.slow_limit, before.slow_limit)
  require every k in 0..width { identical(now.bounds(k), before.narrowed(k)) }
  claim now.follows(start, geometry), now.is_seated(geometry)

  prove every k in 0..width {
    if is_whole(start.depth[k]) { now.bounds(k).is_backed(geometry, start.balance_of(k)) }
  } by {
    lane_is_narrowed(before, k, geometry)
  }
}

proof fn has_ended(now: Search, start: Search, k: Int, geometry: Geometry) {
  require 0 <= k < width, now.follows(start, geometry), is_whole(start.guess(k))
  claim now.is_sound(k, geometry, start.balance_of(k))

  neighbors(now.short[k])
}

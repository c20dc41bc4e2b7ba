// Why bisecting the slow ranges finds the highest depth that balances, if there is one.
part of plain

spec fn holds(ranges: [Range], depth: Depth) -> Bool {
  any range in ranges { range.low <= depth <= range.high }
}

spec fn are_apart(ranges: [Range]) -> Bool {
  (every range in ranges { range.low <= range.high }) and every j in 0..ranges.size {
    every i in 0..j { ranges[i].high + 1 < ranges[j].low }
  }
}

spec fn are_slow_below(ranges: [Range], geometry: Geometry, flow_squared: F64, end: Int) -> Bool {
  are_apart(ranges)
    and (every range in ranges { range.high < end })
    and if changes_once(geometry, flow_squared) {
      every depth: Depth {
        depth >= end or is_slow(geometry, flow_squared, depth) == holds(ranges, depth)
      }
    } else {
      true
    }
}

spec fn are_slow_ranges(ranges: [Range], geometry: Geometry, flow_squared: F64) -> Bool {
  opaque

  are_slow_below(ranges, geometry, flow_squared, max_depth + 1)
}

spec fn is_slow_part(part: Range?, geometry: Geometry, flow_squared: F64, band: Band) -> Bool {
  (if part is some(range) { band.bottom <= range.low <= range.high <= band.top } else { true })
    and if changes_once_in(geometry, flow_squared, band) {
      every depth in band.bottom..band.top + 1 {
        is_slow(geometry, flow_squared, depth)
          == (part is some(range) and range.low <= depth <= range.high)
      }
    } else {
      true
    }
}

proof fn band_has_its_depths(geometry: Geometry, index: Size, flow_squared: F64) {
  require index < geometry.bands.size
  claim geometry.band(index).bottom <= geometry.band(index).top
  claim every depth in geometry.band(index).bottom..geometry.band(index).top + 1 {
    is_slow(geometry, flow_squared, depth)
      == geometry.band(index).wetted_at(depth).is_slow(flow_squared)
  } by {
    band_is_found(geometry, index, depth)
  }

  band_follows(geometry, index)
}

// The water is short of energy at the range's low end, and has enough at its high end.
spec fn crosses(geometry: Geometry, balance: Balance, range: Range) -> Bool {
  not has_enough(geometry, balance, range.low) and has_enough(geometry, balance, range.high)
}

proof fn stays_enough(geometry: Geometry, balance: Balance, low: Depth, high: Depth) {
  require deeper_has_more(geometry, balance), low <= high
  require every depth in low..high + 1 { is_slow(geometry, balance.flow_squared, depth) }
  claim if has_enough(geometry, balance, low) { has_enough(geometry, balance, high) }
  decreases high - low

  if low < high { stays_enough(geometry, balance, low, high - 1) }
}

// A depth that balances is inside a range that crosses.
proof fn is_in_a_crossing(geometry: Geometry, balance: Balance, ranges: [Range], depth: Depth) {
  require is_regular(geometry, balance), are_slow_ranges(ranges, geometry, balance.flow_squared)
  require balances(geometry, balance, depth)
  claim any i in 0..ranges.size {
    ranges[i].low < depth <= ranges[i].high and crosses(geometry, balance, ranges[i])
  }

  if ranges.find_where(range => range.low <= depth <= range.high) is some(i) {
    range = ranges[i]
    prove range.low < depth
    prove every other in range.low..range.high + 1 { holds(ranges, other) }
    stays_enough(geometry, balance, range.low, depth - 1)
    stays_enough(geometry, balance, depth, range.high)
  }
}

proof fn none_balances(geometry: Geometry, balance: Balance, ranges: [Range]) {
  require every i in 0..ranges.size { not crosses(geometry, balance, ranges[i]) }
  claim if is_regular(geometry, balance)
      and are_slow_ranges(ranges, geometry, balance.flow_squared) {
    none_balance(geometry, balance)
  }

  if is_regular(geometry, balance) and are_slow_ranges(ranges, geometry, balance.flow_squared) {
    prove every depth: Depth {
      if balances(geometry, balance, depth) { false }
    } by {
      is_in_a_crossing(geometry, balance, ranges, depth)
    }
  }
}

proof fn found_the_highest(
  geometry: Geometry,
  balance: Balance,
  ranges: [Range],
  at: Size,
  depth: Depth,
) {
  require at < ranges.size, crosses(geometry, balance, ranges[at])
  require every later in at + 1..ranges.size { not crosses(geometry, balance, ranges[later]) }
  require if ranges[at].low < ranges[at].high {
    ranges[at].low < depth <= ranges[at].high
      and has_enough(geometry, balance, depth)
      and not has_enough(geometry, balance, depth - 1)
  }

  claim if are_slow_ranges(ranges, geometry, balance.flow_squared) {
    ranges[at].low < ranges[at].high
  }

  claim if is_regular(geometry, balance)
      and are_slow_ranges(ranges, geometry, balance.flow_squared) {
    is_highest_balance(geometry, balance, depth)
  }

  if is_regular(geometry, balance) and are_slow_ranges(ranges, geometry, balance.flow_squared) {
    range = ranges[at]
    prove range.low < range.high
    prove every other in range.low..range.high + 1 { holds(ranges, other) }
    prove balances(geometry, balance, depth)
    prove every other: Depth {
      if other > depth and balances(geometry, balance, other) { false }
    } by {
      is_in_a_crossing(geometry, balance, ranges, other)
      stays_enough(geometry, balance, depth, other - 1)
    }
  }
}

// If the flow is slow from a depth that balances all the way up, every answer is that depth.
pub proof fn is_the_only_answer(geometry: Geometry, balance: Balance, depth: Depth) {
  require is_regular(geometry, balance), depth > 0
  require every other: Depth {
    other < depth - 1 or is_slow(geometry, balance.flow_squared, other)
  }

  require has_enough(geometry, balance, depth), not has_enough(geometry, balance, depth - 1)
  claim not none_balance(geometry, balance)
  claim every other: Depth {
    if is_highest_balance(geometry, balance, other) { other == depth }
  } by {
    if other > depth { stays_enough(geometry, balance, depth, other - 1) }
  }
}

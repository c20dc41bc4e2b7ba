// What's true of the lanes at each stage of a step.
part of lanes

// The groups have just the lanes that `size` scenarios need.
spec fn are_filled(groups: [Lanes], size: Size) -> Bool {
  groups.size == size.ceil_div(width) and every g in 0..groups.size {
    every k in 0..width { has_bit(groups[g].used, k) == (g * width + k < size) }
  }
}

spec fn Lanes.is_before(self, was: Lanes) -> Bool {
  identical(@flow_squared, was.flow_squared)
    and identical(@friction, was.friction)
    and identical(@energy, was.energy)
    and identical(@conveyance, was.conveyance)
    and @used == was.used
}

spec fn Lanes.is_same_in(self, was: Lanes, k: Int) -> Bool {
  require 0 <= k < width

  identical(@forcing(k), was.forcing(k))
    and identical(@handover(k), was.handover(k))
    and identical(@depth[k], was.depth[k])
}

// Lane `k` has taken the plain solver's step from where it was.
spec fn Lanes.is_solved(
  self,
  was: Lanes,
  k: Int,
  is_flagged: Bool,
  geometry: Geometry,
  reach: Reach,
) -> Bool {
  require 0 <= k < width

  step = Step { stage: Stage { depth: depth_in(@depth[k]), is_flagged }, handover: @handover(k) }
  identical(@forcing(k), was.forcing(k))
    and is_depth(@depth[k])
    and is_plain_step(step, geometry, was.forcing(k), reach, was.handover(k))
}

spec fn is_accepted(band: PackedBand, balance: Balance, lane: F64) -> Bool {
  band[0] < lane <= band[1] and lane_trial(band, balance, lane).terms.is_surely_lowest()
}

spec fn accepted_handover(band: PackedBand, balance: Balance, lane: F64) -> Handover {
  trial = lane_trial(band, balance, lane)
  Handover { energy: trial.terms.needed, conveyance: trial.handover.conveyance }
}

spec fn Measures.is_of(self, lanes: Lanes, k: Int, seats: Seats, reach: Reach) -> Bool {
  require 0 <= k < width

  water = lanes.water(k, seats)
  identical(@water(k), water)
    and identical(@conveyance[k], seats.band_shape(k).hold(water.conveyance()))
    and identical(@inverse[k], lanes.balance(k, reach).inverse(water.area, @conveyance[k]))
}

// A lane takes the handover at its depth if that's accepted, and otherwise keeps the one it had.
spec fn Lanes.has_verdict(
  self,
  was: Lanes,
  k: Int,
  is_wrong: Bool,
  seats: Seats,
  reach: Reach,
) -> Bool {
  require 0 <= k < width

  (band, balance) = (seats.band(k), was.balance(k, reach))
  is_wrong != is_accepted(band, balance, was.depth[k])
    and identical(
      @handover(k),
      if is_wrong { was.handover(k) } else { accepted_handover(band, balance, was.depth[k]) },
    )
}

spec fn Lanes.is_checked(self, was: Lanes, seats: Seats, reach: Reach) -> Bool {
  identical(self, Lanes { ..was, energy: @energy, conveyance: @conveyance, missed: @missed })
    and every k in 0..width {
      if has_bit(@used, k) {
        @has_verdict(was, k, has_bit(@missed, k), seats, reach)
      } else {
        not has_bit(@missed, k)
      }
    }
}

// Each lane that has a scenario is solved, or else has missed and is ready for the search.
spec fn Lanes.is_tried(self, was: Lanes, geometry: Geometry, reach: Reach) -> Bool {
  @used == was.used and every k in 0..width {
    if has_bit(@missed, k) {
      has_bit(@used, k)
        and is_whole(@depth[k])
        and identical(@forcing(k), was.forcing(k))
        and identical(@handover(k), was.handover(k))
    } else {
      not has_bit(@used, k) or @is_solved(was, k, false, geometry, reach)
    }
  }
}

proof fn accepted_is_plain(
  band: PackedBand,
  lane: F64,
  geometry: Geometry,
  forcing: Forcing,
  reach: Reach,
  downstream: Handover,
) {
  require not geometry.is_divided(), is_seat(band, geometry, forcing.flow_squared), is_whole(lane)
  require is_accepted(band, Balance.new(forcing, reach, downstream), lane)
  claim is_depth(lane)
  claim is_plain_step(
    Step {
      stage: Stage { depth: depth_in(lane), is_flagged: false },
      handover: accepted_handover(band, Balance.new(forcing, reach, downstream), lane),
    },
    geometry,
    forcing,
    reach,
    downstream,
  )

  (balance, depth) = (Balance.new(forcing, reach, downstream), depth_in(lane))
  if geometry.bands.find_where(each => identical(band, each)) is some(b) {
    evidence.trials_agree(geometry, b, balance, lane)
    prove evidence.is_within_limit(geometry, forcing.flow_squared, F64(depth))
    prove evidence.seems_lowest(geometry, balance, depth)
    evidence.is_pinned_down(
      geometry,
      forcing,
      reach,
      downstream,
      depth,
      accepted_handover(band, balance, lane),
    )
  }
}

proof fn checks_suffice(
  now: Lanes,
  refined: Lanes,
  was: Lanes,
  seats: Seats,
  geometry: Geometry,
  reach: Reach,
) {
  require not geometry.is_divided(), refined.is_before(was), now.is_checked(refined, seats, reach)
  require every k in 0..width { is_whole(refined.depth[k]) }
  require every k in 0..width { is_seat(seats.band(k), geometry, refined.flow_squared[k]) }
  claim now.is_tried(was, geometry, reach)

  prove every k in 0..width {
    if has_bit(now.used, k)
        and is_accepted(seats.band(k), refined.balance(k, reach), now.depth[k]) {
      now.is_solved(was, k, false, geometry, reach)
    }
  } by {
    accepted_is_plain(seats.band(k), now.depth[k], geometry, was.forcing(k), reach, was.handover(k))
  }
}

spec fn is_missed(groups: [Lanes], n: Int) -> Bool {
  0 <= n < groups.size * width and has_bit(groups[n / width].missed, n % width)
}

spec fn is_rising(numbers: [Size]) -> Bool {
  every j in 0..numbers.size {
    every i in 0..j { numbers[i] < numbers[j] }
  }
}

spec fn are_missed(missed: [Size], groups: [Lanes]) -> Bool {
  is_rising(missed)
    and (every n in missed { is_missed(groups, n) })
    and every n in 0..groups.size * width { not is_missed(groups, n) or missed.has(n) }
}

spec fn are_searched(
  searches: [Search],
  missed: [Size],
  groups: [Lanes],
  geometry: Geometry,
  reach: Reach,
) -> Bool {
  missed.size <= searches.size * search.width and every j, n in missed {
    n < groups.size * width
      and searches[j / search.width].is_sound(
        j % search.width,
        geometry,
        groups[n / width].balance(n % width, reach),
      )
  }
}

spec fn is_untouched(groups: [Lanes], were: [Lanes], n: Int) -> Bool {
  0 <= n < groups.size * width
    and groups.size == were.size
    and groups[n / width].is_same_in(were[n / width], n % width)
}

spec fn is_settled(
  groups: [Lanes],
  were: [Lanes],
  flagged: [Size],
  n: Size,
  geometry: Geometry,
  reach: Reach,
) -> Bool {
  n < groups.size * width
    and groups.size == were.size
    and groups[n / width].is_solved(were[n / width], n % width, flagged.has(n), geometry, reach)
}

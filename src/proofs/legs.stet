// Why a lane's floats sum up the margins that it has met.
part of legs

spec fn margin_of(section: Section, step: Step) -> Margin {
  Margin { clearance: judged_height(section) - step.stage.depth, is_flagged: step.stage.is_flagged }
}

spec fn margins_of(sections: [Section], steps: [Step]) -> [Margin] {
  margins_along(sections, steps.map(step => step.stage))
}

// Whether these are plain steps from position `first` on, which took scenario `n` from one batch to
// the other. A batch at the sea has already taken the step at position 0.
spec fn is_way(
  steps: [Step],
  sections: [Section],
  first: Size,
  from: Batch,
  to: Batch,
  n: Int,
) -> Bool {
  0 <= n < min(from.size, to.size)
    and steps.size <= sections.size
    and identical(to.forcing(n), from.forcing(n))
    and identical(to.last_step(n), steps.last() else from.last_step(n))
    and every i in 0..steps.size {
      if i < max(first, 1) {
        identical(steps[i], from.last_step(n))
      } else {
        reach = Reach.between(sections[i - 1], sections[i])
        is_plain_step(steps[i], sections[i].geometry, from.forcing(n), reach, steps[i - 1].handover)
      }
    }
}

proof fn way_is_witness(
  steps: [Step],
  sections: [Section],
  first: Size,
  from: Batch,
  to: Batch,
  n: Int,
) {
  require is_way(steps, sections, first, from, to, n), sections.size <= 1 << 48
  claim is_met_on_the_way(margins_of(sections, steps), sections, first, from, to, n)
}

spec fn Lane.after(self, depth: F64, bit: Size, height: Int, required: Clearance) -> Lane {
  require bit < 64

  key = depth.mul_add(-64.0, F64(64 * height + bit) + 0.5)
  @with_key(key, F64(64 * required), u64(1) << bit)
}

spec fn Lane.with_flag(self, bit: Size, is_flagged: Bool) -> Lane {
  require bit < 64

  Lane { ..self, flagged: @flagged | if is_flagged { u64(1) << bit } else { 0 } }
}

// This is wide enough for any dike and any depth.
type Room = Int where -2 * max_depth <= it <= 2 * max_depth

spec fn whole_key(margins: [Margin], i: Int) -> Int {
  require 0 <= i < margins.size

  64 * margins[i].clearance + i % 64
}

spec fn is_key(key: F64, whole: Int) -> Bool {
  whole.abs() <= 1 << 44 and F64(whole) + 0.4 < key < F64(whole) + 0.6
}

// Whether a gap between keys is surely less than that between clearances this far apart, plus one.
spec fn is_within(keys_apart: F64, gap: Int) -> Bool {
  0 <= gap <= 4 * max_depth and 0.0 <= keys_apart < F64(64 * gap + 63) + 0.9
}

spec fn Lane.has_keys(self, margins: [Margin], first: Size, weakest: Int) -> Bool {
  first <= weakest < margins.size
    and is_key(@least_key, whole_key(margins, weakest))
    and @second_key >= @least_key
    and every i in first..margins.size {
      i == weakest
        or (whole_key(margins, weakest) < whole_key(margins, i)
          and @second_key < F64(whole_key(margins, i)) + 0.6)
    }
}

spec fn Lane.has_nearest(self, margins: [Margin], first: Size, required: Clearance) -> Bool {
  @nearest >= 0.0 and every i in first..margins.size {
    is_within(@nearest, margins[i].clearance.abs())
      and is_within(@nearest, (margins[i].clearance - required).abs())
  }
}

spec fn Lane.has_cleared(
  self,
  margins: [Margin],
  first: Size,
  required: Clearance,
  stop: Int,
) -> Bool {
  first <= stop <= margins.size
    and @cleared == F64(stop - first / 64 * 64)
    and (every i in first..stop { margins[i].clearance >= required })
    and (stop == margins.size or margins[stop].clearance < required)
}

spec fn Lane.has_bits(self, margins: [Margin], first: Size) -> Bool {
  every bit in 0..64 {
    i = first / 64 * 64 + bit
    has_bit(@overtopped, bit) == (first <= i < margins.size and margins[i].clearance < 0)
      and has_bit(@flagged, bit) == (first <= i < margins.size and margins[i].is_flagged)
  }
}

spec fn Lane.sums_up(self, margins: [Margin], first: Size, required: Clearance) -> Bool {
  opaque

  any weakest in first..margins.size + 1 {
    any stop in first..margins.size + 1 { @sums_up_with(margins, first, required, weakest, stop) }
  }
}

// `stop` is the first section that's too close, or else the end.
spec fn Lane.sums_up_with(
  self,
  margins: [Margin],
  first: Size,
  required: Clearance,
  weakest: Int,
  stop: Int,
) -> Bool {
  first <= margins.size <= first / 64 * 64 + 64
    and (every i in first..margins.size { margins[i].clearance.abs() <= 2 * max_depth })
    and (if first == margins.size {
      @least_key == F64.infinity() and @second_key == F64.infinity()
    } else {
      @has_keys(margins, first, weakest)
    })
    and @has_nearest(margins, first, required)
    and @has_cleared(margins, first, required, stop)
    and @has_bits(margins, first)
}

proof fn starts_blank(lane: Lane, margins: [Margin], first: Size, required: Clearance) {
  require margins.size == first,
    lane.overtopped == 0,
    lane.flagged == 0,
    lane.cleared == F64(first % 64)
  require lane.least_key == F64.infinity(),
    lane.second_key == F64.infinity(),
    lane.nearest == F64.infinity()
  claim lane.sums_up(margins, first, required)
}

proof fn key_is_close(depth: F64, height: Int, bit: Size, required: Clearance) {
  require is_depth(depth), -max_depth <= height <= 2 * max_depth, bit < 64

  spec key = depth.mul_add(-64.0, F64(64 * height + bit) + 0.5)
  spec clearance = height - depth_in(depth)
  claim is_key(key, 64 * clearance + bit)
  claim is_within(key.abs(), clearance.abs()) by { cases clearance < 0 }
  claim is_within((key - F64(64 * required)).abs(), (clearance - required).abs()) by {
    cases clearance < required
  }
}

proof fn keys_are_ordered(a: F64, whole_a: Int, b: F64, whole_b: Int) {
  require is_key(a, whole_a), is_key(b, whole_b)
  claim if whole_a < whole_b { a < b }
  claim if whole_a > whole_b { a > b }
}

proof fn key_meets_limit(key: F64, whole: Int, required: Clearance) {
  require is_key(key, whole)
  claim (key >= F64(64 * required)) == (whole >= 64 * required)
  claim (key < 0.0) == (whole < 0)
}

proof fn counts_on(cleared: F64, count: Int) {
  require 0 <= count <= 64, cleared == F64(count)
  claim cleared + 1.0 == F64(count + 1), cleared + 0.0 == F64(count)

  prove cleared + 1.0 == F64(count) + F64(1)
}

proof fn keys_follow(
  lane: Lane,
  margins: [Margin],
  first: Size,
  weakest: Int,
  margin: Margin,
  key: F64,
  wanted: F64,
  mask: u64,
) {
  require lane.has_keys(margins, first, weakest), margins.size < first / 64 * 64 + 64
  require is_key(key, 64 * margin.clearance + margins.size % 64)
  require every i in first..margins.size { margins[i].clearance.abs() <= 2 * max_depth }
  claim lane.with_key(key, wanted, mask).has_keys(
    margins + [margin],
    first,
    if margin.clearance < margins[weakest].clearance { margins.size } else { weakest },
  )

  keys_are_ordered(
    key,
    64 * margin.clearance + margins.size % 64,
    lane.least_key,
    whole_key(margins, weakest),
  )
  prove every i in first..margins.size {
    if i != weakest { lane.least_key < F64(whole_key(margins, i)) + 0.6 }
  }
}

proof fn one_more_section(
  lane: Lane,
  margins: [Margin],
  first: Size,
  required: Clearance,
  height: Int,
  depth: F64,
  is_flagged: Bool,
) {
  require lane.sums_up(margins, first, required), margins.size < first / 64 * 64 + 64
  require is_depth(depth), -max_depth <= height <= 2 * max_depth

  spec bit = margins.size % 64
  spec margin = Margin { clearance: height - depth_in(depth), is_flagged }
  spec next = lane.after(depth, bit, height, required).with_flag(bit, is_flagged)
  claim next.sums_up(margins + [margin], first, required)

  key = depth.mul_add(-64.0, F64(64 * height + bit) + 0.5)
  (more, last) = (margins + [margin], margins.size)
  key_is_close(depth, height, bit, required)
  key_meets_limit(key, 64 * margin.clearance + bit, required)
  prove every weakest in first..last + 1 {
    every stop in first..last + 1 {
      if lane.sums_up_with(margins, first, required, weakest, stop) {
        next.sums_up(more, first, required)
      }
    }
  } by {
    prove next.has_nearest(more, first, required)
    prove next.has_bits(more, first)

    if first < last {
      keys_follow(lane, margins, first, weakest, margin, key, F64(64 * required), u64(1) << bit)
      key_meets_limit(lane.least_key, whole_key(margins, weakest), required)
    }

    new_weakest = if first == last or margin.clearance < margins[weakest].clearance {
      last
    } else {
      weakest
    }

    prove next.has_keys(more, first, new_weakest)

    new_stop = if stop == last and margin.clearance >= required { last + 1 } else { stop }
    counts_on(lane.cleared, stop - first / 64 * 64)
    prove next.has_cleared(more, first, required, new_stop)
  }
}

proof fn gap_is_bounded(keys_apart: F64, gap: Int) {
  require is_within(keys_apart, gap)
  claim least_gap(keys_apart) <= gap
}

proof fn lead_is_bounded(least: F64, second: F64, weakest: (Room, u8), other: (Room, u8)) {
  require weakest.1 < 64,
    other.1 < 64,
    weakest.0 <= other.0,
    is_key(least, 64 * weakest.0 + weakest.1)
  require least <= second < F64(64 * other.0 + other.1) + 0.6
  claim least_gap(second - least) <= other.0 - weakest.0
}

proof fn key_is_read(key: F64, whole: Int) {
  require is_key(key, whole)
  claim key.floor().to_int() == whole
}

proof fn lane_is_read(
  lane: Lane,
  margins: [Margin],
  first: Size,
  required: Clearance,
  last_depth: Depth,
) {
  require lane.sums_up(margins, first, required), first < margins.size
  claim lane.leg(required, last_depth).describes(margins, first, margins.size, required)

  prove every weakest in first..margins.size + 1 {
    every stop in first..margins.size + 1 {
      if lane.sums_up_with(margins, first, required, weakest, stop) {
        lane.leg(required, last_depth).describes(margins, first, margins.size, required)
      }
    }
  } by {
    lane_is_read_with(lane, margins, first, required, last_depth, weakest, stop)
  }
}

proof fn lane_is_read_with(
  lane: Lane,
  margins: [Margin],
  first: Size,
  required: Clearance,
  last_depth: Depth,
  weakest: Int,
  stop: Int,
) {
  require lane.sums_up_with(margins, first, required, weakest, stop), first < margins.size
  claim lane.leg(required, last_depth).describes(margins, first, margins.size, required)

  end = margins.size
  key_is_read(lane.least_key, whole_key(margins, weakest))
  leg = lane.leg(required, last_depth)
  prove leg.clearance == margins[weakest].clearance
    and first / 64 * 64 + Int(leg.weakest) == weakest
  prove every i in first..end {
    if i != weakest { margins[i].clearance >= leg.clearance + leg.lead }
  } by {
    lead_is_bounded(
      lane.least_key,
      lane.second_key,
      (leg.clearance, leg.weakest),
      (margins[i].clearance, u8(i % 64)),
    )
  }

  prove every i in first..end {
    margins[i].clearance.abs() >= leg.leeway
      and (margins[i].clearance - required).abs() >= leg.leeway
  } by {
    gap_is_bounded(lane.nearest, margins[i].clearance.abs())
  }
}

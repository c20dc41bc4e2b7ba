// Two scenarios that differ only in their sea level nearly always stay in order: the one with more
// energy at a section has more at the next. This module says when that's sure, and bounds the water
// where it isn't.
//
// Write S(y) for a depth plus its velocity head. A solved section hands over an energy from
// S(y) - 1 to S(y). A step is *calm* for a scenario if two premises hold, from a little below
// its depths upward:
// A. S rises at least half as fast as the depth, at both sections.
// B. A rise downstream adds more to S than it takes off the friction loss.
//
// Suppose that a second scenario has at most `slack` less energy before a calm step, with a slack
// of at least 1. Then it has at most that much less afterward:
// - If it ends up at least as deep, its S is no less.
// - If it's shallower upstream and no deeper downstream, it gains at least as much from friction.
// - If it's shallower upstream but deeper downstream, premise B makes up for the friction.
// By premise A it's then at most 2 * (slack + 1) shallower, and isn't flagged.
import ./energy { Balance, Forcing, Handover, Reach }
import ./geometry { Geometry, Depth, gravity, max_depth }
import ./plain

// The premises have to hold from this many micrometers below a scenario's depths.
pub const margin = 20_000

// A calm step is also calm with more depth, less flow or less friction.
pub fn is_calm(
  downstream: Geometry,
  upstream: Geometry,
  reach: Reach,
  forcing: Forcing,
  depth_before: Depth,
  depth: Depth,
) -> Bool {
  (low_before, low) = (max(depth_before - margin, 0), max(depth - margin, 0))
  slow_limit = downstream.slow_limit_from(low_before)
  if 2.0 * forcing.flow_squared >= min(slow_limit, upstream.slow_limit_from(low)) { return false }

  // Say that the conveyance downstream grows by at most 5/3 * widening of itself in a meter.
  // Whatever it is, a rise there then takes at most 40/81 * loss * widening of itself off the
  // friction loss. Premise A leaves room for 1/2.
  conveyance = quick_conveyance(upstream, low)
  loss = forcing.friction * reach.length * 1e-6 / (conveyance * conveyance)
  if downstream.is_divided() {
    return loss * most_divided_widening(downstream, low_before) <= 1.0
  }

  // In a section that isn't divided, the widening is the width over the area.
  width = downstream.full_width()
  most_widening_cubed = width * width * gravity / slow_limit
  loss * loss * loss * most_widening_cubed <= 1.0
}

// Bounds the widening from a depth upward. The whole section's shape doesn't, since a shallow,
// smooth part can carry most of the flow.
//
// A part's perimeter is at least its width. So its conveyance K grows by at most
// 5/3 * K^(2/5) * (width / factor)^(3/5) in a meter. By Hölder's inequality, the same holds of the
// sums over the parts, and the sum of the conveyances never falls.
fn most_divided_widening(geometry: Geometry, depth: Depth) -> F64 {
  var weighted_width = 0.0
  for part in geometry.parts { weighted_width += part.weight * part.full_width() }
  (weighted_width / quick_conveyance(geometry, depth)).pow(0.6)
}

fn quick_conveyance(geometry: Geometry, depth: Depth) -> F64 {
  index = geometry.quick_band_index(depth)
  geometry.conveyance_in(index, F64(depth - geometry.band(index).bottom)).value
}

// Bounds on what any of several scenarios hands over at a section.
pub data Span { least: Handover, most: Handover }

// Covers the scenarios that have up to `below` less energy than one at this depth, or up to `above`
// more. Returns none unless premise A holds there.
pub fn Span.around(
  geometry: Geometry,
  forcing: Forcing,
  depth: Depth,
  below: Int,
  above: Int,
) -> Span? {
  require 0 <= 2 * (below + 1) <= margin, above >= 0

  if 2.0 * forcing.flow_squared >= geometry.slow_limit_from(max(depth - margin, 0)) { return none }
  var span = Span.between(
    geometry,
    forcing,
    depth - 2 * (below + 1),
    min(depth + 2 * (above + 1), max_depth),
  )
  energy = Handover.at(geometry, forcing, depth).energy
  (span.least.energy, span.most.energy) = (energy - F64(below + 1), energy + F64(above))
  span
}

// The flow has to be slow from one depth to the other, unless they're the same.
fn Span.between(geometry: Geometry, forcing: Forcing, low: Depth, high: Depth) -> Span {
  (least, most) = (Handover.at(geometry, forcing, low), Handover.at(geometry, forcing, high))

  // The fractions cover rounding.
  Span {
    least: Handover { energy: least.energy - 1.01, conveyance: least.conveyance * (1.0 - 1e-11) },
    most: Handover { energy: most.energy + 0.01, conveyance: most.conveyance * (1.0 + 1e-11) },
  }
}

// Takes any step, calm or not, by solving its two extremes. Returns the next span, and how far
// apart the depths can be, or none if some of the scenarios might be flagged or jump to another
// depth.
pub fn Span.step_upstream(
  self,
  geometry: Geometry,
  forcing: Forcing,
  reach: Reach,
) -> (Span, Int)? {
  easiest = Balance.new(forcing, reach, Handover { ..@least, conveyance: @most.conveyance })
  hardest = Balance.new(forcing, reach, Handover { ..@most, conveyance: @least.conveyance })
  ranges = plain.slow_ranges(geometry, forcing.flow_squared)
  for range in ranges {
    for end in [range.low, range.high] {
      if plain.has_enough(geometry, easiest, end) != plain.has_enough(geometry, hardest, end) {
        return none
      }
    }
  }

  low = plain.solve_balance(geometry, forcing, easiest, ranges).stage.depth
  high = plain.solve_balance(geometry, forcing, hardest, ranges).stage.depth
  (Span.between(geometry, forcing, low, high), high - low)
}

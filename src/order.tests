import sim
import ./shapes {
  any_banks, any_points, any_river, any_scenario, banks_at, micro, rectangle, scenario,
}

fn any_gap() -> Int { Sim.below(sim.one_of([3, 1000, 100_000, 4_000_000])) }

// Returns one of the handovers that a solved depth can have.
fn any_handover(geometry: Geometry, forcing: Forcing, depth: Depth) -> Handover {
  full = Handover.at(geometry, forcing, depth)
  Handover { ..full, energy: full.energy - sim.one_of([0.0, 0.5, 1.0]) }
}

test "deeper water stays at least as high across a calm step" (_seed: u8) {
  (sections, _) = any_river(2, has_banks: each(false, true))
  (downstream, upstream) = (sections[0].geometry, sections[1].geometry)
  reach = Reach.between(sections[0], sections[1])
  forcing = Forcing.of(any_scenario())

  // The lowest calm depth is where the premises have least to spare.
  for depth in 30_000..12_000_000 by 150_000 {
    lower = plain.step_upstream(upstream, forcing, reach, any_handover(downstream, forcing, depth))
    if not is_calm(downstream, upstream, reach, forcing, depth, lower.stage.depth) { continue }
    for _ in 0..20 {
      deeper = any_handover(downstream, forcing, depth + any_gap())
      higher = plain.step_upstream(upstream, forcing, reach, deeper)
      expect not lower.stage.is_flagged and not higher.stage.is_flagged
      expect higher.handover.energy >= lower.handover.energy - 1.000001
      expect higher.stage.depth >= lower.stage.depth - 4
    }

    return
  }
}

test "a step isn't calm if it's fast, or if friction takes much of the depth" {
  flume = Geometry.new(rectangle(10.0, 0.0))
  (flow, length, expected) = each((10.0, 100.0, true), (70.0, 1.0, false), (10.0, 9000.0, false))
  reach = Reach { length: F64(micro(length)), bed_rise: 0.0 }
  forcing = Forcing.of(scenario(flow, 0.0))
  expect is_calm(flume, flume, reach, forcing, micro(2.0), micro(2.0)) == expected
}

test "a divided section's conveyance grows no faster than its bound, at any depth above" (
  _seed: u8,
) {
  points = any_points(0.0)
  geometry = Geometry.divided(points, any_banks(points))
  if not geometry.is_divided() { return }
  for index in 0..geometry.bands.size {
    depth = geometry.band(index).bottom + 1 + Sim.below(sim.one_of([10, 10_000, 1_000_000]))
    (here, next) = (geometry.conveyance_at(depth), geometry.conveyance_at(depth + 1))
    most = most_divided_widening(geometry, depth - sim.one_of([0, Sim.below(depth)]))
    expect here == 0.0 or (next / here).ln() <= 5.0 / 3.0 * most * 1.000001e-6
  }
}

// A looser bound would only cost time, so no answer would show it.
test "the bound on widening is one over the depth in a wide, flat section, whatever its factors" {
  geometry = Geometry.divided(rectangle(1e5, 0.0), banks_at(2e4, 7e4, [0.1, 1.0, 100.0]))
  expect 0.5 <= most_divided_widening(geometry, micro(2.0)) < 0.5001
}

// Near critical flow, the depth changes by nearly twice as much as the energy.
test "a span starts with every depth whose energy is close enough" (_seed: u8) {
  (sections, _) = any_river(1, has_banks: each(false, true))
  (geometry, forcing) = (sections[0].geometry, Forcing.of(any_scenario()))
  (below, above) = (Sim.below(margin / 2 - 1), any_gap())
  for depth in 30_000..12_000_000 by 50_000 {
    span = Span.around(geometry, forcing, depth, below, above) else continue
    own = any_handover(geometry, forcing, depth).energy
    for tenths in -20..=30 {
      other = any_handover(
        geometry,
        forcing,
        depth + (if tenths < 0 { below } else { above }) * tenths / 10,
      )
      if other.energy < own - F64(below) or other.energy > own + F64(above) { continue }
      expect span.least.energy <= other.energy + 0.01 and other.energy <= span.most.energy + 0.01
      expect span.least.conveyance <= other.conveyance <= span.most.conveyance
    }

    return
  }
}

test "a span holds every scenario that starts in it" (_seed: u8) {
  (sections, _) = any_river(4, has_banks: each(false, true))
  (geometry, forcing) = (sections[0].geometry, Forcing.of(any_scenario()))
  for _ in 0..10 {
    (depth, gap) = (Sim.below(8_000_000), any_gap())
    var span = Span.around(geometry, forcing, depth, 1, gap + 1) else continue
    var handovers =
      [0, Sim.below(gap + 1), gap].map(more => any_handover(geometry, forcing, depth + more))
    for i in 1..sections.size {
      reach = Reach.between(sections[i - 1], sections[i])
      (next, spread) = span.step_upstream(sections[i].geometry, forcing, reach) else break
      steps = handovers.map(each => plain.step_upstream(sections[i].geometry, forcing, reach, each))
      for step in steps {
        expect step.stage.is_flagged == steps[0].stage.is_flagged
        expect steps.all(other => other.stage.depth - step.stage.depth <= spread)
        expect next.least.energy <= step.handover.energy <= next.most.energy
        expect next.least.conveyance <= step.handover.conveyance <= next.most.conveyance
      }

      (span, handovers) = (next, steps.map(step => step.handover))
    }
  }
}

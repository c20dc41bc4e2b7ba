import sim
import ./climb
import ./lanes { Batch }
import ./legs { Patrol }
import ./river { Scenario, Stage }
import ./shapes { any_irregular_river, rectangle, scenario, section }
import ./traces { Trip }

// Returns the bracket of the members whose water is lowest and highest after the mouth.
fn bracket_of(sections: [Section], members: [Scenario]) -> Bracket {
  var patrol = Patrol.new(Batch.at_sea(sections[0].geometry, members), 0)
  patrol.walk(sections, 0, (_, _) => {})
  ranked = List
    .filled_by(members.size, n => patrol.batch.progress(n))
    .sorted_by(progress => (progress.depth, progress.handover.energy))
  trips = [ranked[0], ranked[ranked.size - 1]].map(progress => {
    Trip { progress, leg_count: legs.count(sections.size) - 1, wants_upsets: true }
  })

  outer = traces.follow(sections, 0, trips)
  Bracket.new(ranked[0].forcing, outer[0], outer[1])
}

// Returns the furthest that any member's water is below the lowest one's or above the highest
// one's, or none if the bracket has no bounds.
fn expect_within_bounds(sections: [Section], members: [Scenario]) -> Int? {
  errors = try bracket_of(sections, members).depth_errors(sections)
  profiles = climb.profiles(sections, members)
  ranked = profiles.sorted_by(stages => stages[legs.start(1) - 1].depth)
  (low, high) = (ranked[0], ranked[ranked.size - 1])
  var furthest = 0
  for leg, error in errors {
    for i in legs.start(leg + 1)..min(legs.start(leg + 2), sections.size) {
      for stages in profiles {
        outside = max(low[i].depth - stages[i].depth, stages[i].depth - high[i].depth)
        expect outside <= error and stages[i].is_flagged == low[i].is_flagged
        furthest = max(furthest, outside)
      }
    }
  }

  furthest
}

// Over a long reach, deeper water loses so much less to friction that it ends up lower.
test "the bounds allow for members that swap places" {
  after_reach = each(20, 63, 64, 65)
  sections = List.filled_by(70, i => {
    section(F64(if i < after_reach { i } else { i + 90_000 }), rectangle(10.0, 0.0))
  })

  members = List.filled_by(5, n => scenario(10.0, 1.0 + 0.001 * F64(n)))
  expect expect_within_bounds(sections, members) is some(furthest) and furthest > 100
}

// All of the members have the same water at a weir, but that says nothing about the sections below.
test "a later upset doesn't shrink the bounds" {
  weir = each(21, 30)
  sections = List.filled_by(40, i => {
    bed = if i == weir { 20.0 } else { 0.0 }
    section(F64(if i < 20 { i } else { i + 90_000 }), rectangle(10.0, bed))
  })

  members = List.filled_by(5, n => scenario(10.0, 1.0 + 0.001 * F64(n)))
  expect expect_within_bounds(sections, members) is some(furthest) and furthest > 100
}

test "every member's water is within the bounds, in an irregular river" (_seed: u8) {
  sections = any_irregular_river(has_banks: each(false, true))
  (flow, roughness) = (F64(1 + Sim.below(130)), sim.one_of([0.03, 0.08]))
  (lowest, step) = (F64(Sim.below(8) - 1), sim.one_of([0.000001, 0.001, 0.5]))
  members = List.filled_by(9, n => scenario(flow, lowest + step * F64(n), roughness))
  _ = expect_within_bounds(sections, members)
}

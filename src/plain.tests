import sim
import ./model
import ./shapes {
  any_river, any_scenario, micro, points_of, rectangle, scenario, section, with_floodplain,
}

fn depths(stages: [Stage]) -> List<F64> { stages.map(stage => units.to_float(stage.depth)) }
fn flags(stages: [Stage]) -> List<Bool> { stages.map(stage => stage.is_flagged) }

// A canal that's 50 m wide, with a section every 200 m, and rises 1 in 2,000.
fn canal(size: Size) -> List<Section> {
  List.filled_by(size, i => section(200.0 * F64(i), rectangle(50.0, 0.1 * F64(i))))
}

fn manning_flow(depth: F64) -> F64 {
  50.0 * depth * (50.0 * depth / (50.0 + 2.0 * depth)).pow(2.0 / 3.0) * 0.0005.sqrt() / 0.03
}

test "a backwater curve follows the equation of gradually varied flow, up to normal depth" {
  flow = manning_flow(2.0)
  solved = depths(profile(canal(201), scenario(flow, 5.0)))

  // This integrates dy/dx = (friction slope - bed slope) / (1 - Froude^2), a meter at a time.
  var depth = 5.0
  for meter in 0..8000 {
    if meter % 200 == 0 { expect (solved[meter / 200] - depth).abs() < 0.001 }
    froude_squared = (flow / 50.0).powi(2) / (9.80665 * depth.powi(3))
    depth += 0.0005 * ((flow / manning_flow(depth)).powi(2) - 1.0) / (1.0 - froude_squared)
  }

  expect (solved[200] - 2.0).abs() < 0.00001
}

test "a high sill is flagged at critical depth, and the pool behind it isn't" {
  sections = [0.0, 3.0, 0.0].map(bed => rectangle(10.0, bed))
  river = List.filled_by(3, i => section(F64(i), sections[i]))
  stages = profile(river, scenario(10.0, 2.0))
  expect flags(stages) == [false, true, false]
  expect stages[1].depth == 467_190                 // This is (1 / g)^(1/3).
  expect (depths(stages)[2] - 3.697).abs() < 0.001  // The pool has 1.5 times that over the sill.
  expect flags(profile(river, scenario(10.0, 4.0))) == [false, false, false]
}

test "a sea that's too low for slow flow, or below the bed, is flagged" (sea: i8) {
  stage = profile([section(0.0, rectangle(10.0, 0.0))], scenario(10.0, F64(sea) / 10.0))[0]
  expect stage.is_flagged == (sea < 5)
  expect stage.depth == max(467_190, Int(sea) * 100_000)
}

test "still water is exactly level, and a dry section is flagged" {
  stages = profile(canal(5), scenario(0.0, 0.25))
  expect stages.map(stage => stage.depth) == [250_000, 150_000, 50_000, 1, 1]
  expect flags(stages) == [false, false, false, true, true]
}

test "a trickle through a long lake doesn't gain a micrometer at each section" {
  lake = List.filled_by(500, i => section(F64(i), rectangle(1000.0, -20.0 - F64(i % 3))))
  expect lake[499].level(profile(lake, scenario(0.1, 0.0))[499]) <= 1
}

test "a film of water hands all of its energy to the pool above" {
  river = [
    section(0.0, rectangle(5.0, 0.0)),
    section(800.0, rectangle(5.0, 0.0)),
    section(801.0, rectangle(5.0, -5.0)),
  ]

  stages = profile(river, scenario(0.00001, -1.0))
  expect river[2].level(stages[2]) >= river[1].level(stages[1])
}

// For 30 m3/s, the flow is slow from 0.97 m up to the floodplain at 2 m, and again from 2.03 m.
test "slow flow in the main channel counts, though it would be fast just over the floodplain" {
  river = [section(0.0, with_floodplain(0.0)), section(1.0, with_floodplain(0.0))]
  stages = profile(river, scenario(30.0, 1.5))
  expect flags(stages) == [false, false] and (depths(stages)[1] - 1.5).abs() < 0.01
}

test "the higher of two slow solutions is taken" {
  river = [section(0.0, with_floodplain(0.0)), section(1.0, with_floodplain(0.0))]
  stages = profile(river, scenario(30.0, 1.99, roughness: 0.0))
  expect not stages[1].is_flagged and stages[1].depth > micro(2.03)
}

test "a sliver of fast flow inside a band is found" {
  geometry = Geometry.new(points_of([(0.0, -2.9), (5.0, 1.0), (155.0, 3.1)]))
  expect slow_ranges(geometry, 900.0)
    == [Range { low: 3_388_444, high: 4_054_977 }, Range { low: 4_068_248, high: max_depth }]
}

// This trickle is slow at the ditch's brim and a micrometer above it, but fast in between.
test "a sliver of fast flow that's thinner than a micrometer is found" {
  ditch = points_of([(0.0, 0.0), (0.016, 0.0), (0.016, 0.0008), (1000.0, 0.000801)])
  river = [section(0.0, rectangle(1000.0, -10.0)), section(1.0, ditch)]
  stages = profile(river, scenario(0.000001, 0.0009, roughness: 0.0))
  expect stages[1] == Stage { depth: 900, is_flagged: false }
}

test "a flow that no depth can carry is flagged at the greatest depth" {
  slot = [section(0.0, rectangle(0.000001, 0.0)), section(1e6, rectangle(0.000001, 0.0))]
  expect profile(slot, scenario(1e7, 1.0)) == [Stage { depth: max_depth, is_flagged: true }; 2]

  // This flow is slow at a depth of 1 m, but friction would raise the water by 159 km.
  rough = profile(slot, scenario(0.000001, 1.0, roughness: 2.0))
  expect rough[1] == Stage { depth: max_depth, is_flagged: true }
}

test "the flagged and the overtopped sections are the textbook model's" (_seed: u8) {
  (sections, surveys) = any_river(1 + Sim.below(6), has_banks: each(false, true))
  chosen = any_scenario()
  expected = model.profile(sections.map(each => each.station), surveys, chosen)
  for i, stage in profile(sections, chosen) {
    level = sections[i].level(stage)
    expect stage.is_flagged == expected[i].is_flagged
    expect (level > sections[i].left_dike)
      == (expected[i].level > units.to_float(sections[i].left_dike))
  }
}

// Near critical depth, a micrometer of rounding can grow a hundredfold from one section to the
// next. So each step starts from the solver's own level, whose energy may be up to a micrometer
// less.
test "each level is the textbook model's, rounded up to a micrometer" (_seed: u8) {
  (sections, surveys) = any_river(2 + Sim.below(3), has_banks: each(false, true))
  chosen = any_scenario()
  stages = profile(sections, chosen)
  levels = List.filled_by(stages.size, i => units.to_float(sections[i].level(stages[i])))
  for i in 1..sections.size {
    distance = sections[i].station - sections[i - 1].station
    below = model.end_at(surveys[i - 1], chosen, levels[i - 1], distance)
    highest = model.step(surveys[i], chosen, below)
    lowest = model.step(surveys[i], chosen, model.End { ..below, energy: below.energy - 1e-6 })
    expect lowest.level - 1e-8 <= levels[i] <= highest.level + 1.01e-6
  }
}

// Rounding matters most where something changes, so these depths crowd around those places.
fn telling_depths(geometry: Geometry, ranges: [Range], answer: Depth) -> List<Depth> {
  var places: List<Int> = [answer]
  for range in ranges { places.extend([range.low, range.high]) }
  for i in 0..geometry.bands.size { places.push(geometry.band(i).bottom) }
  for _ in 0..20 { places.push(Sim.below(9_000_000)) }
  places
    .flat_map(place => [-1000, -2, -1, 0, 1, 2, 1000].filter_map(by => Depth.of(place + by)))
    .sorted()
}

// The proof of rule 2 in NOTES.md takes `is_regular` as given.
test "the ranges have the slow depths, and deeper water in one never has less energy" (_seed: u8) {
  (sections, _) = any_river(2, has_banks: each(false, true))
  (chosen, geometry) = (any_scenario(), sections[1].geometry)
  (forcing, reach) = (Forcing.of(chosen), Reach.between(sections[0], sections[1]))
  below = start_at_sea(sections[0].geometry, forcing, chosen.sea).handover
  (balance, ranges) =
    (Balance.new(forcing, reach, below), slow_ranges(geometry, forcing.flow_squared))
  answer = step_upstream(geometry, forcing, reach, below).stage.depth
  tried = telling_depths(geometry, ranges, answer)
  for depth in tried {
    expect geometry.band_at(depth).wetted_at(depth).is_slow(forcing.flow_squared)
      == ranges.any(range => range.low <= depth <= range.high)
  }

  for range in ranges {
    inside = tried.filter(depth => range.low <= depth <= range.high)
    expect inside.map(depth => has_enough(geometry, balance, depth)).is_sorted()
  }
}

// The proof of rule 1 in NOTES.md takes `can_trust` as given, so these try it, on depths where it's
// tightest.
import sim
import ./geometry { max_depth }
import ./river { Scenario, Section }
import ./shapes { any_river, any_scenario, rectangle, scenario, section }

// Returns how many of the depths seemed to be the lowest.
fn expect_trustworthy(sections: [Section], chosen: Scenario) -> Int {
  (geometry, forcing) = (sections[1].geometry, Forcing.of(chosen))
  reach = Reach.between(sections[0], sections[1])
  below = plain.start_at_sea(sections[0].geometry, forcing, chosen.sea).handover
  (balance, ranges) =
    (Balance.new(forcing, reach, below), plain.slow_ranges(geometry, forcing.flow_squared))
  var places: List<Int> = [plain.step_upstream(geometry, forcing, reach, below).stage.depth]
  for range in ranges { places.extend([range.low, range.high]) }
  for i in 0..geometry.bands.size { places.push(geometry.band(i).bottom) }
  slow_from = if ranges.last() is some(top) and top.high == max_depth {
    top.low
  } else {
    max_depth + 1
  }

  var lowest_count = 0
  for depth in places.flat_map(place => [-2, -1, 0, 1, 2].filter_map(by => Depth.of(place + by))) {
    index = geometry.band_index(F64(depth))
    if geometry.slow_limits[..=index].all(limit => forcing.flow_squared >= F64(limit)) { continue }
    trial = trial_at(geometry, balance, depth)
    if trial.froude_squared < max_froude_squared { expect slow_from <= depth }
    if depth > geometry.band(index).bottom and trial.terms.is_surely_lowest() {
      expect slow_from < depth and not has_enough(geometry, balance, depth - 1)
      expect trial.terms.surplus <= 1.0
      lowest_count += 1
    }
  }

  lowest_count
}

test "the lanes' quick tests of a depth can be trusted in a rough river" (_seed: u8) {
  (sections, _) = any_river(2, has_banks: each(false, true))
  _ = expect_trustworthy(sections, any_scenario())
}

// Critical depth is 0.467 m here, and the surplus hardly rises with the depth just above that.
test "the lanes' quick tests can be trusted near critical flow, and in a film" (_seed: u8) {
  flume = List.filled_by(2, i => section(0.001 * F64(i), rectangle(10.0, 0.0)))
  _ = expect_trustworthy(flume, scenario(10.0, 0.467 + 0.000001 * F64(Sim.below(20_000))))
  _ = expect_trustworthy(
    flume,
    scenario(0.000001 * F64(Sim.below(50)), 0.000001 * F64(Sim.below(900))),
  )
}

test "an ordinary answer seems to be the lowest, and its neighbors don't" {
  flume = List.filled_by(2, i => section(100.0 * F64(i), rectangle(10.0, 0.0)))
  expect expect_trustworthy(flume, scenario(10.0, 2.0)) == 1
}

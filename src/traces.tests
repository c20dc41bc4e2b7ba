import ./shapes { lowland_river, scenario }

test "each trip gets the legs that it would on its own, as far as it goes" {
  sections = lowland_river(130, 100.0)
  var trips = List<Trip>(), expected = List<Trace>()
  for n, leg_count in [3, 3, 2, 1, 0] {
    alone = Batch.at_sea(sections[0].geometry, [scenario(100.0 * F64(n), 4.0)])
    var patrol = Patrol.new(alone, 0)
    patrol.walk(sections, 0, (_, _) => {})
    var trace = Trace { first_depth: patrol.leg(0).last_depth, legs: [], upsets: [] }
    trips.push(Trip { progress: patrol.batch.progress(0), leg_count, wants_upsets: true })
    for number in 1..=leg_count {
      patrol.walk(sections, number, (_, _) => {})
      trace.legs.push(patrol.leg(0))
    }

    expected.push(trace)
  }

  expect follow(sections, 0, trips).map(trace => trace.value) == expected
}

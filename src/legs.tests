import ./shapes { rectangle, scenario, section }

test "the legs cover a river, and each lies within one word" (size: u8) {
  legs = count(Int(size) + 1)
  expect start(legs - 1) <= Int(size) < start(legs)
  for number in 0..legs { expect start(number) / 64 == (start(number + 1) - 1) / 64 }
}

// Still water is exactly level, so these clearances are 0.6, 0.5003, -0.002 and -0.001 m.
test "a leg says how close it came to other findings" {
  dikes = [1.6, 1.5003, 0.998, 0.999]
  sections = List.filled_by(4, i => section(F64(i), rectangle(10.0, 0.0), dike: dikes[i]))
  var patrol = Patrol.new(Batch.at_sea(sections[0].geometry, [scenario(0.0, 1.0)]), 500_000)
  patrol.walk(sections, 0, (_, _) => {})
  expect patrol.leg(0) == Leg {
    clearance: -2000,
    weakest: 2,
    first_too_close: 2,
    overtopped: 0b1100,
    flagged: 0,
    last_depth: 1_000_000,
    lead: 1000,
    leeway: 300,
  }
}

fn tally_of(verdicts: [Verdict]) -> Tally {
  var tally = Tally.new([10, 20, 30])
  for index, verdict in verdicts { tally.add(index, Mark { verdict, is_flagged: false }) }
  tally
}

test "a flow that's only flagged isn't safe, and doesn't lose the clearance" {
  tally = tally_of([:flagged, :safe, :flagged, :safe, :safe, :too_close])
  expect tally.conditions == [
    Condition { first_loss: none, limit: Limit { flow: 20, unsafe_below: 1 } },
    Condition { first_loss: 2, limit: Limit { flow: 20, unsafe_below: 0 } },
  ]

  expect tally.overall_limit() == Limit { flow: 20, unsafe_below: 1 }
}

test "each condition can have a safe flow, and the sweep have none" {
  tally = tally_of([:safe, :overtopped, :overtopped, :flagged, :safe, :overtopped])
  expect tally.conditions.map(condition => condition.limit?.flow) == [10, 20]
  expect tally.overall_limit() is none
}

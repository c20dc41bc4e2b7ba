import ./shapes { rectangle, section }

test "every scenario is collected once, in order, over several rounds" {
  sweep = Sweep { flows: List.filled_by(37, i => i), seas: [1000, 2000], roughnesses: [0, 1, 2] }
  study = Study { sections: [section(0.0, rectangle(10.0, 0.0))], sweep, required: 0 }
  var collected = List<(Scenario, Int)>()
  study.run(
    (scenario, stages) => (scenario, Int(stages[0].depth)),
    each => collected.push(each),
    batches_per_round: 3,
  )
  expect collected == List.filled_by(222, i => (sweep.scenario(i), Int(sweep.scenario(i).sea)))
}

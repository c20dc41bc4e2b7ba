import ./shapes { rectangle, section }

test "a fold gets every scenario once, in order" {
  sweep = Sweep { flows: List.filled_by(37, i => i), seas: [1000, 2000], roughnesses: [0, 1, 2] }
  study = Study { sections: [section(0.0, rectangle(10.0, 0.0))], sweep, required: 0 }
  collected = study.fold(
    List<Scenario>(),
    scenarios => scenarios.list(),
    (edit all, take batch) => all.append(batch),
  )
  expect collected == List.filled_by(222, i => sweep.scenario(i))
}

test "every scenario is collected once, in order, over several rounds" {
  sweep = Sweep { flows: List.filled_by(37, i => i), seas: [1000, 2000], roughnesses: [0, 1, 2] }
  study = Study { sections: [section(0.0, rectangle(10.0, 0.0))], sweep, required: 0 }
  var collected = List<(Scenario, Int)>()
  study.run(
    (scenario, stages) => (scenario, Int(stages[0].depth)),
    each => collected.push(each),
    batches_per_round: 3,
  )
  expect collected == List.filled_by(222, i => (sweep.scenario(i), Int(sweep.scenario(i).sea)))
}

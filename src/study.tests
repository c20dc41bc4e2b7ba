import ./shapes { rectangle, section }

test "a fold gets every scenario once, in order" {
  sweep = Sweep { flows: List.filled_by(37, i => i), seas: [1000, 2000], roughnesses: [0, 1, 2] }
  study = Study { sections: [section(0.0, rectangle(10.0, 0.0))], sweep, required: 0 }
  collected = study.fold(
    sweep.size(),
    each(1, 1000),
    List<Scenario>(),
    (start, end) => sweep.scenarios(start, end),
    (edit all, take batch) => all.append(batch),
  )
  expect collected == List.filled_by(222, i => sweep.scenario(i))
}

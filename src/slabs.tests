import sim
import ./shapes { rectangle, section }

// The river is one section, so each clearance gives away the sea level.
test "the slabs have every scenario once, in its own place" (_seed: u8) {
  sweep = Sweep {
    flows: List.filled_by(1 + Sim.below(4), i => i),
    seas: List.filled_by(sim.one_of([1, 2, 64, 65, 131]), i => 1_000_000 + i),
    roughnesses: List.filled_by(1 + Sim.below(3), i => i),
  }

  study = Study { sections: [section(0.0, rectangle(10.0, 0.0), dike: 2.0)], sweep, required: 0 }
  var start = 0
  most_families = 1 + Sim.below(30)
  while start < sweep.size() {
    slab = Slab.starting_at(start, sweep, most_families)
    clearances = slab.solve(
      study,
      :verdict,
      solved => List.filled_by(solved.size(), n => solved.margin(n).clearance),
    )
    expect clearances.size <= most_families
    expect clearances.sum(each => each.size) == slab.end - start
    for index in start..slab.end {
      (chosen, (number, position)) = (sweep.scenario(index), slab.place(index))
      expect slab.index(number, position) == index
      expect slab.index(number, clearances[number].size) >= slab.end
        or clearances[number].size == slab.seas
      family = slab.family(sweep, number)
      expect (family.flow, family.roughness) == (chosen.flow, chosen.roughness)
      expect clearances[number][position] == 2_000_000 - chosen.sea
    }

    start = slab.end
  }
}

// Takes scenarios from the sea to the last section, side by side in the lanes.
import ./energy { Forcing }
import ./evidence { is_profile, is_run }
import ./geometry { to_depth }
import ./lanes { Batch, width }
import ./plain { Step }
import ./river { Scenario, Section, Stage }

pub type Climb {
  pub readonly sections: [Section],
  pub readonly scenarios: [Scenario],
  pub readonly batch: Batch,
  pub readonly count: Size,  // of the sections that are solved
  runs: ProofOnly<List<List<Step>>>,
}
  claim 1 <= @count <= @sections.size, @batch.size == @scenarios.size, @runs.size == @scenarios.size
  claim every n in 0..@scenarios.size {
    @runs[n].size == @count
      and identical(@runs[n][@count - 1], @batch.last_step(n))
      and identical(@batch.forcing(n), Forcing.of(@scenarios[n]))
      and is_run(@runs[n], @sections, @scenarios[n])
  }

// A scenario's water at each section so far.
pub spec fn Climb.water(self, n: Int) -> [Stage] {
  opaque

  require 0 <= n < @scenarios.size
  claim result.size == @count, result[@count - 1] == @batch.stage(n)
  claim if @count == @sections.size { is_profile(result, @sections, @scenarios[n]) } by {
    evidence.run_gives_profile(@runs[n], result, @sections, @scenarios[n])
  }

  @runs[n].map(step => step.stage)
}

// Solves the first section.
pub fn Climb.new(sections: [Section], scenarios: [Scenario]) -> Climb {
  require sections.size > 0
  claim identical(result.sections, sections), result.scenarios == scenarios, result.count == 1

  batch = Batch.at_sea(sections[0].geometry, scenarios)
  spec runs = range_list(0, batch.size).map(n => [batch.last_step(n)])
  Climb { sections, scenarios, batch, count: 1, runs: proof_only(runs) }
}

// Solves the next section.
pub fn Climb.step(edit self) {
  require @count < @sections.size
  claim identical(@sections, old @sections), @scenarios == old @scenarios, @count == old @count + 1
  claim every n in 0..@scenarios.size { @water(n) == (old self).water(n) + [@batch.stage(n)] }

  @batch.step(@sections, @count)
  @runs = proof_only(range_list(0, @batch.size).map(n => @runs[n] + [@batch.last_step(n)]))
  @count += 1
}

// Returns the water at each section, for each scenario.
pub fn profiles(sections: [Section], scenarios: [Scenario]) -> List<List<Stage>> {
  require sections.size > 0
  claim result.size == scenarios.size
  claim every n in 0..scenarios.size { is_profile(result[n], sections, scenarios[n]) }

  var all = List.filled_by(scenarios.size, _ => List<Stage>())
  for edit stages in all { stages.reserve(sections.size) }
  var climb = Climb.new(sections, scenarios)
  for i in 0..sections.size {
    invariant identical(climb.sections, sections),
      climb.scenarios == scenarios,
      climb.count == max(i, 1)
    invariant every n in 0..all.size { all[n] == climb.water(n)[..i] }

    if i > 0 { climb.step() }
    add_stages(edit all, climb.batch)
  }

  all
}

fn add_stages(edit all: [List<Stage>], batch: Batch) {
  require all.size == batch.size
  claim all.size == batch.size
  claim every n in 0..all.size { all[n] == (old all)[n] + [batch.stage(n)] }

  for n, edit stages in all {
    stages.push(Stage {
      depth: to_depth(batch.groups[n / width].depth[n % width]),
      is_flagged: false,
    })
  }

  for done, n in batch.flagged {
    invariant every m in 0..all.size {
      all[m]
        == (old all)[m]
          + [Stage { depth: batch.stage(m).depth, is_flagged: batch.flagged[..done].has(m) }]
    }

    edit stages = all[n]
    stages[stages.size - 1].is_flagged = true
  }
}

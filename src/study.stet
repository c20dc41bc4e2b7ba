// Runs every scenario of a sweep on a river, on all cores.
import cores
import parallel
import ./lanes
import ./plain
import ./river { Scenario, Section, Stage }
import ./sweep { Sweep }
import ./units { Clearance }

const batch_size = lanes.width

// A wide batch shares the cost of fetching each section, but its lanes have to stay in the cache.
// Its results can have a bit or two for each water level, so on a long river it's narrower.
const most_scenarios = 4096
const most_levels = 1 << 24

pub data Study {
  sections: List<Section>,
  sweep: Sweep,
  required: Clearance,
  is_plain: Bool = false,
} where sections.size > 0

pub fn Study.profiles(self, scenarios: [Scenario]) -> List<List<Stage>> {
  if @is_plain {
    scenarios.map(scenario => plain.profile(@sections, scenario))
  } else {
    lanes.profiles(@sections, scenarios)
  }
}

// Passes the scenarios to `solve` a batch at a time, on any core, and the results to `add`, in
// order. Only a few batches' results are in memory at a time.
pub fn Study.fold<S: Owned, R: Copy + Owned, E: Copy>(
  self,
  take initial: S,
  solve: concurrent fn([Scenario]) -> R,
  add: concurrent fn(edit S, take R) fails E,
) -> S {
  count = @sweep.size()
  most = min(most_scenarios, most_levels / @sections.size)
  size = max(min(count / (8 * cores.count()), most), 1).round_up(lanes.width)
  (total, _) = cores.fold_stream(
    0,
    (edit next) => if next < count { replace(edit next, next + size) } else { none },
    :in_order,
    initial,
    (take start) => solve(@sweep.scenarios(start, min(start + size, count))),
    add,
  )

  total
}

// Returns how many batches have about this many water levels, but at least a few, to keep cores
// busy.
pub fn Study.batches_with(self, levels: Int) -> Int { max(4, levels / batch_size / @sections.size) }

// Passes each scenario's profile to `digest`, on any core, and the results to `collect`, in order.
// Only one round's results are in memory at a time.
pub fn Study.run<R: Owned, E>(
  self,
  digest: pure fn(Scenario, [Stage]) -> R,
  collect: fn(R) fails E,
  batches_per_round: Int,
) {
  require batches_per_round > 0

  batch_count = @sweep.size().ceil_div(batch_size)
  for first_batch in 0..batch_count by batches_per_round {
    batches = parallel.filled_by(min(batches_per_round, batch_count - first_batch), batch => {
      start = (first_batch + batch) * batch_size
      scenarios = @sweep.scenarios(start, min(start + batch_size, @sweep.size()))
      profiles = @profiles(scenarios)
      List.filled_by(scenarios.size, i => digest(scenarios[i], profiles[i]))
    })

    for batch in batches {
      for digested in batch { collect(digested) }
    }
  }
}

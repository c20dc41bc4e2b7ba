// Runs every scenario of a sweep on a river, on all cores.
import cores
import ./lanes
import ./plain
import ./river { Scenario, Section, Stage }
import ./sweep { Sweep }
import ./units { Clearance }

// A wide batch shares the cost of fetching each section, but its lanes have to stay in the cache.
const most_scenarios = 4096

pub data Study {
  sections: List<Section>,
  sweep: Sweep,
  required: Clearance,
  is_plain: Bool = false,
} where sections.size > 0

pub fn Study.profiles(self, scenarios: [Scenario]) -> List<List<Stage>> {
  if @is_plain {
    scenarios.map(scenario => plain.profile(@sections, scenario))
  } else {
    lanes.profiles(@sections, scenarios)
  }
}

// Returns how many scenarios to solve together. They have at most `most_levels` water levels,
// unless they're a single group of lanes, and are few enough to leave work for every core.
pub fn Study.batch_size(self, most_levels: Int) -> Int {
  most = min(min(most_scenarios, most_levels / @sections.size), @sweep.size() / (4 * cores.count()))
  max(most / lanes.width, 1) * lanes.width
}

// Passes the scenarios to `solve` a batch at a time, on any core, and the results to `add`, in
// order. Only a few batches' results are in memory at a time.
pub fn Study.fold<S: Owned, R: Copy + Owned, E: Copy>(
  self,
  most_levels: Int,
  take initial: S,
  solve: concurrent fn([Scenario]) -> R,
  add: concurrent fn(edit S, take R) fails E,
) -> S {
  count = @sweep.size()
  size = @batch_size(most_levels)
  (total, _) = cores.fold_stream(
    0,
    (edit next) => if next < count { replace(edit next, next + size) } else { none },
    :in_order,
    initial,
    (take start) => solve(@sweep.scenarios(start, min(start + size, count))),
    add,
  )

  total
}

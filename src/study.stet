// Runs every scenario of a sweep on a river, on all cores.
import cores
import ./climb
import ./lanes
import ./plain
import ./river { Scenario, Section, Stage }
import ./safety { Margin }
import ./sweep { Sweep }
import ./units { Clearance }
import ./watch

// A wide batch shares the cost of fetching each section, but its lanes have to stay in the cache.
const most_scenarios = 4096

pub data Study {
  sections: List<Section>,
  sweep: Sweep,
  required: Clearance,
  is_plain: Bool = false,
  warnings: List<Text> = [],  // about the survey, a line each
} where sections.size > 0 and sections.any(section => section.is_picked)

pub fn Study.profiles(self, scenarios: [Scenario]) -> List<List<Stage>> {
  claim if @is_plain { lanes.Batch.step never called }

  if @is_plain {
    scenarios.map(scenario => plain.profile(@sections, scenario))
  } else {
    climb.profiles(@sections, scenarios)
  }
}

pub fn Study.margins(self, scenarios: [Scenario]) -> List<Margin> {
  claim if @is_plain { lanes.Batch.step never called }

  if @is_plain { return watch.plain_margins(@sections, scenarios) }
  lanes.with_similar_together(scenarios, sorted => watch.margins(@sections, sorted))
}

// Cuts `count` scenarios into batches. Passes each one's start and end to `solve`, on any core, and
// the results to `add`, in order. Only a few batches' results are in memory at a time.
//
// A batch has at most `most_levels` water levels, unless it's a single group of lanes.
pub fn Study.fold<S: Owned, R: Copy + Owned, E: Copy>(
  self,
  count: Int,
  most_levels: Int,
  take initial: S,
  solve: concurrent fn(Int, Int) -> R,
  add: concurrent fn(edit S, take R) fails E,
) -> S {
  most = min(min(most_scenarios, most_levels / @sections.size), count / (4 * cores.count()))
  size = max(most / lanes.width, 1) * lanes.width
  (total, _) = cores.fold_stream(
    0,
    (edit next) => if next < count { replace(edit next, next + size) } else { none },
    :in_order,
    initial,
    (take start) => solve(start, min(start + size, count)),
    add,
  )

  total
}

// Solves a whole sweep, and keeps just what the summary reports.
import parallel
import ./closest { Approach, Floor }
import ./lanes
import ./river { Scenario }
import ./safety { Stretch, Verdict }
import ./slabs { Slab }
import ./study { Study }
import ./tally { Mark, Tally, loses_clearance }

// A slab's digests take about 170 bytes for each family.
const most_families = 1 << 17

// With fewer sea levels than this, it's quickest to solve every scenario in full.
const least_family = 4

pub data Overview {
  tally: Tally,
  first_losses: List<Judged>,  // for each condition that loses the clearance, its lowest such flow
  weakest: Judged,
}

// A scenario whose weakest stretch may be printed, and the number of its condition.
pub data Judged { scenario: Scenario, condition: Size, verdict: Verdict, stretch: Stretch }

pub fn Overview.of(study: Study) -> Overview {
  all = if study.is_plain or study.sweep.seas.size < least_family {
    tally_singly(study)
  } else {
    tally_by_family(study)
  }

  if all.tally.size() != study.sweep.size() { panic("every scenario has been tallied") }
  first_losses = judge(study, first_loss_indexes(all.tally))
  weakest = match all.closest {
    some(approach) => weakest_of(judge(study, [approach.index]))
    none => weakest_of(first_losses)
  }

  Overview { tally: all.tally, first_losses, weakest }
}

// The closest approach is none if any scenario loses the clearance, since it isn't reported then.
type Tallied { tally: Tally, closest: Approach? = none }

fn tally_singly(study: Study) -> Tallied {
  sweep = study.sweep
  var all = study.fold(
    sweep.size(),
    Int.max_value(),
    Tallied { tally: Tally.new(sweep.flows) },
    (start, end) => (start, study.margins(sweep.scenarios(start, end))),
    (edit so_far, take batch) => for n, margin in batch.1 {
      index = batch.0 + n
      so_far.tally.add(index, Mark.of(margin, study.required))
      so_far.closest = Approach { clearance: margin.clearance, index }.or_closer(so_far.closest)
    },
  )

  if all.tally.has_loss() { all.closest = none }
  all
}

// What's kept of a solved family: each member's mark, and the lowest floor.
type Digest { marks: List<Mark>, floor: Floor }

fn tally_by_family(study: Study) -> Tallied {
  proved require not study.is_plain

  sweep = study.sweep
  var all = Tallied { tally: Tally.new(sweep.flows) }, next = 0
  while next < sweep.size() {
    slab = Slab.starting_at(next, sweep, most_families)
    digests = slab.solve(study, :verdict, family => Digest {
      marks: List.filled_by(family.size(), n => Mark.of(family.margin(n), study.required)),
      floor: Floor.of(family),
    })

    for index in slab.start..slab.end {
      (family, position) = slab.place(index)
      all.tally.add(index, digests[family].marks[position])
    }

    all.closest = if all.tally.has_loss() {
      none
    } else {
      closest.in_slab(study, slab, digests.map(digest => digest.floor), all.closest)
    }

    next = slab.end
  }

  all
}

fn first_loss_indexes(tally: Tally) -> List<Int> {
  var indexes = List<Int>()
  for number, condition in tally.conditions {
    if condition.first_loss is some(n) { indexes.push(number * tally.flows.size + n) }
  }

  indexes
}

// Only a few scenarios' stretches are printed, so those are solved again to find them. This takes
// their indexes in the sweep.
fn judge(study: Study, indexes: [Int]) -> List<Judged> {
  parallel
    .map(indexes.chunks(lanes.width).list(), batch => {
      scenarios = batch.map(index => study.sweep.scenario(index))
      profiles = study.profiles(scenarios)
      List.filled_by(profiles.size, n => {
        outcome = safety.judge(study.sections, profiles[n], study.required)
        Judged {
          scenario: scenarios[n],
          condition: batch[n] / study.sweep.flows.size,
          verdict: outcome.verdict,
          stretch: outcome.weakest,
        }
      })
    })
    .flatten()
}

// Returns the lowest flow that loses the clearance, or else the scenario that comes closest.
fn weakest_of(all: [Judged]) -> Judged {
  claim all.has(result)
  claim every other in all { not is_weaker(other, result) }

  losing = all.filter(judged => loses_clearance(judged.verdict))
  losing.min_by(judged => (judged.scenario.flow, judged.stretch.clearance))
    else all.min_by(judged => judged.stretch.clearance)
    else panic("a sweep has a scenario")
}

spec fn is_weaker(one: Judged, other: Judged) -> Bool {
  is_closer = one.stretch.clearance < other.stretch.clearance
  match (one.verdict, other.verdict) {
    (:safe | :flagged, :safe | :flagged) => is_closer
    (:safe | :flagged, _) => false
    (_, :safe | :flagged) => true
    else => one.scenario.flow < other.scenario.flow
      or (one.scenario.flow == other.scenario.flow and is_closer)
  }
}

// The report for people: the weakest stretch of dike, and the largest safe flows.
import parallel
import unicode
import ./lanes
import ./readings
import ./river { Scenario, Section, stretch_text }
import ./safety { Margin, Stretch, Verdict }
import ./slabs { Slab }
import ./study { Study }
import ./sweep { Sweep }
import ./tally { Condition, Limit, Mark, Tally, loses_clearance }
import ./units { Clearance, Flow }
import ./watch

// A slab's marks take about 150 bytes for each family.
const most_families = 1 << 17

// With fewer sea levels than this, it's quickest to solve every scenario in full.
const least_family = 4

// A condition's weakest scenario, which is the lowest flow that loses the clearance, or else the
// one that comes closest.
type Judged { scenario: Scenario, verdict: Verdict, stretch: Stretch }

pub fn report(study: Study) -> Text {
  (tally, closest) = if study.is_plain or study.sweep.seas.size < least_family {
    tally_singly(study)
  } else {
    tally_by_family(study)
  }

  if tally.size() != study.sweep.size() { panic("every scenario has been tallied") }
  judged = judge(study, List.filled_by(tally.conditions.size, number => {
    first_loss = tally.conditions[number].first_loss.map(n => number * tally.flows.size + n)
    study.sweep.scenario(first_loss else closest.of_condition[number].1)
  }))

  [
    counts_text(study, tally),
    weakest_text(study.sections, weakest_of(judged)),
    limit_text(tally.overall_limit()),
    conditions_table(study.sections, tally.conditions, judged),
  ].join("\n")
}

fn tally_singly(study: Study) -> (Tally, Closest) {
  sweep = study.sweep
  study.fold(
    sweep.size(),
    Int.max_value(),
    (Tally.new(sweep.flows), Closest.new(sweep)),
    (start, end) => (start, margins_of(study, sweep.scenarios(start, end))),
    (edit totals, take batch) => for n, margin in batch.1 {
      totals.0.add(batch.0 + n, Mark.of(margin, study.required))
      totals.1.add(sweep, batch.0 + n, margin)
    },
  )
}

// A family's members have no exact clearances, so the conditions that need them are solved again.
fn tally_by_family(study: Study) -> (Tally, Closest) {
  proved require not study.is_plain

  sweep = study.sweep
  var tally = Tally.new(sweep.flows), next = 0
  while next < sweep.size() {
    slab = Slab.starting_at(next, sweep, most_families)
    marks = slab.solve(study, :verdict, family => {
      List.filled_by(family.size(), n => Mark.of(family.margin(n), study.required))
    })

    for index in slab.start..slab.end {
      (family, position) = slab.place(index)
      tally.add(index, marks[family][position])
    }

    next = slab.end
  }

  holding = List
    .filled_by(tally.conditions.size, number => number)
    .filter(number => tally.conditions[number].first_loss is none)
  (tally, closest_in(study, holding))
}

// Solves every flow of the conditions that have these numbers.
fn closest_in(study: Study, conditions: [Int]) -> Closest {
  (sweep, flows) = (study.sweep, study.sweep.flows.size)
  study.fold(
    conditions.size * flows,
    Int.max_value(),
    Closest.new(sweep),
    (start, end) => {
      indexes = List.filled_by(
        end - start,
        n => conditions[(start + n) / flows] * flows + (start + n) % flows,
      )
      margins = margins_of(study, indexes.map(index => sweep.scenario(index)))
      (indexes, margins)
    },
    (edit closest, take batch) => for n, index in batch.0 { closest.add(sweep, index, batch.1[n]) },
  )
}

fn margins_of(study: Study, scenarios: [Scenario]) -> List<Margin> {
  claim if study.is_plain { lanes.Batch.step never called }

  if study.is_plain { return watch.plain_margins(study.sections, scenarios) }
  lanes.with_similar_together(scenarios, sorted => watch.margins(study.sections, sorted))
}

// Only a few scenarios' stretches are printed, so those are solved again to find them.
fn judge(study: Study, scenarios: [Scenario]) -> List<Judged> {
  parallel
    .map(scenarios.chunks(lanes.width).list(), some_scenarios => {
      profiles = study.profiles(some_scenarios)
      List.filled_by(profiles.size, n => {
        outcome = safety.judge(study.sections, profiles[n], study.required)
        Judged { scenario: some_scenarios[n], verdict: outcome.verdict, stretch: outcome.weakest }
      })
    })
    .flatten()
}

// Each condition's least clearance so far, and the index of the first scenario that has it.
type Closest { of_condition: List<(Int, Int)> }

fn Closest.new(sweep: Sweep) -> Closest {
  Closest { of_condition: List.filled(sweep.size() / sweep.flows.size, (Int.max_value(), 0)) }
}

fn Closest.add(edit self, sweep: Sweep, index: Int, margin: Margin) {
  edit least = @of_condition[index / sweep.flows.size]
  if margin.clearance < least.0 { least = (margin.clearance, index) }
}

// Returns the lowest flow that loses the clearance, or else the scenario that comes closest.
fn weakest_of(all: [Judged]) -> Judged {
  claim all.has(result)
  claim every other in all { not is_weaker(other, result) }

  losing = all.filter(judged => loses_clearance(judged.verdict))
  losing.min_by(judged => (judged.scenario.flow, judged.stretch.clearance))
    else all.min_by(judged => judged.stretch.clearance)
    else panic("a sweep has a scenario")
}

spec fn is_weaker(one: Judged, other: Judged) -> Bool {
  is_closer = one.stretch.clearance < other.stretch.clearance
  match (one.verdict, other.verdict) {
    (:safe | :flagged, :safe | :flagged) => is_closer
    (:safe | :flagged, _) => false
    (_, :safe | :flagged) => true
    else => one.scenario.flow < other.scenario.flow
      or (one.scenario.flow == other.scenario.flow and is_closer)
  }
}

fn counts_text(study: Study, tally: Tally) -> Text {
  counts = Verdict.all.reversed().map(
    verdict => "{tally.by_verdict[Int(verdict)].with_commas()} {verdict.name.replace("_", " ")}"
  )
  sections = sections_text(study.sections)
  var text = "{sections}, with a required clearance of {units.text(study.required)} m\n"
  for warning in study.warnings { text.add("{warning}\n") }
  text.add("{study.sweep.size().with_noun("scenario", "scenarios")}: {counts.join(", ")}\n")
  if tally.with_flags > 0 {
    text.add(
      "  In all, {tally.with_flags.with_noun("has", "have")} a section with no slow, deep flow. "
    )
    text.add("Levels from there upstream are estimates.\n")
  }

  text
}

fn sections_text(sections: [Section]) -> Text {
  all = sections.size.with_noun("section", "sections")
  picked = List.filled_by(sections.size, i => i).filter(i => sections[i].is_picked)
  if picked.size == sections.size { return all }
  stretch = stretch_text(sections, picked[0], picked[picked.size - 1])
  "{picked.size.with_commas()} of {all} (station {stretch})"
}

fn weakest_text(sections: [Section], weakest: Judged) -> Text {
  (scenario, stretch) = (weakest.scenario, weakest.stretch)
  worst = sections[stretch.worst]
  dike = if worst.left_dike == worst.right_dike {
    "both dikes"
  } else if worst.left_dike < worst.right_dike {
    "the left dike"
  } else {
    "the right dike"
  }

  event = if loses_clearance(weakest.verdict) {
    "It loses its clearance first,"
  } else {
    "It keeps its clearance, but comes closest"
  }

  (flow, sea) = (units.text(scenario.flow), units.text(scenario.sea))
  var clearance = List<u8>()
  units.add_millimeters(edit clearance, readings.clearance_millimeters(stretch.clearance))
  """
    Weakest stretch: station {stretch_text(sections, stretch.first, stretch.last)}
      {event} at {flow} m3/s, with sea level {sea} and roughness {units.text(scenario.roughness)}.
      That leaves {clearance.utf8_lossy()} m on {dike} at station {units.text(worst.station)}.

    """
}

fn limit_text(overall: Limit?) -> Text {
  start = "Largest flow that's safe at every sea level and roughness"
  limit = overall else return "{start}: none\n"
  var text = "{start}: {units.text(limit.flow)} m3/s\n"
  if limit.unsafe_below > 0 {
    smaller = limit.unsafe_below.with_noun("smaller flow isn't", "smaller flows aren't")
    text.add("  But {smaller} always safe.\n")
  }

  text
}

fn conditions_table(sections: [Section], conditions: [Condition], weakest: [Judged]) -> Text {
  var rows: List<List<Text>> = [
    ["sea", "roughness", "largest safe flow", "smaller but unsafe", "too close from", "at station"],
  ]

  for i, condition in conditions {
    scenario = weakest[i].scenario
    var row: List<Text> = [units.text(scenario.sea), units.text(scenario.roughness)]
    if condition.limit is some(limit) {
      row.extend([units.text(limit.flow), "{limit.unsafe_below}"])
    } else {
      row.extend(["none", "-"])
    }

    if loses_clearance(weakest[i].verdict) {
      stretch = weakest[i].stretch
      row.extend([units.text(scenario.flow), stretch_text(sections, stretch.first, stretch.last)])
    } else {
      row.extend(["never", "-"])
    }

    rows.push(row)
  }

  unicode.format_table(rows, [:right, :right, :right, :right, :right, :left])
}

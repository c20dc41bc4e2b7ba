// The report for people: the weakest stretch of dike, and the largest safe flows.
import parallel
import unicode
import ./closest { Approach, Floor }
import ./lanes
import ./readings
import ./river { Scenario, Section, stretch_text }
import ./safety { Stretch, Verdict }
import ./slabs { Slab }
import ./study { Study }
import ./tally { Condition, Limit, Mark, Tally, loses_clearance }
import ./units

// A slab's digests take about 170 bytes for each family.
const most_families = 1 << 17

// With fewer sea levels than this, it's quickest to solve every scenario in full.
const least_family = 4

// A scenario whose weakest stretch may be printed.
type Judged { scenario: Scenario, verdict: Verdict, stretch: Stretch }

pub fn report(study: Study) -> Text {
  Tallied { tally, closest: approach } = if study.is_plain or study.sweep.seas.size < least_family {
    tally_singly(study)
  } else {
    tally_by_family(study)
  }

  if tally.size() != study.sweep.size() { panic("every scenario has been tallied") }
  var named = List<Int>()
  for number, condition in tally.conditions {
    if condition.first_loss is some(n) { named.push(number * tally.flows.size + n) }
  }

  if approach is some(only) { named.push(only.index) }
  judged = judge(study, named.map(index => study.sweep.scenario(index)))
  [
    counts_text(study, tally),
    weakest_text(study.sections, weakest_of(judged)),
    limit_text(tally.overall_limit()),
    conditions_table(study, tally.conditions, judged),
  ].join("\n")
}

// The closest approach is none if any scenario loses the clearance, since it isn't reported then.
type Tallied { tally: Tally, closest: Approach? = none }

fn tally_singly(study: Study) -> Tallied {
  sweep = study.sweep
  var all = study.fold(
    sweep.size(),
    Int.max_value(),
    Tallied { tally: Tally.new(sweep.flows) },
    (start, end) => (start, study.margins(sweep.scenarios(start, end))),
    (edit so_far, take batch) => for n, margin in batch.1 {
      index = batch.0 + n
      so_far.tally.add(index, Mark.of(margin, study.required))
      so_far.closest = Approach { clearance: margin.clearance, index }.or_closer(so_far.closest)
    },
  )

  if all.tally.has_loss() { all.closest = none }
  all
}

// What's kept of a solved family: each member's mark, and the lowest floor.
type Digest { marks: List<Mark>, floor: Floor }

fn tally_by_family(study: Study) -> Tallied {
  proved require not study.is_plain

  sweep = study.sweep
  var all = Tallied { tally: Tally.new(sweep.flows) }, next = 0
  while next < sweep.size() {
    slab = Slab.starting_at(next, sweep, most_families)
    digests = slab.solve(study, :verdict, family => Digest {
      marks: List.filled_by(family.size(), n => Mark.of(family.margin(n), study.required)),
      floor: Floor.of(family),
    })

    for index in slab.start..slab.end {
      (family, position) = slab.place(index)
      all.tally.add(index, digests[family].marks[position])
    }

    all.closest = if all.tally.has_loss() {
      none
    } else {
      closest.in_slab(study, slab, digests.map(digest => digest.floor), all.closest)
    }

    next = slab.end
  }

  all
}

// Only a few scenarios' stretches are printed, so those are solved again to find them.
fn judge(study: Study, scenarios: [Scenario]) -> List<Judged> {
  parallel
    .map(scenarios.chunks(lanes.width).list(), some_scenarios => {
      profiles = study.profiles(some_scenarios)
      List.filled_by(profiles.size, n => {
        outcome = safety.judge(study.sections, profiles[n], study.required)
        Judged { scenario: some_scenarios[n], verdict: outcome.verdict, stretch: outcome.weakest }
      })
    })
    .flatten()
}

// Returns the lowest flow that loses the clearance, or else the scenario that comes closest.
fn weakest_of(all: [Judged]) -> Judged {
  claim all.has(result)
  claim every other in all { not is_weaker(other, result) }

  losing = all.filter(judged => loses_clearance(judged.verdict))
  losing.min_by(judged => (judged.scenario.flow, judged.stretch.clearance))
    else all.min_by(judged => judged.stretch.clearance)
    else panic("a sweep has a scenario")
}

spec fn is_weaker(one: Judged, other: Judged) -> Bool {
  is_closer = one.stretch.clearance < other.stretch.clearance
  match (one.verdict, other.verdict) {
    (:safe | :flagged, :safe | :flagged) => is_closer
    (:safe | :flagged, _) => false
    (_, :safe | :flagged) => true
    else => one.scenario.flow < other.scenario.flow
      or (one.scenario.flow == other.scenario.flow and is_closer)
  }
}

fn counts_text(study: Study, tally: Tally) -> Text {
  counts = Verdict.all.reversed().map(
    verdict => "{tally.by_verdict[Int(verdict)].with_commas()} {verdict.name.replace("_", " ")}"
  )
  sections = sections_text(study.sections)
  var text = "{sections}, with a required clearance of {units.text(study.required)} m\n"
  for warning in study.warnings { text.add("{warning}\n") }
  text.add("{study.sweep.size().with_noun("scenario", "scenarios")}: {counts.join(", ")}\n")
  if tally.with_flags > 0 {
    text.add(
      "  In all, {tally.with_flags.with_noun("has", "have")} a section with no slow, deep flow. "
    )
    text.add("Levels from there upstream are estimates.\n")
  }

  text
}

fn sections_text(sections: [Section]) -> Text {
  all = sections.size.with_noun("section", "sections")
  picked = List.filled_by(sections.size, i => i).filter(i => sections[i].is_picked)
  if picked.size == sections.size { return all }
  stretch = stretch_text(sections, picked[0], picked[picked.size - 1])
  "{picked.size.with_commas()} of {all} (station {stretch})"
}

fn weakest_text(sections: [Section], weakest: Judged) -> Text {
  (scenario, stretch) = (weakest.scenario, weakest.stretch)
  worst = sections[stretch.worst]
  dike = if worst.left_dike == worst.right_dike {
    "both dikes"
  } else if worst.left_dike < worst.right_dike {
    "the left dike"
  } else {
    "the right dike"
  }

  event = if loses_clearance(weakest.verdict) {
    "It loses its clearance first,"
  } else {
    "It keeps its clearance, but comes closest"
  }

  (flow, sea) = (units.text(scenario.flow), units.text(scenario.sea))
  var clearance = List<u8>()
  units.add_millimeters(edit clearance, readings.clearance_millimeters(stretch.clearance))
  """
    Weakest stretch: station {stretch_text(sections, stretch.first, stretch.last)}
      {event} at {flow} m3/s, with sea level {sea} and roughness {units.text(scenario.roughness)}.
      That leaves {clearance.utf8_lossy()} m on {dike} at station {units.text(worst.station)}.

    """
}

fn limit_text(overall: Limit?) -> Text {
  start = "Largest flow that's safe at every sea level and roughness"
  limit = overall else return "{start}: none\n"
  var text = "{start}: {units.text(limit.flow)} m3/s\n"
  if limit.unsafe_below > 0 {
    smaller = limit.unsafe_below.with_noun("smaller flow isn't", "smaller flows aren't")
    text.add("  But {smaller} always safe.\n")
  }

  text
}

// `judged` has the first loss of each condition that has one, in order.
fn conditions_table(study: Study, conditions: [Condition], judged: [Judged]) -> Text {
  var rows: List<List<Text>> = [
    ["sea", "roughness", "largest safe flow", "smaller but unsafe", "too close from", "at station"],
  ]

  var losses = 0
  for i, condition in conditions {
    scenario = study.sweep.scenario(i * study.sweep.flows.size)
    var row: List<Text> = [units.text(scenario.sea), units.text(scenario.roughness)]
    if condition.limit is some(limit) {
      row.extend([units.text(limit.flow), "{limit.unsafe_below}"])
    } else {
      row.extend(["none", "-"])
    }

    if condition.first_loss is not none {
      (flow, stretch) = (judged[losses].scenario.flow, judged[losses].stretch)
      row.extend([units.text(flow), stretch_text(study.sections, stretch.first, stretch.last)])
      losses += 1
    } else {
      row.extend(["never", "-"])
    }

    rows.push(row)
  }

  unicode.format_table(rows, [:right, :right, :right, :right, :right, :left])
}

// The report for people: the weakest stretch of dike, and the largest safe flows.
import parallel
import unicode
import ./lanes
import ./river { Scenario, Section }
import ./safety { Margin, Stretch, Verdict }
import ./study { Study }
import ./readings
import ./units { Flow }
import ./watch

type Judged { scenario: Scenario, margin: Margin, verdict: Verdict }

// What was found for one sea level and roughness.
type Condition { weakest: Judged, limit: Limit? }

type Limit { flow: Flow, unsafe_below: Size }

type Tally {
  by_verdict: [Int; 4] = [0; 4],
  with_flags: Int = 0,
  conditions: List<Condition> = [],
  is_always_safe: List<Bool>,  // for each flow
  pending: List<Judged> = [],  // the flows so far of the next condition
}

pub fn report(study: Study) -> Text {
  flows = study.sweep.flows
  tally = study.fold(
    Int.max_value(),
    Tally { is_always_safe: List.filled(flows.size, true) },
    scenarios => judge_all(study, scenarios),
    (edit tally, take batch) => for judged in batch { tally.add(flows, judged) },
  )

  weakest = weakest_of(tally.conditions.map(condition => condition.weakest))
  [
    counts_text(study, tally),
    weakest_text(study.sections, weakest, weakest_stretches(study, [weakest.scenario])[0]),
    limit_text(limit_of(flows, tally.is_always_safe)),
    conditions_table(study, tally.conditions),
  ].join("\n")
}

fn judge_all(study: Study, scenarios: [Scenario]) -> List<Judged> {
  margins = if study.is_plain {
    watch.plain_margins(study.sections, scenarios)
  } else {
    lanes.with_similar_together(scenarios, sorted => watch.margins(study.sections, sorted))
  }

  List.filled_by(scenarios.size, n => Judged {
    scenario: scenarios[n],
    margin: margins[n],
    verdict: margins[n].verdict(study.required),
  })
}

// Only a few scenarios' stretches are printed, so those are solved again to find them.
fn weakest_stretches(study: Study, scenarios: [Scenario]) -> List<Stretch> {
  parallel
    .map(scenarios.chunks(lanes.width).list(), some_scenarios => {
      study.profiles(some_scenarios)
        .map(stages => safety.judge(study.sections, stages, study.required).weakest)
    })
    .flatten()
}

// Takes the scenarios in the sweep's order.
fn Tally.add(edit self, flows: [Flow], judged: Judged) {
  @by_verdict[Int(judged.verdict)] += 1
  if judged.margin.is_flagged { @with_flags += 1 }
  if judged.verdict is not :safe { @is_always_safe[@pending.size] = false }
  @pending.push(judged)
  if @pending.size < flows.size { return }

  limit = limit_of(flows, @pending.map(each => each.verdict is :safe))
  @conditions.push(Condition { weakest: weakest_of(@pending), limit })
  @pending.clear()
}

fn limit_of(flows: [Flow], is_safe: [Bool]) -> Limit? {
  flow = try safety.largest_safe_flow(flows, is_safe)
  smaller = flows.partition_point(each => each < flow)
  Limit { flow, unsafe_below: is_safe[..smaller].count(each => not each) }
}

fn Judged.loses_clearance(self) -> Bool { @verdict is :overtopped | :too_close }

// Returns the lowest flow that loses the clearance, or else the scenario that comes closest.
fn weakest_of(all: [Judged]) -> Judged {
  losing = all.filter(judged => judged.loses_clearance())
  losing.min_by(judged => (judged.scenario.flow, judged.margin.clearance))
    else all.min_by(judged => judged.margin.clearance)
    else panic("a sweep has a scenario")
}

fn counts_text(study: Study, tally: Tally) -> Text {
  counts = Verdict.all.reversed().map(
    verdict => "{tally.by_verdict[Int(verdict)].with_commas()} {verdict.name.replace("_", " ")}"
  )
  sections = study.sections.size.with_noun("section", "sections")
  var text = "{sections}, with a required clearance of {units.text(study.required)} m\n"
  text.add("{study.sweep.size().with_noun("scenario", "scenarios")}: {counts.join(", ")}\n")
  if tally.with_flags > 0 {
    text.add(
      "  In all, {tally.with_flags.with_noun("has", "have")} a section with no slow, deep flow. "
    )
    text.add("Levels from there upstream are estimates.\n")
  }

  text
}

fn weakest_text(sections: [Section], weakest: Judged, stretch: Stretch) -> Text {
  scenario = weakest.scenario
  worst = sections[stretch.worst]
  dike = if worst.left_dike == worst.right_dike {
    "both dikes"
  } else if worst.left_dike < worst.right_dike {
    "the left dike"
  } else {
    "the right dike"
  }

  event = if weakest.loses_clearance() {
    "It loses its clearance first,"
  } else {
    "It keeps its clearance, but comes closest"
  }

  (flow, sea) = (units.text(scenario.flow), units.text(scenario.sea))
  var clearance = List<u8>()
  units.add_millimeters(edit clearance, readings.clearance_millimeters(stretch.clearance))
  """
    Weakest stretch: station {stretch_text(sections, stretch)}
      {event} at {flow} m3/s, with sea level {sea} and roughness {units.text(scenario.roughness)}.
      That leaves {clearance.utf8_lossy()} m on {dike} at station {units.text(worst.station)}.

    """
}

fn stretch_text(sections: [Section], stretch: Stretch) -> Text {
  first = units.text(sections[stretch.first].station)
  if stretch.last == stretch.first {
    first
  } else {
    "{first} to {units.text(sections[stretch.last].station)}"
  }
}

fn limit_text(overall: Limit?) -> Text {
  start = "Largest flow that's safe at every sea level and roughness"
  limit = overall else return "{start}: none\n"
  var text = "{start}: {units.text(limit.flow)} m3/s\n"
  if limit.unsafe_below > 0 {
    smaller = limit.unsafe_below.with_noun("smaller flow isn't", "smaller flows aren't")
    text.add("  But {smaller} always safe.\n")
  }

  text
}

fn conditions_table(study: Study, conditions: [Condition]) -> Text {
  stretches = weakest_stretches(study, conditions.map(condition => condition.weakest.scenario))
  var rows: List<List<Text>> = [
    ["sea", "roughness", "largest safe flow", "smaller but unsafe", "too close from", "at station"],
  ]

  for i, condition in conditions {
    scenario = condition.weakest.scenario
    var row: List<Text> = [units.text(scenario.sea), units.text(scenario.roughness)]
    if condition.limit is some(limit) {
      row.extend([units.text(limit.flow), "{limit.unsafe_below}"])
    } else {
      row.extend(["none", "-"])
    }

    if condition.weakest.loses_clearance() {
      row.extend([units.text(scenario.flow), stretch_text(study.sections, stretches[i])])
    } else {
      row.extend(["never", "-"])
    }

    rows.push(row)
  }

  unicode.format_table(rows, [:right, :right, :right, :right, :right, :left])
}

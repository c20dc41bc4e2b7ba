// The report for people: the weakest stretch of dike, and the largest safe flows.
import unicode
import ./river { Scenario, Section }
import ./safety { Outcome, Stretch, Verdict }
import ./study { Study }
import ./tables
import ./units { Flow }

type Judged { scenario: Scenario, outcome: Outcome }

// What was found for one sea level and roughness.
type Condition { weakest: Judged, limit: Limit? }

type Limit { flow: Flow, unsafe_below: Size }

type Tally {
  by_verdict: [Int; 4] = [0; 4],
  with_flags: Int = 0,
  conditions: List<Condition> = [],
  is_always_safe: List<Bool>,  // for each flow
}

pub fn report(study: Study) -> Text {
  flows = study.sweep.flows
  var tally = Tally { is_always_safe: List.filled(flows.size, true) }, pending = List<Judged>()
  study.run(
    (scenario, stages) => Judged {
      scenario,
      outcome: safety.judge(study.sections, stages, study.required),
    },
    judged => {
      pending.push(judged)
      if pending.size == flows.size {
        tally.add_condition(flows, pending)
        pending.clear()
      }
    },
    batches_per_round: 1024,
  )

  weakest = weakest_of(tally.conditions.map(condition => condition.weakest))
  [
    counts_text(study, tally),
    weakest_text(study.sections, weakest),
    limit_text(limit_of(flows, tally.is_always_safe)),
    conditions_table(study.sections, tally.conditions),
  ].join("\n")
}

// Takes the outcome of every flow, at one sea level and roughness.
fn Tally.add_condition(edit self, flows: [Flow], all: [Judged]) {
  is_safe = all.map(judged => judged.outcome.verdict is :safe)
  for i, judged in all {
    @by_verdict[Int(judged.outcome.verdict)] += 1
    if judged.outcome.is_flagged { @with_flags += 1 }
    if not is_safe[i] { @is_always_safe[i] = false }
  }

  @conditions.push(Condition { weakest: weakest_of(all), limit: limit_of(flows, is_safe) })
}

fn limit_of(flows: [Flow], is_safe: [Bool]) -> Limit? {
  flow = try safety.largest_safe_flow(flows, is_safe)
  smaller = flows.partition_point(each => each < flow)
  Limit { flow, unsafe_below: is_safe[..smaller].count(each => not each) }
}

fn Judged.loses_clearance(self) -> Bool { @outcome.verdict is :overtopped | :too_close }

// Returns the lowest flow that loses the clearance, or else the scenario that comes closest.
fn weakest_of(all: [Judged]) -> Judged {
  losing = all.filter(judged => judged.loses_clearance())
  losing.min_by(judged => (judged.scenario.flow, judged.outcome.weakest.clearance))
    else all.min_by(judged => judged.outcome.weakest.clearance)
    else panic("a sweep has a scenario")
}

fn counts_text(study: Study, tally: Tally) -> Text {
  counts = Verdict.all.reversed().map(
    verdict => "{tally.by_verdict[Int(verdict)].with_commas()} {verdict.name.replace("_", " ")}"
  )
  sections = study.sections.size.with_noun("section", "sections")
  var text = "{sections}, with a required clearance of {units.text(study.required)} m\n"
  text.add("{study.sweep.size().with_noun("scenario", "scenarios")}: {counts.join(", ")}\n")
  if tally.with_flags > 0 {
    text.add(
      "  In all, {tally.with_flags.with_noun("has", "have")} a section with no slow, deep flow. "
    )
    text.add("Levels from there upstream are estimates.\n")
  }

  text
}

fn weakest_text(sections: [Section], weakest: Judged) -> Text {
  (scenario, stretch) = (weakest.scenario, weakest.outcome.weakest)
  worst = sections[stretch.worst]
  dike = if worst.left_dike == worst.right_dike {
    "both dikes"
  } else if worst.left_dike < worst.right_dike {
    "the left dike"
  } else {
    "the right dike"
  }

  event = if weakest.loses_clearance() {
    "It loses its clearance first,"
  } else {
    "It keeps its clearance, but comes closest"
  }

  (flow, sea) = (units.text(scenario.flow), units.text(scenario.sea))
  var clearance = List<u8>()
  units.add_millimeters(edit clearance, tables.clearance_millimeters(stretch.clearance))
  """
    Weakest stretch: station {stretch_text(sections, stretch)}
      {event} at {flow} m3/s, with sea level {sea} and roughness {units.text(scenario.roughness)}.
      That leaves {clearance.utf8_lossy()} m on {dike} at station {units.text(worst.station)}.

    """
}

fn stretch_text(sections: [Section], stretch: Stretch) -> Text {
  first = units.text(sections[stretch.first].station)
  if stretch.last == stretch.first {
    first
  } else {
    "{first} to {units.text(sections[stretch.last].station)}"
  }
}

fn limit_text(overall: Limit?) -> Text {
  start = "Largest flow that's safe at every sea level and roughness"
  limit = overall else return "{start}: none\n"
  var text = "{start}: {units.text(limit.flow)} m3/s\n"
  if limit.unsafe_below > 0 {
    smaller = limit.unsafe_below.with_noun("smaller flow isn't", "smaller flows aren't")
    text.add("  But {smaller} always safe.\n")
  }

  text
}

fn conditions_table(sections: [Section], conditions: [Condition]) -> Text {
  var rows: List<List<Text>> = [
    ["sea", "roughness", "largest safe flow", "smaller but unsafe", "too close from", "at station"],
  ]

  for condition in conditions {
    Judged { scenario, outcome } = condition.weakest
    var row: List<Text> = [units.text(scenario.sea), units.text(scenario.roughness)]
    if condition.limit is some(limit) {
      row.extend([units.text(limit.flow), "{limit.unsafe_below}"])
    } else {
      row.extend(["none", "-"])
    }

    if condition.weakest.loses_clearance() {
      row.extend([units.text(scenario.flow), stretch_text(sections, outcome.weakest)])
    } else {
      row.extend(["never", "-"])
    }

    rows.push(row)
  }

  unicode.format_table(rows, [:right, :right, :right, :right, :right, :left])
}

// Writes the report for people: the weakest stretch of dike, and the largest safe flows.
import unicode
import ./overview { Judged, Overview }
import ./readings
import ./river { Section, stretch_text }
import ./safety { Verdict }
import ./study { Study }
import ./tally { Limit, Tally, loses_clearance }
import ./units

pub fn report(study: Study) -> Text {
  found = Overview.of(study)
  [
    counts_text(study, found.tally),
    weakest_text(study.sections, found.weakest),
    limit_text(found.tally.overall_limit()),
    conditions_table(study, found),
  ].join("\n")
}

fn counts_text(study: Study, tally: Tally) -> Text {
  counts = Verdict.all.reversed().map(
    verdict => "{tally.by_verdict[Int(verdict)].with_commas()} {verdict.name.replace("_", " ")}"
  )
  sections = sections_text(study.sections)
  var text = "{sections}, with a required clearance of {units.text(study.required)} m\n"
  for warning in study.warnings { text.add("{warning}\n") }
  text.add("{study.sweep.size().with_noun("scenario", "scenarios")}: {counts.join(", ")}\n")
  if tally.with_flags > 0 {
    text.add(
      "  In all, {tally.with_flags.with_noun("has", "have")} a section with no slow, deep flow. "
    )
    text.add("Levels from there upstream are estimates.\n")
  }

  text
}

fn sections_text(sections: [Section]) -> Text {
  all = sections.size.with_noun("section", "sections")
  picked = List.filled_by(sections.size, i => i).filter(i => sections[i].is_picked)
  if picked.size == sections.size { return all }
  stretch = stretch_text(sections, picked[0], picked[picked.size - 1])
  "{picked.size.with_commas()} of {all} (station {stretch})"
}

fn weakest_text(sections: [Section], weakest: Judged) -> Text {
  (scenario, stretch) = (weakest.scenario, weakest.stretch)
  worst = sections[stretch.worst]
  dike = if worst.left_dike == worst.right_dike {
    "both dikes"
  } else if worst.left_dike < worst.right_dike {
    "the left dike"
  } else {
    "the right dike"
  }

  event = if loses_clearance(weakest.verdict) {
    "It loses its clearance first,"
  } else {
    "It keeps its clearance, but comes closest"
  }

  (flow, sea) = (units.text(scenario.flow), units.text(scenario.sea))
  var clearance = List<u8>()
  units.add_millimeters(edit clearance, readings.clearance_millimeters(stretch.clearance))
  """
    Weakest stretch: station {stretch_text(sections, stretch.first, stretch.last)}
      {event} at {flow} m3/s, with sea level {sea} and roughness {units.text(scenario.roughness)}.
      That leaves {clearance.utf8_lossy()} m on {dike} at station {units.text(worst.station)}.

    """
}

fn limit_text(overall: Limit?) -> Text {
  start = "Largest flow that's safe at every sea level and roughness"
  limit = overall else return "{start}: none\n"
  var text = "{start}: {units.text(limit.flow)} m3/s\n"
  if limit.unsafe_below > 0 {
    smaller = limit.unsafe_below.with_noun("smaller flow isn't", "smaller flows aren't")
    text.add("  But {smaller} always safe.\n")
  }

  text
}

fn conditions_table(study: Study, found: Overview) -> Text {
  var rows: List<List<Text>> = [
    ["sea", "roughness", "largest safe flow", "smaller but unsafe", "too close from", "at station"],
  ]

  for number, condition in found.tally.conditions {
    scenario = study.sweep.scenario(number * study.sweep.flows.size)
    var row: List<Text> = [units.text(scenario.sea), units.text(scenario.roughness)]
    if condition.limit is some(limit) {
      row.extend([units.text(limit.flow), "{limit.unsafe_below}"])
    } else {
      row.extend(["none", "-"])
    }

    if condition.first_loss is none { row.extend(["never", "-"]) }
    rows.push(row)
  }

  // The other rows end with their first loss.
  for loss in found.first_losses {
    stretch = stretch_text(study.sections, loss.stretch.first, loss.stretch.last)
    rows[1 + loss.condition].extend([units.text(loss.scenario.flow), stretch])
  }

  unicode.format_table(rows, [:right, :right, :right, :right, :right, :left])
}

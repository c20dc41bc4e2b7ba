// The report for people: the weakest stretch of dike, and the largest safe flows.
import parallel
import unicode
import ./families { Solved }
import ./lanes
import ./readings
import ./river { Scenario, Section, stretch_text }
import ./safety { Margin, Stretch, Verdict }
import ./slabs { Slab }
import ./study { Study }
import ./tally { Condition, Limit, Mark, Tally, loses_clearance }
import ./units { Clearance, Flow }
import ./watch

// A slab's digests take about 170 bytes for each family.
const most_families = 1 << 17

// With fewer sea levels than this, it's quickest to solve every scenario in full.
const least_family = 4

// A scenario whose weakest stretch may be printed.
type Judged { scenario: Scenario, verdict: Verdict, stretch: Stretch }

pub fn report(study: Study) -> Text {
  (tally, closest) = if study.is_plain or study.sweep.seas.size < least_family {
    tally_singly(study)
  } else {
    tally_by_family(study)
  }

  if tally.size() != study.sweep.size() { panic("every scenario has been tallied") }
  var named = List<Int>()
  for number, condition in tally.conditions {
    if condition.first_loss is some(n) { named.push(number * tally.flows.size + n) }
  }

  if not tally.has_loss() { named.push(closest.index) }
  judged = judge(study, named.map(index => study.sweep.scenario(index)))
  [
    counts_text(study, tally),
    weakest_text(study.sections, weakest_of(judged)),
    limit_text(tally.overall_limit()),
    conditions_table(study, tally.conditions, judged),
  ].join("\n")
}

// A scenario's least clearance, and its index in the sweep. The least of these is the scenario that
// comes closest, since a tie goes to the first.
data Approach { clearance: Int, index: Int }

Approach is Ordered

const no_approach = Approach { clearance: Int.max_value(), index: Int.max_value() }

// Returns the tally, and the closest approach.
fn tally_singly(study: Study) -> (Tally, Approach) {
  sweep = study.sweep
  study.fold(
    sweep.size(),
    Int.max_value(),
    (Tally.new(sweep.flows), no_approach),
    (start, end) => (start, margins_of(study, sweep.scenarios(start, end))),
    (edit totals, take batch) => for n, margin in batch.1 {
      totals.0.add(batch.0 + n, Mark.of(margin, study.required))
      totals.1 = min(totals.1, Approach { clearance: margin.clearance, index: batch.0 + n })
    },
  )
}

// The closest approach is only looked for while no scenario has lost the clearance.
fn tally_by_family(study: Study) -> (Tally, Approach) {
  proved require not study.is_plain

  sweep = study.sweep
  var tally = Tally.new(sweep.flows), closest = no_approach, next = 0
  while next < sweep.size() {
    slab = Slab.starting_at(next, sweep, most_families)
    digests = slab.solve(study, :verdict, family => Digest.of(family, study.required))
    for index in slab.start..slab.end {
      (family, position) = slab.place(index)
      tally.add(index, digests[family].marks[position])
    }

    if not tally.has_loss() { closest = closest_in(study, slab, digests, closest) }
    next = slab.end
  }

  (tally, closest)
}

// A family's marks, the lowest of its members' floors, and the position of the first that has it.
type Digest { marks: List<Mark>, floor: Int, lowest: Size }

fn Digest.of(family: Solved, required: Clearance) -> Digest {
  var digest = Digest {
    marks: List.filled_by(family.size(), n => Mark.of(family.margin(n), required)),
    floor: family.floor(0),
    lowest: 0,
  }

  for n in 1..family.size() {
    floor = family.floor(n)
    if floor < digest.floor { (digest.floor, digest.lowest) = (floor, n) }
  }

  digest
}

// Returns the closest approach, of the slab's and an earlier one. A floor needn't be exact, so the
// family that has the lowest is solved again, and then any others that might still come closer.
fn closest_in(study: Study, slab: Slab, digests: [Digest], earlier: Approach) -> Approach {
  floors = List.filled_by(digests.size, family => Approach {
    clearance: digests[family].floor,
    index: slab.index(family, digests[family].lowest),
  })

  likeliest = floors.find_min_by(floor => floor) else panic("a slab has a family")
  if earlier < floors[likeliest] { return earlier }
  so_far = min(earlier, closest_member(study, slab, [likeliest]))
  rivals = List<Size>
    .filled_by(floors.size, family => family)
    .filter(family => family != likeliest and floors[family] < so_far)
  min(so_far, closest_member(study, slab, rivals))
}

// Solves every member of the families that have these numbers.
fn closest_member(study: Study, slab: Slab, families: [Size]) -> Approach {
  study.fold(
    families.size * slab.seas,
    Int.max_value(),
    no_approach,
    (start, end) => {
      indexes = List
        .filled_by(end - start, n => {
          slab.index(families[(start + n) / slab.seas], (start + n) % slab.seas)
        })
        .filter(index => index < slab.end)
      margins = margins_of(study, indexes.map(index => study.sweep.scenario(index)))
      (indexes, margins)
    },
    (edit closest, take batch) => for n, index in batch.0 {
      closest = min(closest, Approach { clearance: batch.1[n].clearance, index })
    },
  )
}

fn margins_of(study: Study, scenarios: [Scenario]) -> List<Margin> {
  claim if study.is_plain { lanes.Batch.step never called }

  if study.is_plain { return watch.plain_margins(study.sections, scenarios) }
  lanes.with_similar_together(scenarios, sorted => watch.margins(study.sections, sorted))
}

// Only a few scenarios' stretches are printed, so those are solved again to find them.
fn judge(study: Study, scenarios: [Scenario]) -> List<Judged> {
  parallel
    .map(scenarios.chunks(lanes.width).list(), some_scenarios => {
      profiles = study.profiles(some_scenarios)
      List.filled_by(profiles.size, n => {
        outcome = safety.judge(study.sections, profiles[n], study.required)
        Judged { scenario: some_scenarios[n], verdict: outcome.verdict, stretch: outcome.weakest }
      })
    })
    .flatten()
}

// Returns the lowest flow that loses the clearance, or else the scenario that comes closest.
fn weakest_of(all: [Judged]) -> Judged {
  claim all.has(result)
  claim every other in all { not is_weaker(other, result) }

  losing = all.filter(judged => loses_clearance(judged.verdict))
  losing.min_by(judged => (judged.scenario.flow, judged.stretch.clearance))
    else all.min_by(judged => judged.stretch.clearance)
    else panic("a sweep has a scenario")
}

spec fn is_weaker(one: Judged, other: Judged) -> Bool {
  is_closer = one.stretch.clearance < other.stretch.clearance
  match (one.verdict, other.verdict) {
    (:safe | :flagged, :safe | :flagged) => is_closer
    (:safe | :flagged, _) => false
    (_, :safe | :flagged) => true
    else => one.scenario.flow < other.scenario.flow
      or (one.scenario.flow == other.scenario.flow and is_closer)
  }
}

fn counts_text(study: Study, tally: Tally) -> Text {
  counts = Verdict.all.reversed().map(
    verdict => "{tally.by_verdict[Int(verdict)].with_commas()} {verdict.name.replace("_", " ")}"
  )
  sections = sections_text(study.sections)
  var text = "{sections}, with a required clearance of {units.text(study.required)} m\n"
  for warning in study.warnings { text.add("{warning}\n") }
  text.add("{study.sweep.size().with_noun("scenario", "scenarios")}: {counts.join(", ")}\n")
  if tally.with_flags > 0 {
    text.add(
      "  In all, {tally.with_flags.with_noun("has", "have")} a section with no slow, deep flow. "
    )
    text.add("Levels from there upstream are estimates.\n")
  }

  text
}

fn sections_text(sections: [Section]) -> Text {
  all = sections.size.with_noun("section", "sections")
  picked = List.filled_by(sections.size, i => i).filter(i => sections[i].is_picked)
  if picked.size == sections.size { return all }
  stretch = stretch_text(sections, picked[0], picked[picked.size - 1])
  "{picked.size.with_commas()} of {all} (station {stretch})"
}

fn weakest_text(sections: [Section], weakest: Judged) -> Text {
  (scenario, stretch) = (weakest.scenario, weakest.stretch)
  worst = sections[stretch.worst]
  dike = if worst.left_dike == worst.right_dike {
    "both dikes"
  } else if worst.left_dike < worst.right_dike {
    "the left dike"
  } else {
    "the right dike"
  }

  event = if loses_clearance(weakest.verdict) {
    "It loses its clearance first,"
  } else {
    "It keeps its clearance, but comes closest"
  }

  (flow, sea) = (units.text(scenario.flow), units.text(scenario.sea))
  var clearance = List<u8>()
  units.add_millimeters(edit clearance, readings.clearance_millimeters(stretch.clearance))
  """
    Weakest stretch: station {stretch_text(sections, stretch.first, stretch.last)}
      {event} at {flow} m3/s, with sea level {sea} and roughness {units.text(scenario.roughness)}.
      That leaves {clearance.utf8_lossy()} m on {dike} at station {units.text(worst.station)}.

    """
}

fn limit_text(overall: Limit?) -> Text {
  start = "Largest flow that's safe at every sea level and roughness"
  limit = overall else return "{start}: none\n"
  var text = "{start}: {units.text(limit.flow)} m3/s\n"
  if limit.unsafe_below > 0 {
    smaller = limit.unsafe_below.with_noun("smaller flow isn't", "smaller flows aren't")
    text.add("  But {smaller} always safe.\n")
  }

  text
}

// `judged` has the first loss of each condition that has one, in order.
fn conditions_table(study: Study, conditions: [Condition], judged: [Judged]) -> Text {
  var rows: List<List<Text>> = [
    ["sea", "roughness", "largest safe flow", "smaller but unsafe", "too close from", "at station"],
  ]

  var losses = 0
  for i, condition in conditions {
    scenario = study.sweep.scenario(i * study.sweep.flows.size)
    var row: List<Text> = [units.text(scenario.sea), units.text(scenario.roughness)]
    if condition.limit is some(limit) {
      row.extend([units.text(limit.flow), "{limit.unsafe_below}"])
    } else {
      row.extend(["none", "-"])
    }

    if condition.first_loss is not none {
      (flow, stretch) = (judged[losses].scenario.flow, judged[losses].stretch)
      row.extend([units.text(flow), stretch_text(study.sections, stretch.first, stretch.last)])
      losses += 1
    } else {
      row.extend(["never", "-"])
    }

    rows.push(row)
  }

  unicode.format_table(rows, [:right, :right, :right, :right, :right, :left])
}

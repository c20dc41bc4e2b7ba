import sim
import server/scenarios { CommandResult }
import ./inputs { Files, Surveyed, example, flat, flume, gentle }
import ./main { output, run_tool }
import ./plain
import ./river { Scenario }
import ./shapes { lowland_river, micro, picking, picking_any, rectangle, section }
import ./sweep { Sweep }

// The lower seas never lose the clearance, and the lowest is flagged.
test "families give the plain solver's summary" {
  var sections = lowland_river(40, 300.0)
  for i, edit section in sections { section.left_dike = micro(5.0 + 0.01 * F64(i % 7)) }
  sweep = Sweep {
    flows: [0, micro(100.0), micro(300.0), micro(500.0)],
    seas: List.filled_by(8, n => micro(0.7 * F64(n))),
    roughnesses: [20_000, 35_000],
  }

  study = Study { sections, sweep, required: 500_000 }
  text = report(study)
  expect text == report(Study { ..study, is_plain: true })
  expect text.contains("never") and text.contains("It loses its clearance first")
}

test "the summary names the lower dike" {
  (left, right, name) =
    each((2.0, 3.0, "the left dike"), (3.0, 2.0, "the right dike"), (2.0, 2.0, "both dikes"))
  only = section(0.0, rectangle(10.0, 0.0))
  sections: List<Section> = [Section { ..only, left_dike: micro(left), right_dike: micro(right) }]
  sweep = Sweep { flows: [0], seas: [micro(1.0)], roughnesses: [0] }
  expect report(Study { sections, sweep, required: 0 }).contains("leaves 1.000 m on {name} at")
}

test "the first line says which sections are picked, unless they all are" {
  (first, end, start) = each(
    (0, 1200, "1,200 sections"),
    (1, 1200, "1,199 of 1,200 sections (station 2.5 to 2997.5)"),
    (0, 1, "1 of 1,200 sections (station 0)"),
  )
  river = List.filled(1200, section(0.0, rectangle(10.0, 0.0)))
  sections = List.filled_by(river.size, i => Section { ..river[i], station: 2_500_000 * i })
  sweep = Sweep { flows: [0], seas: [micro(1.0)], roughnesses: [0] }
  expect report(Study { sections: picking(sections, first, end), sweep, required: 0 }).lines()[0]
    == "{start}, with a required clearance of 0 m"
}

// One scenario, judged straight from the plain solver's stages. Only the picked sections have
// clearances.
data Run { scenario: Scenario, clearances: List<Int>, least: Int, is_flagged: Bool, is_safe: Bool }

fn Run.of(study: Study, scenario: Scenario) -> Run {
  stages = plain.profile(study.sections, scenario)
  clearances = List
    .filled_by(stages.size, i => i)
    .filter(i => study.sections[i].is_picked)
    .map(i => study.sections[i].height() - stages[i].depth)
  least = clearances.min() else panic("a section is picked")
  is_flagged = stages.any(stage => stage.is_flagged)
  Run {
    scenario,
    clearances,
    least,
    is_flagged,
    is_safe: least >= study.required and not is_flagged,
  }
}

fn Run.stretch(self, study: Study) -> Text {
  worst = @clearances.find(@least) else panic("it's one of them")
  first = (@clearances[..worst].find_last_where(each => each >= study.required) else -1) + 1
  after = @clearances[worst + 1..]
  last = worst + (after.find_where(each => each >= study.required) else after.size)
  stations = study.sections.filter(each => each.is_picked).map(each => each.station)
  (from, to) = (units.text(stations[first]), units.text(stations[last]))
  if first == last { from } else { "{from} to {to}" }
}

// Returns the largest flow that's safe in all of these runs, and how many smaller ones aren't.
fn model_limit(study: Study, runs: [Run]) -> (Text, Int)? {
  safe = study.sweep.flows.filter(flow => runs.all(run => run.scenario.flow != flow or run.is_safe))
  largest = try safe.max()
  (units.text(largest), study.sweep.flows.count(flow => flow < largest and not safe.has(flow)))
}

// Returns the words of a row of the table.
fn model_row(study: Study, runs: [Run]) -> Text {
  limit = model_limit(study, runs).map(((flow, unsafe)) => "{flow} {unsafe}") else "none -"
  loss = runs
    .first_where(run => run.least < study.required)
    .map(run => "{units.text(run.scenario.flow)} {run.stretch(study)}")
  (sea, roughness) = (units.text(runs[0].scenario.sea), units.text(runs[0].scenario.roughness))
  "{sea} {roughness} {limit} {loss else "never -"}"
}

// A flume with a few sills, whose dikes are so alike that clearances often tie.
fn any_study() -> Study {
  dike = sim.one_of([2.0, 2.5, 6.0])
  sections = List.filled_by(1 + Sim.below(20), i => {
    bed = if Sim.below(12) == 0 { 0.7 } else { -1.0 }
    section(50.0 * F64(i), rectangle(10.0, bed), dike: dike + 0.25 * F64(Sim.below(3)))
  })

  sweep = Sweep {
    flows: List.filled_by(1 + Sim.below(5), n => micro(F64(n * n))),
    seas: List.filled_by(1 + Sim.below(5), n => micro(0.5 + 0.25 * F64(n))),
    roughnesses: [0, 30_000, 200_000][Sim.below(3)..].map(n => units.Roughness(n)),
  }

  Study { sections, sweep, required: sim.one_of([0, 500_000, 1_000_000]) }
}

test "the summary says what the scenarios do, one by one" (_seed: u8) {
  var study = any_study()
  if each(false, true) {
    study = Study { ..study, sections: picking_any(study.sections) }
  }

  runs = List.filled_by(study.sweep.size(), index => Run.of(study, study.sweep.scenario(index)))
  (losing, text) = (runs.filter(run => run.least < study.required), report(study))
  (safe, overtopped) = (runs.count(run => run.is_safe), runs.count(run => run.least < 0))
  expect text.contains(": {safe} safe, {runs.size - losing.size - safe} flagged, ")
  expect text.contains(", {losing.size - overtopped} too close, {overtopped} overtopped\n")
  flagged = runs.count(run => run.is_flagged)
  expect text.contains("In all, {flagged} ha") == (flagged > 0)

  weakest = if losing.is_empty() {
    runs.sorted_by(run => run.least)[0]
  } else {
    losing.sorted_by(run => (run.scenario.flow, run.least))[0]
  }

  Scenario { flow, sea, roughness } = weakest.scenario
  expect text.contains("Weakest stretch: station {weakest.stretch(study)}\n")
  expect text.contains("comes closest") == losing.is_empty()
  expect text.contains("at {units.text(flow)} m3/s, with sea level {units.text(sea)} and ")
  left = (F64(weakest.least.floor_div(1000)) / 1000.0).to_fixed(3)
  expect text.contains("roughness {units.text(roughness)}.\n  That leaves {left} m ")

  overall = match model_limit(study, runs) {
    none => "none\n\n"
    some((largest, 0)) => "{largest} m3/s\n\n"
    some((largest, unsafe)) => "{largest} m3/s\n  But {unsafe} smaller"
  }

  expect text.contains("every sea level and roughness: {overall}")
  rows = runs.chunks(study.sweep.flows.size).map(condition => model_row(study, condition))
  expect text.lines().last_items(rows.size).map(line => line.words().list().join(" ")) == rows
}

test "the summary has the weakest stretch, and the largest safe flows" with scenarios {
  options = "--flow 0,10,50 --sea 0,1,2.1 --roughness 0 --clearance 0.5"
  expect output(flume, options) == """
    3 sections, with a required clearance of 0.5 m
    9 scenarios: 2 safe, 2 flagged, 0 too close, 5 overtopped
      In all, 4 have a section with no slow, deep flow. Levels from there upstream are estimates.

    Weakest stretch: station 0 to 200
      It loses its clearance first, at 0 m3/s, with sea level 2.1 and roughness 0.
      That leaves -0.500 m on the right dike at station 200.

    Largest flow that's safe at every sea level and roughness: none

    sea  roughness  largest safe flow  smaller but unsafe  too close from  at station
      0          0               none                   -              50  200
      1          0                 10                   0              50  200
    2.1          0               none                   -               0  0 to 200
    """
}

// With no flow the sill is dry, but friction backs the other flows up until they drown it.
test "a safe flow is reported with the smaller ones that are flagged" with scenarios {
  options = "--flow 0,1,2 --sea 0 --roughness 0.5 --clearance 0.5"
  expect output(flume, options).lines()[4..].join("\n") == """
      Weakest stretch: station 200
        It keeps its clearance, but comes closest at 2 m3/s, with sea level 0 and roughness 0.5.
        That leaves 0.878 m on the right dike at station 200.

      Largest flow that's safe at every sea level and roughness: 2 m3/s
        But 1 smaller flow isn't always safe.

      sea  roughness  largest safe flow  smaller but unsafe  too close from  at station
        0        0.5                  2                   1           never  -
      """
}

test "if no dike loses its clearance, the sea level that comes closest is named" with scenarios {
  options = "--flow 0 --sea 0.5,1 --roughness 0 --clearance 0.5"
  expect output(flume, options).lines()[3..6].join("\n") == """
      Weakest stretch: station 200
        It keeps its clearance, but comes closest at 0 m3/s, with sea level 1 and roughness 0.
        That leaves 0.600 m on the right dike at station 200.
      """
}

// At 20 m3/s the sill is flagged, which is all that's wrong where there's no friction.
test "a flow is only safe overall if it's safe at every sea level and roughness" with scenarios {
  options = "--flow 5:20:5 --sea 1,1.05 --roughness 0,0.03 --clearance 0.5"
  expect output(flume, options).lines()[4..].join("\n") == """
      Weakest stretch: station 200
        It loses its clearance first, at 15 m3/s, with sea level 1.05 and roughness 0.03.
        That leaves 0.497 m on the right dike at station 200.

      Largest flow that's safe at every sea level and roughness: 10 m3/s

       sea  roughness  largest safe flow  smaller but unsafe  too close from  at station
         1          0                 15                   0           never  -
         1       0.03                 15                   0              20  200
      1.05          0                 15                   0           never  -
      1.05       0.03                 10                   0              15  200
      """
}

// A normal run takes four sea levels to the families, which would panic if --plain did too.
test "--plain sums up four sea levels without the families" with scenarios {
  options = "--flow 400,800 --sea 0,1,2,2.5 --roughness 0.03 --clearance 0.5 {each("--plain", "")}"
  stdout = """
    3 sections, with a required clearance of 0.5 m
    8 scenarios: 5 safe, 0 flagged, 2 too close, 1 overtopped

    Weakest stretch: station 500
      It loses its clearance first, at 400 m3/s, with sea level 2.5 and roughness 0.03.
      That leaves 0.049 m on the right dike at station 500.

    Largest flow that's safe at every sea level and roughness: none

    sea  roughness  largest safe flow  smaller but unsafe  too close from  at station
      0       0.03                800                   0           never  -
      1       0.03                800                   0           never  -
      2       0.03                400                   0             800  500
    2.5       0.03               none                   -             400  500

    """
  expect run_tool(gentle, options) == CommandResult { stdout }
}

test "the scenario that comes closest is found among five sea levels, far upstream" with scenarios {
  files = Files.of(List.filled_by(21, i => {
    dikes = if i == 18 { "4.6,5.5" } else { "5.5,5.5" }
    Surveyed(250.0 * F64(i), flat(80.0, 0.02 * F64(i) - 4.0), dikes)
  }))

  options = "--flow 200,520 --sea 0:2:0.5 --roughness 0.03 --clearance 0.5"
  stdout = """
    21 sections, with a required clearance of 0.5 m
    10 scenarios: 10 safe, 0 flagged, 0 too close, 0 overtopped

    Weakest stretch: station 4500
      It keeps its clearance, but comes closest at 520 m3/s, with sea level 2 and roughness 0.03.
      That leaves 2.092 m on the left dike at station 4500.

    Largest flow that's safe at every sea level and roughness: 520 m3/s

    sea  roughness  largest safe flow  smaller but unsafe  too close from  at station
      0       0.03                520                   0           never  -
    0.5       0.03                520                   0           never  -
      1       0.03                520                   0           never  -
    1.5       0.03                520                   0           never  -
      2       0.03                520                   0           never  -

    """
  expect run_tool(files, options) == CommandResult { stdout }
}

test "a sill that only a large flow drowns leaves several smaller flows unsafe" with scenarios {
  files = Files.of([
    Surveyed(0.0, flat(40.0, -2.0), "5,5"),
    Surveyed(3000.0, flat(40.0, -2.0), "5,5"),
    Surveyed(3050.0, flat(40.0, 0.2), "5,5"),
    Surveyed(3100.0, flat(40.0, -2.0), "5,5"),
  ])
  options = "--flow 10,20,150,250,450 --sea 0 --roughness 0.035 --clearance 0.5"
  stdout = """
    4 sections, with a required clearance of 0.5 m
    5 scenarios: 1 safe, 3 flagged, 1 too close, 0 overtopped
      In all, 4 have a section with no slow, deep flow. Levels from there upstream are estimates.

    Weakest stretch: station 3000 to 3100
      It loses its clearance first, at 450 m3/s, with sea level 0 and roughness 0.035.
      That leaves 0.206 m on both dikes at station 3100.

    Largest flow that's safe at every sea level and roughness: 250 m3/s
      But 3 smaller flows aren't always safe.

    sea  roughness  largest safe flow  smaller but unsafe  too close from  at station
      0      0.035                250                   3             450  3000 to 3100

    """
  expect run_tool(files, options) == CommandResult { stdout }
}

test "a tide that just covers a wide marsh is flagged, far below the dikes" with scenarios {
  files = Files.of([Surveyed(0.0, "0,1 1000,1 1000,-4 1100,-4 1100,1 2100,1", "5,5")])
  options = "--flow 100:1500:100 --sea 0.99,1.1,1.2 --roughness 0.03 --clearance 0.5"
  stdout = """
    1 section, with a required clearance of 0.5 m
    45 scenarios: 42 safe, 3 flagged, 0 too close, 0 overtopped
      In all, 3 have a section with no slow, deep flow. Levels from there upstream are estimates.

    Weakest stretch: station 0
      It keeps its clearance, but comes closest at 100 m3/s, with sea level 1.2 and roughness 0.03.
      That leaves 3.800 m on both dikes at station 0.

    Largest flow that's safe at every sea level and roughness: 1200 m3/s

     sea  roughness  largest safe flow  smaller but unsafe  too close from  at station
    0.99       0.03               1500                   0           never  -
     1.1       0.03               1200                   0           never  -
     1.2       0.03               1500                   0           never  -

    """
  expect run_tool(files, options) == CommandResult { stdout }
}

test "the README's example prints what it shows" with scenarios {
  options = "--flow 500:3000:50 --sea 0:4:2 --roughness 0.025,0.035 --clearance 0.5"
  stdout = """
    11 sections, with a required clearance of 0.5 m
    306 scenarios: 106 safe, 0 flagged, 41 too close, 159 overtopped
      In all, 14 have a section with no slow, deep flow. Levels from there upstream are estimates.

    Weakest stretch: station 12000 to 14000
      It loses its clearance first, at 1000 m3/s, with sea level 4 and roughness 0.035.
      That leaves 0.494 m on the right dike at station 12000.

    Largest flow that's safe at every sea level and roughness: 950 m3/s

    sea  roughness  largest safe flow  smaller but unsafe  too close from  at station
      0      0.025               1700                   0            1750  14000
      0      0.035               1200                   0            1250  14000
      2      0.025               1650                   0            1700  14000
      2      0.035               1150                   0            1200  14000
      4      0.025               1350                   0            1400  14000
      4      0.035                950                   0            1000  12000 to 14000

    """
  expect run_tool(example, options) == CommandResult { stdout }
}

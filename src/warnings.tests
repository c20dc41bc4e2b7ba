import sim
import server/scenarios { CommandResult }
import ./inputs { Files, Surveyed, coarse, example, flat, point_rows }
import ./main { report_names, run_tool }
import ./shapes { micro, rectangle, section }
import ./warnings_model { Drawn, model_warnings, warning }

// Coarse reaches

// Takes each section's station and bed in meters. Its dikes are 4 m above that bed.
fn river_of(beds: [(F64, F64)]) -> List<Section> {
  beds.map(((station, bed)) => section(station, rectangle(60.0, bed), dike: bed + 4.0))
}

// Returns the runs of coarse reaches, as they're printed.
fn places(sections: [Section]) -> Text {
  points = sections.map(each => rectangle(60.0, units.to_float(each.geometry.bed)))
  all = lines(sections, points.map(each => each[..]))
  first = all.first() else return "none"
  first.trim_prefix("Warning: sections may be too far apart from station ")
    .trim_suffix(". Levels there and upstream may be too low.")
}

test "exactly 100 m, or exactly a quarter, isn't coarse" {
  sign = each(1.0, -1.0)
  expect places(river_of([(0.0, 0.0), (100.0, sign * 3.0)])) == "none"
  expect places(river_of([(0.0, 0.0), (100.000001, sign * 3.0)])) == "0 to 100.000001"
  expect places(river_of([(0.0, 0.0), (9000.0, sign)])) == "none"
  expect places(river_of([(0.0, 0.0), (9000.0, sign * 1.000001)])) == "0 to 9000"
}

test "the lowest of a reach's four dikes sets its height" {
  var sections = river_of([(0.0, 0.0), (500.0, 1.0)])
  edit lowered = sections[each(0, 1)]
  if each(true, false) { lowered.left_dike -= 1 } else { lowered.right_dike -= 1 }
  expect places(sections) == "0 to 500"
}

test "coarse reaches that share a section are joined, and others aren't" {
  beds = [(-300.5, 0.0), (0.0, 2.0), (200.0, 0.0), (400.0, 0.0), (600.0, 2.0), (650.0, 0.0)]
  expect places(river_of(beds)) == "-300.5 to 200, 400 to 600"
}

test "one section has no reach, and the largest reach can be judged" {
  expect places(river_of([(0.0, 0.0)])) == "none"
  expect places(river_of([(-1e8, -10_000.0), (1e8, 9996.0)])) == "-100000000 to 100000000"
}

// Reads the line back, as its reader would. A bed that's 0 or 2 m high changes by half its height.
test "a reach is inside one of the printed runs exactly if it's coarse" (_seed: u8) {
  var beds: List<(F64, F64)> = [(-250.5, 0.0)]
  for i in 0..Sim.below(12) {
    beds.push((beds[i].0 + sim.one_of([0.25, 100.0, 100.25, 2000.0]), sim.one_of([0.0, 2.0])))
  }

  listed = places(river_of(beds))
    .trim_prefix("none")
    .replace(",", "")
    .words()
    .list()
    .filter(word => word != "to")
    .map(word => units.parse(word) else panic("it's a station"))
  expect listed.is_sorted() and Set.of(listed).size == listed.size
  for i in 1..beds.size {
    ((from, bed), (to, next_bed)) = (beds[i - 1], beds[i])
    expect listed.chunks(2).any(run => run[0] <= micro(from) and micro(to) <= run[1])
      == (to - from > 100.0 and bed != next_bed)
  }
}

test "a coarse survey is warned about in the summary's second line" with scenarios {
  options = "--flow 500:700:50 --sea 2 --roughness 0.03 --clearance 0.5 {each("", "--plain")}"
  stdout = """
    3 sections, with a required clearance of 0.5 m
    {warning(:coarse, "0 to 4000")}
    5 scenarios: 4 safe, 0 flagged, 1 too close, 0 overtopped

    Weakest stretch: station 2000
      It loses its clearance first, at 700 m3/s, with sea level 2 and roughness 0.03.
      That leaves 0.350 m on both dikes at station 2000.

    Largest flow that's safe at every sea level and roughness: 650 m3/s

    sea  roughness  largest safe flow  smaller but unsafe  too close from  at station
      2       0.03                650                   0             700  2000

    """
  expect run_tool(coarse, options) == CommandResult { stdout }
}

test "a survey that's exactly at the limits for a coarse reach gets no warning" with scenarios {
  files = Files.of([
    Surveyed(0.0, flat(60.0, -4.0), "4,5"),
    Surveyed(1000.0, flat(60.0, -3.0), "1,6"),
    Surveyed(2000.0, flat(60.0, -4.0), "4,4"),
    Surveyed(2100.0, flat(60.0, -1.0), "4,4"),
  ])
  stdout = """
    4 sections, with a required clearance of 0.5 m
    1 scenario: 1 safe, 0 flagged, 0 too close, 0 overtopped

    Weakest stretch: station 1000
      It keeps its clearance, but comes closest at 0 m3/s, with sea level 0 and roughness 0.03.
      That leaves 1.000 m on the left dike at station 1000.

    Largest flow that's safe at every sea level and roughness: 0 m3/s

    sea  roughness  largest safe flow  smaller but unsafe  too close from  at station
      0       0.03                  0                   0           never  -

    """
  expect run_tool(files, "--flow 0 --sea 0 --roughness 0.03 --clearance 0.5")
    == CommandResult { stdout }
}

test "a survey that's just past the limits for a coarse reach has each run named" with scenarios {
  files = Files.of([
    Surveyed(0.0, flat(60.0, -4.0), "4,5"),
    Surveyed(1000.0, flat(60.0, -3.0), "6,0.999999"),
    Surveyed(2000.0, flat(60.0, -4.0), "4,4"),
    Surveyed(3000.0, flat(60.0, -4.0), "4,4"),
    Surveyed(3100.5, flat(60.0, -1.0), "4,4"),
    Surveyed(3150.0, flat(60.0, -4.0), "4,4"),
  ])
  stdout = """
    6 sections, with a required clearance of 0.5 m
    {warning(:coarse, "0 to 2000, 3000 to 3100.5")}
    1 scenario: 1 safe, 0 flagged, 0 too close, 0 overtopped

    Weakest stretch: station 1000
      It keeps its clearance, but comes closest at 0 m3/s, with sea level 0 and roughness 0.03.
      That leaves 0.999 m on the right dike at station 1000.

    Largest flow that's safe at every sea level and roughness: 0 m3/s

    sea  roughness  largest safe flow  smaller but unsafe  too close from  at station
      0       0.03                  0                   0           never  -

    """
  expect run_tool(files, "--flow 0 --sea 0 --roughness 0.03 --clearance 0.5")
    == CommandResult { stdout }
}

// Sharp reaches

test "a river that widens is warned about" with scenarios {
  files = Files.of([
    Surveyed(0.0, "0,2 0,-3 50,-3 50,2", "2,2"),
    Surveyed(5000.0, "0,2 0,-3 150,-3 150,2", "2,2"),
  ])
  stdout = """
    2 sections, with a required clearance of 0.5 m
    {warning(:sharp, "0 to 5000")}
    4 scenarios: 3 safe, 0 flagged, 1 too close, 0 overtopped

    Weakest stretch: station 5000
      It loses its clearance first, at 500 m3/s, with sea level 0 and roughness 0.03.
      That leaves 0.438 m on both dikes at station 5000.

    Largest flow that's safe at every sea level and roughness: 450 m3/s

    sea  roughness  largest safe flow  smaller but unsafe  too close from  at station
      0       0.03                450                   0             500  5000

    """
  expect run_tool(files, "--flow 350:500:50 --sea 0 --roughness 0.03 --clearance 0.5")
    == CommandResult { stdout }
}

test "both ends of a narrow bridge are warned about" with scenarios {
  files = Files.of([0, 500, 990, 1000, 1010, 1020, 1500, 2000].map(station => {
    width = if station is 1000 | 1010 { 40 } else { 100 }
    Surveyed(F64(station), "0,2 0,-5 {width},-5 {width},2", "2,2")
  }))

  options = "--flow 600:1000:100 --sea 1 --roughness 0.03 --clearance 0.5 {each("--plain", "")}"
  stdout = """
    8 sections, with a required clearance of 0.5 m
    {warning(:sharp, "990 to 1000, 1010 to 1020")}
    5 scenarios: 4 safe, 0 flagged, 1 too close, 0 overtopped

    Weakest stretch: station 2000
      It loses its clearance first, at 1000 m3/s, with sea level 1 and roughness 0.03.
      That leaves 0.478 m on both dikes at station 2000.

    Largest flow that's safe at every sea level and roughness: 900 m3/s

    sea  roughness  largest safe flow  smaller but unsafe  too close from  at station
      1       0.03                900                   0            1000  2000

    """
  expect run_tool(files, options) == CommandResult { stdout }
}

// The comma in `12,500` is not in doubt, so those are two flows.
test "mean widths are rounded to the centimeter before they are compared" with scenarios {
  files = Files.of([
    Surveyed(0.0, flat(100.0, -3.0), "2,2"),
    Surveyed(100.0, flat(150.004, -3.0), "2,2"),
    Surveyed(200.0, flat(100.0, -3.0), "2,2"),
    Surveyed(300.0, flat(150.005, -3.0), "2,2"),
  ])
  options = "--flow 12,500 --sea 1 --roughness 0.03 --clearance 0.5"
  stdout = """
    4 sections, with a required clearance of 0.5 m
    {warning(:sharp, "200 to 300")}
    2 scenarios: 2 safe, 0 flagged, 0 too close, 0 overtopped

    Weakest stretch: station 300
      It keeps its clearance, but comes closest at 500 m3/s, with sea level 1 and roughness 0.03.
      That leaves 0.909 m on both dikes at station 300.

    Largest flow that's safe at every sea level and roughness: 500 m3/s

    sea  roughness  largest safe flow  smaller but unsafe  too close from  at station
      1       0.03                500                   0           never  -

    """
  expect run_tool(files, options) == CommandResult { stdout }
}

// Split sections

test "land that's surveyed behind the example's dikes is warned about" with scenarios {
  var files = copy example
  for i, edge in [420, 400, 380, 360, 300, 240, 260, 320, 340, 340, 330] {
    files.sections.add(point_rows(2000.0 * F64(i), "{edge + 15},1 {edge + 200},1"))
  }

  stdout = """
    11 sections, with a required clearance of 0.5 m
    {warning(:split, "0 to 20000")}
    5 scenarios: 4 safe, 0 flagged, 1 too close, 0 overtopped

    Weakest stretch: station 14000
      It loses its clearance first, at 2000 m3/s, with sea level 0 and roughness 0.03.
      That leaves 0.479 m on the right dike at station 14000.

    Largest flow that's safe at every sea level and roughness: 1750 m3/s

    sea  roughness  largest safe flow  smaller but unsafe  too close from  at station
      0       0.03               1750                   0            2000  14000

    """
  expect run_tool(files, "--flow 1000:2000:250 --sea 0 --roughness 0.03 --clearance 0.5")
    == CommandResult { stdout }
}

// The crest at 200 is just too low, the land at 300 isn't low enough, and 400 has an island.
test "split sections are warned about, even outside the range" with scenarios {
  files = Files.of([
    Surveyed(0.0, "0,4 10,-3 110,-3 120,3 125,1 135,1", "4,3"),
    Surveyed(100.0, "-20,-3.5 -15,-3.5 0,4 10,-3 110,-3 120,3", "4,3"),
    Surveyed(200.0, "0,4 10,-3 110,-3 120,2.999 125,1 135,1", "4,3"),
    Surveyed(300.0, "-20,3 -10,3 0,4 10,-3 110,-3 120,3 130,5 140,3.5", "4,3"),
    Surveyed(400.0, "0,4 10,-3 55,-3 60,3.5 65,-3 110,-3 120,3", "4,3"),
    Surveyed(500.0, "0,4 10,-3 110,-3 120,3", "4,3"),
  ])
  stdout = """
    2 of 6 sections (station 200 to 300), with a required clearance of 0.5 m
    {warning(:split, "0 to 100, 400")}
    2 scenarios: 2 safe, 0 flagged, 0 too close, 0 overtopped

    Weakest stretch: station 300
      It keeps its clearance, but comes closest at 900 m3/s, with sea level 2 and roughness 0.03.
      That leaves 0.903 m on the right dike at station 300.

    Largest flow that's safe at every sea level and roughness: 900 m3/s

    sea  roughness  largest safe flow  smaller but unsafe  too close from  at station
      2       0.03                900                   0           never  -

    """
  expect run_tool(
    files,
    "--flow 300,900 --sea 2 --stations 200:300 --roughness 0.03 --clearance 0.5",
  ) == CommandResult { stdout }
}

// What all three have in common

// Exactly 1.5 times as wide isn't sharp. The triangle at 400 has a mean width of 90 m.
test "each warning has its own line, in the order coarse, sharp, split" with scenarios {
  files = Files.of([
    Surveyed(0.0, "0,2 0,-3 100,-3 100,2", "2,2"),
    Surveyed(100.0, "0,2 0,-3 150,-3 150,2", "2,2"),
    Surveyed(200.0, "0,2 0,-3 100,-3 100,2", "2,2"),
    Surveyed(300.0, "0,2 0,-3 150.01,-3 150.01,2", "2,2"),
    Surveyed(400.0, "0,2 90,-3 180,2", "2,2"),
    Surveyed(500.0, "0,2 0,-3 100,-3 100,2", "2,2"),
    Surveyed(1000.0, "0,4 0,-1 100,-1 100,4 105,3 115,3", "4,4"),
  ])
  stdout = """
    7 sections, with a required clearance of 0.5 m
    {warning(:coarse, "500 to 1000")}
    {warning(:sharp, "200 to 400")}
    {warning(:split, "1000")}
    2 scenarios: 2 safe, 0 flagged, 0 too close, 0 overtopped

    Weakest stretch: station 500
      It keeps its clearance, but comes closest at 200 m3/s, with sea level 1 and roughness 0.03.
      That leaves 0.981 m on both dikes at station 500.

    Largest flow that's safe at every sea level and roughness: 200 m3/s

    sea  roughness  largest safe flow  smaller but unsafe  too close from  at station
      1       0.03                200                   0           never  -

    """
  expect run_tool(files, "--flow 100,200 --sea 1 --roughness 0.03 --clearance 0.5")
    == CommandResult { stdout }
}

test "a CSV report's warning goes to standard error" with scenarios {
  profiles = """
    flow,sea,roughness,station,bed,level,clearance,dikes,flagged
    650,2,0.03,0,-3,2.000,1.500,clear,no
    650,2,0.03,2000,1,3.927,0.573,clear,no
    650,2,0.03,4000,5,8.672,1.328,clear,no

    """
  rows = """
    flow,sea,roughness,verdict,first_too_close,weakest,clearance,overtopped,flagged
    650,2,0.03,safe,,2000,0.573,,

    """
  (report, stdout) = each(("profiles", profiles), ("scenarios", rows))
  options = "--flow 650 --sea 2 --roughness 0.03 --clearance 0.5 --report {report}"
  expect run_tool(coarse, "{options} {each("", "--plain")}")
    == CommandResult { stdout, stderr: "backwater: {warning(:coarse, "0 to 4000")}\n" }
}

// Every other reach is coarse, and the line is longer than a log would allow.
test "every report gives all the runs, however many there are" with scenarios {
  files = Files.of(List.filled_by(400, i => {
    Surveyed(200.0 * F64(i), flat(60.0, F64((i + 1) / 2 % 2 * 2 - 4)), "2,2")
  }))

  expected = warning(:coarse, List.filled_by(200, n => "{400 * n} to {400 * n + 200}").join(", "))
  report = each(report_names)
  run = run_tool(files, "--flow 0 --sea 0 --roughness 0.03 --clearance 0.5 --report {report}")
  expect run.exit_code == 0
  if report == "summary" {
    expect run.stdout.lines()[1] == expected and run.stderr == ""
  } else {
    expect run.stderr == "backwater: {expected}\n" and not run.stdout.contains("Warning")
  }
}

test "bad input gets no warning" with scenarios {
  options = "--sea 2 --roughness 0.03 --clearance 0.5 --report {each(report_names)}"
  repeated = Files { ..coarse, dikes: "{coarse.dikes}0,9,9\n" }
  expect run_tool(repeated, "--flow 1 {options}") == CommandResult {
    exit_code: 2,
    stderr: "backwater: d.csv: line 5: this station is listed twice\n",
  }

  expect run_tool(coarse, "--flow -1 {options}")
    == CommandResult { exit_code: 2, stderr: "backwater: --flow has a value that's out of range\n" }
}

// Runs the tool with any report, and perhaps with banks or a range. Returns its warnings.
fn printed_warnings(river: [Drawn]) -> List<Text> {
  files = Files.of(river.map(drawn => {
    points = drawn.points.map(((offset, height)) => "{offset},{height}").join(" ")
    Surveyed(F64(drawn.station), points, "{drawn.left},{drawn.right}", "1,5,2,1,3")
  }))

  (report, picked) = (sim.one_of(report_names), sim.one_of(river).station)
  range = if Sim.below(2) == 0 { "" } else { "--stations {picked}:{picked}" }
  banks = if Sim.below(2) == 0 { "" } else { "--banks banks.csv" }
  options = "--flow 1 --sea 2 --roughness 0.03 --clearance 0.5"
  run = run_tool(files, "{options} --report {report} {range} {banks}")
  expect run.exit_code == 0
  if report == "summary" {
    expect run.stderr == ""
    lines = run.stdout.lines()
    end = lines.find_where(line => line.starts_with("1 scenario:")) else panic("it's counted")
    return lines[1..end].map(line => "{line}")
  }

  expect not run.stdout.contains("Warning")
  run.stderr.lines().map(line => "{line.strip_prefix("backwater: ") else panic("it's named")}")
}

test "any survey gets just its own warnings, whatever I ask for" (_seed: u8) with scenarios {
  var river = [Drawn.any(-100)].list()
  for i in 0..Sim.below(7) {
    river.push(Drawn.any(river[i].station + sim.one_of([1, 100, 101])))
  }

  expect printed_warnings(river) == model_warnings(river)
}

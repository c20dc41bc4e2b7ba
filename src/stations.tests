import server/scenarios { CommandResult }
import ./inputs { Files, Surveyed, coarse, example, flat, flume }
import ./main { output, refusal, report_names, run_tool }
import ./shapes { rectangle, section }
import ./warnings_model { warning }

expect Range.parse("-1.5:2e3") == Range { from: -1_500_000, to: 2_000_000_000 }
expect Range.parse("7:7.0000004") == Range { from: 7_000_000, to: 7_000_000 }
expect Range.parse("7.000001:7") fails Problem.backward
expect Range.parse("1e300:7") fails Problem.backward

test "a range is refused unless it's two numbers joined by a colon" {
  text = each("", ":", "1", "1:", ":1", "1:2:1", "1::2", "1,2", "1:2,3:4", "a:b", "0:inf", "nan:1")
  expect Range.parse(text) fails Problem.malformed
}

fn picked_by(text: Str) -> List<Bool> {
  var sections = [-1e8, 0.0, 10.0, 1e8].map(station => section(station, rectangle(10.0, 0.0)))
  Range.parse(text).pick(edit sections)
  sections.map(each => each.is_picked)
}

expect picked_by("0:10") == [false, true, true, false]
expect picked_by("0.000001:10") == [false, false, true, false]
expect picked_by("0:9.999999") == [false, true, false, false]
expect picked_by("10:10") == [false, false, true, false]
expect picked_by("5:99999999999999") == [false, false, true, true]
expect picked_by("-1e308:1e308") == [true, true, true, true]
expect picked_by("0.000001:9.999999") fails Problem.empty
expect picked_by("1e30:1e40") fails Problem.empty

// Six sections that are 1,000 m apart. The lowest dikes are at 1000 and 5000.
fn six_sections() -> Files {
  dikes: [Str; 6] = ["5,5", "3.4,4.6", "4.9,4.3", "4.45,4.8", "5.3,5.3", "4.1,5.5"]
  inside = [(10, 1.0), (40, 1.0), (50, -4.0), (90, -4.0), (100, 1.0), (150, 1.0)]
  Files.of(List.filled_by(6, i => {
    points = inside.map(((offset, height)) => "{offset},{height + 0.1 * F64(i)}")
    Surveyed(1000.0 * F64(i), "0,6 {points.join(" ")} 160,6", dikes[i], "40,100,2,1,3")
  }))
}

test "the summary is about the picked sections' dikes" with scenarios {
  options = "--flow 400,600,800,1000,1200 --sea 1.5,2,2.5,3 --roughness 0.03 --stations 2000:4000"
  stdout = """
    3 of 6 sections (station 2000 to 4000), with a required clearance of 0.5 m
    20 scenarios: 13 safe, 0 flagged, 6 too close, 1 overtopped

    Weakest stretch: station 2000 to 3000
      It loses its clearance first, at 1000 m3/s, with sea level 3 and roughness 0.03.
      That leaves 0.241 m on the left dike at station 3000.

    Largest flow that's safe at every sea level and roughness: 800 m3/s

    sea  roughness  largest safe flow  smaller but unsafe  too close from  at station
    1.5       0.03               1000                   0            1200  2000 to 3000
      2       0.03                800                   0            1000  3000
    2.5       0.03                800                   0            1000  3000
      3       0.03                800                   0            1000  2000 to 3000

    """
  expect run_tool(six_sections(), "{options} --clearance 0.5 {each("--plain", "")}")
    == CommandResult { stdout }
}

test "the scenarios report is about the picked sections' dikes" with scenarios {
  options =
    "--flow 400,850,1000,1300 --sea 2,3 --roughness 0.03 --report scenarios --stations 2000:4000"
  stdout = """
    flow,sea,roughness,verdict,first_too_close,weakest,clearance,overtopped,flagged
    400,2,0.03,safe,,3000,1.819,,
    850,2,0.03,safe,,3000,0.788,,
    1000,2,0.03,too_close,3000,3000,0.471,,
    1300,2,0.03,overtopped,2000,3000,-0.122,3000,
    400,3,0.03,safe,,2000,1.115,,
    850,3,0.03,too_close,3000,3000,0.490,,
    1000,3,0.03,too_close,2000,3000,0.241,,
    1300,3,0.03,overtopped,2000,3000,-0.254,2000 3000,

    """
  expect run_tool(six_sections(), "{options} --clearance 0.5 {each("--plain", "")}")
    == CommandResult { stdout }
}

test "a range's ends needn't be surveyed stations" with scenarios {
  options = "--flow 500,1000 --sea 2 --roughness 0.03 --report profiles --stations 1500:3999.5"
  stdout = """
    flow,sea,roughness,station,bed,level,clearance,dikes,flagged
    500,2,0.03,2000,-3.8,2.632,1.668,clear,no
    500,2,0.03,3000,-3.7,2.866,1.584,clear,no
    1000,2,0.03,2000,-3.8,3.591,0.709,clear,no
    1000,2,0.03,3000,-3.7,3.979,0.471,too_close,no

    """
  expect run_tool(six_sections(), "{options} --clearance 0.5 {each("--plain", "")}")
    == CommandResult { stdout }
}

test "the flows can be for one section, with banks" with scenarios {
  options =
    "--banks banks.csv --flow 400,800 --sea 2 --roughness 0.03 --report flows --stations 5000:5000"
  stdout = """
    flow,sea,roughness,station,level,left,channel,right,flagged
    400,2,0.03,5000,2.755,8.63,381.82,9.55,no
    800,2,0.03,5000,3.976,36.67,723.02,40.31,no

    """
  expect run_tool(six_sections(), "{options} --clearance 0.5 {each("--plain", "")}")
    == CommandResult { stdout }
}

test "the summary can be for one section, with banks" with scenarios {
  options = "--banks banks.csv --flow 400,800 --sea 2 --roughness 0.025,0.035 --stations 4000:4000"
  stdout = """
    1 of 6 sections (station 4000), with a required clearance of 0.5 m
    4 scenarios: 4 safe, 0 flagged, 0 too close, 0 overtopped

    Weakest stretch: station 4000
      It keeps its clearance, but comes closest at 800 m3/s, with sea level 2 and roughness 0.035.
      That leaves 1.261 m on both dikes at station 4000.

    Largest flow that's safe at every sea level and roughness: 800 m3/s

    sea  roughness  largest safe flow  smaller but unsafe  too close from  at station
      2      0.025                800                   0           never  -
      2      0.035                800                   0           never  -

    """
  expect run_tool(six_sections(), "{options} --clearance 0.5 {each("--plain", "")}")
    == CommandResult { stdout }
}

test "a range that picks every section isn't mentioned" with scenarios {
  options = "--flow 400,800,1200 --sea 2 --roughness 0.03 --stations 0:9000"
  stdout = """
    6 sections, with a required clearance of 0.5 m
    3 scenarios: 1 safe, 0 flagged, 1 too close, 1 overtopped

    Weakest stretch: station 5000
      It loses its clearance first, at 800 m3/s, with sea level 2 and roughness 0.03.
      That leaves 0.016 m on the left dike at station 5000.

    Largest flow that's safe at every sea level and roughness: 400 m3/s

    sea  roughness  largest safe flow  smaller but unsafe  too close from  at station
      2       0.03                400                   0             800  5000

    """
  expect run_tool(six_sections(), "{options} --clearance 0.5 {each("--plain", "")}")
    == CommandResult { stdout }
}

test "a bad range is refused" with scenarios {
  (range, message) = each(
    ("2001:2999", "--stations picks no section"),
    ("4000:2000", "--stations needs a FROM that's no greater than TO"),
    ("0:4000:1000", "--stations needs two numbers joined by a colon, as FROM:TO"),
    ("0:1000 --stations 3000:4000", "--stations: can only be given once (see --help)"),
  )
  options = "--flow 500 --sea 1 --roughness 0.03 --clearance 0.5 --stations {range}"
  expect refusal(six_sections(), options).lines()[0] == "backwater: {message}"
}

test "a range that picks every section changes no report" with scenarios {
  report = each(report_names)
  options = "--flow 0:1500:500 --sea -5:3:2 --roughness 0.03 --clearance 0.5 --report {report}"
  without = run_tool(six_sections(), options)
  expect without.exit_code == 0
  expect run_tool(six_sections(), "{options} --stations {each("0:5000", "-1e30:1e30")}") == without
}

test "a picked section's rows are those of a run without --stations" with scenarios {
  report = "{each("profiles", "flows")} {each("", "--banks banks.csv")}"
  options = "--flow 0:1500:500 --sea -5,3 --roughness 0.03 --clearance 0.5 --report {report}"
  expected = run_tool(six_sections(), options).stdout
    .lines()
    .filter(row => row.split(',').get(3) is some("station" | "1000" | "2000"))
    .join("\n")
  expect expected.lines().size == 17
  expect run_tool(six_sections(), "{options} --stations 1:2000")
    == CommandResult { stdout: "{expected}\n" }
}

// The sill at 100 is flagged, and at 50 m3/s the dike at 200 is overtopped.
test "a flag outside the range is still listed, and keeps a scenario from being safe"
    with scenarios {
  options = "--flow 10,50 --sea 0 --roughness 0 --clearance 0.5 --report scenarios"
  solver = each("--plain", "")
  expect output(flume, "{options} {solver} --stations 0:0").lines()[1..]
    == ["10,0,0,flagged,,0,2.000,,100", "50,0,0,flagged,,0,2.000,,100"]
  expect output(flume, "{options} {solver} --stations 200:200").lines()[1..]
    == ["10,0,0,flagged,,200,0.905,,100", "50,0,0,overtopped,200,200,-0.369,200,100"]
}

test "the survey outside the range is still checked, and warned about" with scenarios {
  options = "--flow 1 --sea 2 --roughness 0.03 --clearance 0.5 --stations 0:0"
  expect run_tool(coarse, options).stdout.lines()[1] == warning(:coarse, "0 to 4000")
  expect run_tool(Files { ..coarse, dikes: "station,left,right\n0,3,3\n2000,4,4\n" }, options)
    == CommandResult {
      exit_code: 2,
      stderr: "backwater: d.csv: the section at station 4000 has no dikes\n",
    }
}

test "the example river's upper dikes hold more than the one at 14000" with scenarios {
  options = "--flow 1000:2000:10 --sea 0 --roughness 0.03 --clearance 0.5 --stations 16000:20000"
  lines = run_tool(example, "{options} --banks banks.csv").stdout.lines().map(line => "{line}")
  expect lines[0] == "3 of 11 sections (station 16000 to 20000), with a required clearance of 0.5 m"
  expect lines.has("Largest flow that's safe at every sea level and roughness: 1740 m3/s")
}

test "a scenario that loses the clearance still lists a flag upstream of the range" with scenarios {
  files = Files.of([
    Surveyed(0.0, flat(50.0, -3.0), "3,3"),
    Surveyed(800.0, flat(50.0, -2.9), "2.6,3"),
    Surveyed(850.0, flat(50.0, 1.5), "6,6"),
  ])
  options = "--flow 50,400 --sea 0.5,2.2 --roughness 0.03 --clearance 0.5 --stations 0:800"
    + " --report scenarios"
  stdout = """
    flow,sea,roughness,verdict,first_too_close,weakest,clearance,overtopped,flagged
    50,0.5,0.03,flagged,,800,2.086,,850
    400,0.5,0.03,flagged,,800,1.384,,850
    50,2.2,0.03,too_close,800,800,0.396,,
    400,2.2,0.03,too_close,800,800,0.160,,850

    """
  expect run_tool(files, options) == CommandResult { stdout }
}

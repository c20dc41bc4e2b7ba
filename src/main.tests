// Runs the real main on a simulated machine, and tests its options and exit codes.
import sim
import server/scenarios { CommandResult, run_command, start_command }
import ./inputs { Files, coarse, flume }
import ./warnings_model { warning }

pub const report_names: List<Text> = Report.all.map(report => "{report.name}")

// Every test starts the tool through this.
fn with_tool(files: Files, scene: fn()) {
  var disk: List<(Str, [u8])> = [("s.csv", files.sections.bytes), ("d.csv", files.dikes.bytes)]
  if files.banks is some(banks) { disk.push(("banks.csv", banks.bytes)) }
  scenarios.run(main, autostart: false, files: disk, scene)
}

// Runs the tool with just these options.
pub fn run_tool(files: Files, options: Str, operands: Str = "s.csv d.csv") -> CommandResult {
  var ended = CommandResult { exit_code: -1 }
  with_tool(files, () => { ended = run_command("{operands} {options}") })
  ended
}

// Expects a good run with no warning on standard error, and returns what it printed.
pub fn output(files: Files, options: Str) -> Text {
  run = run_tool(files, options)
  expect run.exit_code == 0 and run.stderr == ""
  run.stdout.trim_suffix("\n")
}

// Expects the input to be refused, and returns the message.
pub fn refusal(files: Files, options: Str, operands: Str = "s.csv d.csv") -> Text {
  run = run_tool(files, options, operands)
  expect run.exit_code == 2 and run.stdout == ""
  run.stderr.trim()
}

test "a second --sea doesn't hide the first" with scenarios {
  expect output(flume, "--flow 10 --sea 2.1 --sea 1 --roughness 0 --clearance 0.5")
    .contains("Largest flow that's safe at every sea level and roughness: none")
}

test "every value is tested, however it's shared among options" (_seed: u8) with scenarios {
  var together = List<Text>(), apart = List<Text>()
  for option in ["--flow", "--sea", "--roughness"] {
    items = List.filled_by(1 + Sim.below(3), _ => sim.one_of(["0", "0.5", "1", "0:2:1"]))
    together.push("{option} {items.join(",")}")
    for item in items { apart.insert(Sim.below(apart.size + 1), "{option} {item}") }
  }

  expect output(flume, "{apart.join(" ")} --clearance 0.5 --report scenarios")
    == output(flume, "{together.join(" ")} --clearance 0.5 --report scenarios")
}

test "every clearance that's given is kept" with scenarios {
  more = each("--clearance 0.7 --clearance 0", "--clearance 0 --clearance 0.7")
  options = "--flow 10 --sea 1 --roughness 0 --clearance 0.5 {more} --report scenarios"
  expect output(flume, options).lines()[1] == "10,1,0,too_close,200,200,0.600,,"
}

test "bad input is refused, with the option or the file that it's in" with scenarios {
  rest = "--sea 0 --roughness 0.03"
  expect refusal(flume, "--flow -1 {rest} --clearance 1")
    == "backwater: --flow has a value that's out of range"
  expect refusal(flume, "--flow 1 {rest} --clearance -0.1")
    == "backwater: --clearance needs a number from 0 to 10,000"
  expect refusal(flume, "--flow 1 {rest}").contains("--clearance")
  expect refusal(flume, "{rest} --clearance 1").contains("--flow")
  expect refusal(flume, "--flow 1 {rest} --clearance 1", "s.csv x.csv")
    == "backwater: x.csv: no such file or folder"
  expect refusal(flume, "--flow 1 {rest} --clearance 1", "d.csv s.csv")
    == "backwater: d.csv: the first line has to name one column \"offset\""
  expect refusal(flume, "--flow 1 {rest} --clearance 1", "s.csv s.csv")
    == "backwater: s.csv: the first line has to name one column \"left\""
}

test "a reader that goes away ends the tool with 141" with scenarios {
  with_tool(flume, () => {
    process = start_command("s.csv d.csv --flow 1 --sea 1 --roughness 0.03 --clearance 1")
    process.close_output()
    expect process.wait_for_exit(1m) == 141
  })
}

// Runs the tool on these two files.
fn run_on(sections_text: Str, dikes_text: Str, options: Str) -> CommandResult {
  var ended = CommandResult { exit_code: -1 }
  scenarios.run(
    main,
    autostart: false,
    files: [("s.csv", sections_text), ("d.csv", dikes_text)],
    () => {
      ended = run_command("s.csv d.csv --roughness 0.03 --clearance 0.5 {options}")
    },
  )
  ended
}

test "a spreadsheet's empty rows are skipped" with scenarios {
  spaced = """
    station,offset,elevation,note
    ,,,
    0,0,-4,
    0,60,-4,
    ,,,
    500,0,-3.9,
     , ,,
    500,60,-3.9,
    ,
    1000,0,-3.8,
    1000,60,-3.8,
    ,,,,,

    """
  spaced_dikes = "station,left,right\n0,3,3\n,,\n500,3.2,2.6\n1000,3.3,3.3\n,,\n"
  stdout = """
    flow,sea,roughness,station,bed,level,clearance,dikes,flagged
    400,1,0.03,0,-4,1.000,2.000,clear,no
    400,1,0.03,500,-3.9,1.115,1.485,clear,no
    400,1,0.03,1000,-3.8,1.229,2.071,clear,no

    """
  expect run_on(spaced, spaced_dikes, "--flow 400 --sea 1 --report profiles")
    == CommandResult { stdout }
}

test "a row that has only a note is refused, on its own line" with scenarios {
  noted = "station,offset,elevation,note\n0,0,-4,\n,,,\n0,60,-4,\n,,,bridge\n"
  stderr = "backwater: s.csv: line 5: the offset column needs a number\n"
  expect run_on(noted, "station,left,right\n0,3,3\n", "--flow 400 --sea 1")
    == CommandResult { exit_code: 2, stderr }
}

// Returns the sections of a channel that's 60 m wide, from each one's station and bed.
fn channel_of(beds: [(F64, Int)]) -> Text {
  rows = beds.map(((station, bed)) => "{station},0,{bed}\n{station},60,{bed}\n")
  "station,offset,elevation\n{rows.join("")}"
}

const bank_header = "station,left_bank,right_bank,left_factor,channel_factor,right_factor"

// Runs the tool on the texts of the sections, the dikes and the banks.
fn run_with_banks(texts: [Str; 3], options: Str) -> CommandResult {
  var ended = CommandResult { exit_code: -1 }
  files = [("s.csv", texts[0]), ("d.csv", texts[1]), ("banks.csv", texts[2])]
  scenarios.run(main, autostart: false, files: files.map(x => (x.0, x.1.bytes)), () => {
    ended = run_command("s.csv d.csv --banks banks.csv --clearance 0.5 {options}")
  })

  ended
}

// The example river is the same shape all along, but for its right floodplain's width.
fn example_river() -> [Text; 3] {
  edges = [420, 400, 380, 360, 300, 240, 260, 320, 340, 340, 330]
  lefts = [5.2, 5.2, 5.4, 5.5, 5.7, 5.8, 6.0, 6.1, 6.4, 6.7, 6.9]
  rights = [5.2, 5.3, 5.3, 5.6, 5.6, 5.9, 5.5, 5.7, 6.5, 6.6, 6.9]
  var ground = "station,offset,elevation\n"
  var tops = "station,left,right\n"
  var banks = "{bank_header}\n"
  for i, edge in edges {
    station = 2000 * i
    ground.add("{station},0,{lefts[i]}\n")
    for (offset, height) in [
      (12, 1.4),
      (60, 1.0),
      (75, -4.0),
      (165, -4.5),
      (185, 1.0),
      (edge - 12, 1.5),
    ] {
      ground.add("{station},{offset},{height + 0.2 * F64(i)}\n")
    }

    ground.add("{station},{edge},{rights[i]}\n")
    tops.add("{station},{lefts[i]},{rights[i]}\n")
    banks.add("{station},60,185,2,1,2\n")
  }

  [ground, tops, banks]
}

test "without banks, the whole flow is in the channel" with scenarios {
  ground = channel_of([(0.0, -3), (1000.0, -1)])
  options = "--flow 0,150.125 --sea -0.5,1 --report flows {each("--plain", "")}"
  stdout = """
    flow,sea,roughness,station,level,left,channel,right,flagged
    0,-0.5,0.03,0,-0.500,0,0,0,no
    0,-0.5,0.03,1000,-0.500,0,0,0,no
    150.125,-0.5,0.03,0,-0.500,0,150.125,0,no
    150.125,-0.5,0.03,1000,0.025,0,150.125,0,no
    0,1,0.03,0,1.000,0,0,0,no
    0,1,0.03,1000,1.000,0,0,0,no
    150.125,1,0.03,0,1.000,0,150.125,0,no
    150.125,1,0.03,1000,1.091,0,150.125,0,no

    """
  expect run_on(ground, "station,left,right\n0,2,2\n1000,4,4\n", options)
    == CommandResult { stdout, stderr: "backwater: {warning(:coarse, "0 to 1000")}\n" }
}

test "the help doesn't say that --banks or --stations can be repeated" with scenarios {
  run = run_on("", "", "--help")
  expect run.exit_code == 0 and run.stdout.starts_with("usage: backwater")
  expect run.stdout.lines()
      .filter(line => line.ends_with("(can be repeated)"))
      .filter_map(line => line.words().first())
    == ["--flow", "--sea", "--roughness", "--clearance"]
  expect run.stdout.contains("  --banks FILE ")
  expect run.stdout.contains("  --stations FROM:TO ")
}

// Runs the tool on six sections that are 1,000 m apart. The lowest dikes are at 1000 and 5000.
fn run_on_six(options: Str) -> CommandResult {
  var ground = "station,offset,elevation\n", banks = "{bank_header}\n"
  for i in 0..6 {
    (station, rise) = (1000 * i, 0.1 * F64(i))
    ground.add("{station},0,6\n")
    for (offset, height) in [(10, 1.0), (40, 1.0), (50, -4.0), (90, -4.0), (100, 1.0), (150, 1.0)] {
      ground.add("{station},{offset},{height + rise}\n")
    }

    ground.add("{station},160,6\n")
    banks.add("{station},40,100,2,1,3\n")
  }

  tops = """
    station,left,right
    0,5,5
    1000,3.4,4.6
    2000,4.9,4.3
    3000,4.45,4.8
    4000,5.3,5.3
    5000,4.1,5.5
    """
  var ended = CommandResult { exit_code: -1 }
  files: [(Str, Str); 3] = [("s.csv", ground), ("d.csv", tops), ("banks.csv", banks)]
  scenarios.run(main, autostart: false, files: files.map(x => (x.0, x.1.bytes)), () => {
    ended = run_command("s.csv d.csv --clearance 0.5 {options}")
  })

  ended
}

test "the summary is about the picked sections' dikes" with scenarios {
  options = "--flow 400,600,800,1000,1200 --sea 1.5,2,2.5,3 --roughness 0.03 --stations 2000:4000"
  stdout = """
    3 of 6 sections (station 2000 to 4000), with a required clearance of 0.5 m
    20 scenarios: 13 safe, 0 flagged, 6 too close, 1 overtopped

    Weakest stretch: station 2000 to 3000
      It loses its clearance first, at 1000 m3/s, with sea level 3 and roughness 0.03.
      That leaves 0.241 m on the left dike at station 3000.

    Largest flow that's safe at every sea level and roughness: 800 m3/s

    sea  roughness  largest safe flow  smaller but unsafe  too close from  at station
    1.5       0.03               1000                   0            1200  2000 to 3000
      2       0.03                800                   0            1000  3000
    2.5       0.03                800                   0            1000  3000
      3       0.03                800                   0            1000  2000 to 3000

    """
  expect run_on_six("{options} {each("--plain", "")}") == CommandResult { stdout }
}

test "so are the scenarios" with scenarios {
  options =
    "--flow 400,850,1000,1300 --sea 2,3 --roughness 0.03 --report scenarios --stations 2000:4000"
  stdout = """
    flow,sea,roughness,verdict,first_too_close,weakest,clearance,overtopped,flagged
    400,2,0.03,safe,,3000,1.819,,
    850,2,0.03,safe,,3000,0.788,,
    1000,2,0.03,too_close,3000,3000,0.471,,
    1300,2,0.03,overtopped,2000,3000,-0.122,3000,
    400,3,0.03,safe,,2000,1.115,,
    850,3,0.03,too_close,3000,3000,0.490,,
    1000,3,0.03,too_close,2000,3000,0.241,,
    1300,3,0.03,overtopped,2000,3000,-0.254,2000 3000,

    """
  expect run_on_six("{options} {each("--plain", "")}") == CommandResult { stdout }
}

test "a range's ends needn't be surveyed stations" with scenarios {
  options = "--flow 500,1000 --sea 2 --roughness 0.03 --report profiles --stations 1500:3999.5"
  stdout = """
    flow,sea,roughness,station,bed,level,clearance,dikes,flagged
    500,2,0.03,2000,-3.8,2.632,1.668,clear,no
    500,2,0.03,3000,-3.7,2.866,1.584,clear,no
    1000,2,0.03,2000,-3.8,3.591,0.709,clear,no
    1000,2,0.03,3000,-3.7,3.979,0.471,too_close,no

    """
  expect run_on_six("{options} {each("--plain", "")}") == CommandResult { stdout }
}

test "the flows can be for one section, with banks" with scenarios {
  options =
    "--banks banks.csv --flow 400,800 --sea 2 --roughness 0.03 --report flows --stations 5000:5000"
  stdout = """
    flow,sea,roughness,station,level,left,channel,right,flagged
    400,2,0.03,5000,2.755,8.63,381.82,9.55,no
    800,2,0.03,5000,3.976,36.67,723.02,40.31,no

    """
  expect run_on_six("{options} {each("--plain", "")}") == CommandResult { stdout }
}

test "so can the summary" with scenarios {
  options = "--banks banks.csv --flow 400,800 --sea 2 --roughness 0.025,0.035 --stations 4000:4000"
  stdout = """
    1 of 6 sections (station 4000), with a required clearance of 0.5 m
    4 scenarios: 4 safe, 0 flagged, 0 too close, 0 overtopped

    Weakest stretch: station 4000
      It keeps its clearance, but comes closest at 800 m3/s, with sea level 2 and roughness 0.035.
      That leaves 1.261 m on both dikes at station 4000.

    Largest flow that's safe at every sea level and roughness: 800 m3/s

    sea  roughness  largest safe flow  smaller but unsafe  too close from  at station
      2      0.025                800                   0           never  -
      2      0.035                800                   0           never  -

    """
  expect run_on_six("{options} {each("--plain", "")}") == CommandResult { stdout }
}

test "a range that picks every section isn't mentioned" with scenarios {
  options = "--flow 400,800,1200 --sea 2 --roughness 0.03 --stations 0:9000"
  stdout = """
    6 sections, with a required clearance of 0.5 m
    3 scenarios: 1 safe, 0 flagged, 1 too close, 1 overtopped

    Weakest stretch: station 5000
      It loses its clearance first, at 800 m3/s, with sea level 2 and roughness 0.03.
      That leaves 0.016 m on the left dike at station 5000.

    Largest flow that's safe at every sea level and roughness: 400 m3/s

    sea  roughness  largest safe flow  smaller but unsafe  too close from  at station
      2       0.03                400                   0             800  5000

    """
  expect run_on_six("{options} {each("--plain", "")}") == CommandResult { stdout }
}

test "a bad range is refused" with scenarios {
  (range, message) = each(
    ("2001:2999", "--stations picks no section"),
    ("4000:2000", "--stations needs a FROM that's no greater than TO"),
    ("0:4000:1000", "--stations needs two numbers joined by a colon, as FROM:TO"),
    ("0:1000 --stations 3000:4000", "--stations: can only be given once (see --help)"),
  )
  run = run_on_six("--flow 500 --sea 1 --roughness 0.03 --stations {range}")
  expect run.exit_code == 2 and run.stdout == ""
  expect run.stderr.lines()[0] == "backwater: {message}"
}

test "a range that picks every section changes no report" with scenarios {
  options = "--flow 0:1500:500 --sea -5:3:2 --roughness 0.03 --report {each(Report.all).name}"
  without = run_on_six(options)
  expect without.exit_code == 0
  expect run_on_six("{options} --stations {each("0:5000", "-1e30:1e30")}") == without
}

test "a picked section's rows are those of a run without --stations" with scenarios {
  report = "{each("profiles", "flows")} {each("", "--banks banks.csv")}"
  options = "--flow 0:1500:500 --sea -5,3 --roughness 0.03 --report {report}"
  expected = run_on_six(options).stdout
    .lines()
    .filter(row => row.split(',').get(3) is some("station" | "1000" | "2000"))
    .join("\n")
  expect expected.lines().size == 17
  expect run_on_six("{options} --stations 1:2000") == CommandResult { stdout: "{expected}\n" }
}

// The sill at 100 is flagged, and at 50 m3/s the dike at 200 is overtopped.
test "a flag outside the range is still listed, and keeps a scenario from being safe"
    with scenarios {
  options = "--flow 10,50 --sea 0 --roughness 0 --clearance 0.5 --report scenarios"
  solver = each("--plain", "")
  expect output(flume, "{options} {solver} --stations 0:0").lines()[1..]
    == ["10,0,0,flagged,,0,2.000,,100", "50,0,0,flagged,,0,2.000,,100"]
  expect output(flume, "{options} {solver} --stations 200:200").lines()[1..]
    == ["10,0,0,flagged,,200,0.905,,100", "50,0,0,overtopped,200,200,-0.369,200,100"]
}

test "the survey outside the range is still checked, and warned about" with scenarios {
  options = "--flow 1 --sea 2 --roughness 0.03 --clearance 0.5 --stations 0:0"
  expect run_tool(coarse, options).stdout.lines()[1] == warning(:coarse, "0 to 4000")
  expect run_tool(Files { ..coarse, dikes: "station,left,right\n0,3,3\n2000,4,4\n" }, options)
    == CommandResult {
      exit_code: 2,
      stderr: "backwater: d.csv: the section at station 4000 has no dikes\n",
    }
}

test "the example river's upper dikes hold more than the one at 14000" with scenarios {
  [ground, tops, banks] = example_river()
  options = "--flow 1000:2000:10 --sea 0 --roughness 0.03 --stations 16000:20000"
  lines = run_with_banks([ground, tops, banks], options).stdout.lines().map(line => "{line}")
  expect lines[0] == "3 of 11 sections (station 16000 to 20000), with a required clearance of 0.5 m"
  expect lines.has("Largest flow that's safe at every sea level and roughness: 1740 m3/s")
}

// Returns the sections file, from each station and its points, which are written as "0,4 10,-3".
fn ground_of(surveyed: [(Int, Str)]) -> Text {
  rows = surveyed.flat_map(((station, points)) => points.words().map(p => "{station},{p}\n"))
  "station,offset,elevation\n{rows.join("")}"
}

const comma_advice = "has a comma that may be inside a number. Write one number with no comma, as "
  + "1740 or 0.03. If you meant two, give the option once for each."

test "a comma inside a number is refused" with scenarios {
  (option, options) = each(
    ("--flow", "--flow 1,740 --sea 0 --roughness 0.03"),
    ("--flow", "--flow 2,000 --sea 0 --roughness 0.03"),
    ("--flow", "--flow 5 --flow 1,500:3000:100 --sea 0 --roughness 0.03"),
    ("--sea", "--flow 400 --sea -1,05 --roughness 0.03"),
    ("--roughness", "--flow 400 --sea 0 --roughness 0,03"),
    ("--roughness", "--flow 400 --sea 0 --roughness 0,02:0,05:0,01"),
  )
  expect refusal(flume, "--clearance 0.5 {options}") == "backwater: {option} {comma_advice}"
}

test "other lists are read as lists" with scenarios {
  ground = ground_of([(0, "0,4.2 0,-5 100,-5 100,4.2"), (500, "0,4 0,-5 100,-5 100,4 105,1 125,1")])
  flows = each("0,100,2,1000,50,200 --flow 5.0,740", "0,100,2,1000,50,200,5 --flow 740")
  stdout = """
    flow,sea,roughness,verdict,first_too_close,weakest,clearance,overtopped,flagged
    0,2.0005,0.03,safe,,500,1.999,,
    2,2.0005,0.03,safe,,500,1.999,,
    5,2.0005,0.03,safe,,500,1.999,,
    50,2.0005,0.03,safe,,500,1.999,,
    100,2.0005,0.03,safe,,500,1.998,,
    200,2.0005,0.03,safe,,500,1.995,,
    740,2.0005,0.03,safe,,500,1.947,,
    1000,2.0005,0.03,safe,,500,1.904,,

    """
  tops = "station,left,right\n0,4.2,4.2\n500,4,4\n"
  expect run_on(ground, tops, "--flow {flows} --sea 2.0005 --report scenarios")
    == CommandResult { stdout, stderr: "backwater: {warning(:split, "500")}\n" }
}

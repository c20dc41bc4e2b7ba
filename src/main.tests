// Runs the real main on a simulated machine, and tests its options and exit codes.
import sim
import server/scenarios { CommandResult, run_command, start_command }
import ./inputs { Files, flume }
import ./warnings_model { warning }

pub const report_names: List<Text> = Report.all.map(report => "{report.name}")

// Every test starts the tool through this.
fn with_tool(files: Files, scene: fn()) {
  var disk: List<(Str, [u8])> = [("s.csv", files.sections.bytes), ("d.csv", files.dikes.bytes)]
  if files.banks is some(banks) { disk.push(("banks.csv", banks.bytes)) }
  scenarios.run(main, autostart: false, files: disk, scene)
}

// Runs the tool with just these options.
pub fn run_tool(files: Files, options: Str, operands: Str = "s.csv d.csv") -> CommandResult {
  var ended = CommandResult { exit_code: -1 }
  with_tool(files, () => { ended = run_command("{operands} {options}") })
  ended
}

// Expects a good run with no warning on standard error, and returns what it printed.
pub fn output(files: Files, options: Str) -> Text {
  run = run_tool(files, options)
  expect run.exit_code == 0 and run.stderr == ""
  run.stdout.trim_suffix("\n")
}

// Expects the input to be refused, and returns the message.
pub fn refusal(files: Files, options: Str, operands: Str = "s.csv d.csv") -> Text {
  run = run_tool(files, options, operands)
  expect run.exit_code == 2 and run.stdout == ""
  run.stderr.trim()
}

test "a second --sea doesn't hide the first" with scenarios {
  expect output(flume, "--flow 10 --sea 2.1 --sea 1 --roughness 0 --clearance 0.5")
    .contains("Largest flow that's safe at every sea level and roughness: none")
}

test "every value is tested, however it's shared among options" (_seed: u8) with scenarios {
  var together = List<Text>(), apart = List<Text>()
  for option in ["--flow", "--sea", "--roughness"] {
    items = List.filled_by(1 + Sim.below(3), _ => sim.one_of(["0", "0.5", "1", "0:2:1"]))
    together.push("{option} {items.join(",")}")
    for item in items { apart.insert(Sim.below(apart.size + 1), "{option} {item}") }
  }

  expect output(flume, "{apart.join(" ")} --clearance 0.5 --report scenarios")
    == output(flume, "{together.join(" ")} --clearance 0.5 --report scenarios")
}

test "every clearance that's given is kept" with scenarios {
  more = each("--clearance 0.7 --clearance 0", "--clearance 0 --clearance 0.7")
  options = "--flow 10 --sea 1 --roughness 0 --clearance 0.5 {more} --report scenarios"
  expect output(flume, options).lines()[1] == "10,1,0,too_close,200,200,0.600,,"
}

test "bad input is refused, with the option or the file that it's in" with scenarios {
  rest = "--sea 0 --roughness 0.03"
  expect refusal(flume, "--flow -1 {rest} --clearance 1")
    == "backwater: --flow has a value that's out of range"
  expect refusal(flume, "--flow 1 {rest} --clearance -0.1")
    == "backwater: --clearance needs a number from 0 to 10,000"
  expect refusal(flume, "--flow 1 {rest}").contains("--clearance")
  expect refusal(flume, "{rest} --clearance 1").contains("--flow")
  expect refusal(flume, "--flow 1 {rest} --clearance 1", "s.csv x.csv")
    == "backwater: x.csv: no such file or folder"
  expect refusal(flume, "--flow 1 {rest} --clearance 1", "d.csv s.csv")
    == "backwater: d.csv: the first line has to name one column \"offset\""
  expect refusal(flume, "--flow 1 {rest} --clearance 1", "s.csv s.csv")
    == "backwater: s.csv: the first line has to name one column \"left\""
}

test "a reader that goes away ends the tool with 141" with scenarios {
  with_tool(flume, () => {
    process = start_command("s.csv d.csv --flow 1 --sea 1 --roughness 0.03 --clearance 1")
    process.close_output()
    expect process.wait_for_exit(1m) == 141
  })
}

// Runs the tool on these two files.
fn run_on(sections_text: Str, dikes_text: Str, options: Str) -> CommandResult {
  var ended = CommandResult { exit_code: -1 }
  scenarios.run(
    main,
    autostart: false,
    files: [("s.csv", sections_text), ("d.csv", dikes_text)],
    () => {
      ended = run_command("s.csv d.csv --roughness 0.03 --clearance 0.5 {options}")
    },
  )
  ended
}

test "a spreadsheet's empty rows are skipped" with scenarios {
  spaced = """
    station,offset,elevation,note
    ,,,
    0,0,-4,
    0,60,-4,
    ,,,
    500,0,-3.9,
     , ,,
    500,60,-3.9,
    ,
    1000,0,-3.8,
    1000,60,-3.8,
    ,,,,,

    """
  spaced_dikes = "station,left,right\n0,3,3\n,,\n500,3.2,2.6\n1000,3.3,3.3\n,,\n"
  stdout = """
    flow,sea,roughness,station,bed,level,clearance,dikes,flagged
    400,1,0.03,0,-4,1.000,2.000,clear,no
    400,1,0.03,500,-3.9,1.115,1.485,clear,no
    400,1,0.03,1000,-3.8,1.229,2.071,clear,no

    """
  expect run_on(spaced, spaced_dikes, "--flow 400 --sea 1 --report profiles")
    == CommandResult { stdout }
}

test "a row that has only a note is refused, on its own line" with scenarios {
  noted = "station,offset,elevation,note\n0,0,-4,\n,,,\n0,60,-4,\n,,,bridge\n"
  stderr = "backwater: s.csv: line 5: the offset column needs a number\n"
  expect run_on(noted, "station,left,right\n0,3,3\n", "--flow 400 --sea 1")
    == CommandResult { exit_code: 2, stderr }
}

// Returns the sections of a channel that's 60 m wide, from each one's station and bed.
fn channel_of(beds: [(F64, Int)]) -> Text {
  rows = beds.map(((station, bed)) => "{station},0,{bed}\n{station},60,{bed}\n")
  "station,offset,elevation\n{rows.join("")}"
}

test "without banks, the whole flow is in the channel" with scenarios {
  ground = channel_of([(0.0, -3), (1000.0, -1)])
  options = "--flow 0,150.125 --sea -0.5,1 --report flows {each("--plain", "")}"
  stdout = """
    flow,sea,roughness,station,level,left,channel,right,flagged
    0,-0.5,0.03,0,-0.500,0,0,0,no
    0,-0.5,0.03,1000,-0.500,0,0,0,no
    150.125,-0.5,0.03,0,-0.500,0,150.125,0,no
    150.125,-0.5,0.03,1000,0.025,0,150.125,0,no
    0,1,0.03,0,1.000,0,0,0,no
    0,1,0.03,1000,1.000,0,0,0,no
    150.125,1,0.03,0,1.000,0,150.125,0,no
    150.125,1,0.03,1000,1.091,0,150.125,0,no

    """
  expect run_on(ground, "station,left,right\n0,2,2\n1000,4,4\n", options)
    == CommandResult { stdout, stderr: "backwater: {warning(:coarse, "0 to 1000")}\n" }
}

test "the help doesn't say that --banks or --stations can be repeated" with scenarios {
  run = run_on("", "", "--help")
  expect run.exit_code == 0 and run.stdout.starts_with("usage: backwater")
  expect run.stdout.lines()
      .filter(line => line.ends_with("(can be repeated)"))
      .filter_map(line => line.words().first())
    == ["--flow", "--sea", "--roughness", "--clearance"]
  expect run.stdout.contains("  --banks FILE ")
  expect run.stdout.contains("  --stations FROM:TO ")
}

// Returns the sections file, from each station and its points, which are written as "0,4 10,-3".
fn ground_of(surveyed: [(Int, Str)]) -> Text {
  rows = surveyed.flat_map(((station, points)) => points.words().map(p => "{station},{p}\n"))
  "station,offset,elevation\n{rows.join("")}"
}

const comma_advice = "has a comma that may be inside a number. Write one number with no comma, as "
  + "1740 or 0.03. If you meant two, give the option once for each."

test "a comma inside a number is refused" with scenarios {
  (option, options) = each(
    ("--flow", "--flow 1,740 --sea 0 --roughness 0.03"),
    ("--flow", "--flow 2,000 --sea 0 --roughness 0.03"),
    ("--flow", "--flow 5 --flow 1,500:3000:100 --sea 0 --roughness 0.03"),
    ("--sea", "--flow 400 --sea -1,05 --roughness 0.03"),
    ("--roughness", "--flow 400 --sea 0 --roughness 0,03"),
    ("--roughness", "--flow 400 --sea 0 --roughness 0,02:0,05:0,01"),
  )
  expect refusal(flume, "--clearance 0.5 {options}") == "backwater: {option} {comma_advice}"
}

test "other lists are read as lists" with scenarios {
  ground = ground_of([(0, "0,4.2 0,-5 100,-5 100,4.2"), (500, "0,4 0,-5 100,-5 100,4 105,1 125,1")])
  flows = each("0,100,2,1000,50,200 --flow 5.0,740", "0,100,2,1000,50,200,5 --flow 740")
  stdout = """
    flow,sea,roughness,verdict,first_too_close,weakest,clearance,overtopped,flagged
    0,2.0005,0.03,safe,,500,1.999,,
    2,2.0005,0.03,safe,,500,1.999,,
    5,2.0005,0.03,safe,,500,1.999,,
    50,2.0005,0.03,safe,,500,1.999,,
    100,2.0005,0.03,safe,,500,1.998,,
    200,2.0005,0.03,safe,,500,1.995,,
    740,2.0005,0.03,safe,,500,1.947,,
    1000,2.0005,0.03,safe,,500,1.904,,

    """
  tops = "station,left,right\n0,4.2,4.2\n500,4,4\n"
  expect run_on(ground, tops, "--flow {flows} --sea 2.0005 --report scenarios")
    == CommandResult { stdout, stderr: "backwater: {warning(:split, "500")}\n" }
}

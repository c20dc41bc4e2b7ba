// Runs the real main on a simulated machine, and tests its options and exit codes.
import sim
import server/scenarios { CommandResult, run_command, start_command }
import ./inputs { Files, Surveyed, flume }
import ./warnings_model { warning }

pub const report_names: List<Text> = Report.all.map(report => "{report.name}")

// Every test starts the tool through this.
fn with_tool(files: Files, scene: fn()) {
  var disk: List<(Str, [u8])> = [("s.csv", files.sections.bytes), ("d.csv", files.dikes.bytes)]
  if files.banks is some(banks) { disk.push(("banks.csv", banks.bytes)) }
  scenarios.run(main, autostart: false, files: disk, scene)
}

// Runs the tool with just these options.
pub fn run_tool(files: Files, options: Str, operands: Str = "s.csv d.csv") -> CommandResult {
  var ended = CommandResult { exit_code: -1 }
  with_tool(files, () => { ended = run_command("{operands} {options}") })
  ended
}

// Expects a good run with no warning on standard error, and returns what it printed.
pub fn output(files: Files, options: Str) -> Text {
  run = run_tool(files, options)
  expect run.exit_code == 0 and run.stderr == ""
  run.stdout.trim_suffix("\n")
}

// Expects the input to be refused, and returns the message.
pub fn refusal(files: Files, options: Str, operands: Str = "s.csv d.csv") -> Text {
  run = run_tool(files, options, operands)
  expect run.exit_code == 2 and run.stdout == ""
  run.stderr.trim()
}

test "a second --sea doesn't hide the first" with scenarios {
  expect output(flume, "--flow 10 --sea 2.1 --sea 1 --roughness 0 --clearance 0.5")
    .contains("Largest flow that's safe at every sea level and roughness: none")
}

test "every value is tested, however it's shared among options" (_seed: u8) with scenarios {
  var together = List<Text>(), apart = List<Text>()
  for option in ["--flow", "--sea", "--roughness"] {
    items = List.filled_by(1 + Sim.below(3), _ => sim.one_of(["0", "0.5", "1", "0:2:1"]))
    together.push("{option} {items.join(",")}")
    for item in items { apart.insert(Sim.below(apart.size + 1), "{option} {item}") }
  }

  expect output(flume, "{apart.join(" ")} --clearance 0.5 --report scenarios")
    == output(flume, "{together.join(" ")} --clearance 0.5 --report scenarios")
}

test "every clearance that's given is kept" with scenarios {
  more = each("--clearance 0.7 --clearance 0", "--clearance 0 --clearance 0.7")
  options = "--flow 10 --sea 1 --roughness 0 --clearance 0.5 {more} --report scenarios"
  expect output(flume, options).lines()[1] == "10,1,0,too_close,200,200,0.600,,"
}

test "bad input is refused, with the option or the file that it's in" with scenarios {
  rest = "--sea 0 --roughness 0.03"
  expect refusal(flume, "--flow -1 {rest} --clearance 1")
    == "backwater: --flow has a value that's out of range"
  expect refusal(flume, "--flow 1 {rest} --clearance -0.1")
    == "backwater: --clearance needs a number from 0 to 10,000"
  expect refusal(flume, "--flow 1 {rest}").contains("--clearance")
  expect refusal(flume, "{rest} --clearance 1").contains("--flow")
  expect refusal(flume, "--flow 1 {rest} --clearance 1", "s.csv x.csv")
    == "backwater: x.csv: no such file or folder"
  expect refusal(flume, "--flow 1 {rest} --clearance 1", "d.csv s.csv")
    == "backwater: d.csv: the first line has to name one column \"offset\""
  expect refusal(flume, "--flow 1 {rest} --clearance 1", "s.csv s.csv")
    == "backwater: s.csv: the first line has to name one column \"left\""
}

test "a reader that goes away ends the tool with 141" with scenarios {
  with_tool(flume, () => {
    process = start_command("s.csv d.csv --flow 1 --sea 1 --roughness 0.03 --clearance 1")
    process.close_output()
    expect process.wait_for_exit(1m) == 141
  })
}

test "the help doesn't say that --banks or --stations can be repeated" with scenarios {
  run = run_tool(flume, "--help")
  expect run.exit_code == 0 and run.stdout.starts_with("usage: backwater")
  expect run.stdout.lines()
      .filter(line => line.ends_with("(can be repeated)"))
      .filter_map(line => line.words().first())
    == ["--flow", "--sea", "--roughness", "--clearance"]
  expect run.stdout.contains("  --banks FILE ")
  expect run.stdout.contains("  --stations FROM:TO ")
}

const comma_advice = "has a comma that may be inside a number. Write one number with no comma, as "
  + "1740 or 0.03. If you meant two, give the option once for each."

test "a comma inside a number is refused" with scenarios {
  (option, options) = each(
    ("--flow", "--flow 1,740 --sea 0 --roughness 0.03"),
    ("--flow", "--flow 2,000 --sea 0 --roughness 0.03"),
    ("--flow", "--flow 5 --flow 1,500:3000:100 --sea 0 --roughness 0.03"),
    ("--sea", "--flow 400 --sea -1,05 --roughness 0.03"),
    ("--roughness", "--flow 400 --sea 0 --roughness 0,03"),
    ("--roughness", "--flow 400 --sea 0 --roughness 0,02:0,05:0,01"),
  )
  expect refusal(flume, "--clearance 0.5 {options}") == "backwater: {option} {comma_advice}"
}

test "a list whose commas aren't in doubt gives a row for each value" with scenarios {
  files = Files.of([
    Surveyed(0.0, "0,4.2 0,-5 100,-5 100,4.2", "4.2,4.2"),
    Surveyed(500.0, "0,4 0,-5 100,-5 100,4 105,1 125,1", "4,4"),
  ])
  flows = each("0,100,2,1000,50,200 --flow 5.0,740", "0,100,2,1000,50,200,5 --flow 740")
  stdout = """
    flow,sea,roughness,verdict,first_too_close,weakest,clearance,overtopped,flagged
    0,2.0005,0.03,safe,,500,1.999,,
    2,2.0005,0.03,safe,,500,1.999,,
    5,2.0005,0.03,safe,,500,1.999,,
    50,2.0005,0.03,safe,,500,1.999,,
    100,2.0005,0.03,safe,,500,1.998,,
    200,2.0005,0.03,safe,,500,1.995,,
    740,2.0005,0.03,safe,,500,1.947,,
    1000,2.0005,0.03,safe,,500,1.904,,

    """
  options = "--flow {flows} --sea 2.0005 --roughness 0.03 --clearance 0.5 --report scenarios"
  expect run_tool(files, options)
    == CommandResult { stdout, stderr: "backwater: {warning(:split, "500")}\n" }
}

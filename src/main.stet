// Reads the command line and the survey's files, and prints a report.
import cli
import io
import system
import ./families
import ./flow_table
import ./geometry { Point }
import ./lanes
import ./profile_table
import ./quick_survey
import ./river { Section }
import ./scenario_table
import ./slabs
import ./stations
import ./study { Study }
import ./summary
import ./survey { Ground }
import ./sweep { Sweep }
import ./units { Clearance, Distance, Elevation, Flow, Roughness }
import ./warnings

// --plain never takes an answer from the families or the lanes. These are the only ways to them,
// and each has a rule that keeps --plain out. A claim on main couldn't follow the parallel loops.
claim never uses families.solve except [slabs.Slab.solve]

claim never uses lanes.Batch.step except [
  slabs.Slab.solve,
  profile_table.solve,
  Study.margins,
  Study.profiles,
]

// Solves a river's water levels for every combination of flow, sea level and roughness, and
// compares them with its dikes. Lengths are in meters. VALUES is a list such as 500,1000:4000:250,
// where a range is FROM:TO:STEP, and a number has no commas. Repeated lists are joined, and the
// largest clearance applies. The file of banks has the columns station, left_bank, right_bank,
// left_factor, channel_factor and right_factor. With --stations, the water is still solved from the
// sea, and a flag at any section still keeps a scenario from being safe.
data Options {
  sections: cli.File,         // a CSV file with the columns station, offset and elevation
  dikes: cli.File,            // a CSV file with the columns station, left and right
  banks: BankFiles,           // a CSV file that divides the floodplains from the main channel
  flow: Uses,                 // in cubic meters per second, from 0 to 10,000,000
  sea: Uses,                  // the level at the first section, from -10,000 to 10,000
  roughness: Uses,            // Manning's n, from 0 to 10
  clearance: Uses,            // the height that has to be left below every dike top
  stations: Ranges,           // report only on the dikes from FROM to TO, both included
  report: Report = :summary,  // what to print
  plain: Bool,                // use the slow, plain solver, which should print exactly the same
}

// Each use of an option. A plain Text would keep only the last, and say nothing.
type Uses = List<Text> where it.size > 0

// These are only lists so that a second use can be refused.
type BankFiles = List<cli.File> where it.size <= 1, "can only be given once"
type Ranges = List<Text> where it.size <= 1, "can only be given once"

type Report = summary | scenarios | profiles | flows

Options is cli.Cli {
  sections as "SECTIONS",
  dikes as "DIKES",
  banks as "--banks FILE",
  flow as "--flow VALUES",
  sea as "--sea VALUES",
  roughness as "--roughness VALUES",
  clearance as "--clearance METERS",
  stations as "--stations FROM:TO",
  report as "--report"
}

type BadInput { message: Text }

fn values<T: Owned>(option: Str, lists: [Text], checked: fn(Int) -> T?) -> List<T> {
  sweep.parse_values(lists, checked) catch problem {
    fail BadInput { message: "{option} {problem.message}" }
  }
}

fn read_text(file: cli.File) -> Text {
  io.read_text(file.path()) catch error { fail BadInput { message: "{error.unquoted()}" } }
}

// If the quick reader gives up, the full one starts again, and reports whatever is wrong.
fn read_ground(file: cli.File) -> Ground {
  quick = read_quickly(file.path()) catch _ { none }
  if take quick is some(points) { Ground.new(points) } else { Ground.parse(read_text(file)) }
}

// A pipe is left alone, since it can't be read twice.
fn read_quickly(path: Path) -> Map<Distance, List<Point>>? {
  if io.stat(path)?.kind != :file { return none }
  file = io.open(path)
  var at: Size = 0
  quick_survey.read_points(() => file.next_at(edit at))
}

// Calls `attempt`, and names the file in any problem that it finds there.
fn naming_file<T: Owned>(file: cli.File, attempt: fn() -> T fails survey.Problem | BadInput) -> T {
  attempt() catch survey.Problem(problem) {
    fail BadInput { message: "{file.text()}: {problem.message}" }
  }
}

// Returns the ground as it was surveyed, and the sections that are made from it.
fn read_river(options: Options) -> (Ground, List<Section>) {
  var ground = naming_file(options.sections, () => read_ground(options.sections))
  for file in options.banks { naming_file(file, () => ground.divide(read_text(file))) }
  sections = naming_file(options.dikes, () => ground.with_dikes(read_text(options.dikes)))
  (ground, sections)
}

fn read_study(options: Options) -> Study {
  // No test would notice if --plain were ignored, since it prints the same.
  claim if succeeds { result.is_plain == options.plain }

  tested = Sweep {
    flows: values("--flow", options.flow, n => Flow.of(n)),
    seas: values("--sea", options.sea, n => Elevation.of(n)),
    roughnesses: values("--roughness", options.roughness, n => Roughness.of(n)),
  }

  clearances = options.clearance.map(text => {
    some(some(clearance)) = units.parse(text).map(n => Clearance.of(n))
      else fail BadInput { message: "--clearance needs a number from 0 to 10,000" }
    clearance
  })

  required = clearances.max() else panic("the option is required")
  var (ground, sections) = read_river(options)
  for text in options.stations {
    stations.Range.parse(text).pick(edit sections) catch problem {
      fail BadInput { message: "--stations {problem.message}" }
    }
  }

  lines = warnings.lines(sections, sections.map(section => ground.points_at(section.station)))
  Study { sections, sweep: tested, required, is_plain: options.plain, warnings: lines }
}

fn print_report(chosen: Study, report: Report) {
  // The summary has the warnings in it. They aren't logged, since a log cuts a long line short.
  if report is not :summary {
    for warning in chosen.warnings { io.print_error("backwater: {warning}") }
  }

  match report {
    :summary => io.write_stdout(summary.report(chosen))
    :scenarios => scenario_table.write(chosen, bytes => io.write_stdout(bytes))
    :profiles => profile_table.write(chosen, bytes => io.write_stdout(bytes))
    :flows => flow_table.write(chosen, bytes => io.write_stdout(bytes))
  }
}

// The library says that any list can be repeated.
fn help_line(line: Str) -> Str {
  if line.words().first() is some("--banks" | "--stations") {
    line.trim_suffix(" (can be repeated)")
  } else {
    line
  }
}

// As when SIGPIPE ends a C program.
const closed_pipe_code = 141

fn main() -> u8 {
  options = cli.read<Options>("backwater", prints_help: false) catch error {
    if error.reason is not :help { return cli.report(error) }
    for line in error.help { Console.print(help_line("{line}")) }
    return 0
  }

  chosen = read_study(options) catch error {
    return io.report(2, "backwater: {system.unquoted_line(error.message)}")
  }

  print_report(chosen, options.report) catch error {
    if error.reason is :closed { return closed_pipe_code }
    return io.report(3, "backwater: the output is incomplete: {error}")
  }

  0
}

import sim
import server/scenarios
import ./inputs { Files, Surveyed }
import ./main { report_names, run_tool }
import ./shapes { micro, rectangle, section }
import ./warnings_model { Drawn, model_warnings }

// Takes each section's station and bed in meters. Its dikes are 4 m above that bed.
fn river_of(beds: [(F64, F64)]) -> List<Section> {
  beds.map(((station, bed)) => section(station, rectangle(60.0, bed), dike: bed + 4.0))
}

// Returns the runs of coarse reaches, as they're printed.
fn places(sections: [Section]) -> Text {
  points = sections.map(each => rectangle(60.0, units.to_float(each.geometry.bed)))
  all = lines(sections, points.map(each => each[..]))
  warning = all.first() else return "none"
  warning.trim_prefix("Warning: sections may be too far apart from station ")
    .trim_suffix(". Levels there and upstream may be too low.")
}

test "exactly 100 m, or exactly a quarter, isn't coarse" {
  sign = each(1.0, -1.0)
  expect places(river_of([(0.0, 0.0), (100.0, sign * 3.0)])) == "none"
  expect places(river_of([(0.0, 0.0), (100.000001, sign * 3.0)])) == "0 to 100.000001"
  expect places(river_of([(0.0, 0.0), (9000.0, sign)])) == "none"
  expect places(river_of([(0.0, 0.0), (9000.0, sign * 1.000001)])) == "0 to 9000"
}

test "the lowest of a reach's four dikes sets its height" {
  var sections = river_of([(0.0, 0.0), (500.0, 1.0)])
  edit lowered = sections[each(0, 1)]
  if each(true, false) { lowered.left_dike -= 1 } else { lowered.right_dike -= 1 }
  expect places(sections) == "0 to 500"
}

test "reaches that share a section are joined, and others aren't" {
  beds = [(-300.5, 0.0), (0.0, 2.0), (200.0, 0.0), (400.0, 0.0), (600.0, 2.0), (650.0, 0.0)]
  expect places(river_of(beds)) == "-300.5 to 200, 400 to 600"
}

test "one section has no reach, and the largest reach can be judged" {
  expect places(river_of([(0.0, 0.0)])) == "none"
  expect places(river_of([(-1e8, -10_000.0), (1e8, 9996.0)])) == "-100000000 to 100000000"
}

// Reads the line back, as its reader would. A bed that's 0 or 2 m high changes by half its height.
test "a reach is inside one of the printed runs exactly if it's coarse" (_seed: u8) {
  var beds: List<(F64, F64)> = [(-250.5, 0.0)]
  for i in 0..Sim.below(12) {
    beds.push((beds[i].0 + sim.one_of([0.25, 100.0, 100.25, 2000.0]), sim.one_of([0.0, 2.0])))
  }

  listed = places(river_of(beds))
    .trim_prefix("none")
    .replace(",", "")
    .words()
    .list()
    .filter(word => word != "to")
    .map(word => units.parse(word) else panic("it's a station"))
  expect listed.is_sorted() and Set.of(listed).size == listed.size
  for i in 1..beds.size {
    ((from, bed), (to, next_bed)) = (beds[i - 1], beds[i])
    expect listed.chunks(2).any(run => run[0] <= micro(from) and micro(to) <= run[1])
      == (to - from > 100.0 and bed != next_bed)
  }
}

// Runs the tool with any report, and perhaps with banks or a range. Returns its warnings.
fn printed_warnings(river: [Drawn]) -> List<Text> {
  files = Files.of(river.map(drawn => {
    points = drawn.points.map(((offset, height)) => "{offset},{height}").join(" ")
    Surveyed(F64(drawn.station), points, "{drawn.left},{drawn.right}", "1,5,2,1,3")
  }))

  (report, picked) = (sim.one_of(report_names), sim.one_of(river).station)
  range = if Sim.below(2) == 0 { "" } else { "--stations {picked}:{picked}" }
  banks = if Sim.below(2) == 0 { "" } else { "--banks banks.csv" }
  options = "--flow 1 --sea 2 --roughness 0.03 --clearance 0.5"
  run = run_tool(files, "{options} --report {report} {range} {banks}")
  expect run.exit_code == 0
  if report == "summary" {
    expect run.stderr == ""
    lines = run.stdout.lines()
    end = lines.find_where(line => line.starts_with("1 scenario:")) else panic("it's counted")
    return lines[1..end].map(line => "{line}")
  }

  expect not run.stdout.contains("Warning")
  run.stderr.lines().map(line => "{line.strip_prefix("backwater: ") else panic("it's named")}")
}

test "any survey gets just its own warnings, whatever I ask for" (_seed: u8) with scenarios {
  var river = [Drawn.any(-100)].list()
  for i in 0..Sim.below(7) {
    river.push(Drawn.any(river[i].station + sim.one_of([1, 100, 101])))
  }

  expect printed_warnings(river) == model_warnings(river)
}

import sim
import server/scenarios { CommandResult }
import ./inputs { Files, bank_header }
import ./main { refusal, run_tool }
import ./quick_survey

const ground = "station,offset,elevation\n500,0,-1\n500,20,-1.5\n0,0,-2\n0,30,-2\n"
const dikes = "station,left,right\n0,4,4.5\n500,5.25,5\n"

fn problem(ground_text: Str, dikes_text: Str) -> Text {
  _ = Ground.parse(ground_text).with_dikes(dikes_text) catch error { return error.message }
  "none"
}

test "sections are put in order from the sea, each with its own dikes" {
  sections = Ground.parse(ground).with_dikes(dikes)
  expect sections.map(each => (each.station, each.geometry.bed, each.left_dike, each.right_dike))
    == [(0, -2_000_000, 4_000_000, 4_500_000), (500_000_000, -1_500_000, 5_250_000, 5_000_000)]
}

test "a spreadsheet's export is read" {
  exported = "\u{feff}Right, Station ,note,Left\r\n4.5, 0.0 ,\"a, b\",4\r\n\r\n5,5e2,,5.25\r\n"
  expect Ground.parse(ground).with_dikes(exported) == Ground.parse(ground).with_dikes(dikes)
}

// Returns a row of one to six cells, each of which is one of these.
fn any_row(cells: [Str]) -> Text {
  List.filled_by(1 + Sim.below(6), _ => "{sim.one_of(cells)}").join(",")
}

// Puts up to two such rows after each line.
fn with_rows(text: Str, cells: [Str]) -> Text {
  var lines = List<Text>()
  for line in text.lines() {
    lines.push(line)
    for _ in 0..Sim.below(3) { lines.push(any_row(cells)) }
  }

  ending = sim.one_of(["\n", "\r\n"])
  "{lines.join(ending)}{sim.one_of(["", ending])}"
}

test "empty rows change nothing in either file" (_seed: u8) {
  cells: [Str; 5] = ["", " ", "   ", `""`, `" "`]
  expect Ground.parse(with_rows(ground, cells)).with_dikes(with_rows(dikes, cells))
    == Ground.parse(ground).with_dikes(dikes)
}

test "the quick reader skips empty rows, and doesn't give up" (_seed: u8) {
  expect read_quickly(with_rows(ground, ["", " ", "   "]))?.entry_list()
    == read_points(ground).entry_list()
}

test "an empty row counts as a line" {
  expect problem(ground + ",,\n ,\n,,,,\n0,31\n", dikes)
    == "a row has a different number of cells than the header, on line 9"
  expect problem(ground, dikes + ",,\n \n0,9,9\n") == "line 6: this station is listed twice"
}

test "a row with anything in a cell isn't skipped" {
  cell = each("x", "\t", "\u{a0}", `","`, `""""`, "\"\n\"")
  noted = "station,offset,elevation,note\n0,0,-2,\n0,30,-2,\n"
  expect problem("{noted},,,{cell}\n", dikes) == "line 4: the offset column needs a number"
  expect read_quickly("{noted},,,{cell}\n") is none
  expect problem(ground, "{dikes},,{cell}\n") == "line 4: the station column needs a number"
  expect problem(ground, "{dikes},,,{cell}\n")
    == "a row has a different number of cells than the header, on line 4"
}

test "an empty row can't stand for the header, or for a section" {
  expect problem(",,\n{ground}", dikes) == "the first line has to name one column \"station\""
  expect read_quickly(",,\n{ground}") is none
  expect problem("station,offset,elevation\n,,\n", dikes) == "there are no sections"
}

test "the header may follow a blank line, but can't name two columns alike" {
  expect problem("\n{ground}", "\u{feff}\r\n{dikes}") == "none"
  expect problem(ground, "station,left,right,note,note\n0,4,4,,\n500,5,5,,\n")
    == "{csv.ParseError { line: 1, kind: :duplicate_column }}"
}

test "a bad survey is refused" {
  expect problem("", dikes) == "the first line has to name one column \"station\""
  expect problem("station,offset,elevation\n", dikes) == "there are no sections"
  expect problem(ground + "0,29,1\n", dikes) == "line 6: the offsets of a section can't go backward"
  expect problem(ground + "9,1,1\n9,1,0\n", dikes) == "the section at station 9 has no width"
  expect problem(ground + "0,31,NaN\n", dikes) == "line 6: the elevation column needs a number"
  expect problem(ground + "0,31,-99999\n", dikes)
    == "line 6: the elevation column has to be within 10,000 m of zero"
  expect problem(ground + "1e9,31,0\n", dikes)
    == "line 6: the station column has to be within 100,000 km of zero"
  expect problem(ground + "0,31\n", dikes)
    == "a row has a different number of cells than the header, on line 6"
}

test "every section needs exactly one pair of dikes, above its bed" {
  expect problem(ground, "station,left,right\n0,4,4\n") == "the section at station 500 has no dikes"
  expect problem(ground, dikes + "0,9,9\n") == "line 4: this station is listed twice"
  expect problem(ground, dikes + "7,9,9\n") == "line 4: no section was surveyed at this station"
  expect problem(ground, "station,left,right\n0,4,-2\n")
    == "line 2: a dike top isn't above the riverbed"
  expect problem(ground, "station,left,right\n0,-2,4\n")
    == "line 2: a dike top isn't above the riverbed"
  expect problem(ground, "station,left,Left,right\n")
    == "the first line has to name one column \"left\""
}

test "a damaged file is read or refused, and never panics" (position: u8, byte: u8?) {
  var damaged = copy ground.bytes
  at = Int(position) % damaged.size
  if byte is some(new) { damaged[at] = new } else { damaged.truncate(at) }
  _ = problem(damaged.utf8_lossy(), dikes)
}

fn read_quickly(text: Str) -> Map<Distance, List<Point>>? {
  var chunks = text.bytes.chunks(1 + Sim.below(50)).map(chunk => chunk.list()).reversed()
  quick_survey.read_points(() => chunks.pop(), piece_size: 1 + Sim.below(20))
}

test "the quick reader reads what the full one does, or gives up if it's damaged" (_seed: u8) {
  ending = sim.one_of(["\n", "\r\n", "\n\n", "\n,,,\n", "\r\n , \r\n"])
  rows = List.filled_by(1 + Sim.below(9), i => "{Sim.below(9) - 4}.5,a b,{Sim.below(3)},{i}")
  whole = "elevation,note,station,offset{ending}{rows.join(ending)}{sim.one_of(["", ending])}"
  var damaged = copy whole
  for _ in 0..1 + Sim.below(2) {
    at = Sim.below(damaged.size + 1)
    damaged.insert(at, sim.one_of(["\"", "\r", "\n", ",", " ", "-", "9", "99999", "e"]))
  }

  expect read_quickly(whole)?.entry_list() == read_points(whole).entry_list()
  if read_quickly(damaged) is some(points) {
    expect points.entry_list() == read_points(damaged).entry_list()
  }
}

// Takes the row for station 500, whose offsets go from 0 to 20.
fn bank_problem(row: Str) -> Text {
  var read = Ground.parse(ground)
  read.divide("{bank_header}\n0,5,25,2,1,2\n,,\n{row}\n") catch error { return error.message }
  "none"
}

test "every section needs exactly one row of banks" {
  expect bank_problem("") == "the section at station 500 has no banks"
  expect bank_problem("0,5,25,2,1,2") == "line 4: this station is listed twice"
  expect bank_problem("7,5,15,2,1,2") == "line 4: no section was surveyed at this station"
}

test "a row's numbers are checked before its station, and its station before what they mean" {
  expect problem(ground, dikes + "7,x,9\n") == "line 4: the left column needs a number"
  expect problem(ground, dikes + "0,-9,9\n") == "line 4: this station is listed twice"
  expect bank_problem("7,5,15,2,1,x") == "line 4: the right_factor column needs a number"
  expect bank_problem("0,25,5,2,1,2") == "line 4: this station is listed twice"
}

test "of several sections that have no row, the one nearest the sea is named" {
  expect problem(ground, "station,left,right\n") == "the section at station 0 has no dikes"
}

test "the banks have to be in order, and within the section" {
  expect bank_problem(each("500,0,20,1,1,1", "500,0,0.000001,1,1,1")) == "none"
  expect bank_problem(each("500,-0.000001,20,1,1,1", "500,0,20.000001,1,1,1"))
    == "line 4: a bank is outside its section's offsets"
  expect bank_problem(each("500,5,5,1,1,1", "500,15,5,1,1,1"))
    == "line 4: the left bank has to be less than the right"
}

test "a factor is from 0.1 to 100, even where there's no floodplain" {
  (part, name) = each((0, "left"), (1, "channel"), (2, "right"))
  (cell, expected) = each(
    ("0.1", ""),
    ("100", ""),
    ("0.099999", "has to be from 0.1 to 100"),
    ("100.000001", "has to be from 0.1 to 100"),
    ("", "needs a number"),
    ("NaN", "needs a number"),
  )
  factors = List.filled_by(3, p => if p == part { "{cell}" } else { "1" })
  expect bank_problem("500,0,20,{factors.join(",")}")
    == if expected == "" { "none" } else { "line 4: the {name}_factor column {expected}" }
}

test "a spreadsheet's empty rows are skipped" with scenarios {
  spaced = """
    station,offset,elevation,note
    ,,,
    0,0,-4,
    0,60,-4,
    ,,,
    500,0,-3.9,
     , ,,
    500,60,-3.9,
    ,
    1000,0,-3.8,
    1000,60,-3.8,
    ,,,,,

    """
  spaced_dikes = "station,left,right\n0,3,3\n,,\n500,3.2,2.6\n1000,3.3,3.3\n,,\n"
  files = Files { sections: spaced, dikes: spaced_dikes }
  stdout = """
    flow,sea,roughness,station,bed,level,clearance,dikes,flagged
    400,1,0.03,0,-4,1.000,2.000,clear,no
    400,1,0.03,500,-3.9,1.115,1.485,clear,no
    400,1,0.03,1000,-3.8,1.229,2.071,clear,no

    """
  expect run_tool(files, "--flow 400 --sea 1 --roughness 0.03 --clearance 0.5 --report profiles")
    == CommandResult { stdout }
}

test "a row that has only a note is refused, on its own line" with scenarios {
  noted = "station,offset,elevation,note\n0,0,-4,\n,,,\n0,60,-4,\n,,,bridge\n"
  files = Files { sections: noted, dikes: "station,left,right\n0,3,3\n" }
  stderr = "backwater: s.csv: line 5: the offset column needs a number\n"
  expect run_tool(files, "--flow 400 --sea 1 --roughness 0.03 --clearance 0.5")
    == CommandResult { exit_code: 2, stderr }
}

test "a spreadsheet's export is solved from its lowest station, whatever its order" with scenarios {
  rows: [Str; 5] = [
    "Elevation,Note,STATION,Offset",
    `-1.9,"left, at the quay",400,0`,
    "-2,,100,0",
    "-1.9,,400,30",
    `-2,,100,"30"`,
  ]
  files = Files {
    sections: "{rows.join("\r\n")}\r\n",
    dikes: "right,station,left\r\n1.5,400,1.9\r\n2.5,100,2\r\n",
  }

  options = "--flow 65,210 --sea -3 --sea 1.25"
    + " --roughness 0.03 --clearance 0.8 --clearance 0.2 --report profiles"
  stdout = """
    flow,sea,roughness,station,bed,level,clearance,dikes,flagged
    65,-3,0.03,100,-2,-1.217,3.217,clear,yes
    65,-3,0.03,400,-1.9,-0.257,1.757,clear,no
    210,-3,0.03,100,-2,-0.290,2.290,clear,yes
    210,-3,0.03,400,-1.9,1.140,0.360,too_close,no
    65,1.25,0.03,100,-2,1.250,0.750,too_close,no
    65,1.25,0.03,400,-1.9,1.283,0.217,too_close,no
    210,1.25,0.03,100,-2,1.250,0.750,too_close,no
    210,1.25,0.03,400,-1.9,1.584,-0.084,overtopped,no

    """
  expect run_tool(files, options) == CommandResult { stdout }
}

test "an extra row of dikes or banks is refused, with its file and line" with scenarios {
  sections = "station,offset,elevation\n0,0,-4\n0,60,-4\n500,0,-3.9\n500,60,-3.9\n"
  tops = "station,left,right\n0,3,3\n500,3,3\n"
  banks = "{bank_header}\n0,10,50,2,1,2\n250,10,50,2,1,2\n500,10,50,2,1,2\n"
  options = "--flow 400 --sea 1 --roughness 0.03 --clearance 0.5"
  expect refusal(Files { sections, dikes: "{tops},,\n500,4,4\n" }, options)
    == "backwater: d.csv: line 5: this station is listed twice"
  expect refusal(Files { sections, dikes: tops, banks }, "{options} --banks banks.csv")
    == "backwater: banks.csv: line 3: no section was surveyed at this station"
}

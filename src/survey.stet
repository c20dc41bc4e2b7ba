// Reads a river from CSV files: one of surveyed points, one of dike tops, and perhaps one of banks.
import csv
import parallel
import ./geometry { Geometry, Point }
import ./parts { Banks }
import ./river { Section }
import ./units { Distance, Elevation, Factor }

// Something that's wrong in a file. The message doesn't name the file.
pub data Problem { message: Text }

// The points of each section, and its banks if they've been read, by its station.
pub type Ground { points: Map<Distance, List<Point>>, banks: Map<Distance, Banks> = Map() }

pub const point_names: [Str; 3] = ["station", "offset", "elevation"]

pub fn Ground.parse(text: Str) -> Ground { Ground.new(read_points(text)) }

pub fn Ground.new(take points: Map<Distance, List<Point>>) -> Ground {
  if points.is_empty() { fail Problem { message: "there are no sections" } }
  for station, section in points {
    if section[0].offset == section[section.size - 1].offset {
      fail Problem { message: "the section at station {units.text(station)} has no width" }
    }
  }

  Ground { points }
}

fn read_points(text: Str) -> Map<Distance, List<Point>> {
  var points = Map<Distance, List<Point>>()
  each_row(text, point_names, row => {
    point = Point { offset: row.distance(1), elevation: row.elevation(2) }
    edit section = points.get_or_insert(row.distance(0), [])
    if section.last() is some(previous) and point.offset < previous.offset {
      fail row.problem("the offsets of a section can't go backward")
    }

    section.push(point)
  })

  points
}

const bank_names: [Str; 6] = [
  "station", "left_bank", "right_bank", "left_factor", "channel_factor", "right_factor",
]

// Reads the banks, one row for each section.
pub fn Ground.divide(edit self, text: Str) {
  each_row(text, bank_names, row => {
    (station, left_bank, right_bank) = (row.distance(0), row.distance(1), row.distance(2))
    factors = [row.factor(3), row.factor(4), row.factor(5)]
    points = @points_for_row(row, station, @banks)
    if left_bank >= right_bank {
      fail row.problem("the left bank has to be less than the right")
    }

    banks = Banks { left_bank, right_bank, factors }
    if not banks.fits(points) { fail row.problem("a bank is outside its section's offsets") }
    @banks[station] = banks
  })

  @check_all_listed(@banks, "banks")
}

// Reads the dike tops, one row for each section, and returns the sections from the sea upstream.
pub fn Ground.with_dikes(self, text: Str) -> List<Section> {
  var dikes = Map<Distance, (Elevation, Elevation)>()
  each_row(text, ["station", "left", "right"], row => {
    (station, left, right) = (row.distance(0), row.elevation(1), row.elevation(2))
    points = @points_for_row(row, station, dikes)
    if points.all(point => min(left, right) <= point.elevation) {
      fail row.problem("a dike top isn't above the riverbed")
    }

    dikes[station] = (left, right)
  })

  @check_all_listed(dikes, "dikes")
  parallel.map(@points.keys().sorted(), station => {
    (left_dike, right_dike) = dikes.get(station) else panic("every section is listed")
    points = @points_at(station)
    geometry = match @banks.get(station) {
      some(banks) => Geometry.divided(points, banks)
      none => Geometry.new(points)
    }

    Section { station, geometry: geometry, left_dike, right_dike }
  })
}

// The banks and the dikes both need exactly one row for each section. This refuses a row that's one
// too many, given those that are listed so far, and otherwise returns its section's points.
fn Ground.points_for_row<T>(
  self,
  row: Row,
  station: Distance,
  listed: Map<Distance, T>,
) -> [Point] {
  points = @points.get(station) else fail row.problem("no section was surveyed at this station")
  if listed.has(station) { fail row.problem("this station is listed twice") }
  points
}

// Refuses a file that has too few rows, and names the missing section that's nearest the sea.
fn Ground.check_all_listed<T>(self, listed: Map<Distance, T>, noun: Str) {
  if listed.size == @points.size { return }
  station = @points.keys().filter(each => not listed.has(each)).min()
    else panic("only surveyed stations are listed")
  fail Problem { message: "the section at station {units.text(station)} has no {noun}" }
}

pub fn Ground.points_at(self, station: Distance) -> [Point] {
  @points.get(station) else panic("a section was surveyed there")
}

// The cells of a line that are wanted, with the names of their columns.
type Row { line: Size, names: [Str], cells: [Str] }

// Finds the columns by name, in any order and any case, and ignores the others.
pub fn find_columns<n>(header: [Text], names: [Str; n]) -> [Int; n] {
  given = header.map(name => name.trim().lower_ascii())
  var columns = [0; n]
  for i, name in names {
    if given.count(each => each == name) != 1 {
      fail Problem { message: "the first line has to name one column \"{name}\"" }
    }

    columns[i] = given.find_where(each => each == name) else panic("it was counted")
  }

  columns
}

fn each_row<n>(text: Str, names: [Str; n], visit: fn(Row) fails Problem) {
  header = (csv.named_reader(text, ',') catch error { fail Problem.from_csv(error) }).names
  columns = find_columns(header, names)

  // An empty row may have any number of cells, which a named reader would refuse.
  var reader = csv.reader(text, ',')
  _ = reader.next() catch _ { panic("the header has been read once already") }
  while (reader.next() catch error { fail Problem.from_csv(error) }) {
    if reader.row.all(cell => cell.bytes.all(byte => byte == ' ')) { continue }
    if reader.row.size != header.size {
      fail Problem.from_csv(csv.ParseError { line: reader.line, kind: :wrong_cell_count })
    }

    var cells = names
    for i, column in columns { cells[i] = reader.row[column] }
    visit(Row { line: reader.line, names, cells })
  }
}

fn Problem.from_csv(error: csv.ParseError) -> Problem { Problem { message: "{error}" } }

fn Row.problem(self, message: Str) -> Problem { Problem { message: "line {@line}: {message}" } }

fn Row.number(self, column: Int) -> Int {
  units.parse(@cells[column]) else fail @problem("the {@names[column]} column needs a number")
}

fn Row.distance(self, column: Int) -> Distance {
  Distance.of(@number(column))
    else fail @problem("the {@names[column]} column has to be within 100,000 km of zero")
}

fn Row.elevation(self, column: Int) -> Elevation {
  Elevation.of(@number(column))
    else fail @problem("the {@names[column]} column has to be within 10,000 m of zero")
}

fn Row.factor(self, column: Int) -> Factor {
  Factor.of(@number(column))
    else fail @problem("the {@names[column]} column has to be from 0.1 to 100")
}

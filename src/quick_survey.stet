// Reads an ordinary file of surveyed points on all cores, without holding all of its text. It gives
// up on a quoted cell, and on anything that's wrong, and leaves those to the reader in survey.stet.
import csv
import parallel
import streams
import system
import ./geometry { Point }
import ./survey
import ./units { Distance, Elevation }

const pieces_per_batch = 16

// Where the wanted cells are in a row, and how many cells it has.
type Columns { station: Size, offset: Size, elevation: Size, count: Size }

// Neighboring rows that have the same station.
type Run { station: Distance, points: List<Point> }

// Returns each station's points. `next_chunk` returns the file's next bytes, or none at its end,
// and a core takes about `piece_size` of them at a time.
pub fn read_points<E>(
  next_chunk: fn() -> List<u8>? fails E,
  piece_size: Size = 32 * 1024,
) -> Map<Distance, List<Point>>? {
  var lines = streams.LineReader.new_batching(system.no_limit, pieces_per_batch * piece_size)
  var points = Map<Distance, List<Point>>(), columns: Columns? = none
  while (lines.next(() => next_chunk()) catch streams.LineTooLong(_) { return none }) {
    var rows = lines.line_with_ending()
    if columns is none {
      (header, rest) = rows.cut('\n')
      (columns, rows) = (read_header(header), try rest)
    }

    for run in take (try read_batch(rows, try columns, piece_size)) {
      edit section = points.get_or_insert(run.station, [])
      if section.last() is some(last) and run.points[0].offset < last.offset { return none }
      if section.is_empty() { section = run.points } else { section.append(run.points) }
    }
  }

  if columns is none { none } else { points }
}

fn read_header(line: [u8]) -> Columns? {
  text = (try line.utf8()).trim_suffix("\r")
  if text.has('\r') { return none }
  names = (csv.named_reader(text, ',') catch _ { return none }).names
  [station, offset, elevation] = survey.find_columns(names, survey.point_names) catch _ {
    return none
  }

  Columns { station, offset, elevation, count: names.size }
}

fn read_batch(rows: [u8], columns: Columns, piece_size: Size) -> List<Run>? {
  var pieces = List<[u8]>(), start = 0, runs = List<Run>()
  while start < rows.size {
    middle = min(start + piece_size, rows.size)
    end = min(middle + rows[middle..].find_or_end('\n') + 1, rows.size)
    pieces.push(rows[start..end])
    start = end
  }

  for found in take parallel.map(pieces, piece => read_runs(try piece.utf8(), columns)) {
    runs.append(try take found)
  }

  runs
}

const cell_ends = ascii_set(",\r\n\"")
const empty_cells = ascii_set(", ")

fn read_runs(rows: [u8], columns: Columns) -> List<Run>? {
  var runs = List<Run>(), points = List<Point>(), last_station: Distance = 0, at: Size = 0
  while at < rows.size {
    if after_line_end(rows, rows.skip(at, empty_cells)) is some(next) {
      at = next
      continue
    }

    (station, point, end) = try read_row(rows, at, columns)
    if station != last_station and not points.is_empty() {
      runs.push(Run { station: last_station, points: copy points[..] })
      points.clear()
    }

    if points.last() is some(last) and point.offset < last.offset { return none }
    points.push(point)
    (last_station, at) = (station, end)
  }

  if not points.is_empty() { runs.push(Run { station: last_station, points }) }
  runs
}

// Returns a row's station and point, and where the next row starts.
inline fn read_row(rows: [u8], start: Size, columns: Columns) -> (Distance, Point, Size)? {
  var station = 0, offset = 0, elevation = 0, at = start
  for column in 0..columns.count {
    if column > 0 {
      if rows.get(at) != ',' { return none }
      at += 1
    }

    cell_start = at
    while at < rows.size and not cell_ends.has(rows[at]) { at += 1 }
    cell = rows[cell_start..at]
    if column == columns.station { station = try units.parse_bytes(cell) }
    if column == columns.offset { offset = try units.parse_bytes(cell) }
    if column == columns.elevation { elevation = try units.parse_bytes(cell) }
  }

  point = Point { offset: try Distance.of(offset), elevation: try Elevation.of(elevation) }
  (try Distance.of(station), point, try after_line_end(rows, at))
}

inline fn after_line_end(rows: [u8], at: Size) -> Size? {
  match rows[at..] {
    [] => at
    ['\n', ..] => at + 1
    ['\r', '\n', ..] => at + 2
    else => none
  }
}

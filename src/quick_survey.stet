// Reads an ordinary file of surveyed points on all cores. It gives up on a quoted cell, and on
// anything that's wrong, and leaves those to the full CSV reader in survey.stet.
import parallel
import ./channel { Point }
import ./units { Distance, Elevation }

// Where the wanted cells are in a row, and how many cells it has.
pub data Columns { station: Size, offset: Size, elevation: Size, count: Size }

// Neighboring rows that have the same station.
type Run { station: Distance, points: List<Point> }

// Returns each station's points. `piece_size` is about how many bytes a core takes at a time.
pub fn read_points(
  text: [u8],
  columns: Columns,
  piece_size: Size = 64 * 1024,
) -> Map<Distance, List<Point>>? {
  (header, some(rows)) = text.cut('\n') else return none
  if (header.strip_suffix("\r") else header).has('\r') or header.has('"') { return none }
  var pieces = List<[u8]>(), start = 0
  while start < rows.size {
    middle = min(start + piece_size, rows.size)
    end = min(middle + rows[middle..].find_or_end('\n') + 1, rows.size)
    pieces.push(rows[start..end])
    start = end
  }

  var points = Map<Distance, List<Point>>()
  for runs in take parallel.map(pieces, piece => read_runs(piece, columns)) {
    for run in take (try take runs) {
      edit section = points.get_or_insert(run.station, [])
      if section.last() is some(last) and run.points[0].offset < last.offset { return none }
      if section.is_empty() { section = run.points } else { section.append(run.points) }
    }
  }

  points
}

const cell_ends = ascii_set(",\r\n\"")

fn read_runs(rows: [u8], columns: Columns) -> List<Run>? {
  var runs = List<Run>(), points = List<Point>(), last_station: Distance = 0, at: Size = 0
  while at < rows.size {
    if after_line_end(rows, at) is some(next) {
      at = next
      continue
    }

    (station, point, end) = try read_row(rows, at, columns)
    if station != last_station and not points.is_empty() {
      runs.push(Run { station: last_station, points: copy points[..] })
      points.clear()
    }

    if points.last() is some(last) and point.offset < last.offset { return none }
    points.push(point)
    (last_station, at) = (station, end)
  }

  if not points.is_empty() { runs.push(Run { station: last_station, points }) }
  runs
}

// Returns a row's station and point, and where the next row starts.
inline fn read_row(rows: [u8], start: Size, columns: Columns) -> (Distance, Point, Size)? {
  var station = 0, offset = 0, elevation = 0, at = start
  for column in 0..columns.count {
    if column > 0 {
      if rows.get(at) != ',' { return none }
      at += 1
    }

    cell_start = at
    while at < rows.size and not cell_ends.has(rows[at]) { at += 1 }
    cell = rows[cell_start..at]
    if column == columns.station { station = try units.parse_bytes(cell) }
    if column == columns.offset { offset = try units.parse_bytes(cell) }
    if column == columns.elevation { elevation = try units.parse_bytes(cell) }
  }

  point = Point { offset: try Distance.of(offset), elevation: try Elevation.of(elevation) }
  (try Distance.of(station), point, try after_line_end(rows, at))
}

inline fn after_line_end(rows: [u8], at: Size) -> Size? {
  match rows[at..] {
    [] => at
    ['\n', ..] => at + 1
    ['\r', '\n', ..] => at + 2
    else => none
  }
}

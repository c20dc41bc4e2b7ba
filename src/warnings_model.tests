// A slow model of the warnings, from README.md and NOTES.md. It shares no code with the tool.
import sim

pub table Kind | doubt: Str {
  coarse       | "sections may be too far apart from"
  sharp        | "the width changes sharply from"
  split        | "land behind a dike may be counted as river at"
}

// Returns the line that warns about these runs of stations.
pub fn warning(kind: Kind, runs: Str) -> Text {
  "Warning: {kind.doubt} station {runs}. Levels there and upstream may be too low."
}

// A section whose offsets and heights are whole meters.
pub data Drawn { station: Int, points: List<(Int, Int)>, left: Int, right: Int }

// Its ground is from 0 to 4 m high, and is often level with a dike top.
pub fn Drawn.any(station: Int) -> Drawn {
  var points = List<(Int, Int)>(), offset = 0
  for i in 0..2 + Sim.below(5) {
    points.push((offset, Sim.below(5)))
    offset += if i == 0 { 6 } else { sim.one_of([0, 2, 3]) }
  }

  bed = Drawn { station, points, left: 0, right: 0 }.bed()
  Drawn { station, points, left: bed + 1 + Sim.below(4), right: bed + 1 + Sim.below(4) }
}

fn Drawn.bed(self) -> Int {
  @points.map(point => point.1).min() else panic("it has points")
}

fn Drawn.top(self) -> Int { min(@left, @right) }

// Counts the separate bodies of water, when that's level with the lower dike top.
fn Drawn.pools(self) -> Int {
  @points.map(point => if point.1 < @top() { "~" } else { " " }).join("").words().count()
}

// In centimeters. The ground between two points is cut into 12 strips, so that a shore always falls
// between two of them, and the area is exact.
fn Drawn.mean_width(self) -> Int {
  var area = 0  // in 288ths of a square meter
  for i in 1..@points.size {
    ((from, before), (to, after)) = (@points[i - 1], @points[i])
    depths = List.filled_by(13, k => max(12 * (@top() - before) - k * (after - before), 0))
    for k in 0..12 { area += (to - from) * (depths[k] + depths[k + 1]) }
  }

  area.mul_div(100, 288 * (@top() - @bed()), :half_up) else panic("it's small")
}

// Takes the stations at the ends of each place, and joins a place to the last if `is_joined`.
fn runs_text(places: [(Int, Int)], is_joined: fn(Int, Int) -> Bool) -> Text {
  var runs = List<(Int, Int)>()
  for (from, to) in places {
    if edit runs.last() is some(last) and is_joined(last.1, from) {
      last.1 = to
    } else {
      runs.push((from, to))
    }
  }

  runs.map(((from, to)) => if from == to { "{from}" } else { "{from} to {to}" }).join(", ")
}

pub fn model_warnings(river: [Drawn]) -> List<Text> {
  var expected = List<Text>()
  reaches = List.filled_by(river.size - 1, i => (river[i], river[i + 1]))
  coarse = reaches
    .filter(
      ((a, b)) => b.station - a.station > 100
        and 4 * (a.bed() - b.bed()).abs() > min(a.top() - a.bed(), b.top() - b.bed())
    )
    .map(((a, b)) => (a.station, b.station))
  if not coarse.is_empty() {
    expected.push(warning(:coarse, runs_text(coarse, (end, start) => end == start)))
  }

  sharp = reaches
    .filter(
      ((a, b)) => F64(a.mean_width()) > 1.5 * F64(b.mean_width())
        or F64(b.mean_width()) > 1.5 * F64(a.mean_width())
    )
    .map(((a, b)) => (a.station, b.station))
  if not sharp.is_empty() {
    expected.push(warning(:sharp, runs_text(sharp, (end, start) => end == start)))
  }

  split = river.filter(each => each.pools() > 1).map(each => (each.station, each.station))
  if not split.is_empty() {
    expected.push(warning(:split, runs_text(split, (end, start) => {
      not river.any(each => end < each.station < start)
    })))
  }

  expected
}

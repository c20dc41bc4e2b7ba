// A textbook model of the river, in meters. It works straight from the surveyed points, and calls
// none of the program's code.
import ./geometry { Point }
import ./parts { Banks }
import ./river { Scenario }

const g = 9.80665

pub data Shape { area: F64, width: F64, perimeter: F64 }

fn meters(micrometers: Int) -> F64 { F64(micrometers) / 1e6 }

pub fn shape(points: [Point], level: F64) -> Shape {
  var total = Shape { area: 0.0, width: 0.0, perimeter: 0.0 }
  for i in 1..points.size {
    run = meters(points[i].offset - points[i - 1].offset)
    deep = level - meters(min(points[i].elevation, points[i - 1].elevation))
    shallow = level - meters(max(points[i].elevation, points[i - 1].elevation))
    if deep < 0.0 { continue }
    wet_share = if shallow >= 0.0 { 1.0 } else { deep / (deep - shallow) }
    total.area += wet_share * run * (deep + max(shallow, 0.0)) / 2.0
    total.width += wet_share * run
    total.perimeter += wet_share * run.hypot(deep - shallow)
  }

  for end in [points[0], points[points.size - 1]] {
    total.perimeter += max(level - meters(end.elevation), 0.0)
  }

  total
}

// The best conveyance at or below the level. It can only peak just under a surveyed point.
pub fn conveyance(points: [Point], level: F64) -> F64 {
  var best = 0.0
  for height in points.map(point => meters(point.elevation) - 1e-12) + [level] {
    water = shape(points, height)
    if height <= level and water.area > 0.0 {
      best = max(best, water.area * (water.area / water.perimeter).pow(2.0 / 3.0))
    }
  }

  best
}

// A section's points, and its banks if it has any.
pub data Survey { points: List<Point>, banks: Banks? = none }

// Returns the area and the perimeter of each part's water.
pub fn part_shapes(points: [Point], banks: Banks, level: F64) -> [(F64, F64); 3] {
  (first, last) = (points[0], points[points.size - 1])
  limits: [Int; 4] = [first.offset, banks.left_bank, banks.right_bank, last.offset]
  var all = [(0.0, 0.0); 3]
  for i in 1..points.size {
    (from, to) = (points[i - 1], points[i])
    for p in 0..3 {
      (start, end) = (max(from.offset, limits[p]), min(to.offset, limits[p + 1]))
      heights = if start < end {
        [height_at(from, to, start), height_at(from, to, end)]
      } else if from.offset == to.offset and p == owner_of_face(points, i, limits) {
        [meters(from.elevation), meters(to.elevation)]
      } else {
        continue
      }

      (deep, shallow) = (level - min(heights[0], heights[1]), level - max(heights[0], heights[1]))
      if deep < 0.0 { continue }
      wet_share = if shallow >= 0.0 { 1.0 } else { deep / (deep - shallow) }
      all[p].0 += wet_share * meters(end - start) * (deep + max(shallow, 0.0)) / 2.0
      all[p].1 += wet_share * meters(end - start).hypot(deep - shallow)
    }
  }

  all[if limits[0] < limits[1] { 0 } else { 1 }].1 += max(level - meters(first.elevation), 0.0)
  all[if limits[2] < limits[3] { 2 } else { 1 }].1 += max(level - meters(last.elevation), 0.0)
  all
}

fn height_at(from: Point, to: Point, offset: Int) -> F64 {
  share = F64(offset - from.offset) / F64(to.offset - from.offset)
  meters(from.elevation) + share * meters(to.elevation - from.elevation)
}

// The face is between point `i` and the one before. Water reaches it first from the side where it
// has less to climb over, and the main channel wins a tie.
fn owner_of_face(points: [Point], i: Int, limits: [Int; 4]) -> Int {
  offset = points[i].offset
  on_left = Int(offset > limits[1]) + Int(offset > limits[2])
  on_right = Int(offset >= limits[1]) + Int(offset >= limits[2])
  if offset == limits[0] { return on_right }
  if offset == limits[3] { return on_left }
  (left_climb, right_climb) = (highest_at(points[..i], offset), highest_at(points[i..], offset))
  if left_climb < right_climb or (left_climb == right_climb and on_left == 1) {
    on_left
  } else {
    on_right
  }
}

fn highest_at(points: [Point], offset: Int) -> Int {
  heights = points.filter(point => point.offset == offset).map(point => point.elevation)
  heights.max() else panic("the face has an end here")
}

// Each part's best conveyance at or below the level, over its factor. It can only peak just under
// a surveyed point or a bank.
pub fn part_conveyances(points: [Point], banks: Banks, level: F64) -> [F64; 3] {
  var peaks = points.map(point => meters(point.elevation)), best = [0.0; 3]
  for i in 1..points.size {
    for bank in [banks.left_bank, banks.right_bank] {
      if points[i - 1].offset < bank < points[i].offset {
        peaks.push(height_at(points[i - 1], points[i], bank))
      }
    }
  }

  for height in peaks.map(peak => peak - 1e-12) + [level] {
    if height > level { continue }
    for p, (area, perimeter) in part_shapes(points, banks, height) {
      if area > 0.0 {
        own = area * (area / perimeter).pow(2.0 / 3.0)
        best[p] = max(best[p], own / meters(banks.factors[p]))
      }
    }
  }

  best
}

pub fn Survey.conveyance(self, level: F64) -> F64 {
  banks = @banks else return conveyance(@points, level)
  part_conveyances(@points, banks, level).sum()
}

pub data Water { level: F64, is_flagged: Bool }

// The standard step method. The stations are in micrometers.
pub fn profile(stations: [Int], surveys: [Survey], scenario: Scenario) -> List<Water> {
  (flow, sea) = (meters(scenario.flow), meters(scenario.sea))
  var waters: List<Water> = [Water { level: sea, is_flagged: false }]
  mouth = surveys[0].points
  if not is_slow(mouth, flow, sea) { waters[0] = critical(slow_levels(mouth, flow)) }
  for i in 1..surveys.size {
    below = end_at(surveys[i - 1], scenario, waters[i - 1].level, stations[i] - stations[i - 1])
    waters.push(step(surveys[i], scenario, below))
  }

  waters
}

// The downstream end of a reach.
pub data End { energy: F64, conveyance: F64, distance: F64 }

pub fn end_at(survey: Survey, scenario: Scenario, level: F64, distance: Int) -> End {
  End {
    energy: energy(survey.points, meters(scenario.flow), level),
    conveyance: survey.conveyance(level),
    distance: meters(distance),
  }
}

pub fn step(survey: Survey, scenario: Scenario, below: End) -> Water {
  (flow, n) = (meters(scenario.flow), meters(scenario.roughness))
  slow = slow_levels(survey.points, flow)
  for (low, high) in reverse slow {
    // `boundary` is only good to 1e-10, so a dry bed as high as the last one would seem to be wet.
    is_short = surplus(survey, flow, n, below, low) < -1e-9
    if is_short and surplus(survey, flow, n, below, high) >= 0.0 {
      level = boundary(low, high, middle => surplus(survey, flow, n, below, middle) >= 0.0)
      return Water { level, is_flagged: false }
    }
  }

  critical(slow)
}

fn critical(slow: [(F64, F64)]) -> Water {
  Water { level: slow[slow.size - 1].0, is_flagged: true }
}

fn energy(points: [Point], flow: F64, level: F64) -> F64 {
  level + (flow / shape(points, level).area).powi(2) / (2.0 * g)
}

fn surplus(survey: Survey, flow: F64, n: F64, below: End, level: F64) -> F64 {
  slope = (n * flow / ((survey.conveyance(level) + below.conveyance) / 2.0)).powi(2)
  energy(survey.points, flow, level) - below.energy - slope * below.distance
}

fn is_slow(points: [Point], flow: F64, level: F64) -> Bool {
  water = shape(points, level)
  water.area > 0.0 and flow / water.area < (g * water.area / water.width).sqrt()
}

// Finds where the flow is slow, by sampling between each surveyed height and the next.
fn slow_levels(points: [Point], flow: F64) -> List<(F64, F64)> {
  heights = points.map(point => meters(point.elevation)).sorted() + [1000.0]
  var ranges = List<(F64, F64)>(), previous = heights[0], start: F64? = none
  for i in 1..heights.size {
    if heights[i] == heights[i - 1] { continue }
    (bottom, top) = (heights[i - 1], heights[i] - 1e-9)
    evenly = List.filled_by(21, k => bottom + (top - bottom) * F64(k) / 20.0)
    for level in (evenly + [fastest_level(points, bottom, top)]).sorted() {
      if start is some(low) and not is_slow(points, flow, level) {
        ranges.push((low, boundary(previous, level, middle => not is_slow(points, flow, middle))))
        start = none
      } else if start is none and is_slow(points, flow, level) {
        start = boundary(previous, level, middle => is_slow(points, flow, middle))
      }

      previous = level
    }
  }

  ranges + [(start else panic("1 km of water is slow"), previous)]
}

// Searches for the highest Froude number, since fast flow may take up only a sliver around it.
fn fastest_level(points: [Point], bottom: F64, top: F64) -> F64 {
  var low = bottom, high = top
  for _ in 0..30 {
    third = (high - low) / 3.0
    (lower, upper) = (shape(points, low + third), shape(points, high - third))
    is_rising = lower.width / lower.area.powi(3) < upper.width / upper.area.powi(3)
    if is_rising { low += third } else { high -= third }
  }

  low
}

fn boundary(from: F64, to: F64, is_past: fn(F64) -> Bool) -> F64 {
  var low = from, high = to
  while high - low > 1e-10 {
    middle = (low + high) / 2.0
    if is_past(middle) { high = middle } else { low = middle }
  }

  high
}

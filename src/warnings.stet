// Finds where a survey may give levels that are too low, by rules of thumb. A *reach* is the river
// between two neighboring sections, and reach `i` starts at section `i`.
import parallel
import ./brim
import ./geometry { Point }
import ./river { Section, stretch_text }
import ./units { million }

// A reach that's no longer than this is never coarse.
const short_reach = 100 * million

// Takes each section's surveyed points. Returns a line for each warning, without its ending.
pub fn lines(sections: [Section], points: [[Point]]) -> List<Text> {
  require sections.size > 0, points.size == sections.size
  claim result.size
    == Int(any i in 0..sections.size - 1 { is_coarse_at(sections, i) })
      + Int(any i in 0..sections.size - 1 { is_sharp_at(mean_widths(sections, points), i) })
      + Int(any i in 0..sections.size { brim.has_divide(points[i], sections[i].brim()) })

  var all = List<Text>()
  if places_text(sections, coarse_reaches(sections), :reaches) is some(places) {
    all.push(line("sections may be too far apart from station {places}"))
  }

  if places_text(sections, sharp_reaches(mean_widths(sections, points)), :reaches) is some(places) {
    all.push(line("the width changes sharply from station {places}"))
  }

  if places_text(sections, split_sections(sections, points), :sections) is some(places) {
    all.push(line("land behind a dike may be counted as river at station {places}"))
  }

  all
}

fn line(doubt: Str) -> Text {
  "Warning: {doubt}. Levels there and upstream may be too low."
}

// What a warning marks, and how many sections upstream of its start one of those ends.
table Marked | length: Size {
  sections   | 0
  reaches    | 1
}

fn places_text(sections: [Section], is_marked: [Bool], marked: Marked) -> Text? {
  claim (result is none) == not is_marked.has(true)

  runs = runs_of(is_marked)
  if runs.is_empty() { return none }
  runs.map(run => stretch_text(sections, run.first, run.last + marked.length)).join(", ")
}

// Neighboring positions, with both ends included.
data Run { first: Size, last: Size }

fn runs_of(is_marked: [Bool]) -> List<Run> {
  claim are_runs(result, is_marked, is_marked.size)

  var runs = List<Run>()
  for i in 0..is_marked.size {
    // The runs are already right for the positions so far.
    invariant are_runs(runs, is_marked, i)

    if not is_marked[i] { continue }
    if runs.last()?.last == i - 1 {
      runs[runs.size - 1].last = i
    } else {
      runs.push(Run { first: i, last: i })
    }
  }

  runs
}

// Among the positions before `end`, the runs have every marked one and no other. They go upstream,
// and no two touch.
spec fn are_runs(runs: [Run], is_marked: [Bool], end: Int) -> Bool {
  end <= is_marked.size
    and (every run in runs { run.first <= run.last < end })
    and (every k in 1..runs.size { runs[k - 1].last + 1 < runs[k].first })
    and every i in 0..end {
      is_marked[i] == any run in runs { run.first <= i <= run.last }
    }
}

fn coarse_reaches(sections: [Section]) -> List<Bool> {
  require sections.size > 0
  claim result.size == sections.size - 1
  claim every i in 0..result.size { result[i] == is_coarse_at(sections, i) }

  List.filled_by(sections.size - 1, i => is_coarse(sections[i], sections[i + 1]))
}

fn is_coarse(below: Section, above: Section) -> Bool {
  rise = above.geometry.bed - below.geometry.bed
  above.station - below.station > short_reach
    and 4 * rise.abs() > min(below.height(), above.height())
}

// Whether reach `i` is over 100 m long, and its beds differ by more than a quarter of the height of
// any of its four dikes.
spec fn is_coarse_at(sections: [Section], i: Int) -> Bool {
  if not (0 <= i < sections.size - 1) { return false }
  (below, above) = (sections[i], sections[i + 1])
  difference =
    max(below.geometry.bed, above.geometry.bed) - min(below.geometry.bed, above.geometry.bed)
  above.station - below.station > 100_000_000
    and (4 * difference > below.left_dike - below.geometry.bed
      or 4 * difference > below.right_dike - below.geometry.bed
      or 4 * difference > above.left_dike - above.geometry.bed
      or 4 * difference > above.right_dike - above.geometry.bed)
}

fn mean_widths(sections: [Section], points: [[Point]]) -> List<Int> {
  require points.size == sections.size
  claim result.size == sections.size

  parallel.filled_by(sections.size, i => brim.mean_width(points[i], sections[i].brim()))
}

fn sharp_reaches(widths: [Int]) -> List<Bool> {
  require widths.size > 0
  claim result.size == widths.size - 1
  claim every i in 0..result.size { result[i] == is_sharp_at(widths, i) }

  List.filled_by(widths.size - 1, i => {
    2 * max(widths[i], widths[i + 1]) > 3 * min(widths[i], widths[i + 1])
  })
}

// Whether either mean width of reach `i` is more than 1.5 times the other.
spec fn is_sharp_at(widths: [Int], i: Int) -> Bool {
  0 <= i < widths.size - 1
    and (10 * widths[i] > 15 * widths[i + 1] or 10 * widths[i + 1] > 15 * widths[i])
}

fn split_sections(sections: [Section], points: [[Point]]) -> List<Bool> {
  require points.size == sections.size
  claim result.size == sections.size
  claim every i in 0..result.size { result[i] == brim.has_divide(points[i], sections[i].brim()) }

  List.filled_by(sections.size, i => brim.is_split(points[i], sections[i].brim()))
}

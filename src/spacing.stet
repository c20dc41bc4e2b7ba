// Finds where a survey's sections may be too far apart, by a rule of thumb. A *reach* is the river
// between two neighboring sections.
import ./river { Section }
import ./units { million }

// A reach that's no longer than this is never coarse.
const short_reach = 100 * million

// The reaches between the sections at two positions.
data Run { first: Size, last: Size }

// Returns one line, without its ending.
pub fn warning(sections: [Section]) -> Text? {
  claim (result is none) == every i in 1..sections.size { not is_coarse_below(sections, i) }

  runs = coarse_runs(sections)
  if runs.is_empty() { return none }
  places = runs.map(run => {
    "{units.text(sections[run.first].station)} to {units.text(sections[run.last].station)}"
  })

  "Warning: sections may be too far apart from station {places.join(", ")}. "
    + "Levels there and upstream may be too low."
}

fn coarse_runs(sections: [Section]) -> List<Run> {
  claim are_runs(result, sections, sections.size)

  var runs = List<Run>()
  for i in 1..sections.size {
    invariant are_runs(runs, sections, min(i, sections.size))

    if not is_coarse(sections[i - 1], sections[i]) { continue }
    if runs.last()?.last == i - 1 {
      runs[runs.size - 1].last = i
    } else {
      runs.push(Run { first: i - 1, last: i })
    }
  }

  runs
}

fn is_coarse(below: Section, above: Section) -> Bool {
  rise = above.channel.bed - below.channel.bed
  above.station - below.station > short_reach
    and 4 * rise.abs() > min(below.capacity(), above.capacity())
}

// Among the sections before `end`, the runs have every coarse reach and no other. They go upstream,
// and no two share a section.
spec fn are_runs(runs: [Run], sections: [Section], end: Int) -> Bool {
  end <= sections.size
    and (every run in runs { run.first < run.last < end })
    and (every k in 1..runs.size { runs[k - 1].last < runs[k].first })
    and every i in 1..end {
      is_coarse_below(sections, i) == any run in runs { run.first < i <= run.last }
    }
}

// Whether the reach that ends at section `i` is over 100 m long, and its beds differ by more than a
// quarter of the height of any of its four dikes.
spec fn is_coarse_below(sections: [Section], i: Int) -> Bool {
  if not (1 <= i < sections.size) { return false }
  (below, above) = (sections[i - 1], sections[i])
  difference = max(below.channel.bed, above.channel.bed) - min(below.channel.bed, above.channel.bed)
  above.station - below.station > 100_000_000
    and (4 * difference > below.left_dike - below.channel.bed
      or 4 * difference > below.right_dike - below.channel.bed
      or 4 * difference > above.left_dike - above.channel.bed
      or 4 * difference > above.right_dike - above.channel.bed)
}

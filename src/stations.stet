// The range of stations whose dikes are reported on.
import ./river { Section }
import ./units

pub table Problem | message: Str {
  malformed       | "needs two numbers joined by a colon, as FROM:TO"
  backward        | "needs a FROM that's no greater than TO"
  empty           | "picks no section"
}

// Both ends are included, and needn't be surveyed stations.
pub data Range { from: Int, to: Int }

pub fn Range.parse(text: Str) -> Range {
  (first, some(second)) = text.cut(':') else fail Problem.malformed
  (some(from), some(to)) = (parse_end(first), parse_end(second)) else fail Problem.malformed
  if from > to { fail Problem.backward }
  Range { from, to }
}

// A number that's too large to count in millionths is beyond every station.
fn parse_end(text: Str) -> Int? {
  number = try text.trim().to_float()
  units.parse(text) else (if number < 0.0 { Int.min_value() } else { Int.max_value() })
}

pub fn Range.pick(self, edit sections: [Section]) {
  claim fails == every section in old sections { section.station < @from or section.station > @to }
  claim sections.size == (old sections).size
  claim every i in 0..sections.size {
    was = (old sections)[i]
    identical(sections[i], Section { ..was, is_picked: @from <= was.station <= @to })
  }

  // So a range that has every section leaves the river as it was read.
  claim if every section in old sections { section.is_picked and @from <= section.station <= @to } {
    identical(sections, old sections)
  }

  for edit section in sections { section.is_picked = @from <= section.station <= @to }
  if not sections.any(section => section.is_picked) { fail Problem.empty }
}

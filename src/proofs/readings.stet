// Why the lanes' readings are the plain ones. The prover allows for rounding in every product, so
// each number that's rounded is first shown to be well away from a whole one.
part of readings

type Small = Int where -(1 << 31) < it < 1 << 31

proof fn rounds_up_to(x: F64, n: Small) {
  require F64(n) - 0.9999 < x < F64(n) - 0.0001
  claim x.ceil() == F64(n)

  whole = x.ceil().to_int_clamped()
  prove x.ceil() == F64(whole)
  prove whole == n
}

proof fn rounds_down_to(x: F64, n: Small) {
  require F64(n) + 0.0001 < x < F64(n) + 0.9999
  claim x.floor() == F64(n)

  whole = x.floor().to_int_clamped()
  prove x.floor() == F64(whole)
  prove whole == n
}

proof fn level_is_exact(bed: Elevation, depth: Depth, lane: F64) {
  require lane == F64(depth)
  claim millimeters_up(F64(bed), lane) == F64((bed + depth).ceil_div(1000))

  rounds_up_to((lane + (F64(bed) - 0.5)) * 0.001, (bed + depth).ceil_div(1000))
}

proof fn clearance_is_exact(height: Int, depth: Depth, lane: F64) {
  require lane == F64(depth), height.abs() <= max_depth
  claim millimeters_down(F64(height), lane) == F64((height - depth).floor_div(1000))

  rounds_down_to(((F64(height) + 0.5) - lane) * 0.001, (height - depth).floor_div(1000))
}

proof fn packing_is_exact(
  lane: (F64, F64, F64),
  level: Int,
  clearance: Int,
  dike: Millimeters,
  status: u8,
) {
  require lane.0 == F64(level), lane.1 == F64(clearance), lane.2 == F64(status) + 0.5
  require level.abs() <= 120_000_000, 0 <= clearance - (dike - level) <= 1, status < 8
  claim packed(lane.0, lane.1 - (F64(dike) - lane.0), lane.2)
    == 16 * level + 8 * (clearance - (dike - level)) + status
}

proof fn gauge_is_exact(section: Section, required: Clearance, lane: F64) {
  claim is_lanes_reading(Gauge.new(section, required).read(lane), lane, section, required)

  if not is_depth(lane) { return }
  depth = depth_in(lane)
  (bed, height) = (section.geometry.bed, section.height())
  level_is_exact(bed, depth, lane)
  clearance_is_exact(height, depth, lane)
  status: u8 = if depth > height { 4 } else if depth > height - required { 2 } else { 0 }
  half = if lane > F64(height) { 4.5 } else if lane > F64(height - required) { 2.5 } else { 0.5 }

  packing_is_exact(
    (millimeters_up(F64(bed), lane), millimeters_down(F64(height), lane), half),
    (bed + depth).ceil_div(1000),
    (height - depth).floor_div(1000),
    dike_millimeters(section),
    status,
  )
}

spec fn is_plain_reading(
  reading: Reading,
  section: Section,
  stage: Stage,
  required: Clearance,
) -> Bool {
  opaque

  reading == plain_reading(section, stage, required)
}

proof fn flag_is_last_bit(section: Section, depth: Depth, required: Clearance) {
  claim plain_reading(section, Stage { depth, is_flagged: true }, required)
    == plain_reading(section, Stage { depth, is_flagged: false }, required) | 1
}

spec fn keeps_other_rows(now: [Block], was: [Block], row: Int) -> Bool {
  now.size == was.size and every g in 0..now.size {
    every other in 0..block { other == row or now[g][other] == was[g][other] }
  }
}

spec fn Profiles.is_unchanged(self, was: Profiles, n: Int) -> Bool {
  every i in 0..@stride { @at(n, i) == was.at(n, i) }
}

spec fn Profiles.has_stored(self, was: Profiles, recent: [Block], start: Size, n: Int) -> Bool {
  0 <= n < recent.size * width
    and (every i in 0..start { @at(n, i) == was.at(n, i) })
    and every i in start..start + block { @at(n, i) == recent[n / width][i - start][n % width] }
}

proof fn readings_are_whole(
  all: Profiles,
  n: Int,
  sections: [Section],
  stages: [Stage],
  scenario: Scenario,
  required: Clearance,
) {
  require stages.size == sections.size,
    sections.size <= 1 << 48,
    is_profile(stages, sections, scenario)
  require every i in 0..sections.size {
    is_plain_reading(all.at(n, i), sections[i], stages[i], required)
  }

  claim all.has_profile(n, sections, scenario, required)
}

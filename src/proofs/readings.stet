// Why a gauge's floats give the plain reading. The prover allows for rounding in every product, so
// each number that's rounded is first shown to be well away from a whole one.
part of readings

type Small = Int where -(1 << 31) < it < 1 << 31

proof fn rounds_up_to(x: F64, n: Small) {
  require F64(n) - 0.9999 < x < F64(n) - 0.0001
  claim x.ceil() == F64(n)

  whole = x.ceil().to_int_clamped()
  prove x.ceil() == F64(whole)
  prove whole == n
}

proof fn rounds_down_to(x: F64, n: Small) {
  require F64(n) + 0.0001 < x < F64(n) + 0.9999
  claim x.floor() == F64(n)

  whole = x.floor().to_int_clamped()
  prove x.floor() == F64(whole)
  prove whole == n
}

proof fn level_is_exact(bed: Elevation, depth: Depth, lane: F64) {
  require lane == F64(depth)
  claim millimeters_up(F64(bed), lane) == F64((bed + depth).ceil_div(1000))

  rounds_up_to((lane + (F64(bed) - 0.5)) * 0.001, (bed + depth).ceil_div(1000))
}

proof fn clearance_is_exact(capacity: Int, depth: Depth, lane: F64) {
  require lane == F64(depth), capacity.abs() <= max_depth
  claim millimeters_down(F64(capacity), lane) == F64((capacity - depth).floor_div(1000))

  rounds_down_to(((F64(capacity) + 0.5) - lane) * 0.001, (capacity - depth).floor_div(1000))
}

proof fn packing_is_exact(
  lane: (F64, F64, F64),
  level: Int,
  clearance: Int,
  dike: Millimeters,
  status: u8,
) {
  require lane.0 == F64(level), lane.1 == F64(clearance), lane.2 == F64(status) + 0.5
  require level.abs() <= 120_000_000, 0 <= clearance - (dike - level) <= 1, status < 8
  claim packed(lane.0, lane.1 - (F64(dike) - lane.0), lane.2)
    == 16 * level + 8 * (clearance - (dike - level)) + status
}

proof fn gauge_is_exact(section: Section, required: Clearance, lane: F64) {
  claim is_lanes_reading(Gauge.new(section, required).read(lane), lane, section, required)

  if not is_depth(lane) { return }
  depth = depth_in(lane)
  (bed, capacity) = (section.channel.bed, section.capacity())
  level_is_exact(bed, depth, lane)
  clearance_is_exact(capacity, depth, lane)
  status: u8 = if depth > capacity { 4 } else if depth > capacity - required { 2 } else { 0 }
  half = if lane > F64(capacity) {
    4.5
  } else if lane > F64(capacity - required) {
    2.5
  } else {
    0.5
  }

  packing_is_exact(
    (millimeters_up(F64(bed), lane), millimeters_down(F64(capacity), lane), half),
    (bed + depth).ceil_div(1000),
    (capacity - depth).floor_div(1000),
    dike_millimeters(section),
    status,
  )
}

// Water levels as the profiles report prints them, packed into four bytes each.
part proofs/readings

import cpu/simd512
import ./climb { Climb }
import ./evidence { is_profile }
import ./geometry { Depth, depth_in, is_depth, max_depth }
import ./lanes { Batch, Lanes, each_lane, width }
import ./plain
import ./river { Scenario, Section, Stage }
import ./safety
import ./units { Clearance, Elevation }

// Levels are printed to the millimeter, and rounded toward danger.
pub fn level_millimeters(section: Section, stage: Stage) -> Int {
  claim result * 1000 >= section.geometry.bed
  claim 0 <= result * 1000 - (section.geometry.bed + stage.depth) < 1000

  section.level(stage).ceil_div(1000)
}

pub fn clearance_millimeters(clearance: Int) -> Int {
  claim 0 <= clearance - result * 1000 < 1000
  claim (result < 0) == (clearance < 0)

  clearance.floor_div(1000)
}

// From the top bit down, a reading has:
// - the level, in millimeters
// - a carry, which is 1 if the clearance is a millimeter more than the rounded dike less the
//   rounded level
// - three bits of status: twice the position of the DikeState, plus 1 if the section is flagged
pub type Reading = i32

pub type DikeState = clear | too_close | overtopped

pub inline fn level_of(reading: Reading) -> i32 { reading >> 4 }
pub inline fn status_of(reading: Reading) -> Int { Int(reading) & 7 }

// Takes the section's `dike_millimeters`.
pub inline fn clearance_of(reading: Reading, dike: Millimeters) -> i32 {
  dike - level_of(reading) + ((reading >> 3) & 1)
}

pub type Millimeters = i32 where -10_000_000 <= it <= 10_000_000

// Whether the printer will find this water's level rounded up, its clearance rounded down, and the
// right status.
pub spec fn reads_as(
  reading: Reading,
  section: Section,
  stage: Stage,
  required: Clearance,
) -> Bool {
  level = Int(level_of(reading)) * 1000
  clearance = Int(clearance_of(reading, dike_millimeters(section))) * 1000
  state: DikeState = if safety.reaches(section, stage, 0) {
    :overtopped
  } else if safety.reaches(section, stage, required) {
    :too_close
  } else {
    :clear
  }

  level >= section.geometry.bed
    and 0 <= level - (section.geometry.bed + stage.depth) < 1000
    and 0 <= safety.clearance(section, stage) - clearance < 1000
    and status_of(reading) == 2 * Int(state) + Int(stage.is_flagged)
}

pub fn dike_millimeters(section: Section) -> Millimeters { i32(section.brim().floor_div(1000)) }

// The readings of some scenarios, one profile after another. Each is padded with zeros or
// repeats to a multiple of `padded_to`.
pub type Profiles { readings: List<Reading>, stride: Size }

pub const padded_to = 64

// The lanes' readings are turned into profiles this many sections at a time.
const block = 16

pub fn Profiles.of_scenario(self, n: Size) -> [Reading] {
  claim result.size == @stride, every i in 0..@stride { result[i] == @at(n, i) }

  @readings.chunk(n, @stride)
}

// The reading of scenario `n` at section `i`.
pub spec fn Profiles.at(self, n: Int, i: Int) -> Reading {
  opaque

  @readings.get(n * @stride + i) else 0
}

fn Profiles.blank(sections: [Section], scenario_count: Size) -> Profiles {
  stride = sections.size.round_up(padded_to)
  Profiles { readings: List.filled(scenario_count * stride, i32(0)), stride }
}

pub fn plain_profiles(sections: [Section], scenarios: [Scenario], required: Clearance) -> Profiles {
  require sections.size > 0
  claim every n in 0..scenarios.size {
    result.reads(n, sections, plain.profile(sections, scenarios[n]), required)
  }

  var all = Profiles.blank(sections, scenarios.size)
  for n, scenario in scenarios {
    all.put_plain(n, sections, plain.profile(sections, scenario), required)
  }

  all
}

// Whether scenario `n` has the readings of these stages.
pub spec fn Profiles.reads(
  self,
  n: Int,
  sections: [Section],
  stages: [Stage],
  required: Clearance,
) -> Bool {
  stages.size == sections.size
    and every i in 0..sections.size { reads_as(@at(n, i), sections[i], stages[i], required) }
}

fn Profiles.put_plain(
  edit self,
  n: Size,
  sections: [Section],
  stages: [Stage],
  required: Clearance,
) {
  require stages.size == sections.size, sections.size <= @stride
  claim @stride == old @stride, @reads(n, sections, stages, required)
  claim every other in 0..n { @is_unchanged(old self, other) }

  for i, stage in stages {
    @readings[n * @stride + i] = plain_reading(sections[i], stage, required)
  }
}

fn plain_reading(section: Section, stage: Stage, required: Clearance) -> Reading {
  claim reads_as(result, section, stage, required)

  (level, clearance) = (level_millimeters(section, stage), safety.clearance(section, stage))
  carry = clearance_millimeters(clearance) - (dike_millimeters(section) - level)
  state: DikeState = if clearance < 0 {
    :overtopped
  } else if clearance < required {
    :too_close
  } else {
    :clear
  }

  i32(16 * level + 8 * carry + 2 * Int(state) + Int(stage.is_flagged))
}

pub fn profiles(sections: [Section], scenarios: [Scenario], required: Clearance) -> Profiles {
  require sections.size > 0
  claim every n in 0..scenarios.size { result.has_profile(n, sections, scenarios[n], required) }

  var all = Profiles.blank(sections, scenarios.size.round_up(block))
  var recent = List<Block>.filled(scenarios.size.ceil_div(width), [[0; width]; block])
  var climb = Climb.new(sections, scenarios)
  for i in 0..sections.size {
    invariant identical(climb.sections, sections),
      climb.scenarios == scenarios,
      climb.count == max(i, 1)
    invariant every n in 0..scenarios.size {
      every j in 0..i {
        is_stored = j < i - i % block or i == sections.size
        reading = if is_stored { all.at(n, j) } else { recent[n / width][j % block][n % width] }
        is_plain_reading(reading, sections[j], climb.water(n)[j], required)
      }
    }

    if i > 0 { climb.step() }
    read_section(edit recent, i % block, climb.batch, sections[i], required)
    prove every n in 0..scenarios.size {
      every j in i - i % block..i + 1 {
        is_plain_reading(
          recent[n / width][j % block][n % width],
          sections[j],
          climb.water(n)[j],
          required,
        )
      }
    }

    if i % block == block - 1 or i == sections.size - 1 {
      all.store(recent, i - i % block, scenarios.size)
    }
  }

  prove every n in 0..scenarios.size { all.has_profile(n, sections, scenarios[n], required) } by {
    readings_are_whole(all, n, sections, climb.water(n), scenarios[n], required)
  }

  all
}

// Whether scenario `n` has the readings of the water that the lanes give it.
pub spec fn Profiles.has_profile(
  self,
  n: Int,
  sections: [Section],
  scenario: Scenario,
  required: Clearance,
) -> Bool {
  opaque

  any stages: List<Stage> {
    stages.size == sections.size
      and is_profile(stages, sections, scenario)
      and every i in 0..sections.size { reads_as(@at(n, i), sections[i], stages[i], required) }
  }
}

// Puts the readings of the section that the batch has just solved in one row of each block.
fn read_section(
  edit recent: [Block],
  row: Int,
  batch: Batch,
  section: Section,
  required: Clearance,
) {
  require recent.size == batch.groups.size, 0 <= row < block
  claim keeps_other_rows(recent, old recent, row)
  claim every n in 0..batch.size {
    is_plain_reading(recent[n / width][row][n % width], section, batch.stage(n), required)
  } by {
    flag_is_last_bit(section, batch.stage(n).depth, required)
  }

  take_readings(edit recent, row, batch.groups, section, required)
  spec unflagged = recent
  for done, n in batch.flagged {
    invariant every m in 0..batch.size {
      reading = unflagged[m / width][row][m % width]
      recent[m / width][row][m % width]
        == if batch.flagged[..done].has(m) { reading | 1 } else { reading }
    }

    recent[n / width][row][n % width] |= 1
  }
}

// A group's readings, with a row for each section.
type Block = [[Reading; width]; block]

simd fn take_readings(
  edit recent: [Block],
  row: Int,
  groups: [Lanes],
  section: Section,
  required: Clearance,
) {
  require recent.size == groups.size, 0 <= row < block
  claim keeps_other_rows(recent, old recent, row)
  claim every g in 0..groups.size {
    every k in 0..width {
      is_lanes_reading(recent[g][row][k], groups[g].depth[k], section, required)
    }
  } by {
    gauge_is_exact(section, required, groups[g].depth[k])
  }

  simd512.enable()
  gauge = Gauge.new(section, required)
  for g, lanes in groups {
    invariant every done in 0..g {
      every k in 0..width { recent[done][row][k] == gauge.read(groups[done].depth[k]) }
    }

    edit readings = recent[g][row]
    each_lane(k => { readings[k] = gauge.read(lanes.depth[k]) })
  }
}

// A lane that holds a depth gets the plain reading, but for its flag.
spec fn is_lanes_reading(
  reading: Reading,
  lane: F64,
  section: Section,
  required: Clearance,
) -> Bool {
  stage = Stage { depth: depth_in(lane), is_flagged: false }
  if is_depth(lane) { reading == plain_reading(section, stage, required) } else { true }
}

// What the water at a section is measured against, in the form that the lanes use.
type Gauge { bed: F64, height: F64, dike: F64, limit: F64 }

inline fn Gauge.new(section: Section, required: Clearance) -> Gauge {
  Gauge {
    bed: F64(section.geometry.bed),
    height: F64(section.height()),
    dike: F64(dike_millimeters(section)),
    limit: F64(section.height() - required),
  }
}

// Each half keeps a number far from a whole one, so it rounds the right way.
inline fn Gauge.read(self, depth: F64) -> Reading {
  level = millimeters_up(@bed, depth)
  carry = millimeters_down(@height, depth) - (@dike - level)
  packed(level, carry, if depth > @height { 4.5 } else if depth > @limit { 2.5 } else { 0.5 })
}

inline fn millimeters_up(bed: F64, depth: F64) -> F64 { ((depth + (bed - 0.5)) * 0.001).ceil() }

inline fn millimeters_down(height: F64, depth: F64) -> F64 {
  (((height + 0.5) - depth) * 0.001).floor()
}

// Levels are within 110 km of zero, so only a spare lane's reading can be out of range.
inline fn packed(level: F64, carry: F64, status: F64) -> Reading {
  reading = level.mul_add(16.0, carry.mul_add(8.0, status)).floor()
  i32(reading.to_int_clamped(i32.min_value(), i32.max_value()))
}

// Transposes the recent readings, whose first row is for the section at `start`.
simd fn Profiles.store(edit self, recent: [Block], start: Size, scenario_count: Size) {
  require start + block <= @stride, scenario_count <= recent.size * width
  claim @stride == old @stride
  claim every n in 0..scenario_count { @has_stored(old self, recent, start, n) }

  simd512.enable()
  for group in 0..scenario_count.ceil_div(block) {
    first = group * block
    square = square_of(recent[first / width], first % width / block * block)
    for k in 0..block {
      invariant every n in 0..first + k { @has_stored(old self, recent, start, n) }
      invariant every n in first + k..scenario_count + block { @is_unchanged(old self, n) }

      @put_column(first + k, start, square, k)
    }
  }
}

inline fn square_of(rows: Block, lane: Int) -> [[Reading; block]; block] {
  require 0 <= lane <= width - block
  claim every i in 0..block {
    every k in 0..block { result[i][k] == rows[i][lane + k] }
  }

  var square = [[i32(0); block]; block]
  for i in 0..block {
    for k in 0..block { square[i][k] = rows[i][lane + k] }
  }

  square
}

inline fn Profiles.put_column(
  edit self,
  n: Size,
  start: Size,
  square: [[Reading; block]; block],
  k: Int,
) {
  require start + block <= @stride, 0 <= k < block
  claim @stride == old @stride
  claim every i in 0..block { @at(n, start + i) == square[i][k] }
  claim every i in 0..start { @at(n, i) == (old self).at(n, i) }
  claim every other: Size { other == n or @is_unchanged(old self, other) }

  edit profile = @readings[n * @stride + start..][..block]
  for i in 0..block { profile[i] = square[i][k] }
}

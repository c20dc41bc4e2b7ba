// Notes where each lane takes steps that aren't calm (see order.stet).
//
// One test of the least depth and the greatest forcing usually clears a whole batch. If it doesn't,
// the lanes are halved until it does.
import cpu/simd512
import ./energy { Forcing, Reach }
import ./geometry { Depth, to_depth }
import ./lanes { Batch, Lanes, Row, smaller, width }
import ./order
import ./river { Section }

// A run of steps that aren't calm, which lead to the sections from `first` up to `end`. If there's
// no end, the lookout gave up there, and any later step might not be calm.
pub data Upset { first: Size, end: Size?, depth_before: Depth }

pub type Lookout {
  pub upsets: List<List<Upset>>,  // for each lane
  patience: List<Size>,           // how many more such steps it may take
  forcings: List<Forcing>,
  most_forcing: Forcing,

  // This is added to the depths. It's infinite for a lane that isn't watched, and otherwise zero.
  blinkers: List<Row>,

  // These are for the last two sections.
  before: Depths,
  now: Depths,
}

type Depths { rows: List<Row>, least: F64 = 0.0 }

// It gives up on a lane after `patience` steps that aren't calm.
pub fn Lookout.new(batch: Batch, patience: Size) -> Lookout {
  forcings = List.filled_by(batch.size, n => batch.progress(n).forcing)
  zeros = List<Row>.filled(batch.groups.size, [0.0; width])
  var lookout = Lookout {
    upsets: List.filled(batch.size, List<Upset>()),
    patience: List.filled(batch.size, patience),
    most_forcing: most_of(forcings),
    forcings,
    blinkers: zeros,
    before: Depths { rows: zeros },
    now: Depths { rows: zeros },
  }

  for n in batch.size..batch.groups.size * width { lookout.ignore(n) }
  lookout.now.take_from(batch.groups, lookout.blinkers)
  lookout
}

// A lane that's dropped from the batch has to be ignored.
pub fn Lookout.ignore(edit self, n: Size) { @blinkers[n / width][n % width] = F64.infinity() }

// Looks at the step that the batch has just taken, to section `i`.
pub fn Lookout.observe(edit self, batch: Batch, sections: [Section], i: Size) {
  swap(edit @before, edit @now)
  @now.take_from(batch.groups, @blinkers)
  if not are_calm(sections, i, @most_forcing, @before.least, @now.least) {
    @search(sections, i, 0, batch.size)
  }
}

fn Lookout.search(edit self, sections: [Section], i: Size, first: Size, end: Size) {
  forcing = most_of(@forcings[first..end])
  if are_calm(sections, i, forcing, @before.least_of(first, end), @now.least_of(first, end)) {
    return
  }

  if end - first == 1 {
    @note(first, i)
    return
  }

  @search(sections, i, first, (first + end) / 2)
  @search(sections, i, (first + end) / 2, end)
}

fn Lookout.note(edit self, n: Size, i: Size) {
  edit upsets = @upsets[n]
  if not (upsets.last() is some(last) and last.end == i) {
    upsets.push(Upset { first: i, end: i, depth_before: to_depth(@before.least_of(n, n + 1)) })
  }

  upsets[upsets.size - 1].end = if @patience[n] > 0 { i + 1 } else { none }
  if @patience[n] > 0 { @patience[n] -= 1 } else { @ignore(n) }
}

fn are_calm(sections: [Section], i: Size, forcing: Forcing, before: F64, now: F64) -> Bool {
  if now == F64.infinity() { return true }
  (downstream, upstream) = (sections[i - 1], sections[i])
  reach = Reach.between(downstream, upstream)
  order.is_calm(
    downstream.geometry,
    upstream.geometry,
    reach,
    forcing,
    to_depth(before),
    to_depth(now),
  )
}

fn most_of(forcings: [Forcing]) -> Forcing {
  var most = Forcing { flow_squared: 0.0, friction: 0.0 }
  for forcing in forcings {
    if forcing.flow_squared > most.flow_squared { most.flow_squared = forcing.flow_squared }
    if forcing.friction > most.friction { most.friction = forcing.friction }
  }

  most
}

fn Depths.least_of(self, first: Size, end: Size) -> F64 {
  var least = F64.infinity()
  for n in first..end { least = smaller(@rows[n / width][n % width], least) }
  least
}

simd fn Depths.take_from(edit self, groups: [Lanes], blinkers: [Row]) {
  simd512.enable()
  var least = [F64.infinity(); 16]
  for g, lanes in groups {
    edit row = @rows[g]
    hidden = blinkers[g]
    for first in 0..width by 16 {
      for k in 0..16 {
        depth = lanes.depth[first + k] + hidden[first + k]
        row[first + k] = depth
        least[k] = smaller(depth, least[k])
      }
    }
  }

  for k in 0..8 { least[k] = smaller(least[k + 8], least[k]) }
  @least = least[0]
  for k in 1..8 { @least = smaller(least[k], @least) }
}

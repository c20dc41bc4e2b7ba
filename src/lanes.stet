// The fast solver, in which each SIMD lane has its own scenario.
//
// At each section, forecast.stet predicts every lane's depth to the micrometer. That one depth is
// then tried with the plain solver's own arithmetic, which nearly always shows it to be the plain
// solver's answer. The lanes where it doesn't are packed together for search.stet, and any that
// are left after that go to the plain solver. Whichever way a lane is solved, the next section
// starts from the very same numbers.
import masks
import cpu/simd
import cpu/simd512
import ./channel { Channel, Depth, Wetted, closer_root, final_root, rough_root, to_depth }
import ./energy { Balance, Forcing, Handover, Reach }
import ./forecast { Forecast }
import ./plain
import ./river { Scenario, Section, Stage }
import ./search { Search }
import ./seats { Seats }

// This is several vectors' worth, so that one's arithmetic can run while another's is waiting.
pub const width = 64

pub type Row = [F64; width]

// Scenarios that step upstream together. Scenario number `n` is in lane `n % width` of group
// `n / width`. The last group may have spare lanes, whose numbers mean nothing.
pub type Batch {
  pub readonly groups: List<Lanes> = [],
  pub readonly size: Size = 0,
  pub readonly flagged: List<Size> = [],  // the scenarios that are flagged at the last section

  // Scratch space for a step.
  seating: Seats = Seats.new(),
  missed: List<Size> = [],
  searches: List<Search> = [],
}

// All that a scenario needs to carry on from a section.
pub data Progress { forcing: Forcing, depth: Depth, handover: Handover }

pub fn Batch.new() -> Batch { Batch {} }

// Solves the first section, whose channel this is.
pub fn Batch.at_sea(channel: Channel, scenarios: [Scenario]) -> Batch {
  var batch = Batch {}
  for n, scenario in scenarios {
    forcing = Forcing.of(scenario)
    step = plain.start_at_sea(channel, forcing, scenario.sea)
    batch.add(Progress { forcing, depth: step.stage.depth, handover: step.handover })
    if step.stage.is_flagged { batch.flagged.push(n) }
  }

  batch
}

pub fn Batch.add(edit self, progress: Progress) {
  if @size % width == 0 { @groups.push(Lanes {}) }
  @groups[@size / width].start(@size % width, progress)
  @size += 1
}

// Drops all but the first `size` scenarios.
pub fn Batch.truncate(edit self, size: Size) {
  require size <= @size

  @size = size
  @groups.truncate(size.ceil_div(width))
  if size % width != 0 { @groups[size / width].used = (u64(1) << (size % width)) - 1 }
}

pub fn Batch.progress(self, n: Size) -> Progress {
  (lanes, k) = (@groups[n / width], n % width)
  Progress {
    forcing: lanes.forcing(k),
    depth: to_depth(lanes.depth[k]),
    handover: lanes.handover(k),
  }
}

// Solves section `i`, which is the next one upstream.
pub fn Batch.step(edit self, sections: [Section], i: Size) {
  (channel, reach) = (sections[i].channel, Reach.between(sections[i - 1], sections[i]))
  next = sections[min(i + 1, sections.size - 1)].channel
  sections[min(i + 2, sections.size - 1)].channel.prefetch_tables()
  sections.prefetch(i + 4)
  try_forecasts(edit @groups, channel, next, reach, edit @seating)
  @list_missed()
  @settle_missed(channel, reach)
}

// Solves each section in turn, from the sea, and shows it to `visit` with its position.
pub fn solve(sections: [Section], scenarios: [Scenario], visit: fn(Size, Batch)) {
  require sections.size > 0

  var batch = Batch.at_sea(sections[0].channel, scenarios)
  for i in 0..sections.size {
    if i > 0 { batch.step(sections, i) }
    visit(i, batch)
  }
}

// Calls `solve_all` with the scenarios in an order that puts similar water levels in neighboring
// lanes, which then mostly share a band. Returns its results in the original order.
pub fn with_similar_together<R: Owned + Copy>(
  scenarios: [Scenario],
  solve_all: fn([Scenario]) -> List<R>,
) -> List<R> {
  order = List
    .filled_by(scenarios.size, n => n)
    .sorted_by(n => F64(scenarios[n].flow) * F64(scenarios[n].roughness))
  results = solve_all(order.map(n => scenarios[n]))
  var places = List.filled(scenarios.size, 0)
  for place, n in order { places[n] = place }
  places.map(place => results[place])
}

// Returns the water at each section, for each scenario.
pub fn profiles(sections: [Section], scenarios: [Scenario]) -> List<List<Stage>> {
  require sections.size > 0

  unsolved = Stage { depth: 0, is_flagged: false }
  var all = List.filled_by(scenarios.size, _ => List.filled(sections.size, unsolved))
  solve(sections, scenarios, (i, batch) => {
    for n, edit stages in all {
      stages[i].depth = to_depth(batch.groups[n / width].depth[n % width])
    }

    for n in batch.flagged { all[n][i].is_flagged = true }
  })

  all
}

fn Batch.list_missed(edit self) {
  @missed.clear()
  for g, lanes in @groups {
    var remaining = lanes.missed
    while remaining != 0 {
      @missed.push(g * width + remaining.trailing_zeros())
      remaining &= remaining - 1
    }
  }
}

fn Batch.settle_missed(edit self, channel: Channel, reach: Reach) {
  @flagged.clear()
  vectors = @missed.size.ceil_div(search.width)
  while @searches.size < vectors { @searches.push(Search.new()) }
  for j, n in @missed {
    (lanes, k) = (@groups[n / width], n % width)
    @searches[j / search.width].load(j % search.width, lanes.balance(k, reach), lanes.depth[k])
  }

  search.run(edit @searches[..vectors], @missed.size, channel)
  for j, n in @missed {
    edit lanes = @groups[n / width]
    k = n % width
    if @searches[j / search.width].answer(j % search.width) is some((depth, handover)) {
      lanes.resume_from(k, depth, handover)
    } else {
      step = plain.step_upstream(channel, lanes.forcing(k), reach, lanes.handover(k))
      lanes.resume_from(k, F64(step.stage.depth), step.handover)
      if step.stage.is_flagged { @flagged.push(n) }
    }
  }
}

// Each lane's scenario, and the water at the last section that it has solved.
pub type Lanes {
  flow_squared: Row = [0.0; width],
  friction: Row = [0.0; width],
  pub readonly depth: Row = [0.0; width],
  energy: Row = [0.0; width],
  conveyance: Row = [0.0; width],
  forecast: Forecast = Forecast.new(),
  used: u64 = 0,    // a bit for each lane that has a scenario
  missed: u64 = 0,  // and for each whose forecast was wrong at this section
  most_flow_squared: F64 = 0.0,
}

inline fn Lanes.forcing(self, k: Int) -> Forcing {
  Forcing { flow_squared: @flow_squared[k], friction: @friction[k] }
}

inline fn Lanes.handover(self, k: Int) -> Handover {
  Handover { energy: @energy[k], conveyance: @conveyance[k] }
}

inline fn Lanes.balance(self, k: Int, reach: Reach) -> Balance {
  Balance.new(@forcing(k), reach, @handover(k))
}

fn Lanes.start(edit self, k: Int, progress: Progress) {
  forcing = progress.forcing
  (@flow_squared[k], @friction[k]) = (forcing.flow_squared, forcing.friction)
  @used |= u64(1) << k
  @most_flow_squared = max(@most_flow_squared, forcing.flow_squared)
  @forecast.start(k, forcing)
  @resume_from(k, F64(progress.depth), progress.handover)
}

inline fn Lanes.resume_from(edit self, k: Int, depth: F64, handover: Handover) {
  (@depth[k], @energy[k], @conveyance[k]) = (depth, handover.energy, handover.conveyance)
  @forecast.resume_from(k, depth, handover)
}

// Solves the next section in each lane whose forecast is right, and marks the others as missed.
// Those keep their handovers, and have the forecast as their depth. `next` is only prefetched.
simd fn try_forecasts(
  edit groups: [Lanes],
  channel: Channel,
  next: Channel,
  reach: Reach,
  edit seats: Seats,
) {
  simd.enable_gathers()
  simd512.enable()
  seats.forget_section()
  for edit lanes in groups { lanes.forecast.guess(channel.sketch, reach) }
  first = groups.first() else return

  // The first lane tends to have the lowest water.
  lowest = next.sketch.find_band(first.forecast.depth[0] - F32(next.bed - channel.bed)) - 2
  for g, edit lanes in groups {
    for above in 0..4 { next.bands.prefetch(lowest + 4 * g + above) }
    seats.move(
      channel, lanes.forecast.depth, lanes.used, lanes.flow_squared, lanes.most_flow_squared,
    )
    lanes.forecast.refine(seats, reach, lanes.energy, edit lanes.depth)
    lanes.check_depths(seats, reach)
  }
}

// Takes the handover of each lane whose depth is surely the answer. This is one long chain of
// arithmetic, so it's cut into short loops, which keep several vectors under way at once. It takes
// half of the lanes at a time, so that one half's divisions run during the other's work.
inline fn Lanes.check_depths(edit self, seats: Seats, reach: Reach) {
  var area = [0.0; width], top_width = [0.0; width], perimeter = [0.0; width]
  var radicand = [0.0; width], root = [0.0; width]
  var conveyance = [0.0; width], inverse = [0.0; width], wrong = [0.0; width]
  for half in 0..2 {
    each_lane_in(half, k => {
      water = seats.banks(k).wetted_above(@depth[k] - seats.bottom(k))
      (area[k], top_width[k], perimeter[k]) = (water.area, water.width, water.perimeter)
      radicand[k] = water.radicand()
    })

    each_lane_in(half, k => { root[k] = rough_root(radicand[k]) })
    each_lane_in(half, k => { root[k] = closer_root(radicand[k], root[k]) })
    each_lane_in(half, k => { root[k] = final_root(radicand[k], root[k]) })
    each_lane_in(half, k => {
      water = Wetted { area: area[k], width: top_width[k], perimeter: perimeter[k] }
      conveyance[k] = seats.banks(k).hold(water.conveyance_with(root[k]))
      inverse[k] = @balance(k, reach).inverse(area[k], conveyance[k])
    })
  }

  each_lane(k => {
    water = Wetted { area: area[k], width: top_width[k], perimeter: perimeter[k] }
    terms = @balance(k, reach).terms(@depth[k], water, conveyance[k], inverse[k])
    is_right =
      (@depth[k] > seats.bottom(k)) & (@depth[k] <= seats.top(k)) & terms.is_surely_lowest()
    @energy[k] = if is_right { terms.needed } else { @energy[k] }
    @conveyance[k] = if is_right { conveyance[k] } else { @conveyance[k] }
    wrong[k] = if is_right { 0.0 } else { 1.0 }
  })

  @missed = @used & lanes_where(k => wrong[k] > 0.0)
}

// The compiler keeps rows in registers for loops over 16 lanes, but not for one over all of them.
pub inline fn each_lane(visit: fn(Int)) {
  for first in 0..width by 16 {
    for k in 0..16 { visit(first + k) }
  }
}

inline fn each_lane_in(half: Int, visit: fn(Int)) {
  for first in 0..width / 2 by 16 {
    for k in 0..16 { visit(half * (width / 2) + first + k) }
  }
}

// Returns a bit for each lane that passes a test.
pub inline fn lanes_where(passes: fn(Int) -> Bool) -> u64 {
  var bits: u64 = 0
  for first in 0..width by 16 {
    bits |= u64(masks.bitmask_x16(k => passes(first + k))) << first
  }

  bits
}

// Unlike `min`, this is one instruction. It returns `b` if either isn't a number.
pub inline fn smaller(a: F64, b: F64) -> F64 {
  if a < b { a } else { b }
}

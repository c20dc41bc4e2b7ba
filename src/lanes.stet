// The fast solver, in which each SIMD lane has its own scenario.
//
// At each section, forecast.stet predicts every lane's depth to the micrometer. That one depth is
// then tried with the plain solver's own arithmetic, which nearly always shows it to be the plain
// solver's answer. The lanes where it doesn't are packed together for search.stet, and any that
// are left after that go to the plain solver. Whichever way a lane is solved, the next section
// starts from the very same numbers.
//
// The forecast knows nothing of parts. So at a divided section, every lane goes to the search.
part proofs/lanes

import masks
import cpu/simd
import cpu/simd512
import ./energy { Balance, Forcing, Handover, Reach }
import ./evidence { is_plain_step, lane_trial }
import ./forecast { Forecast }
import ./geometry {
  Geometry, Depth, PackedBand, Wetted, bottoms_rise, closer_root, depth_in, final_root, is_depth,
  is_whole, rough_root, to_depth,
}
import ./plain { Step }
import ./river { Scenario, Section, Stage }
import ./search { Search }
import ./seats { Seats, is_most, is_seat }

// This is several vectors' worth, so that one's arithmetic can run while another's is waiting.
pub const width = 64

pub type Row = [F64; width]

// Scenarios that step upstream together. Scenario number `n` is in lane `n % width` of group
// `n / width`. The last group may have spare lanes, whose numbers mean nothing.
pub type Batch {
  pub readonly groups: List<Lanes> = [],
  pub readonly size: Size = 0,
  pub readonly flagged: List<Size> = [],  // the scenarios that are flagged at the last section

  // Scratch space for a step.
  seating: Seats = Seats.new(),
  missed: List<Size> = [],
  searches: List<Search> = [],
}
  claim are_filled(@groups, @size)
  claim every n in 0..@size { is_depth(@groups[n / width].depth[n % width]) }
  claim every n in @flagged { n < @size }

// The water of scenario `n` at the last section.
pub spec fn Batch.stage(self, n: Int) -> Stage {
  require 0 <= n < @size

  Stage { depth: depth_in(@groups[n / width].depth[n % width]), is_flagged: @flagged.has(n) }
}

pub spec fn Batch.last_step(self, n: Int) -> Step {
  require 0 <= n < @size

  Step { stage: @stage(n), handover: @groups[n / width].handover(n % width) }
}

pub spec fn Batch.forcing(self, n: Int) -> Forcing {
  require 0 <= n < @size

  @groups[n / width].forcing(n % width)
}

// All that a scenario needs to carry on from a section.
pub data Progress { forcing: Forcing, depth: Depth, handover: Handover }

pub fn Batch.new() -> Batch { Batch {} }

// Solves the first section, whose geometry this is.
pub fn Batch.at_sea(geometry: Geometry, scenarios: [Scenario]) -> Batch {
  claim result.size == scenarios.size
  claim every n in 0..scenarios.size {
    identical(result.forcing(n), Forcing.of(scenarios[n]))
      and identical(
        result.last_step(n),
        plain.start_at_sea(geometry, result.forcing(n), scenarios[n].sea),
      )
  }

  var batch = Batch {}
  for n, scenario in scenarios {
    invariant batch.size == n
    invariant every m in 0..n {
      identical(batch.forcing(m), Forcing.of(scenarios[m]))
        and identical(
          batch.last_step(m),
          plain.start_at_sea(geometry, batch.forcing(m), scenarios[m].sea),
        )
    }

    forcing = Forcing.of(scenario)
    step = plain.start_at_sea(geometry, forcing, scenario.sea)
    batch.add(Progress { forcing, depth: step.stage.depth, handover: step.handover })
    if step.stage.is_flagged { batch.flagged.push(n) }
  }

  batch
}

pub fn Batch.add(edit self, progress: Progress) {
  claim @size == old @size + 1, @flagged == old @flagged
  claim identical(@forcing(@size - 1), progress.forcing)
  claim identical(@last_step(@size - 1).handover, progress.handover),
    @stage(@size - 1).depth == progress.depth
  claim every n in 0..old @size {
    identical(@forcing(n), (old self).forcing(n))
      and identical(@last_step(n), (old self).last_step(n))
  }

  if @size % width == 0 { @groups.push(Lanes {}) }
  @groups[@size / width].start(@size % width, progress)
  @size += 1
}

// Drops all but the first `size` scenarios.
pub fn Batch.truncate(edit self, size: Size) {
  require size <= @size
  claim @size == size
  claim every n in 0..size {
    identical(@forcing(n), (old self).forcing(n))
      and identical(@last_step(n), (old self).last_step(n))
  }

  @size = size
  @flagged.retain(n => n < size)
  @groups.truncate(size.ceil_div(width))
  if size % width != 0 { @groups[size / width].used = lowest_bits(size % width) }
}

fn lowest_bits(count: Int) -> u64 {
  require 0 <= count < 64
  claim every k in 0..64 { has_bit(result, k) == (k < count) }

  (u64(1) << count) - 1
}

pub fn Batch.progress(self, n: Size) -> Progress {
  require n < @size
  claim identical(result, Progress {
    forcing: @forcing(n),
    depth: @stage(n).depth,
    handover: @last_step(n).handover,
  })

  (lanes, k) = (@groups[n / width], n % width)
  Progress {
    forcing: lanes.forcing(k),
    depth: to_depth(lanes.depth[k]),
    handover: lanes.handover(k),
  }
}

// Solves section `i`, which is the next one upstream.
pub fn Batch.step(edit self, sections: [Section], i: Size) {
  require 1 <= i < sections.size
  claim @size == old @size
  claim every n in 0..@size {
    identical(@forcing(n), (old self).forcing(n))
      and is_plain_step(
        @last_step(n),
        sections[i].geometry,
        @forcing(n),
        Reach.between(sections[i - 1], sections[i]),
        (old self).last_step(n).handover,
      )
  }

  spec before = @groups
  (geometry, reach) = (sections[i].geometry, Reach.between(sections[i - 1], sections[i]))
  next = sections[min(i + 1, sections.size - 1)].geometry
  sections[min(i + 2, sections.size - 1)].geometry.prefetch_tables()
  sections.prefetch(i + 4)
  if geometry.is_divided() {
    guess_depths(edit @groups, geometry, reach)
  } else {
    try_forecasts(edit @groups, geometry, next, reach, edit @seating)
  }

  spec tried = @groups
  list_missed(@groups, edit @missed)
  search_for(@groups, @missed, edit @searches, geometry, reach)
  settle_missed(edit @groups, @missed, @searches, edit @flagged, geometry, reach)
  prove every n in 0..@size { is_settled(@groups, before, @flagged, n, geometry, reach) } by {
    prove tried[n / width].is_tried(before[n / width], geometry, reach)
    prove has_bit(before[n / width].used, n % width)
    cases @missed.has(n)
  }
}

// Calls `solve_all` with the scenarios in an order that puts similar water levels in neighboring
// lanes, which then mostly share a band. Returns its results in the original order.
pub fn with_similar_together<R: Owned + Copy>(
  scenarios: [Scenario],
  solve_all: fn([Scenario]) -> List<R>,
) -> List<R> {
  order = List
    .filled_by(scenarios.size, n => n)
    .sorted_by(n => F64(scenarios[n].flow) * F64(scenarios[n].roughness))
  results = solve_all(order.map(n => scenarios[n]))
  var places = List.filled(scenarios.size, 0)
  for place, n in order { places[n] = place }
  places.map(place => results[place])
}

fn list_missed(groups: [Lanes], edit missed: List<Size>) {
  claim are_missed(missed, groups)

  missed.clear()
  for g, lanes in groups {
    invariant every n in 0..g * width { not is_missed(groups, n) or missed.has(n) }

    var remaining = lanes.missed
    spec var from = 0
    while remaining != 0 {
      invariant 0 <= from <= width
      invariant every k in 0..64 {
        has_bit(remaining, k) == (k >= from and has_bit(lanes.missed, k))
      }

      invariant is_rising(missed),
        every n in missed { n < g * width + from and is_missed(groups, n) }
      invariant every n in 0..g * width + from { not is_missed(groups, n) or missed.has(n) }

      k = masks.first_set_bit(remaining)
      missed.push(g * width + k)
      remaining = masks.clear_first_set_bit(remaining)
      spec from = k + 1
    }
  }
}

// Searches for the depth of each lane that has missed.
fn search_for(
  groups: [Lanes],
  missed: [Size],
  edit searches: List<Search>,
  geometry: Geometry,
  reach: Reach,
) {
  proved require every n in missed {
    n < groups.size * width and is_whole(groups[n / width].depth[n % width])
  }

  claim are_searched(searches, missed, groups, geometry, reach)

  vectors = missed.size.ceil_div(search.width)
  while searches.size < vectors { searches.push(Search.new()) }
  for j, n in missed {
    invariant searches.size >= vectors
    invariant every done in 0..j {
      is_whole(searches[done / search.width].guess(done % search.width))
        and identical(
          searches[done / search.width].balance_of(done % search.width),
          groups[missed[done] / width].balance(missed[done] % width, reach),
        )
    }

    (lanes, k) = (groups[n / width], n % width)
    searches[j / search.width].load(j % search.width, lanes.balance(k, reach), lanes.depth[k])
  }

  search.run(edit searches[..vectors], missed.size, geometry)
}

// Takes each search's answer, or else the plain solver's.
fn settle_missed(
  edit groups: [Lanes],
  missed: [Size],
  searches: [Search],
  edit flagged: List<Size>,
  geometry: Geometry,
  reach: Reach,
) {
  proved require is_rising(missed), are_searched(searches, missed, groups, geometry, reach)
  claim groups.size == (old groups).size,
    every g in 0..groups.size { groups[g].used == (old groups)[g].used }
  claim every n in flagged { missed.has(n) }
  claim every n in missed { is_settled(groups, old groups, flagged, n, geometry, reach) }
  claim every n in 0..groups.size * width { missed.has(n) or is_untouched(groups, old groups, n) }

  flagged.clear()
  for j, n in missed {
    invariant every m in flagged { missed[..j].has(m) }
    invariant every done in 0..j {
      is_settled(groups, old groups, flagged, missed[done], geometry, reach)
    }

    invariant every m in 0..groups.size * width {
      missed[..j].has(m) or is_untouched(groups, old groups, m)
    }

    prove not missed[..j].has(n)
    is_flagged = groups[n / width].settle(
      n % width,
      searches[j / search.width],
      j % search.width,
      geometry,
      reach,
    )
    if is_flagged { flagged.push(n) }
  }
}

// Settles lane `k`, which was lane `j` of the search. Returns whether it's flagged.
inline fn Lanes.settle(
  edit self,
  k: Int,
  searched: Search,
  j: Int,
  geometry: Geometry,
  reach: Reach,
) -> Bool {
  require 0 <= k < width, 0 <= j < search.width
  proved require searched.is_sound(j, geometry, @balance(k, reach))
  claim @used == old @used, @is_solved(old self, k, result, geometry, reach)
  claim every other in 0..width { other == k or @is_same_in(old self, other) }

  if searched.answer(j) is some((depth, handover)) {
    proof evidence.is_pinned_down(
      geometry,
      @forcing(k),
      reach,
      @handover(k),
      depth_in(depth),
      handover,
    )
    @resume_from(k, depth, handover)
    return false
  }

  step = plain.step_upstream(geometry, @forcing(k), reach, @handover(k))
  @resume_from(k, F64(step.stage.depth), step.handover)
  step.stage.is_flagged
}

// Each lane's scenario, and the water at the last section that it has solved.
pub type Lanes {
  flow_squared: Row = [0.0; width],
  friction: Row = [0.0; width],
  pub readonly depth: Row = [0.0; width],
  energy: Row = [0.0; width],
  conveyance: Row = [0.0; width],
  forecast: Forecast = Forecast.new(),
  used: u64 = 0,    // a bit for each lane that has a scenario
  missed: u64 = 0,  // and for each whose forecast was wrong at this section
  most_flow_squared: F64 = 0.0,
}
  claim is_most(@most_flow_squared, @flow_squared)

inline fn Lanes.forcing(self, k: Int) -> Forcing {
  Forcing { flow_squared: @flow_squared[k], friction: @friction[k] }
}

inline fn Lanes.handover(self, k: Int) -> Handover {
  Handover { energy: @energy[k], conveyance: @conveyance[k] }
}

inline fn Lanes.balance(self, k: Int, reach: Reach) -> Balance {
  Balance.new(@forcing(k), reach, @handover(k))
}

fn Lanes.start(edit self, k: Int, progress: Progress) {
  require 0 <= k < width
  claim identical(@forcing(k), progress.forcing),
    identical(@handover(k), progress.handover),
    identical(@depth[k], F64(progress.depth))
  claim every other in 0..width { other == k or @is_same_in(old self, other) }
  claim every other in 0..width {
    has_bit(@used, other) == (other == k or has_bit(old @used, other))
  }

  forcing = progress.forcing
  (@flow_squared[k], @friction[k]) = (forcing.flow_squared, forcing.friction)
  @used |= u64(1) << k
  @most_flow_squared = max(@most_flow_squared, forcing.flow_squared)
  @forecast.start(k, forcing)
  @resume_from(k, F64(progress.depth), progress.handover)
}

inline fn Lanes.resume_from(edit self, k: Int, depth: F64, handover: Handover) {
  (@depth[k], @energy[k], @conveyance[k]) = (depth, handover.energy, handover.conveyance)
  @forecast.resume_from(k, depth, handover)
}

// Marks every lane as missed, with a first guess as its depth.
simd fn guess_depths(edit groups: [Lanes], geometry: Geometry, reach: Reach) {
  claim groups.size == (old groups).size
  claim every g in 0..groups.size { groups[g].is_tried((old groups)[g], geometry, reach) }

  simd512.enable()
  for edit lanes in groups {
    lanes.forecast.guess(geometry.sketch, reach)
    lanes.forecast.round_up(edit lanes.depth)
    lanes.missed = lanes.used
  }
}

// Solves the next section in each lane whose forecast is right, and marks the others as missed.
// Those keep their handovers, and have the forecast as their depth. `next` is only prefetched.
simd fn try_forecasts(
  edit groups: [Lanes],
  geometry: Geometry,
  next: Geometry,
  reach: Reach,
  edit seats: Seats,
) {
  proved require not geometry.is_divided()
  claim groups.size == (old groups).size
  claim every g in 0..groups.size { groups[g].is_tried((old groups)[g], geometry, reach) }

  simd.enable_gathers()
  simd512.enable()
  seats.forget_section()
  for edit lanes in groups {
    invariant every g in 0..groups.size { groups[g].is_before((old groups)[g]) }

    lanes.forecast.guess(geometry.sketch, reach)
  }

  first = groups.first() else return

  // The first lane tends to have the lowest water.
  lowest = next.sketch.find_band(first.forecast.depth[0] - F32(next.bed - geometry.bed)) - 2
  for g, edit lanes in groups {
    // Each earlier group's lanes are solved, or are marked as missed.
    invariant every done in 0..g { groups[done].is_tried((old groups)[done], geometry, reach) }
    invariant every later in g..groups.size { groups[later].is_before((old groups)[later]) }

    for above in 0..4 { next.bands.prefetch(lowest + 4 * g + above) }
    seats.move(
      geometry, lanes.forecast.depth, lanes.used, lanes.flow_squared, lanes.most_flow_squared,
    )
    lanes.forecast.refine(seats, reach, lanes.energy, edit lanes.depth)
    spec refined = lanes
    lanes.check_depths(seats, reach)
    proof checks_suffice(lanes, refined, (old groups)[g], seats, geometry, reach)
  }
}

// Takes the handover of each lane whose depth is surely the answer.
inline fn Lanes.check_depths(edit self, seats: Seats, reach: Reach) {
  claim @is_checked(old self, seats, reach)

  measures = @measure(seats, reach)
  var wrong = [0.0; width]
  each_lane(k => {
    invariant every j in 0..k { @has_verdict(old self, j, wrong[j] > 0.0, seats, reach) }
    invariant every j in k..width { identical(@handover(j), (old self).handover(j)) }

    conveyance = measures.conveyance[k]
    terms = @balance(k, reach).terms(@depth[k], measures.water(k), conveyance, measures.inverse[k])
    prove measures.is_of((old self), k, seats, reach)
    prove identical(terms, lane_trial(seats.band(k), @balance(k, reach), @depth[k]).terms)
    prove identical(
      conveyance,
      lane_trial(seats.band(k), @balance(k, reach), @depth[k]).handover.conveyance,
    )
    is_right =
      (@depth[k] > seats.bottom(k)) & (@depth[k] <= seats.top(k)) & terms.is_surely_lowest()
    @energy[k] = if is_right { terms.needed } else { @energy[k] }
    @conveyance[k] = if is_right { conveyance } else { @conveyance[k] }
    wrong[k] = if is_right { 0.0 } else { 1.0 }
  })

  @missed = @used & lanes_where(k => wrong[k] > 0.0)
}

// The water at each lane's depth.
type Measures {
  area: Row = [0.0; width],
  top_width: Row = [0.0; width],
  perimeter: Row = [0.0; width],
  conveyance: Row = [0.0; width],
  inverse: Row = [0.0; width],
}

inline fn Measures.water(self, k: Int) -> Wetted {
  Wetted { area: @area[k], width: @top_width[k], perimeter: @perimeter[k] }
}

// This is one long chain of arithmetic, so it's cut into short loops, which keep several vectors
// under way at once. It takes half of the lanes at a time, so that one half's divisions run during
// the other's work.
inline fn Lanes.measure(self, seats: Seats, reach: Reach) -> Measures {
  claim every k in 0..width { result.is_of(self, k, seats, reach) }

  var all = Measures {}, radicand = [0.0; width], root = [0.0; width]
  for half in 0..2 {
    invariant every j in 0..32 * half { all.is_of(self, j, seats, reach) }

    each_lane_in(half, k => {
      invariant every j in 32 * half..k {
        identical(all.water(j), @water(j, seats))
          and identical(radicand[j], @water(j, seats).radicand())
      }

      water = @water(k, seats)
      (all.area[k], all.top_width[k], all.perimeter[k]) = (water.area, water.width, water.perimeter)
      radicand[k] = water.radicand()
    })

    each_lane_in(half, k => {
      invariant every j in 32 * half..k { identical(root[j], rough_root(radicand[j])) }

      root[k] = rough_root(radicand[k])
    })

    spec rough = root
    each_lane_in(half, k => {
      invariant every j in 32 * half..k { identical(root[j], closer_root(radicand[j], rough[j])) }
      invariant every j in k..width { identical(root[j], rough[j]) }

      root[k] = closer_root(radicand[k], root[k])
    })

    spec closer = root
    each_lane_in(half, k => {
      invariant every j in 32 * half..k { identical(root[j], final_root(radicand[j], closer[j])) }

      root[k] = final_root(radicand[k], root[k])
    })

    each_lane_in(half, k => {
      invariant every j in 0..k { all.is_of(self, j, seats, reach) }

      all.conveyance[k] = seats.band_shape(k).hold(all.water(k).conveyance_with(root[k]))
      all.inverse[k] = @balance(k, reach).inverse(all.area[k], all.conveyance[k])
    })
  }

  all
}

inline fn Lanes.water(self, k: Int, seats: Seats) -> Wetted {
  seats.band_shape(k).wetted_above(@depth[k] - seats.bottom(k))
}

// The compiler keeps rows in registers for loops over 16 lanes, but not for one over all of them.
pub inline fn each_lane(visit: fn(Int)) {
  for first in 0..width by 16 {
    for k in 0..16 { visit(first + k) }
  }
}

inline fn each_lane_in(half: Int, visit: fn(Int)) {
  for first in 0..width / 2 by 16 {
    for k in 0..16 { visit(half * (width / 2) + first + k) }
  }
}

// Returns a bit for each lane that passes a test.
pub inline fn lanes_where(passes: fn(Int) -> Bool) -> u64 {
  claim every k in 0..width { has_bit(result, k) == passes(k) }

  var bits: u64 = 0
  for first in 0..width by 16 {
    bits |= u64(masks.bitmask_x16(k => passes(first + k))) << first
  }

  bits
}

// Unlike `min`, this is one instruction. It returns `b` if either isn't a number.
pub inline fn smaller(a: F64, b: F64) -> F64 {
  if a < b { a } else { b }
}

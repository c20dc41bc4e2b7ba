// Works out what two solved scenarios say about those whose water is between theirs.
//
// All of them have the same flow and roughness, so they stay in order to within a few micrometers
// (see order.stet). A leg is *settled* if the outer two agree on it, with room to spare for that.
// The lower one's leg can then stand in for the others'.
part proofs/bracket

import ./energy { Forcing, Reach }
import ./findings { Findings }
import ./geometry { max_depth }
import ./legs { Leg, end_of, first_of }
import ./lookout { Upset }
import ./order { Span }
import ./readings
import ./river { Section }
import ./safety { Margin, Verdict }
import ./traces { Trace }
import ./units { Clearance }

// What has to come out right: the verdict and whether there's a flag, or else all of the findings,
// with the clearance to the millimeter.
pub type Detail = verdict | findings

pub data Inquiry { sections: [Section], required: Clearance, detail: Detail }

pub type Bracket {
  forcing: Forcing,
  pub low: Frozen<Trace>,
  pub high: Frozen<Trace>,
  pub readonly open_legs: Size,  // how many after the mouth come before those that are settled
  pub readonly settled: Findings = Findings.blank(),
  ceiling: Int = Int.max_value(),  // no scenario's least clearance is above this

  // On a leg that `narrow` has settled, no scenario has less clearance than this.
  pub readonly floor: Int = Int.max_value(),
}

// The range of the scenarios' least clearances in the mouth, where every one has been solved.
pub data Mouths { least: Int, most: Int }

// Takes two traces of the whole river.
pub fn Bracket.new(forcing: Forcing, take low: Frozen<Trace>, take high: Frozen<Trace>) -> Bracket {
  Bracket { forcing, open_legs: low.legs.size, low, high }
}

// Settles as many legs as it can, from the upstream end.
pub fn Bracket.narrow(edit self, inquiry: Inquiry, mouths: Mouths) {
  errors = @depth_errors(inquiry.sections) else return
  @narrow_within(errors, inquiry, mouths)
}

// Takes a bound for each open leg, on how far outside the outer two's water a member's can be.
fn Bracket.narrow_within(edit self, errors: [Int], inquiry: Inquiry, mouths: Mouths) {
  require errors.size == @open_legs, @open_legs <= min(@low.legs.size, @high.legs.size)

  // Whatever a member's water is within those bounds, no leg that's settled can change its results.
  claim every member: List<Margin> {
    if (old self).encloses(member, errors, inquiry.required, mouths) {
      reaches_down_to(member, member.size, @ceiling)
        and every i in @open_legs..errors.size { @can_settle(member, i, errors.size, inquiry) }
    }
  }

  claim @floor <= old @floor
  claim every member: List<Margin> {
    if (old self).encloses(member, errors, inquiry.required, mouths) {
      every i in @open_legs..errors.size { stays_above(member, i + 1, @floor) }
    }
  }

  (for_lists, ceiling) = @legs_for_lists(errors, inquiry, mouths)
  @ceiling = min(@ceiling, ceiling)
  @settle_from(max(for_lists, match inquiry.detail {
    :verdict => @legs_for_verdict(errors, inquiry.required)
    :findings => @legs_for_weakest(errors, inquiry.required, mouths)
  }))

  for i in @open_legs..errors.size { @floor = min(@floor, @least_on(i, errors)) }
}

// Returns a clearance that every member keeps on open leg `i`.
fn Bracket.least_on(self, i: Size, errors: [Int]) -> Int { @high.legs[i].clearance - errors[i] }

// Whether a member's margins are within the bounds, in the mouth and on each open leg.
spec fn Bracket.encloses(
  self,
  member: [Margin],
  errors: [Int],
  required: Clearance,
  mouths: Mouths,
) -> Bool {
  mouth = end_of(0, member.size)
  (every s in 0..mouth { member[s].clearance >= mouths.least })
    and reaches_down_to(member, mouth, mouths.most)
    and reaches_down_to(member, member.size, @ceiling)
    and errors.size <= min(@low.legs.size, @high.legs.size)
    and every i in 0..errors.size {
      is_between(member, i + 1, @low.legs[i], @high.legs[i], errors[i], required)
    }
}

// Whether a member's water on a leg is no more than `error` below that of one scenario, or above
// that of another, and has the same flags.
spec fn is_between(
  member: [Margin],
  number: Int,
  low: Leg,
  high: Leg,
  error: Int,
  required: Clearance,
) -> Bool {
  opaque

  (first, end) = (first_of(number), end_of(number, member.size))
  any lows: List<Margin> {
    any highs: List<Margin> {
      low.describes(lows, first, end, required)
        and high.describes(highs, first, end, required)
        and every s in first..end {
          highs[s].clearance - error <= member[s].clearance <= lows[s].clearance + error
            and member[s].is_flagged == lows[s].is_flagged
        }
    }
  }
}

// Whether any section before `end` has no more than this clearance.
spec fn reaches_down_to(member: [Margin], end: Int, clearance: Int) -> Bool {
  any s in 0..min(end, member.size) { member[s].clearance <= clearance }
}

// Whether every section on a leg has at least this clearance.
spec fn stays_above(member: [Margin], number: Int, clearance: Int) -> Bool {
  require number >= 1

  every s in first_of(number)..end_of(number, member.size) { member[s].clearance >= clearance }
}

spec fn Bracket.can_settle(
  self,
  member: [Margin],
  i: Int,
  open_legs: Size,
  inquiry: Inquiry,
) -> Bool {
  require 0 <= i < min(@low.legs.size, @high.legs.size)

  match inquiry.detail {
    :verdict => @keeps_verdict(member, i, inquiry.required)
    :findings => @keeps_lists(member, i, inquiry.required)
      and @keeps_weakest(member, i, open_legs, inquiry.required)
  }
}

// Nothing on open leg `i` makes the verdict worse than it is at the ceiling.
spec fn Bracket.keeps_verdict(self, member: [Margin], i: Int, required: Clearance) -> Bool {
  require i >= 0

  every s in first_of(i + 1)..end_of(i + 1, member.size) {
    verdict_at(min(member[s].clearance, @ceiling), required) == verdict_at(@ceiling, required)
  }
}

// The low leg has the member's lists. It has its first section that's too close, unless the member
// has one further downstream.
spec fn Bracket.keeps_lists(self, member: [Margin], i: Int, required: Clearance) -> Bool {
  require 0 <= i < @low.legs.size

  (low, first, end) = (@low.legs[i], first_of(i + 1), end_of(i + 1, member.size))
  low.has_lists(member, first, end)
    and (reaches_down_to(member, first, required - 1)
      or low.has_first_too_close(member, first, end, required))
}

// Only the high leg's weakest section can be down to the ceiling. If it is, it prints as the
// ceiling does, and no other section is as low in the mouth or on any open leg.
spec fn Bracket.keeps_weakest(
  self,
  member: [Margin],
  i: Int,
  open_legs: Size,
  required: Clearance,
) -> Bool {
  require 0 <= i < @high.legs.size

  every s in first_of(i + 1)..end_of(i + 1, member.size) {
    if member[s].clearance <= @ceiling {
      s % 64 == @high.legs[i].weakest
        and member[s].clearance.floor_div(1000) == @ceiling.floor_div(1000)
        and verdict_at(member[s].clearance, required) == verdict_at(@ceiling, required)
        and every other in 0..end_of(open_legs, member.size) {
          other == s or member[other].clearance > @ceiling
        }
    }
  }
}

// Leaves this many legs open. It doesn't lower the floor, so the caller has to, unless every member
// has exactly the low trace's water on the legs that this settles.
pub fn Bracket.settle_from(edit self, open_legs: Size) {
  require open_legs <= @open_legs
  claim identical(self, Bracket { ..old self, open_legs, settled: @settled })

  // The findings that are settled now start with the low trace's legs.
  claim every margins: List<Margin> {
    every required: Clearance {
      if (old self).continues(margins, open_legs, required) {
        @settled.describes(margins, end_of(open_legs, margins.size), required)
      }
    }
  }

  for i in reverse open_legs..@open_legs { @settled.add(i + 1, @low.legs[i]) }
  @open_legs = open_legs
}

// Returns how many legs it takes to pass the last one whose lists are in doubt, if they're wanted,
// and a clearance that every member comes down to.
fn Bracket.legs_for_lists(self, errors: [Int], inquiry: Inquiry, mouths: Mouths) -> (Size, Int) {
  claim result.0 <= errors.size
  claim every member: List<Margin> {
    if @encloses(member, errors, inquiry.required, mouths) {
      reaches_down_to(member, member.size, result.1) and every i in result.0..errors.size {
        inquiry.detail is :verdict or @keeps_lists(member, i, inquiry.required)
      }
    }
  }

  var needed: Size = 0, ceiling = mouths.most
  for i, error in errors {
    invariant every member: List<Margin> {
      if @encloses(member, errors, inquiry.required, mouths) {
        reaches_down_to(member, first_of(i + 1), ceiling) and every j in needed..i {
          inquiry.detail is :verdict or @keeps_lists(member, j, inquiry.required)
        }
      }
    }

    is_too_close_already = ceiling < inquiry.required
    if inquiry.detail is :findings
        and not have_same_lists(@low.legs[i], @high.legs[i], error, is_too_close_already) {
      needed = i + 1
    }

    prove every member: List<Margin> {
      if @encloses(member, errors, inquiry.required, mouths) {
        reaches_down_to(member, first_of(i + 2), @low.legs[i].clearance + error)
          and (needed > i
            or inquiry.detail is :verdict
            or @keeps_lists(member, i, inquiry.required))
      }
    } by {
      lists_are_shared(
        member,
        i + 1,
        @low.legs[i],
        @high.legs[i],
        error,
        inquiry.required,
        is_too_close_already,
      )
    }

    ceiling = min(ceiling, @low.legs[i].clearance + error)
  }

  (needed, ceiling)
}

fn have_same_lists(low: Leg, high: Leg, error: Int, is_too_close_already: Bool) -> Bool {
  Int(min(low.leeway, high.leeway)) > error
    and low.overtopped == high.overtopped
    and (is_too_close_already or low.first_too_close == high.first_too_close)
}

fn verdict_at(clearance: Int, required: Clearance) -> Verdict {
  Margin { clearance, is_flagged: false }.verdict(required)
}

// Returns how many legs it takes to pass the last one that might make a verdict worse.
fn Bracket.legs_for_verdict(self, errors: [Int], required: Clearance) -> Size {
  claim result <= errors.size
  claim every member: List<Margin> {
    every i in result..errors.size {
      if i < @low.legs.size
          and i < @high.legs.size
          and is_between(member, i + 1, @low.legs[i], @high.legs[i], errors[i], required) {
        @keeps_verdict(member, i, required)
      }
    }
  }

  for i in reverse 0..errors.size {
    worst = min(@least_on(i, errors), @ceiling)
    if verdict_at(worst, required) != verdict_at(@ceiling, required) { return i + 1 }
  }

  0
}

// Returns how many legs it takes to pass the last one that might have a weakest section. That's
// none if all the scenarios have the same weakest section, and its clearances print alike.
fn Bracket.legs_for_weakest(self, errors: [Int], required: Clearance, mouths: Mouths) -> Size {
  require errors.size <= @high.legs.size
  claim result <= errors.size
  claim every member: List<Margin> {
    every i in result..errors.size {
      if @encloses(member, errors, required, mouths) {
        @keeps_weakest(member, i, errors.size, required)
      }
    }
  } by {
    weakest_is_shared(self, member, errors, required, mouths, i)
  }

  var candidates = Int(mouths.least <= @ceiling), needed: Size = 0
  for i in 0..errors.size {
    invariant every j in needed..i { not @is_candidate(errors, j) }
    invariant if mouths.least <= @ceiling { candidates >= 1 + min(needed, 1) }
    invariant if candidates <= 1 {
      every j in 0..needed - 1 { not @is_candidate(errors, j) }
    }

    if @least_on(i, errors) <= @ceiling { (candidates, needed) = (candidates + 1, i + 1) }
  }

  if candidates > 1 or needed == 0 { return needed }
  least = @least_on(needed - 1, errors)
  is_settled = least + Int(@high.legs[needed - 1].lead) > @ceiling
    and readings.clearance_millimeters(least) == readings.clearance_millimeters(@ceiling)
    and verdict_at(least, required) == verdict_at(@ceiling, required)
  if is_settled { 0 } else { needed }
}

// Returns how far outside the outer two's depths another's can be, on each open leg. Returns none
// if there's no such bound, or if they might not all be flagged at the same sections.
fn Bracket.depth_errors(self, sections: [Section]) -> List<Int>? {
  // These are the conditions of order.stet's argument. That they bound the water is only tested.
  claim if result is some(errors) {
    errors.size == @open_legs and errors.is_sorted() and every i, error in errors {
      6 <= error < order.margin / 2
        and max(@low.legs[i].last_depth, @high.legs[i].last_depth) <= max_depth / 2
    }
  }

  // An earlier upset on the same leg may have put a member above the high one, or below the low
  // one.
  claim before Bracket.spread_across(_, _, _, below, above) { below >= 2 and above > 2 * below }

  // This is the micrometer that order.stet allows, and more than a river's rounding can add up to.
  least_slack = 2 + sections.size / 10_000
  if 4 * (least_slack + 1) >= order.margin { return none }
  var errors = List.filled(@open_legs, 0), slack = least_slack, next = 0
  var gap = (@high.first_depth - @low.first_depth).abs()
  for i, edit error in errors {
    invariant errors.size == @open_legs,
      least_slack <= slack,
      4 * (slack + 1) < order.margin,
      gap >= 0
    invariant errors[..i].is_sorted(), every j in 0..i { 6 <= errors[j] <= 2 * (slack + 1) }

    while @low.upsets.get(next) is some(upset) and upset.first < legs.start(i + 2) {
      spread = try @spread_across(sections, upset, slack, gap + 1 + 2 * slack)
      slack = max(slack, spread + least_slack)
      if 4 * (slack + 1) >= order.margin { return none }
      next += 1
    }

    // Water that has run out of depth is flagged, however calm it is. That would show at the end of
    // its leg: energy never falls upstream, beds are within 20 km of each other, and slow water has
    // at least two thirds of its energy as depth.
    (low, high) = (@low.legs[i], @high.legs[i])
    if max(low.last_depth, high.last_depth) > max_depth / 2 { return none }
    error = 2 * (slack + 1)
    gap = (high.last_depth - low.last_depth).abs()
  }

  errors
}

// Returns how far apart the depths can be during one of the low trace's upsets, given how far the
// energies can be below and above its own beforehand.
fn Bracket.spread_across(self, sections: [Section], upset: Upset, below: Int, above: Int) -> Int? {
  end = try upset.end
  downstream = sections[upset.first - 1].geometry
  var span = try Span.around(downstream, @forcing, upset.depth_before, below, above)
  var widest = 0
  for i in upset.first..end {
    reach = Reach.between(sections[i - 1], sections[i])
    (next, spread) = try span.step_upstream(sections[i].geometry, @forcing, reach)
    (span, widest) = (next, max(widest, spread))
  }

  widest
}

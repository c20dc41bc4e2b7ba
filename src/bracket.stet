// Works out what two solved scenarios say about those whose water is between theirs.
//
// All of them have the same flow and roughness, so they stay in order to within a few micrometers
// (see order.stet). A leg is *settled* if the outer two agree on it, with room to spare for that.
// The lower one's leg can then stand in for the others'.
import ./channel { max_depth }
import ./energy { Forcing, Reach }
import ./legs { Leg }
import ./lookout { Upset }
import ./order { Span }
import ./readings
import ./river { Section }
import ./safety { Margin, Verdict }
import ./traces { Trace }
import ./units { Clearance }
import ./watch { Findings }

// What has to come out right: the verdict and whether there's a flag, or else all of the findings,
// with the clearance to the millimeter.
pub type Detail = verdict | findings

pub data Inquiry { sections: [Section], required: Clearance, detail: Detail }

pub type Bracket {
  forcing: Forcing,
  pub low: Frozen<Trace>,
  pub high: Frozen<Trace>,
  pub readonly open_legs: Size,  // how many after the mouth come before those that are settled
  pub readonly settled: Findings = Findings.blank(),
  ceiling: Int = Int.max_value(),  // no scenario's least clearance is above this
}

// The range of the scenarios' least clearances in the mouth, where every one has been solved.
pub data Mouths { least: Int, most: Int }

// Takes two traces of the whole river.
pub fn Bracket.new(forcing: Forcing, take low: Frozen<Trace>, take high: Frozen<Trace>) -> Bracket {
  Bracket { forcing, open_legs: low.legs.size, low, high }
}

// Settles as many legs as it can, from the upstream end.
pub fn Bracket.narrow(edit self, inquiry: Inquiry, mouths: Mouths) {
  errors = @depth_errors(inquiry.sections) else return
  var needed: Size = 0
  var ceiling_so_far = mouths.most
  for i, error in errors {
    is_too_close_already = ceiling_so_far < inquiry.required
    if inquiry.detail is :findings
        and not have_same_lists(@low.legs[i], @high.legs[i], error, is_too_close_already) {
      needed = i + 1
    }

    ceiling_so_far = min(ceiling_so_far, @low.legs[i].clearance + error)
  }

  @ceiling = min(@ceiling, ceiling_so_far)
  @settle_from(max(needed, match inquiry.detail {
    :verdict => @legs_for_verdict(errors, inquiry.required)
    :findings => @legs_for_weakest(errors, inquiry.required, mouths)
  }))
}

// Leaves this many legs open.
pub fn Bracket.settle_from(edit self, open_legs: Size) {
  require open_legs <= @open_legs

  for i in reverse open_legs..@open_legs { @settled.add(i + 1, @low.legs[i]) }
  @open_legs = open_legs
}

fn have_same_lists(low: Leg, high: Leg, error: Int, is_too_close_already: Bool) -> Bool {
  Int(min(low.leeway, high.leeway)) > error
    and low.overtopped == high.overtopped
    and (is_too_close_already or low.first_too_close == high.first_too_close)
}

fn verdict_at(clearance: Int, required: Clearance) -> Verdict {
  Margin { clearance, is_flagged: false }.verdict(required)
}

// Returns how many legs it takes to pass the last one that might make a verdict worse.
fn Bracket.legs_for_verdict(self, errors: [Int], required: Clearance) -> Size {
  for i, error in reverse errors {
    floor = min(@high.legs[i].clearance - error, @ceiling)
    if verdict_at(floor, required) != verdict_at(@ceiling, required) { return i + 1 }
  }

  0
}

// Returns how many legs it takes to pass the last one that might have a weakest section. That's
// none if all the scenarios have the same weakest section, and its clearances print alike.
fn Bracket.legs_for_weakest(self, errors: [Int], required: Clearance, mouths: Mouths) -> Size {
  var candidates = Int(mouths.least <= @ceiling), needed: Size = 0
  for i, error in errors {
    if @high.legs[i].clearance - error <= @ceiling {
      (candidates, needed) = (candidates + 1, i + 1)
    }
  }

  if candidates > 1 or needed == 0 { return needed }
  leg = @high.legs[needed - 1]
  floor = leg.clearance - errors[needed - 1]
  is_settled = floor + Int(leg.lead) > @ceiling
    and readings.clearance_millimeters(floor) == readings.clearance_millimeters(@ceiling)
    and verdict_at(floor, required) == verdict_at(@ceiling, required)
  if is_settled { 0 } else { needed }
}

// Returns how far outside the outer two's depths another's can be, on each open leg. Returns none
// if there's no such bound, or if they might not all be flagged at the same sections.
fn Bracket.depth_errors(self, sections: [Section]) -> List<Int>? {
  // This is the micrometer that order.stet allows, and more than a river's rounding can add up to.
  least_slack = 2 + sections.size / 10_000
  var errors = List.filled(@open_legs, 0), slack = least_slack, next = 0
  var gap = @high.first_depth - @low.first_depth
  for i, edit error in errors {
    while @low.upsets.get(next) is some(upset) and upset.first < legs.start(i + 2) {
      spread = try @spread_across(sections, upset, slack, gap + 1 + 2 * slack)
      slack = max(slack, spread + least_slack)
      if 4 * (slack + 1) >= order.margin { return none }
      next += 1
    }

    // Water that has run out of depth is flagged, however calm it is.
    (low, high) = (@low.legs[i], @high.legs[i])
    if min(low.clearance, high.clearance) < -max_depth / 2 { return none }
    error = 2 * (slack + 1)
    gap = (high.last_depth - low.last_depth).abs()
  }

  errors
}

// Returns how far apart the depths can be during one of the low trace's upsets, given how far the
// energies can be below and above its own beforehand.
fn Bracket.spread_across(self, sections: [Section], upset: Upset, below: Int, above: Int) -> Int? {
  end = try upset.end
  downstream = sections[upset.first - 1].channel
  var span = try Span.around(downstream, @forcing, upset.depth_before, below, above)
  var widest = 0
  for i in upset.first..end {
    reach = Reach.between(sections[i - 1], sections[i])
    (next, spread) = try span.step_upstream(sections[i].channel, @forcing, reach)
    (span, widest) = (next, max(widest, spread))
  }

  widest
}

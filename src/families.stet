// Solves families of scenarios, which differ only in their sea level.
//
// The sea's effect fades upstream, so most of a family ends up with the same findings. Every member
// is solved through the river's mouth, and ranked by its water there. The lowest and the highest go
// all the way. After that, each round takes one member from the middle of every bracket, solves it
// as far as the bracket is open, and splits the bracket there.
import ./bracket { Bracket, Inquiry, Mouths }
import ./findings { Findings }
import ./lanes { Batch, Progress }
import ./legs { Leg, Patrol, end_of }
import ./plain
import ./river { Scenario }
import ./safety { Margin }
import ./traces { Trace, Trip }
import ./units { Clearance, Elevation, Flow, Roughness }

pub data Family { flow: Flow, roughness: Roughness, seas: [Elevation] } where seas.size > 0

// A family's members, in the order of its seas. What they've found is exact to the inquiry's
// detail.
pub type Solved {
  members: List<Member>,
  by_rank: List<Size>,            // their positions, from the lowest water upward
  upstream: List<Findings> = [],  // for the legs after the mouth
}

// `upstream` is a position in the family's list, which several members may share. Where another's
// legs stand in for its own there, it has at least `floor` as its clearance.
type Member { progress: Progress, mouth: Leg, upstream: Size = 0, floor: Int = Int.max_value() }

pub fn Solved.size(self) -> Size { @members.size }

pub fn Solved.findings(self, n: Size) -> Findings {
  require n < @members.size, @members[n].upstream < @upstream.size
  claim result.margin == @margin(n)
  claim every margins: List<Margin> {
    every required: Clearance {
      end = end_of(0, margins.size)
      if @members[n].mouth.describes(margins, 0, end, required)
          and @upstream[@members[n].upstream].describes(margins, end, required) {
        result.describes(margins, 0, required)
      }
    }
  }

  var found = copy @upstream[@members[n].upstream]
  found.add(0, @members[n].mouth)
  found
}

pub fn Solved.margin(self, n: Size) -> Margin {
  (mouth, rest) = (@members[n].mouth, @upstream[@members[n].upstream].margin)
  Margin {
    clearance: min(mouth.clearance, rest.clearance),
    is_flagged: mouth.flagged != 0 or rest.is_flagged,
  }
}

// Returns a clearance that a member is sure to keep. It's exact if no leg of its was only bounded.
pub fn Solved.floor(self, n: Size) -> Int { min(@margin(n).clearance, @members[n].floor) }

// The members that are strictly between two ranks, and so still have to be solved.
type Gap { family: Size, low: Size, high: Size, bracket: Bracket }

// This is fastest if the families have similar water levels.
pub fn solve(inquiry: Inquiry, families: [Family]) -> List<Solved> {
  var all = List<Solved>()
  for members in take solve_mouths(inquiry, families) { all.push(Solved.new(members)) }
  var gaps = solve_extremes(inquiry, edit all)
  while not gaps.is_empty() { gaps = split(inquiry, gaps, edit all) }
  all
}

// Near the sea, it's scenarios with the same sea level that have similar water.
fn solve_mouths(inquiry: Inquiry, families: [Family]) -> List<List<Member>> {
  geometry = inquiry.sections[0].geometry
  var all = families.map(_ => List<Member>())
  for f, edit members in all { members.reserve(families[f].seas.size) }
  for turn in 0..(families.map(family => family.seas.size).max() else 0) {
    var taking_part = List<Size>(), scenarios = List<Scenario>()
    for f, family in families {
      sea = family.seas.get(turn) else continue

      // Seas that are too low for slow flow all give the very same water.
      if all[f].last() is some(last)
          and last.mouth.flagged & 1 != 0
          and not plain.is_slow_at_sea(geometry, last.progress.forcing, sea) {
        all[f].push(last)
      } else {
        taking_part.push(f)
        scenarios.push(Scenario { flow: family.flow, sea, roughness: family.roughness })
      }
    }

    var patrol = Patrol.new(Batch.at_sea(geometry, scenarios), inquiry.required)
    patrol.walk(inquiry.sections, 0, (_, _) => {})
    for n, f in taking_part {
      all[f].push(Member { progress: patrol.batch.progress(n), mouth: patrol.leg(n) })
    }
  }

  all
}

fn Solved.new(take members: List<Member>) -> Solved {
  by_rank = List<Size>
    .filled_by(members.size, n => n)
    .sorted_by(n => (members[n].progress.depth, members[n].progress.handover.energy))
  Solved { members, by_rank }
}

fn Solved.at(self, rank: Size) -> read Member { @members[@by_rank[rank]] }

// Gives the same findings and floor to the ranks from `first` up to `end`.
fn Solved.assign(
  edit self,
  first: Size,
  end: Size,
  take found: Findings,
  floor: Int = Int.max_value(),
) {
  for rank in first..end {
    edit member = @members[@by_rank[rank]]
    (member.upstream, member.floor) = (@upstream.size, floor)
  }

  @upstream.push(found)
}

// Returns what a trace found, along with the settled legs beyond it.
fn findings_of(trace: Trace, take settled: Findings) -> Findings {
  claim every margins: List<Margin> {
    every required: Clearance {
      if trace.describes(margins, required)
          and (old settled).describes(margins, end_of(trace.legs.size, margins.size), required) {
        result.describes(margins, end_of(0, margins.size), required)
      }
    }
  }

  for i, leg in reverse trace.legs {
    invariant every margins: List<Margin> {
      every required: Clearance {
        if trace.describes(margins, required)
            and (old settled).describes(margins, end_of(trace.legs.size, margins.size), required) {
          settled.describes(margins, end_of(i, margins.size), required)
        }
      }
    }

    settled.add(i + 1, leg)
  }

  settled
}

fn solve_extremes(inquiry: Inquiry, edit all: [Solved]) -> List<Gap> {
  leg_count = legs.count(inquiry.sections.size) - 1
  var trips = List<Trip>()
  for family in all {
    last = family.members.size - 1
    trip = Trip { progress: family.at(0).progress, leg_count, wants_upsets: last > 1 }
    trips.push(trip)
    if last > 0 {
      trips.push(Trip { ..trip, progress: family.at(last).progress, wants_upsets: false })
    }
  }

  solved = traces.follow(inquiry.sections, inquiry.required, trips)
  var gaps = List<Gap>(), next = 0
  for number, edit family in all {
    last = family.members.size - 1
    (low, high) = (solved[next], solved[next + min(last, 1)])
    next += 1 + min(last, 1)
    family.assign(0, 1, findings_of(low.value, Findings.blank()))
    if last == 0 { continue }
    family.assign(last, last + 1, findings_of(high.value, Findings.blank()))
    outer = Bracket.new(family.at(0).progress.forcing, low, high)
    family.settle_or_keep(
      inquiry,
      Gap { family: number, low: 0, high: last, bracket: outer },
      edit gaps,
    )
  }

  gaps
}

// Solves the middle of each gap, and returns the gaps that are left.
fn split(inquiry: Inquiry, take gaps: List<Gap>, edit all: [Solved]) -> List<Gap> {
  gaps.sort_by(gap => (-gap.bracket.open_legs, gap.family))
  middles = gaps.map(gap => (gap.low + gap.high) / 2)
  trips = List.filled_by(gaps.size, n => Trip {
    progress: all[gaps[n].family].at(middles[n]).progress,
    leg_count: gaps[n].bracket.open_legs,
    wants_upsets: middles[n] + 1 < gaps[n].high,
  })

  var left = List<Gap>()
  for n, trace in traces.follow(inquiry.sections, inquiry.required, trips) {
    (gap, middle) = (gaps[n], middles[n])
    edit family = all[gap.family]
    family.assign(
      middle,
      middle + 1,
      findings_of(trace.value, gap.bracket.settled),
      gap.bracket.floor,
    )
    var lower = Gap { ..gap, high: middle }, upper = Gap { ..gap, low: middle }
    (lower.bracket.high, upper.bracket.low) = (trace, trace)
    family.settle_or_keep(inquiry, lower, edit left)
    family.settle_or_keep(inquiry, upper, edit left)
  }

  left
}

fn Solved.settle_or_keep(edit self, inquiry: Inquiry, take gap: Gap, edit kept: List<Gap>) {
  if gap.low + 1 >= gap.high { return }
  if @at(gap.low).progress == @at(gap.high).progress {
    // The ranks between two equal members leave the mouth with that same water, so the low one's
    // legs are exactly theirs. Their margins then have those legs' true clearance, which
    // `Solved.floor` takes in, and the bracket's floor needn't be lowered.
    gap.bracket.settle_from(0)
  } else {
    gap.bracket.narrow(inquiry, @mouths(gap.low, gap.high))
  }

  if gap.bracket.open_legs > 0 {
    kept.push(gap)
  } else {
    @assign(gap.low + 1, gap.high, gap.bracket.settled, gap.bracket.floor)
  }
}

fn Solved.mouths(self, low: Size, high: Size) -> Mouths {
  claim every rank in low..=high { result.least <= @at(rank).mouth.clearance <= result.most }

  var range = Mouths { least: Int.max_value(), most: Int.min_value() }
  for rank in low..=high {
    clearance = @at(rank).mouth.clearance
    range = Mouths { least: min(range.least, clearance), most: max(range.most, clearance) }
  }

  range
}

// Solves families of scenarios, which differ only in their sea level.
//
// The sea's effect fades upstream, so most of a family ends up with the same findings. Every member
// is solved through the river's mouth, and ranked by its water there. The lowest and the highest go
// all the way. After that, each round takes one member from the middle of every bracket, solves it
// as far as the bracket is open, and splits the bracket there.
import ./bracket { Bracket, Inquiry, Mouths }
import ./lanes { Batch, Progress }
import ./legs { Leg, Patrol }
import ./river { Scenario }
import ./safety { Margin }
import ./traces { Trace, Trip }
import ./units { Elevation, Flow, Roughness }
import ./watch { Findings }

pub data Family { flow: Flow, roughness: Roughness, seas: [Elevation] } where seas.size > 0

// One scenario. What it has found is exact to the inquiry's detail.
pub type Member { progress: Progress, mouth: Leg, upstream: Frozen<Findings> }

pub fn Member.findings(self) -> Findings {
  var found = copy @upstream.value
  found.add(0, @mouth)
  found
}

pub fn Member.margin(self) -> Margin {
  Margin {
    clearance: min(@mouth.clearance, @upstream.margin.clearance),
    is_flagged: @mouth.flagged != 0 or @upstream.margin.is_flagged,
  }
}

// A family's members, in the order of its seas, and their positions from the lowest water upward.
type Ranked { members: List<Member>, by_rank: List<Size> }

// The members that are strictly between two ranks, and so still have to be solved.
type Gap { family: Size, low: Size, high: Size, bracket: Bracket }

// Returns each family's members, in the order of its seas. It's fastest if the families have
// similar water levels.
pub fn solve(inquiry: Inquiry, families: [Family]) -> List<List<Member>> {
  var all = List<Ranked>()
  for members in take solve_mouths(inquiry, families) { all.push(Ranked.new(members)) }
  var gaps = solve_extremes(inquiry, edit all)
  while not gaps.is_empty() { gaps = split(inquiry, gaps, edit all) }
  var solved = List<List<Member>>()
  for ranked in take all { solved.push(take ranked.members) }
  solved
}

// Near the sea, it's scenarios with the same sea level that have similar water.
fn solve_mouths(inquiry: Inquiry, families: [Family]) -> List<List<Member>> {
  var all = families.map(_ => List<Member>())
  for f, edit members in all { members.reserve(families[f].seas.size) }
  upstream = Frozen.of(Findings.blank())
  for turn in 0..(families.map(family => family.seas.size).max() else 0) {
    taking_part = List.filled_by(families.size, f => f).filter(f => turn < families[f].seas.size)
    scenarios = taking_part.map(f => Scenario {
      flow: families[f].flow,
      sea: families[f].seas[turn],
      roughness: families[f].roughness,
    })

    var patrol = Patrol.new(Batch.at_sea(inquiry.sections[0].channel, scenarios), inquiry.required)
    patrol.walk(inquiry.sections, 0, (_, _) => {})
    for n, f in taking_part {
      all[f].push(Member { progress: patrol.batch.progress(n), mouth: patrol.leg(n), upstream })
    }
  }

  all
}

fn Ranked.new(take members: List<Member>) -> Ranked {
  by_rank = List<Size>
    .filled_by(members.size, n => n)
    .sorted_by(n => (members[n].progress.depth, members[n].progress.handover.energy))
  Ranked { members, by_rank }
}

fn Ranked.at(self, rank: Size) -> read Member { @members[@by_rank[rank]] }

// Gives the same findings to the ranks from `first` up to `end`.
fn Ranked.assign(edit self, first: Size, end: Size, take found: Findings) {
  upstream = Frozen.of(found)
  for rank in first..end { @members[@by_rank[rank]].upstream = upstream }
}

// Returns what a trace found, along with the settled legs beyond it.
fn findings_of(trace: Trace, take settled: Findings) -> Findings {
  for i, leg in reverse trace.legs { settled.add(i + 1, leg) }
  settled
}

fn solve_extremes(inquiry: Inquiry, edit all: [Ranked]) -> List<Gap> {
  leg_count = legs.count(inquiry.sections.size) - 1
  var trips = List<Trip>()
  for ranked in all {
    last = ranked.members.size - 1
    trip = Trip { progress: ranked.at(0).progress, leg_count, wants_upsets: last > 1 }
    trips.push(trip)
    if last > 0 {
      trips.push(Trip { ..trip, progress: ranked.at(last).progress, wants_upsets: false })
    }
  }

  solved = traces.follow(inquiry.sections, inquiry.required, trips)
  var gaps = List<Gap>(), next = 0
  for family, edit ranked in all {
    last = ranked.members.size - 1
    (low, high) = (solved[next], solved[next + min(last, 1)])
    next += 1 + min(last, 1)
    ranked.assign(0, 1, findings_of(low.value, Findings.blank()))
    if last == 0 { continue }
    ranked.assign(last, last + 1, findings_of(high.value, Findings.blank()))
    outer = Bracket.new(ranked.at(0).progress.forcing, low, high)
    ranked.settle_or_keep(inquiry, Gap { family, low: 0, high: last, bracket: outer }, edit gaps)
  }

  gaps
}

// Solves the middle of each gap, and returns the gaps that are left.
fn split(inquiry: Inquiry, take gaps: List<Gap>, edit all: [Ranked]) -> List<Gap> {
  gaps.sort_by(gap => (-gap.bracket.open_legs, gap.family))
  middles = gaps.map(gap => (gap.low + gap.high) / 2)
  trips = List.filled_by(gaps.size, n => Trip {
    progress: all[gaps[n].family].at(middles[n]).progress,
    leg_count: gaps[n].bracket.open_legs,
    wants_upsets: middles[n] + 1 < gaps[n].high,
  })

  var left = List<Gap>()
  for n, trace in traces.follow(inquiry.sections, inquiry.required, trips) {
    (gap, middle) = (gaps[n], middles[n])
    edit ranked = all[gap.family]
    ranked.assign(middle, middle + 1, findings_of(trace.value, gap.bracket.settled))
    var lower = Gap { ..gap, high: middle }, upper = Gap { ..gap, low: middle }
    (lower.bracket.high, upper.bracket.low) = (trace, trace)
    ranked.settle_or_keep(inquiry, lower, edit left)
    ranked.settle_or_keep(inquiry, upper, edit left)
  }

  left
}

fn Ranked.settle_or_keep(edit self, inquiry: Inquiry, take gap: Gap, edit kept: List<Gap>) {
  if gap.low + 1 >= gap.high { return }

  // Seas that are too low for slow flow all give the very same water.
  if @at(gap.low).progress == @at(gap.high).progress {
    gap.bracket.settle_from(0)
  } else {
    gap.bracket.narrow(inquiry, @mouths(gap.low, gap.high))
  }

  if gap.bracket.open_legs > 0 {
    kept.push(gap)
  } else {
    @assign(gap.low + 1, gap.high, gap.bracket.settled)
  }
}

fn Ranked.mouths(self, low: Size, high: Size) -> Mouths {
  var range = Mouths { least: Int.max_value(), most: Int.min_value() }
  for rank in low..=high {
    clearance = @at(rank).mouth.clearance
    range = Mouths { least: min(range.least, clearance), most: max(range.most, clearance) }
  }

  range
}

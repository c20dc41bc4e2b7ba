// Follows scenarios upstream from the river's mouth, each only as far as it's needed.
import ./geometry { Depth }
import ./lanes { Batch, Progress }
import ./legs { Leg, Patrol, end_of, first_of }
import ./lookout { Lookout, Upset }
import ./river { Section }
import ./safety { Margin }
import ./units { Clearance }

// A scenario at the end of the mouth, and how many more legs to solve.
pub data Trip { progress: Progress, leg_count: Size, wants_upsets: Bool }

// What a scenario met after the mouth, so `legs[0]` is leg number 1. It starts from `first_depth`.
pub data Trace { first_depth: Depth, legs: List<Leg>, upsets: List<Upset> }

pub spec fn Trace.describes(self, margins: [Margin], required: Clearance) -> Bool {
  every i, leg in @legs {
    leg.describes(margins, first_of(i + 1), end_of(i + 1, margins.size), required)
  }
}

// The longest trips have to come first.
pub fn follow(sections: [Section], required: Clearance, trips: [Trip]) -> List<Frozen<Trace>> {
  require trips.map(trip => -trip.leg_count).is_sorted()

  var patrol = Patrol.new(Batch.new(), required)
  for trip in trips { patrol.batch.add(trip.progress) }

  // With more steps than this that aren't calm, it's quicker to solve a scenario than to bound it.
  var lookout = Lookout.new(patrol.batch, patience: 4 + sections.size / 128)
  var traces = trips.map(trip => Trace { first_depth: trip.progress.depth, legs: [], upsets: [] })
  for n, trip in trips {
    traces[n].legs.reserve(trip.leg_count)
    if not trip.wants_upsets { lookout.ignore(n) }
  }

  for number in 1..legs.count(sections.size) {
    going = trips.partition_point(trip => trip.leg_count >= number)
    if going == 0 { break }
    for n in going..patrol.batch.size { lookout.ignore(n) }
    patrol.batch.truncate(going)
    patrol.walk(sections, number, (i, batch) => lookout.observe(batch, sections, i))
    for n in 0..going { traces[n].legs.push(patrol.leg(n)) }
  }

  for n, edit trace in traces { swap(edit trace.upsets, edit lookout.upsets[n]) }
  var frozen = List<Frozen<Trace>>()
  for trace in take traces { frozen.push(Frozen.of(trace)) }
  frozen
}

// What follows for a member whose water is between two legs'.
part of bracket

// Whether these margins have the low trace's legs from this one on, and then the settled findings.
spec fn Bracket.continues(self, margins: [Margin], from: Size, required: Clearance) -> Bool {
  @open_legs <= @low.legs.size
    and @settled.describes(margins, end_of(@open_legs, margins.size), required)
    and every i in from..@open_legs {
      @low.legs[i].describes(margins, first_of(i + 1), end_of(i + 1, margins.size), required)
    }
}

proof fn is_bounded(
  member: [Margin],
  number: Int,
  low: Leg,
  high: Leg,
  error: Int,
  required: Clearance,
) {
  require number >= 1, is_between(member, number, low, high, error, required)
  claim reaches_down_to(member, first_of(number + 1), low.clearance + error)
  claim every s in first_of(number)..end_of(number, member.size) {
    member[s].clearance
      >= high.clearance - error + if s % 64 == high.weakest { 0 } else { Int(high.lead) }
  }
}

proof fn lists_are_shared(
  member: [Margin],
  number: Int,
  low: Leg,
  high: Leg,
  error: Int,
  required: Clearance,
  is_too_close_already: Bool,
) {
  require number >= 1, is_between(member, number, low, high, error, required)

  spec first = first_of(number)
  spec end = end_of(number, member.size)
  claim if have_same_lists(low, high, error, is_too_close_already) {
    low.has_lists(member, first, end)
      and (is_too_close_already or low.has_first_too_close(member, first, end, required))
  }
}

// Whether a section on this open leg might be down to the ceiling.
spec fn Bracket.is_candidate(self, errors: [Int], i: Int) -> Bool {
  0 <= i < min(errors.size, @high.legs.size) and @high.legs[i].clearance - errors[i] <= @ceiling
}

spec fn Bracket.is_sole_weakest(self, i: Int, error: Int, required: Clearance) -> Bool {
  require 0 <= i < @high.legs.size

  least = @high.legs[i].clearance - error
  least + @high.legs[i].lead > @ceiling
    and least.floor_div(1000) == @ceiling.floor_div(1000)
    and (least < required) == (@ceiling < required)
}

spec fn leg_of(position: Int) -> Int {
  claim if position >= 0 {
    result >= 0 and first_of(result) <= position < first_of(result + 1)
  }

  if position < first_of(1) { 0 } else { position / 64 + 1 }
}

proof fn weakest_is_shared(
  bracket: Bracket,
  member: [Margin],
  errors: [Int],
  required: Clearance,
  mouths: Mouths,
  i: Int,
) {
  require bracket.encloses(member, errors, required, mouths), 0 <= i < errors.size
  require if bracket.is_candidate(errors, i) {
    mouths.least > bracket.ceiling
      and (every j in 0..errors.size { j == i or not bracket.is_candidate(errors, j) })
      and bracket.is_sole_weakest(i, errors[i], required)
  }

  claim bracket.keeps_weakest(member, i, errors.size, required)

  is_bounded(member, i + 1, bracket.low.legs[i], bracket.high.legs[i], errors[i], required)
  if bracket.is_candidate(errors, i) {
    prove every other in first_of(1)..end_of(errors.size, member.size) {
      if leg_of(other) != i + 1 { member[other].clearance > bracket.ceiling }
    } by {
      j = leg_of(other) - 1
      is_bounded(member, j + 1, bracket.low.legs[j], bracket.high.legs[j], errors[j], required)
    }
  }
}

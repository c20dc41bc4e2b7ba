import ./shapes { picking, rectangle, section }

// The water is 1,000 micrometers deep everywhere, and the lower dike is on alternate sides.
fn river_with(clearances: [Int]) -> (List<Section>, List<Stage>) {
  sections = List.filled_by(clearances.size, i => {
    (low, high) = (1000 + clearances[i], 5000)
    (left_dike, right_dike) = if i % 2 == 0 { (low, high) } else { (high, low) }
    Section { ..section(F64(i), rectangle(10.0, 0.0)), left_dike, right_dike }
  })

  (sections, List.filled(clearances.size, Stage { depth: 1000, is_flagged: false }))
}

fn outcome_of(clearances: [Int], flag_at: Size? = none) -> Outcome {
  (sections, unflagged) = river_with(clearances)
  var stages = unflagged
  if flag_at is some(i) { stages[i].is_flagged = true }
  judge(sections, stages, 500)
}

test "a micrometer decides each verdict" {
  expect outcome_of([900, 500]).verdict == :safe
  expect outcome_of([900, 499]).verdict == :too_close
  expect outcome_of([0, 900]).verdict == :too_close
  expect outcome_of([-1, 900]).verdict == :overtopped
}

test "a flag keeps a scenario from being safe, and doesn't hide anything worse" {
  expect outcome_of([900, 900], flag_at: 1).verdict == :flagged
  flooded = outcome_of([-1, 900], flag_at: 1)
  expect flooded.verdict == :overtopped and flooded.is_flagged
  expect not outcome_of([-1, 900]).is_flagged
}

test "the weakest stretch is the run of too-close sections around the worst one" {
  expect outcome_of([100, 500, 400, 50, -7, 499, 500, -7]).weakest
    == Stretch { first: 2, last: 5, worst: 4, clearance: -7 }
  expect outcome_of([3, 2, 3]).weakest == Stretch { first: 0, last: 2, worst: 1, clearance: 2 }
  expect outcome_of([900, 600, 700]).weakest
    == Stretch { first: 1, last: 1, worst: 1, clearance: 600 }
}

test "overtopped and too-close sections are found on either side" {
  (sections, stages) = river_with([500, 499, 0, -1, -1])
  expect overtopped(sections, stages) == [3, 4]
  expect first_too_close(sections, stages, 500) == 1
  expect first_too_close(sections[..1], stages[..1], 500) is none
}

test "only the picked sections' dikes are judged, and a stretch stops where they do" {
  (all, stages) = river_with([-9, 100, -1, -1, 400, -9])
  sections = picking(all, 1, 5)
  expect judge(sections, stages, 500).weakest
    == Stretch { first: 1, last: 4, worst: 2, clearance: -1 }
  expect overtopped(sections, stages) == [2, 3]
  expect first_too_close(sections, stages, 500) == 1
  expect judge(picking(all, 4, 5), stages, 500).verdict == :too_close
  expect judge(picking(all, 4, 5), stages, 400).verdict == :safe
}

test "a flag on either side of the picked sections keeps a scenario from being safe" {
  (all, unflagged) = river_with([-1, 900, -1])
  var stages = unflagged
  stages[each(0, 2)].is_flagged = true
  expect judge(picking(all, 1, 2), stages, 500).verdict == :flagged
}

expect largest_safe_flow([10, 30, 20, 40], [false, true, true, false]) == 30
expect largest_safe_flow([0], [true]) == 0
expect largest_safe_flow([10], [false]) is none

// Judges a level profile against the picked sections' dikes. A flag counts wherever it is.
import ./geometry { max_depth }
import ./river { Section, Stage }
import ./units { Clearance, Flow }

// A scenario gets the first of these that applies to any of its sections.
pub type Verdict = overtopped | too_close | flagged | safe

// The picked section with the least clearance, and the run of sections around it that are too
// close.
pub data Stretch { first: Size, last: Size, worst: Size, clearance: Int }

pub data Outcome { verdict: Verdict, is_flagged: Bool, weakest: Stretch }

// All that a verdict depends on: the least clearance at any picked section, and whether any section
// is flagged.
pub data Margin { clearance: Int, is_flagged: Bool }

// Returns how far the water is below the lower of the two dike tops.
pub inline fn clearance(section: Section, stage: Stage) -> Int {
  claim reaches(section, stage, result + 1) and not reaches(section, stage, result)

  section.brim() - section.level(stage)
}

// A leg (see legs.stet) has a clearance for every one of its sections. So one that isn't picked is
// given dikes that no water comes near: they leave more than any real dike can, or can be asked to.
pub inline fn judged_height(section: Section) -> Int {
  if section.is_picked { section.height() } else { 2 * max_depth }
}

// Whether a section is picked, and has less than this clearance.
inline fn has_less_than(section: Section, stage: Stage, margin: Clearance) -> Bool {
  section.is_picked and clearance(section, stage) < margin
}

pub fn judge(sections: [Section], stages: [Stage], required: Clearance) -> Outcome {
  require sections.any(section => section.is_picked), stages.size == sections.size
  claim (result.verdict is :safe) == every i in 0..sections.size {
    not stages[i].is_flagged and not threatens(sections[i], stages[i], required)
  }

  claim (result.verdict is :overtopped)
    == any i in 0..sections.size { threatens(sections[i], stages[i], 0) }

  claim result.verdict == verdict_of(sections, stages, required)
  claim is_margin(result.margin(), sections, stages)
  claim is_weakest_stretch(result.weakest, sections, stages, required)

  // Somebody else's dike is never named.
  claim every i in result.weakest.first..=result.weakest.last { sections[i].is_picked }

  weakest = weakest_stretch(sections, stages, required)
  is_flagged = stages.any(stage => stage.is_flagged)
  verdict = Margin { clearance: weakest.clearance, is_flagged }.verdict(required)
  Outcome { verdict, is_flagged, weakest }
}

pub fn Margin.verdict(self, required: Clearance) -> Verdict {
  if @clearance < 0 { return :overtopped }
  if @clearance < required { return :too_close }
  if @is_flagged { :flagged } else { :safe }
}

// The fast solver keeps only a margin, which is enough to give the right verdict.
pub proof fn margin_decides(
  margin: Margin,
  sections: [Section],
  stages: [Stage],
  required: Clearance,
) {
  require stages.size == sections.size, is_margin(margin, sections, stages)
  claim margin.verdict(required) == verdict_of(sections, stages, required)
}

pub fn Outcome.margin(self) -> Margin {
  Margin { clearance: @weakest.clearance, is_flagged: @is_flagged }
}

// Returns the positions of the overtopped sections. Water that's level with a dike top is held.
pub fn overtopped(sections: [Section], stages: [Stage]) -> List<Size> {
  require stages.size == sections.size
  claim every i in result { i < sections.size and threatens(sections[i], stages[i], 0) }
  claim every i in 0..sections.size {
    if threatens(sections[i], stages[i], 0) { result.has(i) }
  }

  var found = List<Size>()
  for i, section in sections {
    if has_less_than(section, stages[i], 0) { found.push(i) }
  }

  found
}

// Returns the positions of the flagged sections.
pub fn flagged(stages: [Stage]) -> List<Size> {
  claim every i in result { i < stages.size and stages[i].is_flagged }
  claim every i in 0..stages.size {
    if stages[i].is_flagged { result.has(i) }
  }

  var found = List<Size>()
  for i, stage in stages {
    if stage.is_flagged { found.push(i) }
  }

  found
}

// Returns the position of the picked section nearest the sea that doesn't keep the clearance.
pub fn first_too_close(sections: [Section], stages: [Stage], required: Clearance) -> Size? {
  require stages.size == sections.size
  claim if result is some(i) {
    i < sections.size and threatens(sections[i], stages[i], required)
  }

  claim every i in 0..(result else sections.size) {
    not threatens(sections[i], stages[i], required)
  }

  for i, section in sections {
    if has_less_than(section, stages[i], required) { return i }
  }

  none
}

// Takes each tested flow's verdict. A smaller flow than the result needn't be safe.
pub fn largest_safe_flow(flows: [Flow], is_safe: [Bool]) -> Flow? {
  require is_safe.size == flows.size
  claim if result is some(flow) {
    any i in 0..flows.size { flows[i] == flow and is_safe[i] }
  }

  claim every i in 0..flows.size {
    if is_safe[i] { result is some(flow) and flows[i] <= flow }
  }

  var largest: Flow? = none
  for i, flow in flows {
    if is_safe[i] { largest = max(flow, largest else flow) }
  }

  largest
}

fn weakest_stretch(sections: [Section], stages: [Stage], required: Clearance) -> Stretch {
  require stages.size == sections.size
  claim is_weakest_stretch(result, sections, stages, required)

  var worst: Size = sections.find_where(section => section.is_picked) else panic("one is picked")
  var least = clearance(sections[worst], stages[worst])
  for i, section in sections {
    invariant worst < sections.size and least == clearance(sections[worst], stages[worst])
    invariant sections[worst].is_picked
    invariant every j in 0..i { not threatens(sections[j], stages[j], least) }
    invariant every j in 0..worst { not threatens(sections[j], stages[j], least + 1) }

    here = clearance(section, stages[i])
    if section.is_picked and here < least { (worst, least) = (i, here) }
  }

  var first = worst, last = worst
  while first > 0 and has_less_than(sections[first - 1], stages[first - 1], required) { first -= 1 }
  while last + 1 < sections.size and has_less_than(sections[last + 1], stages[last + 1], required) {
    last += 1
  }

  Stretch { first, last, worst, clearance: least }
}

// Whether the water is above the line that's `margin` below the top of either dike.
pub spec fn reaches(section: Section, stage: Stage, margin: Int) -> Bool {
  level = section.geometry.bed + stage.depth
  level + margin > section.left_dike or level + margin > section.right_dike
}

// Whether it's above that line at a section that's picked.
pub spec fn threatens(section: Section, stage: Stage, margin: Int) -> Bool {
  section.is_picked and reaches(section, stage, margin)
}

// The README's table of verdicts.
pub spec fn verdict_of(sections: [Section], stages: [Stage], required: Clearance) -> Verdict {
  require stages.size == sections.size

  if any i in 0..sections.size { threatens(sections[i], stages[i], 0) } { return :overtopped }
  if any i in 0..sections.size { threatens(sections[i], stages[i], required) } { return :too_close }
  if any stage in stages { stage.is_flagged } { :flagged } else { :safe }
}

pub spec fn is_margin(margin: Margin, sections: [Section], stages: [Stage]) -> Bool {
  require stages.size == sections.size

  (every i in 0..sections.size { not threatens(sections[i], stages[i], margin.clearance) })
    and (any i in 0..sections.size {
      sections[i].is_picked and margin.clearance == clearance(sections[i], stages[i])
    })
    and margin.is_flagged == any stage in stages { stage.is_flagged }
}

// Each section's own margin, as far as the stages go.
pub spec fn margins_along(sections: [Section], stages: [Stage]) -> [Margin] {
  range_list(0, min(sections.size, stages.size)).map(i => Margin {
    clearance: judged_height(sections[i]) - stages[i].depth,
    is_flagged: stages[i].is_flagged,
  })
}

// Of picked sections that tie for the least clearance, the one nearest the sea is the worst. The
// stretch takes in its neighbors for as long as they're picked and too close, and no further.
pub spec fn is_weakest_stretch(
  stretch: Stretch,
  sections: [Section],
  stages: [Stage],
  required: Clearance,
) -> Bool {
  require stages.size == sections.size

  Stretch { first, last, worst, clearance: least } = stretch
  first <= worst <= last < sections.size
    and sections[worst].is_picked
    and least == clearance(sections[worst], stages[worst])
    and (every i in 0..sections.size { not threatens(sections[i], stages[i], least) })
    and (every i in 0..worst { not threatens(sections[i], stages[i], least + 1) })
    and (every i in first..=last { i == worst or threatens(sections[i], stages[i], required) })
    and (first == 0 or not threatens(sections[first - 1], stages[first - 1], required))
    and (last + 1 == sections.size or not threatens(sections[last + 1], stages[last + 1], required))
}

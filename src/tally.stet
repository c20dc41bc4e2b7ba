// Adds up a sweep's verdicts, and finds the largest safe flows. A *condition* is one sea level and
// roughness, and so has a verdict for each flow.
import ./safety { Margin, Verdict }
import ./units { Clearance, Flow }

pub data Mark { verdict: Verdict, is_flagged: Bool }

pub fn Mark.of(margin: Margin, required: Clearance) -> Mark {
  claim result.verdict == margin.verdict(required) and result.is_flagged == margin.is_flagged

  Mark { verdict: margin.verdict(required), is_flagged: margin.is_flagged }
}

// `first_loss` is the position of the first flow that loses the clearance.
pub data Condition { first_loss: Size?, limit: Limit? }

// The largest safe flow, and how many smaller ones aren't safe.
pub data Limit { flow: Flow, unsafe_below: Size }

pub type Tally {
  pub readonly flows: List<Flow>,
  pub readonly by_verdict: [Int; 4] = [0; 4],
  pub readonly with_flags: Int = 0,
  pub readonly conditions: List<Condition> = [],
  is_always_safe: List<Bool>,  // for each flow

  // The verdicts of each finished condition, and those so far of the next one.
  pub readonly finished: ProofOnly<List<List<Verdict>>> = proof_only([]),
  pub readonly pending: List<Verdict> = [],
}
  claim @is_always_safe.size == @flows.size, @pending.size < @flows.size
  claim @conditions.size == @finished.size
  claim every c in 0..@finished.size { is_condition(@conditions[c], @flows, @finished[c]) }
  claim every f in 0..@flows.size {
    @is_always_safe[f]
      == (is_safe_in_all(@finished, f) and (f >= @pending.size or @pending[f] is :safe))
  }

pub fn Tally.new(flows: [Flow]) -> Tally {
  require flows.size > 0
  claim result.flows == flows, result.finished.size == 0, result.pending.size == 0

  Tally { flows: copy flows, is_always_safe: List.filled(flows.size, true) }
}

// Returns how many scenarios have been added.
pub fn Tally.size(self) -> Int { @conditions.size * @flows.size + @pending.size }

// Whether any scenario so far loses the clearance.
pub fn Tally.has_loss(self) -> Bool {
  Verdict.all.any(verdict => loses_clearance(verdict) and @by_verdict[Int(verdict)] > 0)
}

// Takes the scenario that has this index in the sweep. They have to come in order.
pub fn Tally.add(edit self, index: Int, mark: Mark) {
  require index == @size()
  claim @flows == old @flows
  claim if (old @pending).size + 1 < @flows.size {
    @finished == old @finished and @pending == old @pending + [mark.verdict]
  } else {
    @finished == old @finished + [old @pending + [mark.verdict]] and @pending.size == 0
  }

  @by_verdict[Int(mark.verdict)] += 1
  if mark.is_flagged { @with_flags += 1 }
  if mark.verdict is not :safe { @is_always_safe[@pending.size] = false }
  @pending.push(mark.verdict)
  if @pending.size < @flows.size { return }

  @conditions.push(Condition.of(@flows, @pending))
  @finished = proof_only(@finished + [@pending])
  @pending.clear()
}

// Returns the largest flow that's safe in every condition.
pub fn Tally.overall_limit(self) -> Limit? {
  require @pending.is_empty()
  claim if result is some(limit) {
    any f in 0..@flows.size { @flows[f] == limit.flow and is_safe_in_all(@finished, f) }
  }

  claim every f in 0..@flows.size {
    if is_safe_in_all(@finished, f) { result is some(limit) and @flows[f] <= limit.flow }
  }

  limit_of(@flows, @is_always_safe)
}

fn Condition.of(flows: [Flow], verdicts: [Verdict]) -> Condition {
  require verdicts.size == flows.size
  claim is_condition(result, flows, verdicts)

  Condition {
    first_loss: verdicts.find_where(loses_clearance),
    limit: limit_of(flows, verdicts.map(verdict => verdict is :safe)),
  }
}

// The flows have to be in rising order.
fn limit_of(flows: [Flow], is_safe: [Bool]) -> Limit? {
  flow = try safety.largest_safe_flow(flows, is_safe)
  smaller = flows.partition_point(each => each < flow)
  Limit { flow, unsafe_below: is_safe[..smaller].count(each => not each) }
}

pub fn loses_clearance(verdict: Verdict) -> Bool { verdict is :overtopped | :too_close }

pub spec fn is_safe_in_all(conditions: [List<Verdict>], f: Int) -> Bool {
  every verdicts in conditions { verdicts.get(f) == :safe }
}

// Its limit is a tested flow that's safe, and no larger one is. Its first loss is the first.
pub spec fn is_condition(condition: Condition, flows: [Flow], verdicts: [Verdict]) -> Bool {
  verdicts.size == flows.size
    and (if condition.limit is some(limit) {
      any f in 0..flows.size { flows[f] == limit.flow and verdicts[f] is :safe }
    } else {
      true
    })
    and (every f in 0..flows.size {
      if verdicts[f] is :safe { condition.limit is some(limit) and flows[f] <= limit.flow }
    })
    and condition.first_loss == verdicts.find_where(verdict => verdict is not :safe | :flagged)
}

// Shares a section's flow among its left floodplain, its main channel and its right floodplain.
import ./geometry { Geometry, Depth }
import ./units { Flow }

// The two smaller flows are whole multiples of this, which is 0.01 m3/s.
const hundredth = 10_000

// A part's conveyance, on a scale where the largest is `full`.
type Weight = Int where 0 <= it <= full

const full = 1_000_000_000_000_000

// A conveyance has about 13 good digits, so weights that are this close count as equal. Otherwise
// rounding would break a tie between mirrored parts, or take 0.01 m3/s off an exact half.
const noise = 1000

pub fn part_flows(geometry: Geometry, depth: Depth, flow: Flow) -> [Int; 3] {
  // Rule 8 in NOTES.md. No water is lost or made up, and none goes where none can be carried.
  claim result[0] + result[1] + result[2] == flow, every share in result { share >= 0 }
  claim if geometry.is_divided() {
    every p in 0..3 { geometry.part_conveyances(depth)[p] > 0.0 or result[p] == 0 }
  } else {
    result == [0, flow, 0]
  }

  if flow == 0 or not geometry.is_divided() { return [0, flow, 0] }
  [left, main, right] = geometry.part_conveyances(depth)
  most = max(main, max(left, right))
  split(flow, [weight_of(left, most), weight_of(main, most), weight_of(right, most)])
}

fn weight_of(conveyance: F64, most: F64) -> Weight {
  claim conveyance > 0.0 or result == 0

  if not (conveyance > 0.0) { return 0 }
  (conveyance / most * F64(full)).round().to_int(0, full) else panic("none is above the most")
}

fn split(flow: Flow, weights: [Weight; 3]) -> [Int; 3] {
  // A level is never solved as dry unless there's no flow.
  require weights[0] == full or weights[1] == full or weights[2] == full
  claim result[0] + result[1] + result[2] == flow, every share in result { share >= 0 }
  claim every p in 0..3 { weights[p] > 0 or result[p] == 0 }
  claim every p in 0..3 {
    is_largest(weights, p) or is_rounded_down(result[p], flow, weights[p], weights.sum())
  }

  [left, main, right] = weights
  total = left + main + right
  if main >= full - noise {
    (on_left, on_right) = (rounded(flow, left, total), rounded(flow, right, total))
    [on_left, flow - on_left - on_right, on_right]
  } else if left >= full - noise {
    (in_main, on_right) = (rounded(flow, main, total), rounded(flow, right, total))
    [flow - in_main - on_right, in_main, on_right]
  } else {
    (on_left, in_main) = (rounded(flow, left, total), rounded(flow, main, total))
    [on_left, in_main, flow - on_left - in_main]
  }
}

fn rounded(flow: Flow, weight: Weight, total: Int) -> Int {
  require full <= total <= 3 * full
  claim is_rounded_down(result, flow, weight, total), result >= 0

  hundredth * Int(i128(flow) * i128(weight + noise) / (i128(total) * hundredth))
}

// Whether part `p` gets what's left. The main channel wins a tie, and then the left.
spec fn is_largest(weights: [Weight; 3], p: Int) -> Bool {
  [1, 0, 2].first_where(each => full - weights[each] <= noise) == p
}

// Whether a share is `weight / total` of the flow, but for noise, rounded down to 0.01 m3/s.
spec fn is_rounded_down(share: Int, flow: Flow, weight: Weight, total: Int) -> Bool {
  share % 10_000 == 0 and share * total <= flow * (weight + noise) < (share + 10_000) * total
}

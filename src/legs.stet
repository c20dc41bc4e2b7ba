// Walks a batch upstream a leg at a time, and sums up how each lane's water met the dikes there.
//
// A leg is a run of sections that share a word of a bit set, so it has at most 64. Leg 0, the
// river's mouth, is shorter.
import cpu/simd512
import ./channel { Depth, to_depth }
import ./lanes { Batch, Lanes, Row, each_lane, smaller, width }
import ./river { Section }
import ./units { Clearance }

const mouth_size = 16

// Returns the position of a leg's first section.
pub fn start(number: Size) -> Size {
  match number {
    0 => 0
    1 => mouth_size
    else => 64 * (number - 1)
  }
}

pub fn count(section_count: Size) -> Size {
  if section_count <= mouth_size { 1 } else { 1 + section_count.ceil_div(64) }
}

// One scenario on one leg. A section is given by its bit, which is its position modulo 64.
pub data Leg {
  clearance: Int,  // the least
  weakest: u8,     // the first section that has it
  first_too_close: u8?,
  overtopped: u64,
  flagged: u64,
  last_depth: Depth,

  // These say how far the water could move without changing the above. Every other section has at
  // least `lead` more clearance than the weakest, and every clearance is at least `leeway` from
  // both zero and the required one.
  lead: u16,
  leeway: u16,
}

pub type Patrol { pub batch: Batch, required: Clearance, records: List<Record> = [] }

// What a group of lanes has met on this leg. A key is 64 times a section's clearance, plus its bit.
type Record {
  least_key: Row = [F64.infinity(); width],
  second_key: Row = [F64.infinity(); width],
  nearest: Row = [F64.infinity(); width],  // that a key has come to either limit
  cleared: Row = [0.0; width],             // how many sections in a row have kept the clearance
  overtopped: [u64; width] = [0; width],
  flagged: [u64; width] = [0; width],
}

pub fn Patrol.new(take batch: Batch, required: Clearance) -> Patrol { Patrol { batch, required } }

// Solves a leg, and shows each section to `visit` with its position. The batch has to be at the end
// of the leg before, or at the sea.
pub fn Patrol.walk(edit self, sections: [Section], number: Size, visit: fn(Size, Batch)) {
  @records.clear()
  @records.grow_to(@batch.groups.size, Record { cleared: [F64(start(number) % 64); width] })
  for i in start(number)..min(start(number + 1), sections.size) {
    if i > 0 { @batch.step(sections, i) }
    keep_records(edit @records, @batch.groups, i % 64, sections[i].capacity(), @required)
    for n in @batch.flagged { @records[n / width].flagged[n % width] |= u64(1) << (i % 64) }
    visit(i, @batch)
  }
}

// Returns what scenario `n` met on the leg that was walked last.
pub fn Patrol.leg(self, n: Size) -> Leg {
  (record, k) = (@records[n / width], n % width)
  key = record.least_key[k].to_int() else panic("a leg has a section")
  clearance = key >> 6
  Leg {
    clearance,
    weakest: u8(key & 63),
    first_too_close: if clearance < @required {
      u8(record.cleared[k].to_int() else panic("it's a bit"))
    } else {
      none
    },
    overtopped: record.overtopped[k],
    flagged: record.flagged[k],
    last_depth: to_depth(@batch.groups[n / width].depth[k]),
    lead: least_gap(record.second_key[k] - record.least_key[k]),
    leeway: least_gap(record.nearest[k]),
  }
}

// Returns a lower bound on the gap between two clearances, from that between their keys.
fn least_gap(keys_apart: F64) -> u16 { u16((keys_apart / 64.0).to_int_clamped(0, u16.max_value())) }

// Keys are whole numbers far below 2^53, so this arithmetic is exact.
simd fn keep_records(
  edit records: [Record],
  groups: [Lanes],
  bit: Size,
  capacity: Int,
  required: Clearance,
) {
  require records.size == groups.size, bit < 64

  simd512.enable()
  (dry_key, wanted, mask) = (F64(64 * capacity + bit), F64(64 * required), u64(1) << bit)
  for g, edit record in records {
    lanes = groups[g]
    each_lane(k => {
      (key, least) = (lanes.depth[k].mul_add(-64.0, dry_key), record.least_key[k])
      record.second_key[k] = smaller(record.second_key[k], if key > least { key } else { least })
      record.least_key[k] = smaller(key, least)
      record.nearest[k] = smaller(record.nearest[k], smaller(key.abs(), (key - wanted).abs()))
      record.cleared[k] += if smaller(key, least) >= wanted { 1.0 } else { 0.0 }
      record.overtopped[k] |= if key < 0.0 { mask } else { 0 }
    })
  }
}

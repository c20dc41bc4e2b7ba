// Walks a batch upstream a leg at a time, and sums up how each lane's water met the dikes there.
//
// A leg is a run of sections that share a word of a bit set, so it has at most 64. Leg 0, the
// river's mouth, is shorter.
part proofs/legs

import cpu/simd512
import ./energy { Reach }
import ./evidence { is_plain_step }
import ./geometry { Depth, depth_in, is_depth, max_depth, to_depth }
import ./lanes { Batch, Lanes, Row, each_lane, smaller, width }
import ./plain { Step }
import ./river { Section }
import ./safety { Margin, judged_height, margins_along }
import ./units { Clearance }

const mouth_size = 16

// Returns the position of a leg's first section.
pub fn start(number: Size) -> Size {
  claim result == first_of(number)

  match number {
    0 => 0
    1 => mouth_size
    else => 64 * (number - 1)
  }
}

// The position after a leg's last section, in a river of this size.
pub spec fn end_of(number: Int, size: Int) -> Int { min(first_of(number + 1), size) }

pub spec fn first_of(number: Int) -> Int {
  if number == 0 { 0 } else if number == 1 { mouth_size } else { 64 * (number - 1) }
}

pub fn count(section_count: Size) -> Size {
  if section_count <= mouth_size { 1 } else { 1 + section_count.ceil_div(64) }
}

// One scenario on one leg. A section is given by its bit, which is its position modulo 64.
pub data Leg {
  clearance: Int,  // the least
  weakest: u8,     // the first section that has it
  first_too_close: u8?,
  overtopped: u64,
  flagged: u64,
  last_depth: Depth,

  // These say how far the water could move without changing the above. Every other section has at
  // least `lead` more clearance than the weakest, and every clearance is at least `leeway` from
  // both zero and the required one.
  lead: u16,
  leeway: u16,
}

// Whether this sums up the margins of the sections from `first` up to `end`.
pub spec fn Leg.describes(
  self,
  margins: [Margin],
  first: Int,
  end: Int,
  required: Clearance,
) -> Bool {
  weakest = first / 64 * 64 + Int(@weakest)
  0 <= first <= weakest < end <= min(margins.size, first / 64 * 64 + 64)
    and margins[weakest].clearance == @clearance
    and @clearance.abs() <= 2 * max_depth
    and (every i in first..weakest { margins[i].clearance > @clearance })
    and (every i in first..end { i == weakest or margins[i].clearance >= @clearance + @lead })
    and (every i in first..end {
      margins[i].clearance.abs() >= @leeway and (margins[i].clearance - required).abs() >= @leeway
    })
    and @has_lists(margins, first, end)
    and @has_first_too_close(margins, first, end, required)
}

pub spec fn Leg.has_lists(self, margins: [Margin], first: Int, end: Int) -> Bool {
  0 <= first and end <= margins.size and every bit in 0..64 {
    i = first / 64 * 64 + bit
    has_bit(@overtopped, bit) == (first <= i < end and margins[i].clearance < 0)
      and has_bit(@flagged, bit) == (first <= i < end and margins[i].is_flagged)
  }
}

pub spec fn Leg.has_first_too_close(
  self,
  margins: [Margin],
  first: Int,
  end: Int,
  required: Clearance,
) -> Bool {
  stop = if @first_too_close is some(bit) { first / 64 * 64 + Int(bit) } else { end }
  0 <= first <= stop <= end <= margins.size
    and (every i in first..stop { margins[i].clearance >= required })
    and (@first_too_close is none or (stop < end and margins[stop].clearance < required))
}

pub type Patrol {
  pub batch: Batch,
  pub readonly required: Clearance,
  records: List<Record> = [],

  // Where the last leg started, and what each scenario met, by position. Only that leg's part of
  // each list means anything.
  pub readonly first: ProofOnly<Size> = proof_only(0),
  pub readonly met: ProofOnly<List<List<Margin>>> = proof_only([]),
}
  claim @met.size <= @records.size * width
  claim every n in 0..@met.size {
    @first < @met[n].size
      and @records[n / width].lane(n % width).sums_up(@met[n], @first, @required)
  }

// What a group of lanes has met on this leg. A key is 64 times a section's clearance, plus its bit
// and a half. With that half, the proofs needn't show that the arithmetic is exact.
type Record {
  least_key: Row = [F64.infinity(); width],
  second_key: Row = [F64.infinity(); width],
  nearest: Row = [F64.infinity(); width],  // that a key has come to either limit
  cleared: Row = [0.0; width],             // how many sections in a row have kept the clearance
  overtopped: [u64; width] = [0; width],
  flagged: [u64; width] = [0; width],
}

// One lane's part of a record.
type Lane {
  least_key: F64,
  second_key: F64,
  nearest: F64,
  cleared: F64,
  overtopped: u64,
  flagged: u64,
}

inline fn Record.lane(self, k: Int) -> Lane {
  require 0 <= k < width

  Lane {
    least_key: @least_key[k],
    second_key: @second_key[k],
    nearest: @nearest[k],
    cleared: @cleared[k],
    overtopped: @overtopped[k],
    flagged: @flagged[k],
  }
}

pub fn Patrol.new(take batch: Batch, required: Clearance) -> Patrol { Patrol { batch, required } }

// Solves a leg, and shows each section to `visit` with its position. The batch has to be at the end
// of the leg before, or at the sea.
pub fn Patrol.walk(edit self, sections: [Section], number: Size, visit: fn(Size, Batch)) {
  require start(number) < sections.size
  claim @batch.size == (old @batch).size,
    @met.size == @batch.size,
    @first == start(number),
    @required == old @required
  claim every n in 0..@batch.size {
    @met[n].size == min(start(number + 1), sections.size)
      and is_met_on_the_way(@met[n], sections, @first, old @batch, @batch, n)
  }

  (first, end) = (start(number), min(start(number + 1), sections.size))
  @records.clear()
  @records.grow_to(@batch.groups.size, Record { cleared: [F64(first % 64); width] })
  spec var runs =
    range_list(0, @batch.size).map(n => range_list(0, first).map(_ => @batch.last_step(n)))
  spec var met = runs.map(steps => margins_of(sections, steps))
  prove every n in 0..runs.size {
    @records[n / width].lane(n % width).sums_up(met[n], first, @required)
  } by {
    starts_blank(@records[n / width].lane(n % width), met[n], first, @required)
  }

  for i in first..end {
    invariant @batch.size == (old @batch).size,
      @records.size == @batch.groups.size,
      runs.size == @batch.size,
      met.size == @batch.size,
      @required == old @required
    invariant every n in 0..runs.size {
      runs[n].size == i and met[n].size == i and met[n] == margins_of(sections, runs[n])
    }

    invariant every n in 0..runs.size { is_way(runs[n], sections, first, old @batch, @batch, n) }
    invariant every n in 0..runs.size {
      @records[n / width].lane(n % width).sums_up(met[n], first, @required)
    }

    if i > 0 { @batch.step(sections, i) }
    spec before = (@records, met)
    note_section(edit @records, @batch, i % 64, judged_height(sections[i]), @required)
    spec runs = range_list(0, runs.size).map(n => runs[n] + [@batch.last_step(n)])
    spec met =
      range_list(0, runs.size).map(n => met[n] + [margin_of(sections[i], @batch.last_step(n))])
    prove every n in 0..runs.size {
      @records[n / width].lane(n % width).sums_up(met[n], first, @required)
    } by {
      one_more_section(
        before.0[n / width].lane(n % width),
        before.1[n],
        first,
        @required,
        judged_height(sections[i]),
        @batch.groups[n / width].depth[n % width],
        @batch.flagged.has(n),
      )
    }

    visit(i, @batch)
  }

  (@first, @met) = (proof_only(first), proof_only(met))
  prove every n in 0..runs.size {
    is_met_on_the_way(met[n], sections, first, old @batch, @batch, n)
  } by {
    way_is_witness(runs[n], sections, first, old @batch, @batch, n)
  }
}

// Whether these are the margins of plain steps, which took scenario `n` from one batch to the
// other.
pub spec fn is_met_on_the_way(
  margins: [Margin],
  sections: [Section],
  first: Size,
  from: Batch,
  to: Batch,
  n: Int,
) -> Bool {
  opaque

  any steps: List<Step> {
    is_way(steps, sections, first, from, to, n) and margins == margins_of(sections, steps)
  }
}

// Returns what scenario `n` met on the leg that was walked last.
pub fn Patrol.leg(self, n: Size) -> Leg {
  require n < @batch.size
  claim if n < @met.size { result.describes(@met[n], @first, @met[n].size, @required) } by {
    if n < @met.size {
      lane_is_read(
        @records[n / width].lane(n % width),
        @met[n],
        @first,
        @required,
        @batch.stage(n).depth,
      )
    }
  }

  claim result.last_depth == @batch.stage(n).depth

  @records[n / width].lane(n % width)
    .leg(@required, to_depth(@batch.groups[n / width].depth[n % width]))
}

inline fn Lane.leg(self, required: Clearance, last_depth: Depth) -> Leg {
  key = @least_key.floor().to_int() else panic("a leg has a section")
  clearance = key.floor_div(64)
  Leg {
    clearance,
    weakest: u8(key.floor_mod(64)),
    first_too_close: if clearance < required {
      u8(@cleared.to_int() else panic("it's a bit"))
    } else {
      none
    },
    overtopped: @overtopped,
    flagged: @flagged,
    last_depth,
    lead: least_gap(@second_key - @least_key),
    leeway: least_gap(@nearest),
  }
}

// Returns a lower bound on the gap between two clearances, from that between their keys.
fn least_gap(keys_apart: F64) -> u16 { u16((keys_apart / 64.0).to_int_clamped(0, u16.max_value())) }

// Adds the section that the batch has just solved to each scenario's record.
fn note_section(edit records: [Record], batch: Batch, bit: Size, height: Int, required: Clearance) {
  require records.size == batch.groups.size, bit < 64
  claim records.size == batch.groups.size
  claim every n in 0..batch.size {
    (was, depth) =
      ((old records)[n / width].lane(n % width), batch.groups[n / width].depth[n % width])
    identical(
      records[n / width].lane(n % width),
      was.after(depth, bit, height, required).with_flag(bit, batch.flagged.has(n)),
    )
  }

  keep_records(edit records, batch.groups, bit, height, required)
  spec unflagged = records
  for done, n in batch.flagged {
    invariant every m in 0..batch.size {
      identical(
        records[m / width].lane(m % width),
        unflagged[m / width].lane(m % width).with_flag(bit, batch.flagged[..done].has(m)),
      )
    }

    records[n / width].flagged[n % width] |= u64(1) << bit
  }
}

simd fn keep_records(
  edit records: [Record],
  groups: [Lanes],
  bit: Size,
  height: Int,
  required: Clearance,
) {
  require records.size == groups.size, bit < 64
  claim records.size == groups.size
  claim every g in 0..groups.size {
    every k in 0..width {
      identical(
        records[g].lane(k),
        (old records)[g].lane(k).after(groups[g].depth[k], bit, height, required),
      )
    }
  }

  simd512.enable()
  (dry_key, wanted, mask) = (dry_key_of(height, bit), F64(64 * required), u64(1) << bit)
  for g, edit record in records {
    lanes = groups[g]
    each_lane(k => {
      invariant every j in 0..k {
        identical(
          record.lane(j),
          (old records)[g].lane(j).after(lanes.depth[j], bit, height, required),
        )
      }

      invariant every j in k..width { identical(record.lane(j), (old records)[g].lane(j)) }

      next = record.lane(k).with_key(key_of(lanes.depth[k], dry_key), wanted, mask)
      (record.least_key[k], record.second_key[k]) = (next.least_key, next.second_key)
      (record.nearest[k], record.cleared[k]) = (next.nearest, next.cleared)
      record.overtopped[k] = next.overtopped
    })
  }
}

inline fn dry_key_of(height: Int, bit: Size) -> F64 { F64(64 * height + bit) + 0.5 }
inline fn key_of(depth: F64, dry_key: F64) -> F64 { depth.mul_add(-64.0, dry_key) }

// `wanted` is 64 times the required clearance, and `mask` has the section's bit.
inline fn Lane.with_key(self, key: F64, wanted: F64, mask: u64) -> Lane {
  least_key = smaller(key, @least_key)
  Lane {
    least_key,
    second_key: smaller(@second_key, if key > @least_key { key } else { @least_key }),
    nearest: smaller(@nearest, smaller(key.abs(), (key - wanted).abs())),
    cleared: @cleared + if least_key >= wanted { 1.0 } else { 0.0 },
    overtopped: @overtopped | if key < 0.0 { mask } else { 0 },
    flagged: @flagged,
  }
}

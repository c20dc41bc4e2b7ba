// Cuts a sweep into slabs, which are runs of scenarios that make up whole families, and solves a
// slab's families on all cores.
import cores
import ./bracket { Detail, Inquiry }
import ./families { Family, Solved }
import ./lanes
import ./study { Study }
import ./sweep { Sweep }

const most_members = 64

// A slab has about this many families if it can, which is enough to keep every core busy.
const usual_families = 8192

// A tile is the families that one core solves together.
const tile_families = 1024

// Full findings take several times as much memory for each member while they're being solved.
table tile_members(detail: Detail) -> Size {
  :verdict  => 12_800
  :findings => 6400
}

// The scenarios from `start` up to `end`. A family has up to `seas` of them, `stride` apart.
pub data Slab { start: Int, end: Int, seas: Size, stride: Size }

// Returns the slab that starts at a scenario. If the sweep has more pairs of a flow and a roughness
// than `most_families`, each scenario is a family of its own.
pub fn Slab.starting_at(start: Int, sweep: Sweep, most_families: Size) -> Slab {
  stride = sweep.flows.size * sweep.roughnesses.size
  usual = min(usual_families, most_families)
  if stride > most_families {
    return Slab { start, end: min(start + usual, sweep.size()), seas: 1, stride }
  }

  seas = sweep.seas.size.ceil_div(sweep.seas.size.ceil_div(most_members))
  end = start + max(usual / stride, 1) * stride * seas
  Slab { start, end: min(end, sweep.size()), seas, stride }
}

// Returns the number of a scenario's family, and its position there.
pub fn Slab.place(self, index: Int) -> (Size, Size) {
  (sea, pair) = ((index - @start) / @stride, (index - @start) % @stride)
  (sea / @seas * @stride + pair, sea % @seas)
}

// The reverse of `place`. For a position that the family doesn't have, it's past the slab's end.
pub fn Slab.index(self, family: Size, position: Size) -> Int {
  @start + (family / @stride * @seas + position) * @stride + family % @stride
}

fn Slab.family_count(self) -> Size {
  (size, layer) = (@end - @start, @stride * @seas)
  size / layer * @stride + min(size % layer, @stride)
}

fn Slab.family(self, sweep: Sweep, number: Size) -> Family {
  first = @index(number, 0)
  lowest = sweep.scenario(first)
  size = min(@seas, (@end - first).ceil_div(@stride))
  Family {
    flow: lowest.flow,
    roughness: lowest.roughness,
    seas: sweep.seas[first / @stride..][..size],
  }
}

// Returns the digest of each family.
pub fn Slab.solve<R: Copy + Owned>(
  self,
  study: Study,
  detail: Detail,
  digest: concurrent fn(Solved) -> R,
) -> List<R> {
  // --plain never gets here. Every caller has to prove that, and a run checks it too.
  require not study.is_plain
  proved require not study.is_plain

  // Away from the sea, the water's level goes with the flow times the roughness.
  levels = List.filled_by(@family_count(), number => {
    family = @family(study.sweep, number)
    F64(family.flow) * F64(family.roughness)
  })

  by_level = List<Size>.filled_by(levels.size, number => number).sorted_by(number => levels[number])
  size =
    min(min(tile_families, tile_members(detail) / @seas), levels.size.ceil_div(2 * cores.count()))
  tiles = cores.map(by_level.chunks(size.round_up(lanes.width)).list(), numbers => {
    inquiry = Inquiry { sections: study.sections, required: study.required, detail }
    families.solve(inquiry, numbers.map(number => @family(study.sweep, number)))
      .map(solved => digest(solved))
  })

  var digests = List<R>(), numbers = by_level
  for tile in take tiles { digests.append(tile) }
  for at in 0..digests.size {
    while numbers[at] != at {
      home = numbers[at]
      digests.swap(at, home)
      numbers.swap(at, home)
    }
  }

  digests
}

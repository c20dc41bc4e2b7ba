// Divides a cross-section at its two banks. The three *parts* are always in the same order: the
// left floodplain, the main channel and the right floodplain.
import ./geometry { Band, BandShape, Conveyance, Depth, PackedBand, Point, to_depth }
import ./layers { Spot, Walls }
import ./units { Distance, Elevation, Factor, million }

// A section's row in the file of banks.
pub data Banks { left_bank: Distance, right_bank: Distance, factors: [Factor; 3] }
  where left_bank < right_bank

pub fn Banks.fits(self, points: [Point]) -> Bool {
  points[0].offset <= @left_bank and @right_bank <= points[points.size - 1].offset
}

// Whether it has no floodplain, and keeps the scenario's roughness.
pub fn Banks.changes_nothing(self, points: [Point]) -> Bool {
  @left_bank == points[0].offset
    and @right_bank == points[points.size - 1].offset
    and @factors[1] == million
}

// A section's ground, in which part `p` runs from spot `ends[p]` to spot `ends[p + 1]`. A
// floodplain that isn't there is a single spot, which holds no water.
pub type Outline { ground: List<Spot>, ends: [Size; 4], factors: [Factor; 3] }

pub fn Outline.new(points: [Point], bed: Elevation, banks: Banks) -> Outline {
  require banks.fits(points)

  Banks { left_bank, right_bank, factors } = banks
  var ground = layers.spots_of(points, bed)
  add_spot(edit ground, left_bank)
  add_spot(edit ground, right_bank)
  last = ground.size - 1
  left = if left_bank == ground[0].offset { 0 } else { crest(ground, left_bank).0 }
  right = if right_bank == ground[last].offset { last } else { crest(ground, right_bank).1 }
  Outline { ground, ends: [0, left, right, last], factors }
}

// Adds a spot on the straight ground at an offset, unless one was surveyed there.
fn add_spot(edit ground: List<Spot>, offset: Distance) {
  at = ground.partition_point(spot => spot.offset < offset)
  if ground[at].offset == offset { return }
  (before, after) = (ground[at - 1], ground[at])
  rise =
    (after.height - before.height) * F64(offset - before.offset) / F64(after.offset - before.offset)
  ground.insert(at, Spot { offset, height: before.height + rise })
}

// Returns the first and the last of the highest spots at an offset. Two parts meet there, since a
// vertical face below the crest is only touched by the water on its own side.
fn crest(ground: [Spot], offset: Distance) -> (Size, Size) {
  heights = ground.filter(spot => spot.offset == offset).map(spot => spot.height)
  top = Spot { offset, height: heights.max() else panic("the bank has a spot") }
  (
    ground.find(top) else panic("it's one of the spots"),
    ground.find_last_where(spot => spot == top) else panic("it's one of the spots"),
  )
}

// Returns the first depth that covers each bank. A part's shape changes there.
pub fn Outline.bank_depths(self) -> [Depth; 2] {
  [to_depth(@ground[@ends[1]].height.ceil()), to_depth(@ground[@ends[2]].height.ceil())]
}

// One part's water in each of its section's bands. The weight is one over its factor.
pub data Part { weight: F64, bands: List<PackedBand> }

// A band has to start at each surveyed height, and at each of the `bank_depths`.
pub fn Outline.part(self, number: Int, bands: [Band]) -> Part {
  claim result.bands.size == bands.size

  (first, last) = (@ends[number], @ends[number + 1])
  ground = @ground[first..=last]
  walls = Walls { left: first == 0 and last > 0, right: last == @ends[3] and first < last }
  var heights = ground.map(spot => spot.height) + [0.0]
  heights.sort_by(height => height)
  heights.dedup()
  stacked = layers.stack(ground, walls, heights)
  Part {
    weight: 1.0 / units.to_float(@factors[number]),
    bands: bands.map(band => {
      at = heights.partition_point(height => height <= F64(band.bottom)) - 1
      base = stacked[at].wetted_above(F64(band.bottom) - heights[at])
      Band { ..band, shape: BandShape { ..stacked[at], base } }.packed()
    }),
  }
}

// Returns the width between the part's banks or walls, in meters.
pub fn Part.full_width(self) -> F64 {
  packed = @bands[@bands.size - 1]
  BandShape.unpacked(field => packed[field]).base.width
}

// Takes a band's index, and how far the water is above that band's bottom.
pub inline fn Part.conveyance_in(self, index: Int, micrometers: F64) -> Conveyance {
  packed = @bands[index]
  BandShape.unpacked(field => packed[field]).conveyance_above(micrometers).times(@weight)
}

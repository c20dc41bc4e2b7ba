// The shape of a cross-section, cut into horizontal bands at the heights of its surveyed points.
// Within a band the ground is straight, so a short formula gives the exact shape of the water.
import ./layers { Walls }
import ./parts { Banks, Outline, Part }
import ./sketch { Sketch }
import ./units { Distance, Elevation, million }

pub const gravity = 9.80665

// The solvers look this far above the bed, which is 100 km.
pub const max_depth = 100_000 * million

// Micrometers above a section's lowest point.
pub type Depth = Int where 0 <= it <= max_depth

pub data Point { offset: Distance, elevation: Elevation }

// The part of a cross-section that's under water, in meters.
pub data Wetted { area: F64, width: F64, perimeter: F64 }

// How the water's shape changes across a band.
pub data BandShape {
  base: Wetted,       // with the water at the band's bottom
  width_growth: F64,  // for each meter that the water rises
  perimeter_growth: F64,
  least_conveyance: F64,  // the most that any lower depth has
}

// A band covers the depths from `bottom` to `top`, inclusive. Across it, the Froude number of any
// one flow only rises or only falls.
pub data Band { bottom: Depth, top: Depth, shape: BandShape }

// A band as one vector, so that eight lanes can fetch theirs with eight loads and a transpose. It
// has the bottom, the top, and then the numbers of its shape.
pub type PackedBand = [F64; 8]

// The bands are in rising order, and cover every Depth. A flow whose square is less than a band's
// slow limit is slow from that band's top all the way up, with room to spare for rounding.
//
// The bands are the whole section's. If it's divided, only its conveyance comes from its parts.
pub type Geometry {
  pub readonly bed: Elevation,
  pub readonly bands: List<PackedBand>,
  pub readonly slow_limits: List<F32>,
  pub readonly sketch: Sketch,
  pub readonly parts: List<Part>,
}
  claim @slow_limits.size == @bands.size, @sketch.band_count == @bands.size, are_in_order(@bands)
  claim @parts.size is 0 | 3, every part in @parts { part.bands.size == @bands.size }

pub spec fn are_in_order(bands: [PackedBand]) -> Bool {
  opaque

  bands.size > 0
    and depth_in(bands[0][0]) == 0
    and depth_in(bands[bands.size - 1][1]) == max_depth
    and (every band in bands {
      is_depth(band[0]) and is_depth(band[1]) and band[0] <= band[1]
    })
    and every i in 1..bands.size { depth_in(bands[i][0]) == depth_in(bands[i - 1][1]) + 1 }
}

// The points run from left to right. Above the first and the last, the sides are vertical.
pub fn Geometry.new(points: [Point]) -> Geometry {
  claim every point in points { result.bed <= point.elevation }
  claim any point in points { result.bed == point.elevation }

  bed = bed_of(points)
  Geometry.of(bed, bands_of(points, bed, []), [])
}

// The banks have to be within the points' offsets.
pub fn Geometry.divided(points: [Point], banks: Banks) -> Geometry {
  claim every point in points { result.bed <= point.elevation }
  claim any point in points { result.bed == point.elevation }

  // Rule 9 in NOTES.md. Banks at the ends, with a channel factor of 1, give the very same section
  // as no banks.
  claim if banks.left_bank == points[0].offset
      and banks.right_bank == points[points.size - 1].offset
      and banks.factors[1] == 1_000_000 {
    identical(result, Geometry.new(points))
  }

  if banks.changes_nothing(points) { return Geometry.new(points) }
  bed = bed_of(points)
  outline = Outline.new(points, bed, banks)
  bands = bands_of(points, bed, outline.bank_depths())
  Geometry.of(bed, bands, [outline.part(0, bands), outline.part(1, bands), outline.part(2, bands)])
}

pub inline fn Geometry.is_divided(self) -> Bool { not @parts.is_empty() }

fn Geometry.of(bed: Elevation, bands: [Band], take three: List<Part>) -> Geometry {
  proved require covers(bands, max_depth + 1)
  proved require three.size is 0 | 3, every part in three { part.bands.size == bands.size }

  Geometry {
    bed,
    bands: bands.map(band => band.packed()),
    slow_limits: slow_limits_of(bands),
    sketch: Sketch.new(bands),
    parts: three,
  }
}

fn bed_of(points: [Point]) -> Elevation {
  points.map(point => point.elevation).min() else panic("a section has points")
}

// A band starts at each point's height, and at each of the cuts.
fn bands_of(points: [Point], bed: Elevation, cuts: [Depth]) -> List<Band> {
  proved require every point in points { bed <= point.elevation }
  proved require any point in points { bed == point.elevation }
  claim covers(result, max_depth + 1)

  var bottoms = points.map(point => point.elevation - bed), bands = List<Band>()
  for cut in cuts { bottoms.push(cut) }
  bottoms.sort()
  bottoms.dedup()
  walls = Walls { left: true, right: true }
  stacked = layers.stack(layers.spots_of(points, bed), walls, bottoms.map(bottom => F64(bottom)))
  for i, bottom in bottoms {
    invariant covers(bands, bottoms.get(i) else (max_depth + 1))

    top = if bottoms.get(i + 1) is some(next) { next - 1 } else { max_depth }
    push_split_at_froude_peak(edit bands, Band { bottom, top, shape: stacked[i] })
  }

  bands
}

// Whether the bands are in rising order, and have each depth below `end` once.
spec fn covers(bands: [Band], end: Int) -> Bool {
  (every i in 0..bands.size {
    bands[i].bottom <= bands[i].top
      and bands[i].bottom == if i == 0 { 0 } else { bands[i - 1].top + 1 }
  }) and end == if bands.size == 0 { 0 } else { bands[bands.size - 1].top + 1 }
}

fn slow_limits_of(bands: [Band]) -> List<F32> {
  claim result.size == bands.size

  var limits = List.filled(bands.size, F32(0)), limit = F64.infinity()
  for i, band in reverse bands {
    limit = min(limit, band.wetted_at(band.top).critical_flow_squared())
    limits[i] = F32(0.99 * limit)
    limit = min(limit, band.shape.base.critical_flow_squared())
  }

  limits
}

// A flow whose square is less than this is slow from `depth` all the way up.
pub fn Geometry.slow_limit_from(self, depth: Depth) -> F64 {
  index = @quick_band_index(depth)
  min(0.99 * @band(index).wetted_at(depth).critical_flow_squared(), F64(@slow_limits[index]))
}

// Returns the width between the walls, in meters.
pub fn Geometry.full_width(self) -> F64 { @band(@bands.size - 1).shape.base.width }

// Asks for the tables that have a number for each band to be brought into the cache.
pub inline fn Geometry.prefetch_tables(self) {
  for at in 0..min(@bands.size + 16, 256) by 16 {
    @sketch.bottoms.prefetch(at)
    @slow_limits.prefetch(at)
  }

  @bands.prefetch(@bands.size - 1)
}

// Puts field f of each lane's band in `fields[f]`.
pub inline fn fetch_bands<n>(all: [PackedBand], indexes: [u32; n], edit fields: [[F64; n]; 8]) {
  require n % 8 == 0
  claim every k in 0..n {
    indexes[k] < all.size
      and every field in 0..8 { identical(fields[field][k], all[Int(indexes[k])][field]) }
  }

  for first in 0..n by 8 {
    var bands = [[0.0; 8]; 8]
    for j in 0..8 {
      band = all[Int(indexes[first + j])]
      for field in 0..8 { bands[j][field] = band[field] }
    }

    for field in 0..8 {
      for j in 0..8 { fields[field][first + j] = bands[j][field] }
    }
  }
}

pub fn Geometry.band_at(self, depth: Depth) -> Band {
  claim never panics
  claim result.bottom <= depth <= result.top

  @band(@band_index(F64(depth)))
}

// How many depths the first `count` bands have.
pub spec fn Geometry.depths_below(self, count: Int) -> Int {
  require 0 <= count <= @bands.size

  if count == 0 { 0 } else { depth_in(@bands[count - 1][1]) + 1 }
}

pub proof fn band_is_found(geometry: Geometry, index: Int, depth: Depth) {
  require 0 <= index < geometry.bands.size
  require geometry.band(index).bottom <= depth <= geometry.band(index).top
  claim geometry.band_index(F64(depth)) == index

  prove every i in 0..geometry.bands.size {
    every j in 0..i {
      depth_in(geometry.bands[j][1]) < depth_in(geometry.bands[i][0])
    }
  }
}

pub proof fn bottoms_rise(geometry: Geometry, lower: Int, higher: Int) {
  require 0 <= lower <= higher < geometry.bands.size
  claim 0.0 <= geometry.bands[lower][0] <= geometry.bands[higher][0]
  claim geometry.bands[higher][1] <= F64(max_depth)
}

pub proof fn band_follows(geometry: Geometry, index: Int) {
  require 0 <= index < geometry.bands.size
  claim geometry.depths_below(index) == geometry.band(index).bottom
  claim geometry.band(index).bottom <= geometry.band(index).top
  claim geometry.depths_below(index + 1) == geometry.band(index).top + 1
  claim geometry.depths_below(geometry.bands.size) == max_depth + 1
}

pub inline fn Geometry.band_index(self, depth: F64) -> Int {
  @bands.partition_point(band => band[1] < depth)
}

// Returns the same as `band_index`, but reads far less memory.
pub inline fn Geometry.quick_band_index(self, depth: Depth) -> Int {
  var index = @sketch.find_band(F32(depth))
  while @bands[index][0] > F64(depth) { index -= 1 }
  index
}

pub inline fn Geometry.band(self, index: Int) -> Band {
  require 0 <= index < @bands.size
  claim never panics

  packed = @bands[index]
  Band {
    bottom: to_depth(packed[0]),
    top: to_depth(packed[1]),
    shape: BandShape.unpacked(i => packed[i]),
  }
}

pub inline fn to_depth(micrometers: F64) -> Depth {
  micrometers.to_int(0, max_depth) else panic("the number is a depth")
}

// Vector code keeps a depth in a float, which `depth_in` reads.
pub spec fn is_depth(micrometers: F64) -> Bool { micrometers == F64(depth_in(micrometers)) }
pub spec fn depth_in(micrometers: F64) -> Depth { micrometers.to_int_clamped(0, max_depth) }

// Whether a float is a whole number, or else far out of range.
pub spec fn is_whole(micrometers: F64) -> Bool {
  not (0.0 < micrometers < F64(max_depth + 1)) or is_depth(micrometers)
}

pub inline fn whole_above(micrometers: F64) -> F64 {
  claim is_whole(result)

  whole = micrometers.ceil()
  prove if 0.0 < whole < F64(max_depth + 1) { whole == F64(whole.to_int_clamped()) }
  prove if 0.0 < whole < F64(max_depth + 1) { 0 <= whole.to_int_clamped() <= max_depth }
  whole
}

pub fn Band.packed(self) -> PackedBand {
  BandShape { base, width_growth, perimeter_growth, least_conveyance } = @shape
  [
    F64(@bottom),
    F64(@top),
    base.area,
    base.width,
    base.perimeter,
    width_growth,
    perimeter_growth,
    least_conveyance,
  ]
}

// `field` returns the number at each index of a PackedBand.
pub inline fn BandShape.unpacked(field: fn(Int) -> F64) -> BandShape {
  BandShape {
    base: Wetted { area: field(2), width: field(3), perimeter: field(4) },
    width_growth: field(5),
    perimeter_growth: field(6),
    least_conveyance: field(7),
  }
}

pub fn Band.wetted_at(self, depth: Depth) -> Wetted { @shape.wetted_above(F64(depth - @bottom)) }

// Returns the shape of the water when it's this many micrometers above the band's bottom.
pub inline fn BandShape.wetted_above(self, micrometers: F64) -> Wetted {
  rise = micrometers * 1e-6
  width = @width_growth.mul_add(rise, @base.width)
  Wetted {
    area: (@base.width + width).mul_add(0.5 * rise, @base.area),
    width,
    perimeter: @perimeter_growth.mul_add(rise, @base.perimeter),
  }
}

// A conveyance, and how much it grows for each meter that the water rises.
pub data Conveyance { value: F64, growth: F64 }

pub inline fn Conveyance.times(self, weight: F64) -> Conveyance {
  Conveyance { value: @value * weight, growth: @growth * weight }
}

pub inline fn Conveyance.plus(self, other: Conveyance) -> Conveyance {
  Conveyance { value: @value + other.value, growth: @growth + other.growth }
}

pub fn Geometry.conveyance_at(self, depth: Depth) -> F64 {
  index = @band_index(F64(depth))
  @conveyance_in(index, F64(depth - @band(index).bottom)).value
}

pub fn Geometry.part_conveyances(self, depth: Depth) -> [F64; 3] {
  require @is_divided()

  index = @quick_band_index(depth)
  rise = F64(depth) - @bands[index][0]
  var all = [0.0; 3]
  for p in 0..3 { all[p] = @parts[p].conveyance_in(index, rise).value }
  all
}

// Takes a band's index, and how far the water is above that band's bottom.
pub inline fn Geometry.conveyance_in(self, index: Int, micrometers: F64) -> Conveyance {
  if @is_divided() {
    return @parts[0].conveyance_in(index, micrometers)
      .plus(@parts[1].conveyance_in(index, micrometers))
      .plus(@parts[2].conveyance_in(index, micrometers))
  }

  packed = @bands[index]
  BandShape.unpacked(field => packed[field]).conveyance_above(micrometers)
}

pub inline fn BandShape.conveyance_above(self, micrometers: F64) -> Conveyance {
  water = @wetted_above(micrometers)
  root = inverse_cube_root(water.radicand())
  own = water.conveyance_with(root)

  // The root's cube is 1 / (area * perimeter^2), which saves dividing by the perimeter.
  own_per_area = water.area * root
  radius = own_per_area * own_per_area * (water.perimeter * root)
  growth = own_per_area * radius.mul_add(-2.0 / 3.0 * @perimeter_growth, 5.0 / 3.0 * water.width)
  Conveyance { value: @hold(own), growth: if own < @least_conveyance { 0.0 } else { growth } }
}

// Manning's formula alone would have a river carry less as it spills onto a floodplain, where the
// perimeter grows much faster than the area. So the conveyance is held until it has caught up.
pub inline fn BandShape.hold(self, conveyance: F64) -> F64 {
  if conveyance < @least_conveyance { @least_conveyance } else { conveyance }
}

// Returns A * (A / P)^(2/3). Manning's flow is this times the root of the slope, divided by n.
pub inline fn Wetted.conveyance(self) -> F64 { @conveyance_with(inverse_cube_root(@radicand())) }

pub inline fn Wetted.radicand(self) -> F64 { @area * @perimeter * @perimeter }

// Takes the inverse cube root of the radicand.
pub inline fn Wetted.conveyance_with(self, root: F64) -> F64 { @area * @area * root }

// Slow, deep flow is subcritical: its Froude number is below 1. A dry section never has it.
pub inline fn Wetted.is_slow(self, flow_squared: F64) -> Bool {
  flow_squared * @width < gravity * @area * @area * @area
}

// Returns this water with the other's Froude number. The width plays no part in its energy.
fn Wetted.as_fast_as(self, other: Wetted) -> Wetted {
  share = @area / other.area
  Wetted { ..self, width: other.width * share * share * share }
}

fn Wetted.critical_flow_squared(self) -> F64 {
  if @area > 0.0 { gravity * @area * @area * @area / @width } else { 0.0 }
}

// Returns x^(-1/3) for a positive x, to about 13 digits. Unlike `cbrt`, it can be vectorized.
inline fn inverse_cube_root(x: F64) -> F64 { final_root(x, closer_root(x, rough_root(x))) }

// A float's bits are nearly its logarithm, so dividing them by -3 comes within 4%.
pub inline fn rough_root(x: F64) -> F64 {
  // Ruling out NaN here is cheaper than letting `bits` deal with it.
  third = ((if x > 0.0 { x } else { 0.0 }).bits() >> 32) *% 0x5555_5555
  F64.from_bits(0x553e_f0ff_0000_0000 -% third)
}

// Each correction is the start of the series for (1 - error)^(-1/3).
pub inline fn closer_root(x: F64, rough: F64) -> F64 {
  error = (-(x * rough)).mul_add(rough * rough, 1.0)
  (rough * error).mul_add(error.mul_add(error.mul_add(14.0 / 81.0, 2.0 / 9.0), 1.0 / 3.0), rough)
}

pub inline fn final_root(x: F64, closer: F64) -> F64 {
  error = (-(x * closer)).mul_add(closer * closer, 1.0)
  (closer * error).mul_add(error.mul_add(2.0 / 9.0, 1.0 / 3.0), closer)
}

// The Froude number goes with width / area^3. Where a band widens quickly, that first rises, and
// then falls once width_growth * area < 3 * width^2. It can't turn a second time.
//
// The peak is between two whole micrometers, and the flow may be fast there though it's slow at
// both. So the lower one gets a band to itself, which is given the peak's Froude number.
fn push_split_at_froude_peak(edit bands: List<Band>, band: Band) {
  proved require covers(bands, band.bottom), band.bottom <= band.top
  claim covers(bands, band.top + 1)

  (shape, width) = (band.shape, band.shape.base.width)
  peak_width_squared = (2.0 * shape.width_growth * shape.base.area - width * width) / 5.0
  if peak_width_squared > width * width {
    rise = (peak_width_squared.sqrt() - width) / shape.width_growth * F64(million)
    if 0.0 <= rise < F64(band.top + 1 - band.bottom) {
      peak = band.bottom + (rise.floor().to_int() else panic("the peak is inside the band"))
      prove rise.floor() <= rise
      if peak > band.bottom { bands.push(Band { ..band, top: peak - 1 }) }
      widened = band.wetted_at(peak).as_fast_as(shape.wetted_above(rise))
      bands.push(Band { bottom: peak, top: peak, shape: BandShape { ..shape, base: widened } })
      if peak < band.top {
        upper_shape = BandShape { ..shape, base: band.wetted_at(peak + 1) }
        bands.push(Band { ..band, bottom: peak + 1, shape: upper_shape })
      }

      return
    }
  }

  bands.push(band)
}

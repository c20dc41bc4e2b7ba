// The band that each lane's depth is in, laid out so that a vector loads one field for many lanes.
import ./evidence { is_within_limit }
import ./forecast { RoughBand, RoughRow }
import ./geometry { BandShape, Geometry, PackedBand, bottoms_rise, fetch_bands }
import ./lanes { Row, each_lane, lanes_where, width }

// A lane's top is negative if its flow isn't surely slow from that band's top upward, so that no
// depth is accepted there.
pub type Seats {
  exact: [Row; 8] = [[0.0; width]; 8],       // the fields of a PackedBand
  rough: [RoughRow; 7] = [[0.0; width]; 7],  // the fields of a RoughBand

  // When all of the lanes are in one band, so are the next group's, as a rule.
  shared: SharedBand = none_shared,
}

type SharedBand { bottom: F32, top: F32, slow_limit: F64 }

const none_shared = SharedBand { bottom: 0.0, top: 0.0, slow_limit: 0.0 }

pub fn Seats.new() -> Seats { Seats {} }

pub inline fn Seats.forget_section(edit self) {
  claim every geometry: Geometry { @is_for(geometry) }

  @shared = none_shared
}

pub inline fn Seats.bottom(self, k: Int) -> F64 { @exact[0][k] }
pub inline fn Seats.top(self, k: Int) -> F64 { @exact[1][k] }

pub inline fn Seats.band_shape(self, k: Int) -> BandShape {
  BandShape.unpacked(field => @exact[field][k])
}

pub inline fn Seats.rough_band(self, k: Int) -> RoughBand {
  RoughBand.unpacked(field => @rough[field][k])
}

// Seats the lanes whose bits are set in `used`. The others may get any band.
pub inline fn Seats.move(
  edit self,
  geometry: Geometry,
  depths: RoughRow,
  used: u64,
  flows_squared: Row,
  most_flow_squared: F64,
) {
  proved require @is_for(geometry), is_most(most_flow_squared, flows_squared)
  claim @is_for(geometry)
  claim every k in 0..width { is_seat(@band(k), geometry, flows_squared[k]) }

  if @shared.holds(depths, used, most_flow_squared) { return }

  // Try the first lane's band for all of them.
  at = geometry.sketch.find_band(depths[0])
  band = geometry.bands[at]
  @shared = SharedBand {
    bottom: F32(band[0]),
    top: F32(band[1]),
    slow_limit: F64(geometry.slow_limits[at]),
  }

  if @shared.holds(depths, used, most_flow_squared) {
    @seat_together(band)
  } else {
    @shared = none_shared
    @seat_apart(geometry, geometry.sketch.find_bands(depths), flows_squared, most_flow_squared)
  }

  @round_off()
}

inline fn Seats.round_off(edit self) {
  claim identical(@exact, old @exact), identical(@shared, old @shared)

  each_lane(k => {
    rough = RoughBand.of(@bottom(k), @band_shape(k)).packed()
    for field in 0..7 { @rough[field][k] = rough[field] }
  })
}

inline fn Seats.seat_together(edit self, band: PackedBand) {
  claim identical(@shared, old @shared)
  claim every k in 0..width { identical(@band(k), band) }

  for field in 0..8 {
    each_lane(k => { @exact[field][k] = band[field] })
  }
}

inline fn SharedBand.holds(self, depths: RoughRow, used: u64, most_flow_squared: F64) -> Bool {
  claim if result { most_flow_squared < @slow_limit }

  inside = lanes_where(k => (depths[k] >= @bottom) & (depths[k] <= @top))
  (used & ~inside == 0) & (most_flow_squared < @slow_limit)
}

inline fn Seats.seat_apart(
  edit self,
  geometry: Geometry,
  indexes: [u32; width],
  flows_squared: Row,
  most_flow_squared: F64,
) {
  proved require is_most(most_flow_squared, flows_squared)
  claim identical(@shared, old @shared)
  claim every k in 0..width { is_seat(@band(k), geometry, flows_squared[k]) } by {
    bottoms_rise(geometry, 0, Int(indexes[k]))
  }

  fetch_bands(geometry.bands, indexes, edit @exact)
  spec fetched = @exact

  // The slow limits rise with the bands, so one test usually serves for all of the lanes.
  var lowest = u32.max_value()
  for k in 0..width { lowest = min(lowest, indexes[k]) }

  if most_flow_squared < F64(geometry.slow_limits[Int(lowest)]) {
    prove every k in 0..width { is_within_limit(geometry, flows_squared[k], @exact[0][k]) } by {
      bottoms_rise(geometry, Int(lowest), Int(indexes[k]))
    }

    return
  }

  for k, index in indexes {
    invariant every j in k..width { identical(@exact[1][j], fetched[1][j]) }

    if flows_squared[k] >= F64(geometry.slow_limits[Int(index)]) { @exact[1][k] = -1.0 }
  }
}

pub spec fn Seats.band(self, k: Int) -> PackedBand {
  require 0 <= k < width

  [
    @exact[0][k],
    @exact[1][k],
    @exact[2][k],
    @exact[3][k],
    @exact[4][k],
    @exact[5][k],
    @exact[6][k],
    @exact[7][k],
  ]
}

// A seat has no depths, or else it's one of the section's bands, and the flow is within its limit.
pub spec fn is_seat(band: PackedBand, geometry: Geometry, flow_squared: F64) -> Bool {
  band[1] < band[0]
    or (is_within_limit(geometry, flow_squared, band[0])
      and any b in 0..geometry.bands.size { identical(band, geometry.bands[b]) })
}

// If a band is shared, it's this section's, and every lane has it.
pub spec fn Seats.is_for(self, geometry: Geometry) -> Bool {
  @shared.slow_limit == 0.0 or any b in 0..geometry.bands.size {
    identical(@shared.slow_limit, F64(geometry.slow_limits[b]))
      and every k in 0..width { identical(@band(k), geometry.bands[b]) }
  }
}

// This is worded so that it holds even of floats that aren't numbers.
pub spec fn is_most(most: F64, all: Row) -> Bool {
  not (most < 0.0) and every k in 0..width { not (all[k] > most) }
}

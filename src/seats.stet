// The band that each lane's depth is in, laid out so that a vector loads one field for many lanes.
import ./channel { Banks, Channel }
import ./forecast { RoughBand, RoughRow }
import ./lanes { Row, each_lane, lanes_where, width }

// A lane's top is negative if its flow isn't surely slow from that band's top upward, so that no
// depth is accepted there.
pub type Seats {
  exact: [Row; 8] = [[0.0; width]; 8],       // the fields of a PackedBand
  rough: [RoughRow; 7] = [[0.0; width]; 7],  // the fields of a RoughBand

  // When all of the lanes are in one band, so are the next group's, as a rule.
  shared: SharedBand = none_shared,
}

type SharedBand { bottom: F32, top: F32, slow_limit: F64 }

const none_shared = SharedBand { bottom: 0.0, top: 0.0, slow_limit: 0.0 }

pub fn Seats.new() -> Seats { Seats {} }

pub inline fn Seats.forget_section(edit self) { @shared = none_shared }

pub inline fn Seats.bottom(self, k: Int) -> F64 { @exact[0][k] }
pub inline fn Seats.top(self, k: Int) -> F64 { @exact[1][k] }
pub inline fn Seats.banks(self, k: Int) -> Banks { Banks.unpacked(field => @exact[field][k]) }

pub inline fn Seats.rough_band(self, k: Int) -> RoughBand {
  RoughBand.unpacked(field => @rough[field][k])
}

// Seats the lanes whose bits are set in `used`. The others may get any band.
pub inline fn Seats.move(
  edit self,
  channel: Channel,
  depths: RoughRow,
  used: u64,
  flows_squared: Row,
  most_flow_squared: F64,
) {
  if @shared.holds(depths, used, most_flow_squared) { return }

  // Try the first lane's band for all of them.
  at = channel.sketch.find_band(depths[0])
  band = channel.bands[at]
  @shared = SharedBand {
    bottom: F32(band[0]),
    top: F32(band[1]),
    slow_limit: F64(channel.slow_limits[at]),
  }

  if @shared.holds(depths, used, most_flow_squared) {
    for field in 0..8 {
      each_lane(k => { @exact[field][k] = band[field] })
    }
  } else {
    @shared = none_shared
    @seat_apart(channel, channel.sketch.find_bands(depths), flows_squared, most_flow_squared)
  }

  each_lane(k => {
    rough = RoughBand.of(@bottom(k), @banks(k)).packed()
    for field in 0..7 { @rough[field][k] = rough[field] }
  })
}

inline fn SharedBand.holds(self, depths: RoughRow, used: u64, most_flow_squared: F64) -> Bool {
  inside = lanes_where(k => (depths[k] >= @bottom) & (depths[k] <= @top))
  (used & ~inside == 0) & (most_flow_squared < @slow_limit)
}

inline fn Seats.seat_apart(
  edit self,
  channel: Channel,
  indexes: [u32; width],
  flows_squared: Row,
  most_flow_squared: F64,
) {
  channel.fetch_bands(indexes, edit @exact)

  // The slow limits rise with the bands, so one test usually serves for all of the lanes.
  var lowest = u32.max_value()
  for k in 0..width { lowest = min(lowest, indexes[k]) }
  if most_flow_squared < F64(channel.slow_limits[Int(lowest)]) { return }
  for k, index in indexes {
    if flows_squared[k] >= F64(channel.slow_limits[Int(index)]) { @exact[1][k] = -1.0 }
  }
}

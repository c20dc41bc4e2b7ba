// Predicts each lane's depth at the next section, in single precision, which fits twice as many
// lanes in a vector. It's right to the micrometer about 98 times in 100. Every prediction is
// checked, so nothing here has to be exact, or even finite.
import ./energy { Forcing, Handover, Reach, head_per_velocity_squared }
import ./geometry { BandShape, is_whole, whole_above }
import ./lanes { Row, each_lane, width }
import ./seats { Seats }
import ./sketch { Sketch }

pub type RoughRow = [F32; width]

// Each lane's scenario, and roughly what its water was at the last section.
pub type Forecast {
  head_factor: RoughRow = [F32(0); width],  // the velocity head, times the square of the area
  friction: RoughRow = [F32(0); width],
  pub readonly depth: RoughRow = [F32(0); width],
  velocity_head: RoughRow = [F32(0); width],
  friction_slope: RoughRow = [F32(0); width],
  conveyance: RoughRow = [F32(0); width],
}

pub fn Forecast.new() -> Forecast { Forecast {} }

pub fn Forecast.start(edit self, k: Int, forcing: Forcing) {
  @head_factor[k] = F32(head_per_velocity_squared * forcing.flow_squared)
  @friction[k] = F32(forcing.friction)
}

pub inline fn Forecast.resume_from(edit self, k: Int, depth: F64, handover: Handover) {
  conveyance = F32(handover.conveyance)
  @depth[k] = F32(depth)
  @velocity_head[k] = F32(handover.energy - depth)
  @friction_slope[k] = @friction[k] / (4.0 * conveyance * conveyance)
  @conveyance[k] = conveyance
}

// Finds depths that are usually good to a millimeter. They keep the last friction slope, and take
// one Newton step for the change in the velocity head.
pub inline fn Forecast.guess(edit self, sketch: Sketch, reach: Reach) {
  (length, bed_rise) = (F32(reach.length), F32(reach.bed_rise))
  var depth = [F32(0); width], area = [F32(0); width], growth = [F32(0); width]
  each_lane(k => {
    depth[k] = @friction_slope[k].mul_add(length, @depth[k] - bed_rise)
  })

  each_lane(k => { (area[k], growth[k]) = sketch.area_at(depth[k]) })
  each_lane(k => {
    square = area[k] * area[k]
    error = area[k] * (-@velocity_head[k]).mul_add(square, @head_factor[k])
    @depth[k] = depth[k] - error / square.mul_add(area[k], -2.0 * @head_factor[k] * growth[k])
  })
}

// Sets `depths` to the guesses, as whole numbers.
pub inline fn Forecast.round_up(self, edit depths: Row) {
  claim every k in 0..width { is_whole(depths[k]) }

  each_lane(k => { depths[k] = whole_above(F64(@depth[k])) })
}

// Takes one Newton step of the whole balance from each guess, and sets `depths` to whole numbers.
// A depth is too large for single precision, so the step finds how far it is above the energy that
// came from downstream, which is small.
pub inline fn Forecast.refine(
  edit self,
  seats: Seats,
  reach: Reach,
  energies: Row,
  edit depths: Row,
) {
  claim every k in 0..width { is_whole(depths[k]) }

  draft = @draft(seats)
  length = F32(reach.length)
  var above = [F32(0); width], head = [F32(0); width], per_both = [F32(0); width]
  var shortage = [F32(0); width], half_slope = [F32(0); width]
  each_lane(k => {
    per_both[k] = 1.0 / (draft.conveyance[k] + @conveyance[k])
    head[k] = @head_factor[k] * draft.per_area[k] * draft.per_area[k]
    energy = F32(energies[k] - reach.bed_rise - seats.bottom(k))
    above[k] = (@depth[k] - seats.rough_band(k).bottom) - energy
  })

  each_lane(k => {
    @friction_slope[k] = @friction[k] * per_both[k] * per_both[k]
    loss = @friction_slope[k] * length
    shortage[k] = loss - (head[k] + above[k])
    half_slope[k] = (loss * per_both[k]).mul_add(
      draft.conveyance_growth[k],
      (-head[k]).mul_add(draft.widening[k], 0.5),
    )
  })

  var step = [F32(0); width]
  each_lane(k => { step[k] = shortage[k] / (half_slope[k] + half_slope[k]) })
  each_lane(k => {
    @velocity_head[k] = head[k] + step[k]
    @conveyance[k] = draft.conveyance_growth[k].mul_add(step[k], draft.conveyance[k])
    above[k] += step[k]
  })

  each_lane(k => {
    depths[k] = whole_above(energies[k] - reach.bed_rise + F64(above[k]))
  })
}

// The water at each guess. A growth is for a micrometer of depth.
type Draft {
  per_area: RoughRow = [0.0; width],
  widening: RoughRow = [0.0; width],  // the area's growth, over the area
  conveyance: RoughRow = [0.0; width],
  conveyance_growth: RoughRow = [0.0; width],
}

inline fn Forecast.draft(self, seats: Seats) -> Draft {
  var area = [F32(0); width], growth = [F32(0); width], perimeter = [F32(0); width]
  var radicand = [F32(0); width], root = [F32(0); width], error = [F32(0); width]
  var draft = Draft {}
  each_lane(k => {
    band = seats.rough_band(k)
    rise = @depth[k] - band.bottom
    mean_growth = band.area_curve.mul_add(rise, band.area_growth)
    area[k] = mean_growth.mul_add(rise, band.area)
    growth[k] = band.area_curve.mul_add(rise, mean_growth)
    perimeter[k] = band.perimeter_growth.mul_add(rise, band.perimeter)
    radicand[k] = area[k] * perimeter[k] * perimeter[k]
  })

  each_lane(k => {
    root[k] = rough_root(radicand[k])
    draft.per_area[k] = 1.0 / area[k]
  })

  each_lane(k => {
    error[k] = (-(radicand[k] * root[k])).mul_add(root[k] * root[k], 1.0)
  })

  each_lane(k => { root[k] *= root_correction(error[k]) })
  each_lane(k => {
    band = seats.rough_band(k)
    own = area[k] * (area[k] * root[k])
    draft.conveyance[k] = if own < band.least_conveyance { band.least_conveyance } else { own }
    draft.widening[k] = growth[k] * draft.per_area[k]

    // The root's cube is 1 / (area * perimeter^2), which saves dividing by the perimeter.
    lengthening = band.perimeter_growth * perimeter[k] * (area[k] * root[k]) * (root[k] * root[k])
    share = draft.widening[k].mul_add(5.0 / 3.0, -2.0 / 3.0 * lengthening)
    draft.conveyance_growth[k] = if own < band.least_conveyance { 0.0 } else { own * share }
  })

  draft
}

// Returns x^(-1/3) to within 4%, as geometry.rough_root does.
inline fn rough_root(x: F32) -> F32 {
  F32.from_bits(0x54a2_0000 -% ((if x > 0.0 { x } else { 0.0 }).bits() >> 16) *% 0x5555)
}

// Returns (1 - error)^(-1/3).
inline fn root_correction(error: F32) -> F32 {
  var sum: F32 = 91.0 / 729.0
  for coefficient in [F32(35.0 / 243.0), 14.0 / 81.0, 2.0 / 9.0, 1.0 / 3.0, 1.0] {
    sum = sum.mul_add(error, coefficient)
  }

  sum
}

// A band's shape, as polynomials in the micrometers above its bottom.
pub data RoughBand {
  bottom: F32,
  area: F32,
  area_growth: F32,
  area_curve: F32,
  perimeter: F32,
  perimeter_growth: F32,
  least_conveyance: F32,
}

pub inline fn RoughBand.of(bottom: F64, shape: BandShape) -> RoughBand {
  RoughBand {
    bottom: F32(bottom),
    area: F32(shape.base.area),
    area_growth: F32(shape.base.width * 1e-6),
    area_curve: F32(shape.width_growth * 0.5e-12),
    perimeter: F32(shape.base.perimeter),
    perimeter_growth: F32(shape.perimeter_growth) * 1e-6,
    least_conveyance: F32(shape.least_conveyance),
  }
}

pub inline fn RoughBand.packed(self) -> [F32; 7] {
  [@bottom, @area, @area_growth, @area_curve, @perimeter, @perimeter_growth, @least_conveyance]
}

pub inline fn RoughBand.unpacked(field: fn(Int) -> F32) -> RoughBand {
  RoughBand {
    bottom: field(0),
    area: field(1),
    area_growth: field(2),
    area_curve: field(3),
    perimeter: field(4),
    perimeter_growth: field(5),
    least_conveyance: field(6),
  }
}

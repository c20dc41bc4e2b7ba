// A rough picture of a cross-section in single precision, which a vector of 16 lanes can look up
// at once. It only guides the search for a depth, so an error here costs time, and nothing else.
import ./geometry { Band }

// A table of this size is one vector, and is read with a shuffle.
type Table = [F32; 16]

pub type Sketch {
  pub readonly band_count: Size,

  // The bottom of each band. After the last come enough infinities to fill a whole stride.
  pub readonly bottoms: List<F32>,
  stride: u32,   // a power of two
  marks: Table,  // the bottom that starts each stride

  // The depths are cut into 16 equal cells, of which the last is above all of the ground. In each,
  // the area is a quadratic in the depth, whose coefficients start with the constant.
  cells_per_micrometer: F32,
  area: [Table; 3],
}
  claim 0 < @band_count <= @bottoms.size

pub fn Sketch.new(bands: [Band]) -> Sketch {
  require bands.size > 0
  claim result.band_count == bands.size

  var stride = 1
  while 16 * stride < bands.size { stride *= 2 }
  bottoms = List.filled_by(bands.size.round_up(stride), i => if i < bands.size {
    F32(bands[i].bottom)
  } else {
    F32.infinity()
  })

  half_cell = max(bands[bands.size - 1].bottom.ceil_div(30), 1)
  var marks = [F32(0); 16], area = [[F32(0); 16]; 3]
  for cell in 0..16 {
    marks[cell] = bottoms.get(cell * stride) else F32.infinity()
    for power, coefficient in fit_area(bands, (2 * cell + 1) * half_cell, half_cell) {
      area[power][cell] = F32(coefficient)
    }
  }

  Sketch {
    band_count: bands.size,
    bottoms,
    stride: u32(stride),
    marks,
    cells_per_micrometer: 0.5 / F32(half_cell),
    area,
  }
}

// Returns the quadratic that has the true area at the middle of a cell, and at both of its ends.
fn fit_area(bands: [Band], middle: Int, half: Int) -> [F64; 3] {
  (below, above) = (true_area(bands, middle - half), true_area(bands, middle + half))
  here = true_area(bands, middle)
  (x, h) = (F64(middle), F64(half))
  (slope, curve) = ((above - below) / (2.0 * h), (above - 2.0 * here + below) / (2.0 * h * h))
  [here - slope * x + curve * x * x, slope - 2.0 * curve * x, curve]
}

fn true_area(bands: [Band], depth: Int) -> F64 {
  bands[bands.partition_point(band => band.top < depth)].wetted_at(depth).area
}

// Estimates the area at a depth, and how much it grows in a micrometer.
pub inline fn Sketch.area_at(self, depth: F32) -> (F32, F32) {
  cell = (depth * @cells_per_micrometer).to_int_clamped(0, 15)
  mean_growth = @area[2][cell].mul_add(depth, @area[1][cell])
  (mean_growth.mul_add(depth, @area[0][cell]), @area[2][cell].mul_add(depth, mean_growth))
}

// Returns the index of the last band that seems to start at or below a depth, or else 0.
pub inline fn Sketch.find_band(self, depth: F32) -> Int {
  // A forecast can be any float at all, and still has to get one of the bands.
  claim never panics
  claim 0 <= result < @band_count

  max(@bottoms[..@band_count].partition_point(bottom => bottom <= depth) - 1, 0)
}

// Returns the index of each depth's band, by a binary search in every lane. A depth that's out of
// range, or isn't a number, still gets one of the bands.
pub inline fn Sketch.find_bands<n>(self, depths: [F32; n]) -> [u32; n] {
  var found = [u32(0); n]
  for round in 0..4 {
    for k in 0..n {
      next = found[k] | (u32(8) >> round)
      found[k] = if @marks[Int(next & 15)] < depths[k] { next } else { found[k] }
    }
  }

  for k in 0..n { found[k] *%= @stride }
  var step = @stride / 2
  while step > 0 {
    for k in 0..n {
      next = found[k] | step
      found[k] = if @bottoms[Int(next)] < depths[k] { next } else { found[k] }
    }

    step /= 2
  }

  found
}

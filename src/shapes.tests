// Cross-sections for the tests.
import sim
import ./channel { Point }

pub fn micro(meters: F64) -> Int { (meters * 1e6).round().to_int() else panic("it's in range") }

// Takes each point's offset and elevation in meters.
pub fn points_of(pairs: [(F64, F64)]) -> List<Point> {
  pairs.map(((offset, elevation)) => Point { offset: micro(offset), elevation: micro(elevation) })
}

pub fn rectangle(width: F64, bed: F64) -> List<Point> { points_of([(0.0, bed), (width, bed)]) }

// A channel that's 10 m wide and 2 m deep, beside 200 m of flat floodplain.
pub fn with_floodplain(bed: F64) -> List<Point> {
  points_of([(0.0, bed), (10.0, bed), (10.0, bed + 2.0), (210.0, bed + 2.0)])
}

// Returns ground up to 6 m high, which often has flats, walls, islands and nearly flat shelves.
pub fn any_points(bed: F64) -> List<Point> {
  var pairs = List<(F64, F64)>(), offset = 0.0
  for i in 0..2 + Sim.below(7) {
    pairs.push((offset, bed + F64(Sim.below(4)) * 2.0 + F64(Sim.below(3)) * 0.05))
    offset += if i == 0 { 5.0 } else { [0.0, 3.0, 20.0, 150.0][Sim.below(4)] }
  }

  points_of(pairs)
}

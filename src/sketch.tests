import sim
import ./geometry { Geometry }
import ./shapes { points_of, rectangle }

// A valley whose points are all at different heights, so it has at least this many bands.
fn valley(points: Int) -> Geometry {
  Geometry.new(points_of(List.filled_by(points, i => (F64(i * i), 0.05 * F64(i)))))
}

test "each depth's band is found, however many bands there are" (_seed: u8) {
  geometry = valley(2 + Sim.below(150))
  var depths = [F32(0); 16]
  for edit depth in depths { depth = F32(Sim.below(9_000_000)) + 0.5 }
  for k, found in geometry.sketch.find_bands(depths) {
    expect Int(found) == geometry.band_index(F64(depths[k]).floor())
  }
}

test "a depth that makes no sense still gets a band" {
  geometry = valley(each(2, 16, 17, 100))
  found = geometry.sketch.find_bands([-1.0, F32.nan(), F32.infinity()])
  expect found == [0, 0, u32(geometry.bands.size - 1)]
}

test "any float gets a band, by either search, however many bands there are" (
  any_float: F32,
  _seed: u8,
) {
  geometry = valley(2 + Sim.below(150))
  depths = [any_float, F32.infinity(), -F32.infinity(), F32.nan(), F32.max_value()]
  for k, found in geometry.sketch.find_bands(depths) {
    expect Int(found) < geometry.bands.size
    expect 0 <= geometry.sketch.find_band(depths[k]) < geometry.bands.size
  }
}

test "the area is close to the true one, in the channel and far above it" {
  geometry = valley(100)
  depth = each(1_000_000, 3_333_333, 4_949_999, 30_000_000)
  water = geometry.band_at(depth).wetted_at(depth)
  (area, growth) = geometry.sketch.area_at(F32(depth))
  expect (F64(area) / water.area - 1.0).abs() < 0.01
  expect (F64(growth) * 1e6 / water.width - 1.0).abs() < 0.05
}

test "a flat bed has a sketch too" {
  (area, _) = Geometry.new(rectangle(10.0, 0.0)).sketch.area_at(2e6)
  expect (area - 20.0).abs() < 0.001
}

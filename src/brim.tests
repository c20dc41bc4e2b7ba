import sim
import ./geometry { Geometry }
import ./shapes { any_points, micro, points_of, rectangle }

// Takes the points' heights. They're a meter apart, and the brim is at 3.
fn splits(heights: [F64]) -> Bool {
  is_split(points_of(List.filled_by(heights.size, i => (F64(i), heights[i]))), micro(3.0))
}

expect splits([0.0, 3.0, 2.999999])
expect splits([2.0, 9.0, 9.0, 5.0, 0.0, 4.0])
expect not splits([0.0, 2.999999, 0.0])
expect not splits([3.0, 9.0, 0.0, 9.0, 3.0])

test "a mean width goes to the nearest centimeter, and a half goes up" {
  (width, centimeters) = each((150.004999, 15_000), (150.005, 15_001), (0.004999, 0), (0.005, 1))
  expect mean_width(rectangle(width, -3.0), micro(each(-2.999999, 0.7, 2.0))) == centimeters
}

// The shores are a third of the way along 1 m and 2.03 m of ground, so neither area is whole.
test "a mean width rounds up a half that's made of two sloping shores" {
  expect mean_width(points_of([(0.0, 3.0), (1.0, 0.0), (3.03, 3.0)]), micro(1.0)) == 51
}

test "the widest and deepest section has a mean width" {
  expect mean_width(points_of([(-1e8, -1e4), (1e8, -1e4)]), micro(1e4)) == 20_000_000_000
  expect mean_width(points_of([(-1e8, -1e4), (1e8, 1e4)]), micro(9999.999999)) == 10_000_000_000
}

test "a mean width has the area that the solvers use" (_seed: u8) {
  points = any_points(-3.0)
  (geometry, height) = (Geometry.new(points), 1 + Sim.below(8_000_000))
  width = geometry.band_at(height).wetted_at(height).area / units.to_float(height)
  expect (F64(mean_width(points, geometry.bed + height)) - 100.0 * width).abs() <= 0.500001
}

import sim
import ./model
import ./shapes { any_ditch, any_points, micro, points_of, with_floodplain }

fn is_close(a: F64, b: F64) -> Bool { (a - b).abs() <= 1e-9 * (1.0 + b.abs()) }

test "the water has the right shape in a trapezoid, and between the walls above it" {
  geometry = Geometry.new(points_of([(0.0, 1.0), (4.0, -2.0), (14.0, -2.0), (18.0, 1.0)]))
  expect geometry.bed == micro(-2.0)
  half = geometry.band_at(micro(1.5)).wetted_at(micro(1.5))
  expect is_close(half.area, 18.0) and is_close(half.width, 14.0) and is_close(half.perimeter, 15.0)
  over = geometry.band_at(micro(4.0)).wetted_at(micro(4.0))
  expect is_close(over.area, 60.0) and is_close(over.width, 18.0) and is_close(over.perimeter, 22.0)
}

test "spilling onto a floodplain doesn't lower the conveyance" {
  geometry = Geometry.new(with_floodplain(0.0))
  bank_full = 20.0 * (20.0 / 14.0).pow(2.0 / 3.0)
  expect is_close(geometry.conveyance_at(micro(2.01)), bank_full)
  expect geometry.conveyance_at(micro(3.0)) > 8.0 * bank_full
}

test "the bands give the shape that the surveyed points do" (_seed: u8) {
  points = any_points(-3.0)
  geometry = Geometry.new(points)
  depth = 1 + Sim.below(8 * million)
  level = units.to_float(geometry.bed + depth)
  water = geometry.band_at(depth).wetted_at(depth)
  expected = model.shape(points, level)
  expect is_close(water.area, expected.area) and is_close(water.perimeter, expected.perimeter)

  // Just below a peak of the Froude number, the water counts as up to a micrometer's worth wider.
  is_at_peak = geometry.band_at(depth).bottom == geometry.band_at(depth).top
  expect is_close(water.width, expected.width)
    or (is_at_peak and expected.width < water.width < model.shape(points, level + 1e-6).width)
  expect is_close(geometry.conveyance_at(depth), model.conveyance(points, level))
}

// A wrong growth would only slow the search down, so no answer would show it.
test "a conveyance's growth is its slope, and is zero while it's held" {
  geometry = Geometry.new(with_floodplain(0.0))
  depth = micro(each(1.0, 2.01, 3.0))
  index = geometry.band_index(F64(depth))
  growth = geometry.conveyance_in(index, F64(depth - geometry.band(index).bottom)).growth
  slope = (geometry.conveyance_at(depth + 50) - geometry.conveyance_at(depth - 50)) / 1e-4
  expect (growth - slope).abs() <= 1e-6 * slope
}

test "the bands cover every depth, and the Froude number doesn't turn in one" (_seed: u8) {
  var next = 0
  geometry = Geometry.new(any_points(0.0))
  for index in 0..geometry.bands.size {
    band = geometry.band(index)
    expect band.bottom == next
    next = band.top + 1
    critical_flows = List
      .filled_by(41, i => band.wetted_at(band.bottom + (band.top - band.bottom) * i / 40))
      .filter(water => water.area > 0.0)
      .map(water => water.area.powi(3) / water.width)
    expect critical_flows.is_sorted() or critical_flows.reversed().is_sorted()
  }

  expect next == max_depth + 1
}

// The solvers only look at whole micrometers, and rely on the energy rising between slow ones.
test "a flow that's slow at two neighboring depths is slow in between" (_seed: u8) {
  points = if Sim.below(2) == 0 { any_ditch() } else { any_points(0.0) }
  geometry = Geometry.new(points)
  for index in 1..geometry.bands.size {
    above = geometry.band(index).bottom
    ends = [above - 1, above].map(depth => geometry.band_at(depth).wetted_at(depth))
    limit = min(ends[0].critical_flow_squared(), ends[1].critical_flow_squared())
    for tenths in 1..10 {
      water = model.shape(points, units.to_float(geometry.bed + above) - 1e-7 * F64(tenths))
      expect gravity * water.area.powi(3) >= (1.0 - 1e-6) * limit * water.width
    }
  }
}

test "the inverse cube root has 13 digits" (fraction: u16, exponent: i8) {
  x = (1.0 + F64(fraction) / 65_536.0).ldexp(2 * Int(exponent))
  expect (inverse_cube_root(x) * x.cbrt() - 1.0).abs() < 1e-13
}

// At these depths, neighboring micrometers are the same in single precision.
test "the quick index finds the same band" {
  geometry = Geometry.new(points_of([(0.0, 90.000002), (1.0, 0.0), (2.0, 90.0), (3.0, 90.000001)]))
  depth = each(0, 89_999_999, 90_000_000, 90_000_001, 90_000_002, max_depth)
  expect geometry.quick_band_index(depth) == geometry.band_index(F64(depth))
}

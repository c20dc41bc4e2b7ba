import sim
import ./geometry { Geometry }
import ./model
import ./shapes { any_banks, any_points, banks_at, micro, points_of, rectangle }

fn is_close(a: F64, b: F64) -> Bool { (a - b).abs() <= 1e-9 * (1.0 + b.abs()) }

// Takes each part's area and perimeter, with the water at this level.
fn expect_parts(points: [Point], banks: Banks, level: F64, shapes: [(F64, F64); 3]) {
  geometry = Geometry.divided(points, banks)
  found = geometry.part_conveyances(micro(level) - geometry.bed)
  for p, (area, perimeter) in shapes {
    own = if area > 0.0 { area * (area / perimeter).pow(2.0 / 3.0) } else { 0.0 }
    expect is_close(found[p], own / units.to_float(banks.factors[p]))
  }
}

test "the water between two parts isn't perimeter, and a wall is the outermost part's" {
  flume = rectangle(10.0, 0.0)
  factors = [2.0, 0.5, 4.0]
  expect_parts(flume, banks_at(1.0, 7.0, factors), 2.0, [(2.0, 3.0), (12.0, 6.0), (6.0, 5.0)])
  expect_parts(flume, banks_at(0.0, 7.0, factors), 2.0, [(0.0, 0.0), (14.0, 9.0), (6.0, 5.0)])
  expect_parts(flume, banks_at(0.0, 10.0, factors), 2.0, [(0.0, 0.0), (20.0, 14.0), (0.0, 0.0)])
}

test "a vertical face at a bank belongs to the part whose water touches it" {
  banks = banks_at(10.0, 20.0, [1.0; 3])
  steps = points_of([(0.0, 2.0), (10.0, 2.0), (10.0, 1.0), (20.0, 1.0), (20.0, 0.0), (30.0, 0.0)])
  expect_parts(steps, banks, 9.0, [(70.0, 17.0), (80.0, 11.0), (90.0, 20.0)])

  // Each side has its own face of a thin wall, and is wet though the wall is higher.
  walled = points_of([(0.0, 1.0), (10.0, 1.0), (10.0, 5.0), (10.0, 0.0), (20.0, 0.0)])
  expect_parts(walled, banks, 3.0, [(20.0, 14.0), (30.0, 16.0), (0.0, 0.0)])
}

test "a face at the section's end is the main channel's, if there's no floodplain" {
  box = points_of([(0.0, 0.0), (0.0, 1.0), (10.0, 1.0), (10.0, 0.0)])
  expect_parts(box, banks_at(0.0, 10.0, [2.0; 3]), 3.0, [(0.0, 0.0), (20.0, 18.0), (0.0, 0.0)])
}

test "a bank between two points is on the straight ground, to less than a micrometer" {
  ramp = points_of([(0.0, 0.0), (3000.0, 0.000001)])
  geometry = Geometry.divided(ramp, banks_at(1000.0, 2000.0, [1.0; 3]))
  for p, conveyance in geometry.part_conveyances(1) {
    area = 1000.0 * [5.0, 3.0, 1.0][p] / 6e6
    expect (conveyance / (area * (area / 1000.0).pow(2.0 / 3.0)) - 1.0).abs() < 1e-9
  }
}

test "each part's conveyance is the textbook model's, and the section's is their sum" (_seed: u8) {
  points = any_points(-3.0)
  banks = any_banks(points)
  geometry = Geometry.divided(points, banks)
  depth = 1 + Sim.below(8_000_000)
  expected = model.part_conveyances(points, banks, units.to_float(geometry.bed + depth))
  expect is_close(geometry.conveyance_at(depth), expected.sum())
  if not geometry.is_divided() { return }
  for p, conveyance in geometry.part_conveyances(depth) { expect is_close(conveyance, expected[p]) }
}

test "no part's conveyance falls as the water rises into a band" (_seed: u8) {
  points = any_points(0.0)
  geometry = Geometry.divided(points, any_banks(points))
  if not geometry.is_divided() { return }
  for index in 1..geometry.bands.size {
    bottom = geometry.band(index).bottom
    for rise in [0, 1, 1000] {
      below = geometry.part_conveyances(bottom - 1)
      for p, above in geometry.part_conveyances(bottom + rise) {
        expect above >= below[p] * (1.0 - 1e-12)
      }
    }
  }
}

test "banks don't change the whole section's area" (_seed: u8) {
  points = any_points(0.0)
  (whole, divided) = (Geometry.new(points), Geometry.divided(points, any_banks(points)))
  depth = Sim.below(8_000_000)
  area = whole.band_at(depth).wetted_at(depth).area
  expect divided.bed == whole.bed and is_close(divided.band_at(depth).wetted_at(depth).area, area)
}

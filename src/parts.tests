import sim
import server/scenarios { CommandResult }
import ./geometry { Geometry }
import ./inputs { Files, Surveyed, example, flat, stepped }
import ./main { refusal, report_names, run_tool }
import ./model
import ./shapes { any_banks, any_points, banks_at, micro, points_of, rectangle }

fn is_close(a: F64, b: F64) -> Bool { (a - b).abs() <= 1e-9 * (1.0 + b.abs()) }

// Takes each part's area and perimeter, with the water at this level.
fn expect_parts(points: [Point], banks: Banks, level: F64, shapes: [(F64, F64); 3]) {
  geometry = Geometry.divided(points, banks)
  found = geometry.part_conveyances(micro(level) - geometry.bed)
  for p, (area, perimeter) in shapes {
    own = if area > 0.0 { area * (area / perimeter).pow(2.0 / 3.0) } else { 0.0 }
    expect is_close(found[p], own / units.to_float(banks.factors[p]))
  }
}

test "the water between two parts isn't perimeter, and a wall is the outermost part's" {
  flume = rectangle(10.0, 0.0)
  factors = [2.0, 0.5, 4.0]
  expect_parts(flume, banks_at(1.0, 7.0, factors), 2.0, [(2.0, 3.0), (12.0, 6.0), (6.0, 5.0)])
  expect_parts(flume, banks_at(0.0, 7.0, factors), 2.0, [(0.0, 0.0), (14.0, 9.0), (6.0, 5.0)])
  expect_parts(flume, banks_at(0.0, 10.0, factors), 2.0, [(0.0, 0.0), (20.0, 14.0), (0.0, 0.0)])
}

test "a vertical face at a bank belongs to the part whose water touches it" {
  banks = banks_at(10.0, 20.0, [1.0; 3])
  steps = points_of([(0.0, 2.0), (10.0, 2.0), (10.0, 1.0), (20.0, 1.0), (20.0, 0.0), (30.0, 0.0)])
  expect_parts(steps, banks, 9.0, [(70.0, 17.0), (80.0, 11.0), (90.0, 20.0)])

  // Each side has its own face of a thin wall, and is wet though the wall is higher.
  walled = points_of([(0.0, 1.0), (10.0, 1.0), (10.0, 5.0), (10.0, 0.0), (20.0, 0.0)])
  expect_parts(walled, banks, 3.0, [(20.0, 14.0), (30.0, 16.0), (0.0, 0.0)])
}

test "a face at the section's end is the main channel's, if there's no floodplain" {
  box = points_of([(0.0, 0.0), (0.0, 1.0), (10.0, 1.0), (10.0, 0.0)])
  expect_parts(box, banks_at(0.0, 10.0, [2.0; 3]), 3.0, [(0.0, 0.0), (20.0, 18.0), (0.0, 0.0)])
}

test "a bank between two points is on the straight ground, to less than a micrometer" {
  ramp = points_of([(0.0, 0.0), (3000.0, 0.000001)])
  geometry = Geometry.divided(ramp, banks_at(1000.0, 2000.0, [1.0; 3]))
  for p, conveyance in geometry.part_conveyances(1) {
    area = 1000.0 * [5.0, 3.0, 1.0][p] / 6e6
    expect (conveyance / (area * (area / 1000.0).pow(2.0 / 3.0)) - 1.0).abs() < 1e-9
  }
}

test "each part's conveyance is the textbook model's, and the section's is their sum" (_seed: u8) {
  points = any_points(-3.0)
  banks = any_banks(points)
  geometry = Geometry.divided(points, banks)
  depth = 1 + Sim.below(8_000_000)
  expected = model.part_conveyances(points, banks, units.to_float(geometry.bed + depth))
  expect is_close(geometry.conveyance_at(depth), expected.sum())
  if not geometry.is_divided() { return }
  for p, conveyance in geometry.part_conveyances(depth) { expect is_close(conveyance, expected[p]) }
}

test "no part's conveyance falls as the water rises into a band" (_seed: u8) {
  points = any_points(0.0)
  geometry = Geometry.divided(points, any_banks(points))
  if not geometry.is_divided() { return }
  for index in 1..geometry.bands.size {
    bottom = geometry.band(index).bottom
    for rise in [0, 1, 1000] {
      below = geometry.part_conveyances(bottom - 1)
      for p, above in geometry.part_conveyances(bottom + rise) {
        expect above >= below[p] * (1.0 - 1e-12)
      }
    }
  }
}

test "banks don't change the whole section's area" (_seed: u8) {
  points = any_points(0.0)
  (whole, divided) = (Geometry.new(points), Geometry.divided(points, any_banks(points)))
  depth = Sim.below(8_000_000)
  area = whole.band_at(depth).wetted_at(depth).area
  expect divided.bed == whole.bed and is_close(divided.band_at(depth).wetted_at(depth).area, area)
}

test "floodplains have their own roughness" with scenarios {
  files = stepped(["50,90,2,1,3"; 3])
  options = "--flow 100,600 --sea 0,2.5 --roughness 0.03 --report profiles {each("--plain", "")}"
  stdout = """
    flow,sea,roughness,station,bed,level,clearance,dikes,flagged
    100,0,0.03,0,-3,0.000,4.000,clear,no
    100,0,0.03,500,-2.9,0.088,4.012,clear,no
    100,0,0.03,1000,-2.8,0.176,4.024,clear,no
    600,0,0.03,0,-3,0.000,4.000,clear,no
    600,0,0.03,500,-2.9,2.126,1.974,clear,no
    600,0,0.03,1000,-2.8,2.639,1.561,clear,no
    100,2.5,0.03,0,-3,2.500,1.500,clear,no
    100,2.5,0.03,500,-2.9,2.510,1.590,clear,no
    100,2.5,0.03,1000,-2.8,2.521,1.679,clear,no
    600,2.5,0.03,0,-3,2.500,1.500,clear,no
    600,2.5,0.03,500,-2.9,2.844,1.256,clear,no
    600,2.5,0.03,1000,-2.8,3.128,1.072,clear,no

    """
  expect run_tool(files, "--banks banks.csv --clearance 0.5 {options}") == CommandResult { stdout }
}

test "a channel factor sets each section's roughness" with scenarios {
  files = Files.of([
    Surveyed(0.0, flat(60.0, -3.0), "3,3", "0,60,1,1,1"),
    Surveyed(600.0, flat(60.0, -2.9), "3,3", "0,60,1,2,1"),
    Surveyed(1200.0, flat(60.0, -2.8), "3,3", "0,60,1,3,1"),
    Surveyed(1300.0, flat(60.0, 0.4), "4.5,4.5", "0,60,1,0.5,1"),
  ])
  options = "--flow 40,350,500,600 --sea 0,1.5 --roughness 0.028 --report scenarios"
  stdout = """
    flow,sea,roughness,verdict,first_too_close,weakest,clearance,overtopped,flagged
    40,0,0.028,flagged,,1200,2.949,,1300
    350,0,0.028,flagged,,1200,1.183,,1300
    500,0,0.028,too_close,1200,1200,0.329,,1300
    600,0,0.028,overtopped,1200,1200,-0.196,1200,1300
    40,1.5,0.028,safe,,1200,1.486,,
    350,1.5,0.028,flagged,,1200,0.668,,1300
    500,1.5,0.028,too_close,1200,1200,0.058,,1300
    600,1.5,0.028,overtopped,1200,1200,-0.361,1200,

    """
  expect run_tool(files, "--banks banks.csv --clearance 0.5 {options} {each("--plain", "")}")
    == CommandResult { stdout }
}

test "the example river carries more with its banks" with scenarios {
  options = "--flow 1000:2000:50 --sea 0,1,2,3.5 --roughness 0.028 {each("--plain", "")}"
  stdout = """
    11 sections, with a required clearance of 0.5 m
    84 scenarios: 51 safe, 0 flagged, 24 too close, 9 overtopped

    Weakest stretch: station 12000 to 14000
      It loses its clearance first, at 1500 m3/s, with sea level 3.5 and roughness 0.028.
      That leaves 0.423 m on the right dike at station 14000.

    Largest flow that's safe at every sea level and roughness: 1450 m3/s

    sea  roughness  largest safe flow  smaller but unsafe  too close from  at station
      0      0.028               1650                   0            1700  14000
      1      0.028               1650                   0            1700  14000
      2      0.028               1600                   0            1650  14000
    3.5      0.028               1450                   0            1500  12000 to 14000

    """
  expect run_tool(example, "--banks banks.csv --clearance 0.5 {options}")
    == CommandResult { stdout }
}

test "banks at the ends, with channel factors of 1, change no report" with scenarios {
  files = stepped(["0,170,5,1,0.1", "0,170,1,1,1", "0,170,100,1,7"])
  options = "--flow 0:900:150 --sea -4:3:1 --roughness 0.03 --clearance 0.5"
  report = "--report {each(report_names)}"
  without = run_tool(stepped(), "{options} {report}")
  expect without.exit_code == 0
  expect run_tool(files, "{options} {report} --banks banks.csv") == without
}

test "bad banks are refused, with their file and the line or station" with scenarios {
  (middle, more, message): (Str?, Str, Str) = each(
    (none, "", "banks.csv: the section at station 500 has no banks"),
    ("50,170.5,2,1,3", "", "banks.csv: line 3: a bank is outside its section's offsets"),
    ("50,90,2,1,3", "--banks banks.csv", "--banks: can only be given once (see --help)"),
  )
  files = stepped(["50,90,2,1,3", middle, "50,90,2,1,3"])
  options = "--banks banks.csv --flow 100 --sea 0 --roughness 0.03 --clearance 0.5"
  expect refusal(files, "{options} --report profiles {more}").lines()[0] == "backwater: {message}"
}

// Cross-sections, rivers and scenarios for the tests.
import sim
import ./geometry { Geometry, Point }
import ./model { Survey }
import ./parts { Banks }
import ./river { Scenario, Section }

pub fn micro(meters: F64) -> Int { (meters * 1e6).round().to_int() else panic("it's in range") }

// Takes each point's offset and elevation in meters.
pub fn points_of(pairs: [(F64, F64)]) -> List<Point> {
  pairs.map(((offset, elevation)) => Point { offset: micro(offset), elevation: micro(elevation) })
}

pub fn rectangle(width: F64, bed: F64) -> List<Point> { points_of([(0.0, bed), (width, bed)]) }

// A channel that's 10 m wide and 2 m deep, beside 200 m of flat floodplain.
pub fn with_floodplain(bed: F64) -> List<Point> {
  points_of([(0.0, bed), (10.0, bed), (10.0, bed + 2.0), (210.0, bed + 2.0)])
}

// Returns ground up to 6 m high, which often has flats, walls, islands and nearly flat shelves.
pub fn any_points(bed: F64) -> List<Point> {
  var pairs = List<(F64, F64)>(), offset = 0.0
  for i in 0..2 + Sim.below(7) {
    pairs.push((offset, bed + F64(Sim.below(4)) * 2.0 + F64(Sim.below(3)) * 0.05))
    offset += if i == 0 { 5.0 } else { [0.0, 3.0, 20.0, 150.0][Sim.below(4)] }
  }

  points_of(pairs)
}

// Takes the banks in meters, and the three factors.
pub fn banks_at(left: F64, right: F64, factors: [F64; 3]) -> Banks {
  Banks {
    left_bank: micro(left),
    right_bank: micro(right),
    factors: [micro(factors[0]), micro(factors[1]), micro(factors[2])],
  }
}

// Returns banks that are often at a point or an end, with factors that are often at their limits.
pub fn any_banks(points: [Point]) -> Banks {
  (first, last) = (points[0].offset, points[points.size - 1].offset)
  offsets = points.map(point => point.offset)
    + List.filled_by(points.size, _ => first + Sim.below(last - first))
  one = sim.one_of(offsets)
  other = sim.one_of(offsets.filter(offset => offset != one))
  Banks {
    left_bank: min(one, other),
    right_bank: max(one, other),
    factors: [any_factor(), any_factor(), any_factor()],
  }
}

fn any_factor() -> Int { micro(sim.one_of([1.0, 0.1, 100.0, any_magnitude(-1, 1)])) }

pub fn section(station: F64, points: [Point], dike: F64 = 100.0, banks: Banks? = none) -> Section {
  Section {
    station: micro(station),
    geometry: if banks is some(given) {
      Geometry.divided(points, given)
    } else {
      Geometry.new(points)
    },
    left_dike: micro(dike),
    right_dike: micro(dike),
  }
}

// Picks only the sections from position `first` up to `end`.
pub fn picking(take sections: List<Section>, first: Int, end: Int) -> List<Section> {
  for i, edit each in sections { each.is_picked = first <= i < end }
  sections
}

// Picks a run of the sections, which is often short, or reaches one of the river's ends.
pub fn picking_any(sections: List<Section>) -> List<Section> {
  first = max(Sim.below(sections.size + 3) - 3, 0)
  picking(sections, first, first + 1 + Sim.below(sim.one_of([3, sections.size])))
}

pub fn scenario(flow: F64, sea: F64, roughness: F64 = 0.03) -> Scenario {
  Scenario { flow: micro(flow), sea: micro(sea), roughness: micro(roughness) }
}

// Returns a rough river that has sills and pools, and the survey of each of its sections.
pub fn any_river(size: Int, has_banks: Bool = false) -> (List<Section>, List<Survey>) {
  var sections = List<Section>(), surveys = List<Survey>(), station = 0.0
  for _ in 0..size {
    points = any_points(F64(Sim.below(200)) / 100.0 - 3.0)
    banks = if has_banks { any_banks(points) } else { none }
    sections.push(section(station, points, 2.0 + F64(Sim.below(400)) / 100.0, banks))
    surveys.push(Survey { points, banks })
    station += [1.0, 50.0, 800.0][Sim.below(3)]
  }

  (sections, surveys)
}

// Returns a river of two or three legs, whose sections are a few rough shapes at uneven heights.
pub fn any_irregular_river(has_banks: Bool) -> List<Section> {
  (gap, slope) = (sim.one_of([25.0, 400.0]), sim.one_of([0.0, 0.0005, 0.003]))
  shapes = List.filled_by(1 + Sim.below(5), _ => any_points(0.0))
  List.filled_by(sim.one_of([24, 70]), i => {
    rise = micro(slope * gap * F64(i)) + Sim.below(300_000)
    points = sim.one_of(shapes).map(point => Point { ..point, elevation: point.elevation + rise })
    section(gap * F64(i), points, banks: if has_banks { any_banks(points) } else { none })
  })
}

// Returns a number from 10^low to 10^high, whose every order of size is as likely.
pub fn any_magnitude(low: Int, high: Int) -> F64 {
  F64(10).pow(F64(low) + F64(Sim.below(10 * (high - low) + 1)) / 10.0)
}

// Returns a river of any size that a survey can have, whose sections have up to 70 bands.
pub fn any_extreme_river(size: Int, has_banks: Bool) -> List<Section> {
  gap = any_magnitude(-6, 6)
  List.filled_by(size, i => {
    (step, height) = (any_magnitude(-6, 6), any_magnitude(-4, 3))
    pairs = List.filled_by(2 + Sim.below(35), k => {
      (step * F64(k), height * F64(Sim.below(1000)) / 1000.0)
    })

    points = points_of(pairs)
    section(gap * F64(i), points, banks: if has_banks { any_banks(points) } else { none })
  })
}

// Returns a small ditch, beside a wide shelf that rises by a few micrometers.
pub fn any_ditch() -> List<Point> {
  (width, brim) = (any_magnitude(-3, 0), any_magnitude(-4, -1))
  far_edge = (width + any_magnitude(1, 4), brim + 0.000001 * F64(1 + Sim.below(8)))
  points_of([(0.0, 0.0), (width, 0.0), (width, brim), far_edge])
}

pub fn any_extreme_scenario() -> Scenario {
  scenario(any_magnitude(-7, 7), any_magnitude(-6, 4), any_magnitude(-7, 1))
}

pub fn any_scenario() -> Scenario {
  flow = F64(Sim.below(100)) * [0.01, 1.0, 15.0][Sim.below(3)]
  scenario(flow, F64(Sim.below(900)) / 100.0 - 3.003, F64(10 + Sim.below(50)) / 1000.0)
}

// Returns a channel between floodplains, which are a little different at each section.
fn lowland(bed: F64, spread: F64) -> List<Point> {
  points_of(
    [
      (0.0, 9.0),
      (10.0, 6.2),
      (140.0, 6.0),
      (150.0, 0.3),
      (250.0, 0.0),
      (260.0, 5.5),
      (400.0, 5.9),
      (410.0, 9.0),
    ].map(((offset, height)) => (offset * spread, height + bed))
  )
}

pub fn lowland_river(size: Int, gap: F64, has_banks: Bool = false) -> List<Section> {
  List.filled_by(size, i => {
    spread = 1.0 + 0.03 * F64(i % 4)
    banks = if has_banks { banks_at(140.0 * spread, 259.0 * spread, [2.0, 1.1, 3.0]) } else { none }

    section(gap * F64(i), lowland(0.07 * F64(i % 3), spread), banks: banks)
  })
}

// Cuts some ground into horizontal layers, and works out the shape of the water in each.
import ./geometry { BandShape, Point, Wetted }
import ./units { Distance, Elevation, million }

// A place on the ground. Its height is in micrometers above the bed, and needn't be whole.
pub data Spot { offset: Distance, height: F64 }

pub fn spots_of(points: [Point], bed: Elevation) -> List<Spot> {
  points.map(point => Spot { offset: point.offset, height: F64(point.elevation - bed) })
}

// Whether a wall rises from the first spot, and from the last.
pub data Walls { left: Bool, right: Bool }

// Returns the shape of the water from each height up to the next. The heights have to rise, and to
// include every spot's.
pub fn stack(ground: [Spot], walls: Walls, heights: [F64]) -> List<BandShape> {
  claim result.size == heights.size

  var all = List<BandShape>(), least_conveyance = 0.0
  var base = Wetted { area: 0.0, width: 0.0, perimeter: 0.0 }
  all.reserve(heights.size)
  for i, layer in layers_of(ground, walls, heights) {
    if i > 0 { base = all[i - 1].wetted_above(heights[i] - heights[i - 1]) }
    if base.area > 0.0 { least_conveyance = max(least_conveyance, base.conveyance()) }
    base.width += layer.flat_width
    base.perimeter += layer.flat_width
    all.push(BandShape {
      base,
      width_growth: layer.width_growth,
      perimeter_growth: layer.perimeter_growth,
      least_conveyance,
    })
  }

  all
}

// What the ground adds to the water's shape between one height and the next.
type Layer { flat_width: F64 = 0.0, width_growth: F64 = 0.0, perimeter_growth: F64 = 0.0 }

fn layers_of(ground: [Spot], walls: Walls, heights: [F64]) -> List<Layer> {
  claim result.size == heights.size

  var all = List.filled(heights.size, Layer {})
  starts = ground.map(spot => heights.partition_point(height => height < spot.height))
  for i in 1..ground.size {
    run = units.to_float(ground[i].offset - ground[i - 1].offset)
    rise = (ground[i].height - ground[i - 1].height).abs() / F64(million)
    if starts[i] == starts[i - 1] {
      all[starts[i]].flat_width += run
      continue
    }

    width_growth = run / rise
    perimeter_growth = (1.0 + width_growth * width_growth).sqrt()
    for edit layer in all[min(starts[i - 1], starts[i])..max(starts[i - 1], starts[i])] {
      layer.width_growth += width_growth
      layer.perimeter_growth += perimeter_growth
    }
  }

  for (has_wall, start) in [(walls.left, starts[0]), (walls.right, starts[starts.size - 1])] {
    if not has_wall { continue }
    for edit layer in all[start..] { layer.perimeter_growth += 1.0 }
  }

  all
}

// A textbook model of the river, in meters. It works straight from the surveyed points, and calls
// none of the program's code.
import ./channel { Point }

pub data Shape { area: F64, width: F64, perimeter: F64 }

fn meters(micrometers: Int) -> F64 { F64(micrometers) / 1e6 }

pub fn shape(points: [Point], level: F64) -> Shape {
  var total = Shape { area: 0.0, width: 0.0, perimeter: 0.0 }
  for i in 1..points.size {
    run = meters(points[i].offset - points[i - 1].offset)
    deep = level - meters(min(points[i].elevation, points[i - 1].elevation))
    shallow = level - meters(max(points[i].elevation, points[i - 1].elevation))
    if deep < 0.0 { continue }
    wet_share = if shallow >= 0.0 { 1.0 } else { deep / (deep - shallow) }
    total.area += wet_share * run * (deep + max(shallow, 0.0)) / 2.0
    total.width += wet_share * run
    total.perimeter += wet_share * run.hypot(deep - shallow)
  }

  for end in [points[0], points[points.size - 1]] {
    total.perimeter += max(level - meters(end.elevation), 0.0)
  }

  total
}

// The best conveyance at or below the level. It can only peak just under a surveyed point.
pub fn conveyance(points: [Point], level: F64) -> F64 {
  var best = 0.0
  for height in points.map(point => meters(point.elevation) - 1e-12) + [level] {
    water = shape(points, height)
    if height <= level and water.area > 0.0 {
      best = max(best, water.area * (water.area / water.perimeter).pow(2.0 / 3.0))
    }
  }

  best
}

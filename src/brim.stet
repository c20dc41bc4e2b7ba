// What a section is like when it's full to the brim, which is its lower dike top. This goes by the
// surveyed points alone, so banks can't change it.
import ./geometry { Point }
import ./units { Elevation, million }

const centimeter = million / 100

// Whether ground that's as high as the brim has lower ground on both sides.
pub fn is_split(points: [Point], brim: Elevation) -> Bool {
  claim result == has_divide(points, brim)

  first = points.find_where(point => point.elevation < brim) else return false
  last = points.find_last_where(point => point.elevation < brim) else return false
  points[first..last].any(point => point.elevation >= brim)
}

// The README's words: a point at or above the brim, with points below it both before and after.
pub spec fn has_divide(points: [Point], brim: Int) -> Bool {
  any i in 0..points.size {
    points[i].elevation >= brim
      and (any before in 0..i { points[before].elevation < brim })
      and any after in i + 1..points.size { points[after].elevation < brim }
  }
}

// Returns the area of all the water over its greatest depth, to the nearest centimeter. This uses
// whole numbers and not the geometry's floats, so that an exact half always goes up.
pub fn mean_width(points: [Point], brim: Elevation) -> Int {
  var twice_area: i128 = 0, height = 0
  for i in 1..points.size {
    run = i128(points[i].offset - points[i - 1].offset)
    (one, other) = (brim - points[i - 1].elevation, brim - points[i].elevation)
    (deep, shallow) = (max(one, other), min(one, other))
    height = max(height, deep)
    if shallow >= 0 {
      twice_area += run * (deep + shallow)
    } else if deep > 0 {
      // The shore is between the two points.
      twice_area += (run * deep).mul_div(deep, deep - shallow, :up) else panic("it's in range")
    }
  }

  Int(
    twice_area.div_round(2 * height * centimeter, :half_up) else panic("the bed is below the brim")
  )
}

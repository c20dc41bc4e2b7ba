// What a section is like when it's full to the brim, which is its lower dike top. This goes by the
// surveyed points alone, so banks can't change it.
import ./channel { Point }
import ./units { Elevation }

// Whether ground that's as high as the brim has lower ground on both sides.
pub fn is_split(points: [Point], brim: Elevation) -> Bool {
  claim result == has_divide(points, brim)

  first = points.find_where(point => point.elevation < brim) else return false
  last = points.find_last_where(point => point.elevation < brim) else return false
  points[first..last].any(point => point.elevation >= brim)
}

// The README's words: a point at or above the brim, with points below it both before and after.
pub spec fn has_divide(points: [Point], brim: Int) -> Bool {
  any i in 0..points.size {
    points[i].elevation >= brim
      and (any before in 0..i { points[before].elevation < brim })
      and any after in i + 1..points.size { points[after].elevation < brim }
  }
}

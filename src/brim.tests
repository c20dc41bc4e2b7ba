import ./shapes { micro, points_of }

// Takes the points' heights. They're a meter apart, and the brim is at 3.
fn splits(heights: [F64]) -> Bool {
  is_split(points_of(List.filled_by(heights.size, i => (F64(i), heights[i]))), micro(3.0))
}

expect splits([0.0, 3.0, 2.999999])
expect splits([2.0, 9.0, 9.0, 5.0, 0.0, 4.0])
expect not splits([0.0, 2.999999, 0.0])
expect not splits([3.0, 9.0, 0.0, 9.0, 3.0])

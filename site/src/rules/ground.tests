// How far a point is from another along a bearing, which is worked out from its angle.
fn distance_along(bearing: Int, from: Point, to: Point) -> F64 {
  angle = (to.east - from.east).atan2(to.north - from.north)
  from.distance_to(to) * (angle - F64(bearing).to_radians()).cos()
}

test "a strip runs the length of its field, down the middle of its share of the width" (
  field: Field,
  spacing: Spacing,
  nth: u16,
) {
  strips = field.strip_count(spacing)
  strip = nth % strips
  middle = Point { east: F64(field.east), north: F64(field.north) }
  share = F64(field.width) / F64(strips)
  to_the_right = F64(strip) * share + share / 2.0 - F64(field.width) / 2.0

  (back, front) = strip_ends(field, spacing, strip)
  for (end, ahead) in [(back, -0.5), (front, 0.5)] {
    expect distance_along(field.heading, middle, end).is_near(ahead * F64(field.length), 0.001)
    expect distance_along(field.heading + 90, middle, end).is_near(to_the_right, 0.001)
  }
}

// Fits the farm into the map, with north at the top.
import ../rules/ground { Point, pad }
import ../rules/plan { Field }

pub const map_width = 800.0
pub const map_height = 490.0
const margin = 30.0

// `scale` is in the map's units to the meter.
pub data Frame { middle: Point, scale: F64 }

pub fn around(fields: [Field]) -> Frame {
  var low = Point { east: -100.0, north: -100.0 }, high = Point { east: 100.0, north: 100.0 }
  for corner in fields.flat_map(field => ground.corners(field)) {
    low = Point { east: min(low.east, corner.east), north: min(low.north, corner.north) }
    high = Point { east: max(high.east, corner.east), north: max(high.north, corner.north) }
  }

  across = (map_width - 2.0 * margin) / (high.east - low.east)
  down = (map_height - 2.0 * margin) / (high.north - low.north)
  Frame { middle: low.toward(high, 0.5), scale: min(across, down) }
}

pub fn Frame.x(self, point: Point) -> F64 {
  (map_width / 2.0 + (point.east - @middle.east) * @scale).round_to(1)
}

pub fn Frame.y(self, point: Point) -> F64 {
  (map_height / 2.0 - (point.north - @middle.north) * @scale).round_to(1)
}

pub fn Frame.outline(self, points: [Point]) -> Text {
  points.map(point => "{@x(point)},{@y(point)}").join(" ")
}

// The distance between the rings round the pad: a round number of meters that isn't too crowded.
pub fn Frame.ring_step(self) -> Int {
  [50, 100, 250, 500, 1000, 2500].first_where(step => F64(step) * @scale >= 90.0) else 5000
}

test "the pad and every field are on the map" (fields: [Field]) {
  frame = around(fields)
  for point in fields.flat_map(field => ground.corners(field)) + [pad] {
    expect margin <= frame.x(point) <= map_width - margin
      and margin <= frame.y(point) <= map_height - margin
  }
}

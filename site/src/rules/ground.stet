// Where things are on the ground, in meters from the pad.
import ./plan { Field, Spacing }

pub data Point { east: F64, north: F64 }

pub const pad = Point { east: 0.0, north: 0.0 }

pub fn Point.distance_to(self, other: Point) -> F64 {
  (other.east - @east).hypot(other.north - @north)
}

// The point that's a fraction of the way to another.
pub fn Point.toward(self, other: Point, fraction: F64) -> Point {
  Point {
    east: @east + (other.east - @east) * fraction,
    north: @north + (other.north - @north) * fraction,
  }
}

// A point of a field. Looking along its heading, `across` goes from 0 on the left to 1 on the
// right, and `along` from 0 at the back to 1 at the front.
pub fn point_in(field: Field, across: F64, along: F64) -> Point {
  angle = F64(field.heading).to_radians()
  (sine, cosine) = (angle.sin(), angle.cos())
  right = (across - 0.5) * F64(field.width)
  ahead = (along - 0.5) * F64(field.length)
  Point {
    east: F64(field.east) + right * cosine + ahead * sine,
    north: F64(field.north) - right * sine + ahead * cosine,
  }
}

pub fn corners(field: Field) -> List<Point> {
  [(0.0, 0.0), (0.0, 1.0), (1.0, 1.0), (1.0, 0.0)].map(((x, y)) => point_in(field, x, y))
}

// The back and the front end of a strip's center line. Strips are counted from 0, on the left.
pub fn strip_ends(field: Field, spacing: Spacing, strip: Int) -> (Point, Point) {
  across = (F64(strip) + 0.5) / F64(field.strip_count(spacing))
  (point_in(field, across, 0.0), point_in(field, across, 1.0))
}

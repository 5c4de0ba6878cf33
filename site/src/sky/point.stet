// A point in a drawing. y runs down the screen, so angles grow clockwise.
pub data Point { x: F64 = 0.0, y: F64 = 0.0 }

pub fn Point.toward(self, angle: F64, distance: F64) -> Point {
  Point { x: @x + distance * angle.cos(), y: @y + distance * angle.sin() }
}

pub fn Point.distance_to(self, other: Point) -> F64 { (other.x - @x).hypot(other.y - @y) }
pub fn Point.angle_to(self, other: Point) -> F64 { (other.y - @y).atan2(other.x - @x) }

// Writes the `points` attribute of a polygon or a polyline.
pub fn svg_points(points: [Point]) -> Text {
  points.map(point => "{point.x.to_fixed(2)},{point.y.to_fixed(2)}").join(" ")
}

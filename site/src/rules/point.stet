// A place or a velocity as it's seen from the side, with y pointing down.
pub data Point { x: F64 = 0.0, y: F64 = 0.0 }
pub Point is vector

pub fn Point.new(x: F64, y: F64) -> Point { Point { x, y } }

pub fn Point.pair(self) -> (F64, F64) { (@x, @y) }

pub fn Point.distance_to(self, other: Point) -> F64 { (@x - other.x).hypot(@y - other.y) }

// Turns the point clockwise about the origin.
pub fn Point.turned(self, angle: F64) -> Point {
  Point(@x * angle.cos() - @y * angle.sin(), @x * angle.sin() + @y * angle.cos())
}

// Moves `value` toward `goal` by at most `step`.
pub fn approach(value: F64, goal: F64, step: F64) -> F64 {
  if value < goal { min(value + step, goal) } else { max(value - step, goal) }
}

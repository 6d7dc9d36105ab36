// A place that needn't be on the grid, such as the pointer's.
import ../rules/grid { Point }

pub data Vector { x: F64, y: F64 }

pub fn Vector.of(point: Point) -> Vector { Vector { x: F64(point.x), y: F64(point.y) } }

pub fn Vector.plus(self, other: Vector) -> Vector { Vector { x: @x + other.x, y: @y + other.y } }

pub fn Vector.minus(self, other: Vector) -> Vector { Vector { x: @x - other.x, y: @y - other.y } }

pub fn Vector.times(self, factor: F64) -> Vector { Vector { x: @x * factor, y: @y * factor } }

pub fn Vector.distance_to(self, other: Vector) -> F64 { (@x - other.x).hypot(@y - other.y) }

pub fn Vector.length(self) -> F64 { @x.hypot(@y) }

// Clockwise on the screen, about the origin.
pub fn Vector.rotated(self, degrees: F64) -> Vector {
  (sine, cosine) = (degrees.to_radians().sin(), degrees.to_radians().cos())
  Vector { x: @x * cosine - @y * sine, y: @x * sine + @y * cosine }
}

// How far this is from a line that runs straight from each point to the next.
pub fn Vector.distance_from(self, line: [Vector]) -> F64 {
  var least = @distance_to(line[0])
  for end in 1..line.size {
    (step, offset) = (line[end].minus(line[end - 1]), @minus(line[end - 1]))
    along = (offset.x * step.x + offset.y * step.y) / (step.x * step.x + step.y * step.y)
    least = min(least, offset.distance_to(step.times(along.clamp(0.0, 1.0))))
  }

  least
}

// The smallest upright box that holds some points.
pub data Bounds { center: Vector, longest_side: F64 }

pub fn bounds(points: [Point]) -> Bounds {
  (xs, ys) = (points.map(point => point.x), points.map(point => point.y))
  low = Vector.of(Point { x: xs.min() else 0, y: ys.min() else 0 })
  high = Vector.of(Point { x: xs.max() else 0, y: ys.max() else 0 })
  Bounds { center: low.plus(high).times(0.5), longest_side: max(high.x - low.x, high.y - low.y) }
}

// A place that needn't be on the grid, such as the pointer's.
import ../rules/grid { Point }

pub data Vector { x: F64, y: F64 }

pub fn Vector.of(point: Point) -> Vector { Vector { x: F64(point.x), y: F64(point.y) } }

pub fn Vector.plus(self, other: Vector) -> Vector { Vector { x: @x + other.x, y: @y + other.y } }

pub fn Vector.minus(self, other: Vector) -> Vector { Vector { x: @x - other.x, y: @y - other.y } }

pub fn Vector.times(self, factor: F64) -> Vector { Vector { x: @x * factor, y: @y * factor } }

pub fn Vector.distance_to(self, other: Vector) -> F64 { (@x - other.x).hypot(@y - other.y) }

// The smallest upright box that holds some points.
pub data Bounds { center: Vector, longest_side: F64 }

pub fn bounds(points: [Point]) -> Bounds {
  (xs, ys) = (points.map(point => point.x), points.map(point => point.y))
  low = Vector.of(Point { x: xs.min() else 0, y: ys.min() else 0 })
  high = Vector.of(Point { x: xs.max() else 0, y: ys.max() else 0 })
  Bounds { center: low.plus(high).times(0.5), longest_side: max(high.x - low.x, high.y - low.y) }
}

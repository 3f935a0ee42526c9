// Points and vectors, with y pointing down as it does in SVG. So a positive angle turns clockwise.
import vectors

pub type Vector = vectors.Vec2<F64>

pub fn vector(x: F64, y: F64) -> Vector { vectors.vec2(x, y) }

pub fn direction(angle: F64) -> Vector { vector(angle.cos(), angle.sin()) }

pub fn turned(arrow: Vector, angle: F64) -> Vector { arrow.rotate(direction(angle)) }

// The same direction, and no longer than `limit`.
pub fn limited(arrow: Vector, limit: F64) -> Vector {
  length = arrow.length()
  if length > limit { arrow * (limit / length) } else { arrow }
}

pub data Bounds { low: Vector, high: Vector }

pub fn Bounds.of(points: [Vector]) -> Bounds {
  first = points.first() else Vector.zero()
  var bounds = Bounds { low: first, high: first }
  for point in points {
    bounds = Bounds { low: bounds.low.min(point), high: bounds.high.max(point) }
  }

  bounds
}

pub fn Bounds.size(self) -> Vector { @high - @low }

pub fn Bounds.middle(self) -> Vector { @low.mix(@high, 0.5) }

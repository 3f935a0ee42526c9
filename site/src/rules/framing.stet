// Where a drawing is shown, and how large.
import ./plane { Vector }

// The point of the pad that's shown at the origin, and how much the drawing is enlarged.
pub data Framing { middle: Vector, scale: F64 }

pub const as_drawn = Framing { middle: Vector.zero(), scale: 1.0 }

pub fn Framing.show(self, points: [Vector]) -> List<Vector> {
  points.map(point => (point - @middle) * @scale)
}

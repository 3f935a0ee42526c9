// Where a pupil is in its eye. The eye's middle is the origin, and its radius is 1.
import json { Json }
import ./plane { Vector, vector }

pub const pupil_radius = 0.52

// How far the pupil's middle is from the eye's when the pupil lies against the rim. It's a hair
// under 1 - pupil_radius, which leaves room for rounding.
pub const play = 0.4799

// The page draws a pupil at exactly these numbers, so no pupil is ever drawn over its rim.
pub type Place { pub readonly x: F64, pub readonly y: F64 }
  claim @x.abs() <= 1.0 and @y.abs() <= 1.0
  claim @x * @x + @y * @y <= (1.0 - pupil_radius) * (1.0 - pupil_radius)

pub Place is Json

pub const middle = Place { x: 0.0, y: 0.0 }

// The place in the eye that's nearest to a point, which may be any distance away.
pub fn Place.nearest(x: F64, y: F64) -> Place {
  // A pupil that has room is left where it is, and one that hasn't ends up against the rim.
  claim if x.abs() <= 1.0 and y.abs() <= 1.0 and x * x + y * y <= 0.23 {
    result.x == x and result.y == y
  }

  claim if x.abs() <= far and y.abs() <= far and x * x + y * y >= 0.2304 {
    result.x * result.x + result.y * result.y >= 0.23
  }

  (across, down) = (tamed(x), tamed(y))
  distance = (across * across + down * down).sqrt()
  if distance <= play { return Place { x: across, y: down } }
  Place { x: across / distance * play, y: down / distance * play }
}

const far = 1e6

// Brings even an infinity or a NaN into a range where the arithmetic above can't overflow.
fn tamed(number: F64) -> F64 {
  if number.is_nan() { 0.0 } else { number.clamp(-far, far) }
}

pub fn Place.vector(self) -> Vector { vector(@x, @y) }

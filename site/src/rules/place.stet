// How large a pupil is, and where in its eye. The eye's middle is the origin, and its radius is 1.
import json { Json }
import ./plane { Vector, vector }

// A pupil's middle can go 1 - `radius` from its eye's. `roam` is that over how far a Usual one's
// can, so Beady's is 0.70 / 0.48 and Huge's is 0.25 / 0.48, rounded down.
pub table PupilSize | title: Str | radius: F64 | roam: F64 {
  beady             | "Beady"    | 0.30        | 1.4583
  usual             | "Usual"    | 0.52        | 1.0
  huge              | "Huge"     | 0.75        | 0.5208
}

// How far from the eye's middle the code lets a Usual pupil's go. It's a hair under 1 - 0.52, which
// leaves room for rounding.
pub const play = 0.4799

// These two are for claims. They repeat the Usual radius on purpose, and read neither the table nor
// `play`, so that a slip there can't change a claim too.

// Where a Usual pupil's middle is when it touches the rim, which is 0.48.
pub const usual_rim = 1.0 - 0.52

// Just under the square of that, which is 0.2304. A place this far out counts as against the rim.
const nearly_rim_squared = 0.23

// Which way a pupil has gone and what share of the way to the rim, given as where a Usual one would
// be. So a place means the same expression at every size, even to a version that has no sizes.
pub type Place { pub readonly x: F64, pub readonly y: F64 }
  claim @x.abs() <= 1.0 and @y.abs() <= 1.0
  claim @x * @x + @y * @y <= usual_rim * usual_rim

pub Place is Json

pub const middle = Place { x: 0.0, y: 0.0 }

// The place in the eye that's nearest to a point, which may be any distance away.
pub fn Place.nearest(x: F64, y: F64) -> Place {
  // A pupil that has room is left where it is, and one that hasn't ends up against the rim.
  claim if x.abs() <= 1.0 and y.abs() <= 1.0 and x * x + y * y <= nearly_rim_squared {
    result.x == x and result.y == y
  }

  claim if x.abs() <= far and y.abs() <= far and x * x + y * y >= usual_rim * usual_rim {
    result.x * result.x + result.y * result.y >= nearly_rim_squared
  }

  (across, down) = (tamed(x), tamed(y))
  distance = (across * across + down * down).sqrt()
  if distance <= play { return Place { x: across, y: down } }
  Place { x: across / distance * play, y: down / distance * play }
}

const far = 1e6

// Brings even an infinity or a NaN into a range where the arithmetic above can't overflow.
fn tamed(number: F64) -> F64 {
  if number.is_nan() { 0.0 } else { number.clamp(-far, far) }
}

// The middle of a pupil of this size. The page draws it at exactly these numbers.
pub fn Place.point(self, size: PupilSize) -> Vector {
  // No pupil is ever drawn over its rim.
  claim result.x * result.x + result.y * result.y <= (1.0 - size.radius) * (1.0 - size.radius)

  (x, y) = (@x * size.roam, @y * size.roam)

  // A Usual pupil's numbers aren't rounded at all, and the others have room to spare: their
  // bounds are a hair under the squares of 0.70 and 0.25.
  prove if size == :usual { x == @x and y == @y }
  prove if size == :usual { x * x + y * y == @x * @x + @y * @y }
  prove if size == :usual {
    (1.0 - size.radius) * (1.0 - size.radius) == usual_rim * usual_rim
  }

  prove if size == :beady { x * x + y * y <= 0.48999 }
  prove if size == :huge { x * x + y * y <= 0.062499 }
  vector(x, y)
}

// Where a pupil is once it has changed size. Its middle stays put, unless the rim pushes it in.
pub fn Place.resized(self, from: PupilSize, to: PupilSize) -> Place {
  spec before = @point(from)
  claim if is_clear_of_rim(before, to) {
    after = result.point(to)
    (after.x - before.x).abs() <= 1e-9 and (after.y - before.y).abs() <= 1e-9
  }

  point = @point(from)
  (x, y) = (point.x / to.roam, point.y / to.roam)
  prove if is_clear_of_rim(point, to) { x * x + y * y <= nearly_rim_squared } by { cases to }
  prove if is_clear_of_rim(point, to) { x.abs() <= 1.0 and y.abs() <= 1.0 } by { cases to }
  place = Place.nearest(x, y)
  proof scales_back(point.x, place.x, to)
  proof scales_back(point.y, place.y, to)
  place
}

// Whether a pupil with its middle here has a thousandth of its eye's radius to spare.
spec fn is_clear_of_rim(point: Vector, size: PupilSize) -> Bool {
  point.x * point.x + point.y * point.y <= (0.999 - size.radius) * (0.999 - size.radius)
}

proof fn scales_back(offset: F64, scaled: F64, size: PupilSize) {
  require offset.abs() <= 1.5
  claim if scaled == offset / size.roam { (scaled * size.roam - offset).abs() <= 1e-9 }
}

// Which way a pupil looks, in hundredths of the way from its eye's middle to the rim.
import ./place { Place, PupilSize, play }

pub type Percent = Int where -100 <= it <= 100
pub data Gaze { x: Percent, y: Percent }

pub const ahead = Gaze { x: 0, y: 0 }
pub const up = Gaze { x: 0, y: -100 }
pub const down = Gaze { x: 0, y: 100 }
pub const left = Gaze { x: -100, y: 0 }
pub const right = Gaze { x: 100, y: 0 }
pub const up_left = Gaze { x: -71, y: -71 }
pub const up_right = Gaze { x: 71, y: -71 }
pub const down_left = Gaze { x: -71, y: 71 }
pub const down_right = Gaze { x: 71, y: 71 }

pub fn Gaze.of(place: Place) -> Gaze {
  claim is_fair(result.x, place.x) and is_fair(result.y, place.y)
  claim is_nearest(result.x, place.x) and is_nearest(result.y, place.y)

  Gaze { x: percent_of_play(place.x), y: percent_of_play(place.y) }
}

// At every size, a gaze is how far the pupil is drawn along the way that it has room to go.
pub proof fn gazes_are_as_drawn(place: Place, size: PupilSize) {
  spec gaze = Gaze.of(place)
  spec drawn = place.point(size)
  spec room = 1.0 - size.radius
  claim (F64(gaze.x) - drawn.x / room * 100.0).abs() <= 0.53
  claim (F64(gaze.y) - drawn.y / room * 100.0).abs() <= 0.53

  is_as_drawn(gaze.x, place.x, size)
  is_as_drawn(gaze.y, place.y, size)
}

proof fn is_as_drawn(percent: Percent, offset: F64, size: PupilSize) {
  require offset.abs() <= 0.481 and is_nearest(percent, offset)
  claim (F64(percent) - offset * size.roam / (1.0 - size.radius) * 100.0).abs() <= 0.53
}

// Rounding to hundredths never makes a glance out to be much more or less than it is.
spec fn is_fair(percent: Int, offset: F64) -> Bool {
  (percent < 75 or offset > 0.35)
    and (percent > -75 or offset < -0.35)
    and (percent < 46 or offset > 0.21)
    and (percent > -46 or offset < -0.21)
    and (percent > 25 or offset < 0.13)
    and (percent < -25 or offset > -0.13)
}

// It's the nearest hundredth of the way to the rim, which is at 0.4799.
pub spec fn is_nearest(percent: Percent, offset: F64) -> Bool {
  (F64(percent) - offset / 0.004799).abs() <= 0.5001
}

fn percent_of_play(offset: F64) -> Percent {
  require offset.abs() <= 0.481
  claim is_fair(result, offset) and is_nearest(result, offset)

  (offset / play * 100.0).round().to_int_clamped(-100, 100)
}

pub fn Gaze.mirrored(self) -> Gaze { Gaze { x: -@x, y: @y } }

// The distance between two gazes, rounded down.
pub fn Gaze.distance_to(self, other: Gaze) -> Int {
  claim result >= (@x - other.x).abs() and result >= (@y - other.y).abs()

  (across, downward) = (@x - other.x, @y - other.y)
  (across * across + downward * downward).isqrt()
}

// Which way a pupil looks, in hundredths of the way from its eye's middle to the rim.
import ./place { Place, PupilSize, play, usual_rim }

pub type Percent = Int where -100 <= it <= 100
pub data Gaze { x: Percent, y: Percent }

pub const ahead = Gaze { x: 0, y: 0 }
pub const up = Gaze { x: 0, y: -100 }
pub const down = Gaze { x: 0, y: 100 }
pub const left = Gaze { x: -100, y: 0 }
pub const right = Gaze { x: 100, y: 0 }
pub const up_left = Gaze { x: -71, y: -71 }
pub const up_right = Gaze { x: 71, y: -71 }
pub const down_left = Gaze { x: -71, y: 71 }
pub const down_right = Gaze { x: 71, y: 71 }

// No place is further than this along either axis. The thousandth is for rounding.
const furthest_offset = usual_rim + 0.001

pub fn Gaze.of(place: Place) -> Gaze {
  claim is_nearest(result.x, place.x) and is_nearest(result.y, place.y)

  Gaze { x: percent_of_play(place.x), y: percent_of_play(place.y) }
}

// Half a hundredth is from rounding a gaze, and the rest from rounding `play` and `roam` down.
const largest_error = 0.53

// At every size, a gaze is how far the pupil is drawn along the way that it has room to go.
pub proof fn gazes_are_as_drawn(place: Place, size: PupilSize) {
  spec gaze = Gaze.of(place)
  spec drawn = place.point(size)
  spec room = 1.0 - size.radius
  claim (F64(gaze.x) - drawn.x / room * 100.0).abs() <= largest_error
  claim (F64(gaze.y) - drawn.y / room * 100.0).abs() <= largest_error

  is_as_drawn(gaze.x, place.x, size)
  is_as_drawn(gaze.y, place.y, size)
}

proof fn is_as_drawn(percent: Percent, offset: F64, size: PupilSize) {
  require offset.abs() <= furthest_offset and is_nearest(percent, offset)
  claim (F64(percent) - offset * size.roam / (1.0 - size.radius) * 100.0).abs() <= largest_error
}

// This repeats `play` on purpose, so that a slip in `percent_of_play` or in `play` can't pass.
const hundredth_of_play = 0.004799

// It's the nearest hundredth of the way to the rim.
pub spec fn is_nearest(percent: Percent, offset: F64) -> Bool {
  (F64(percent) - offset / hundredth_of_play).abs() <= 0.5001
}

fn percent_of_play(offset: F64) -> Percent {
  require offset.abs() <= furthest_offset
  claim is_nearest(result, offset)

  (offset / play * 100.0).round().to_int_clamped(-100, 100)
}

pub fn Gaze.mirrored(self) -> Gaze { Gaze { x: -@x, y: @y } }

// The distance between two gazes, rounded down.
pub fn Gaze.distance_to(self, other: Gaze) -> Int {
  claim result >= (@x - other.x).abs() and result >= (@y - other.y).abs()

  (across, downward) = (@x - other.x, @y - other.y)
  (across * across + downward * downward).isqrt()
}

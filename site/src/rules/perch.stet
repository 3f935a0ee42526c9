// Where a speech bubble goes. The stage is cut into level lanes, and each bubble has one to itself,
// so they stay off each other at any size of window. Only the style sheet knows how wide the tank
// is, so a bubble gets two placings, and the style sheet fits one of them into its lane.
import ./body { Body, stage_size }
import ./crowd { Face }
import ./plane { Vector, vector }

pub const lane_count = 4
const lane_height = stage_size / F64(lane_count)

// A bubble at the side of a wide tank reaches no further than this onto the stage.
const side_width = 210.0

pub type Lane = Int where 0 <= it < lane_count

pub type Side = left | right

// In a narrow tank, a bubble is just above or below its face. Its tail reaches for `tip`, which is
// a point of the stage, and most of it lies to the `lean` side of that.
pub data NarrowPlacing { tip: Vector, is_below: Bool, lean: Side }

// In a wide tank, it's out at one `side`, and its tail points at the middle of its face.
pub data WidePlacing { side: Side, face_middle: Vector }

pub data Perch { lane: Lane, narrow: NarrowPlacing, wide: WidePlacing }

// The lane is the free one that's nearest to the face.
pub fn perch_near(face: Face, body: Body, taken: [Lane]) -> Perch? {
  claim if result is some(perch) { not taken.has(perch.lane) }
  claim if not face.eyes.is_empty() and taken.size < lane_count { result is not none }

  // In a wide tank, no bubble opens at a side that its face has swung out to.
  claim if result is some(perch) {
    x = perch.wide.face_middle.x
    if perch.wide.side == :left { x >= 210.0 } else { not (x > 510.0) }
  }

  extent = try extent_of(face, body)
  nearest = try nearest_opening(extent, taken)
  Perch { lane: nearest.lane, narrow: nearest.placing, wide: wide_placing(extent) }
}

// Where a face is on the stage. `outward` is the side of the figure's middle that it's on.
data Extent { x: F64, top: F64, bottom: F64, outward: Side }

fn extent_of(face: Face, body: Body) -> Extent? {
  discs = face.eyes.map(eye => (body.point_at(eye.socket.middle()), F64(eye.socket.radius)))
  x = discs.sum(((point, _)) => point.x) / F64(discs.size)
  Extent {
    x,
    top: try discs.map(((point, radius)) => point.y - radius).min(),
    bottom: try discs.map(((point, radius)) => point.y + radius).max(),
    outward: if x < body.position.x { :left } else { :right },
  }
}

// A face that has swung out to one side would be under a bubble there, so it gets the other.
fn wide_placing(face: Extent) -> WidePlacing {
  var side = face.outward
  if face.x < side_width { side = :right }
  if face.x > stage_size - side_width { side = :left }
  WidePlacing { side, face_middle: vector(face.x, (face.top + face.bottom) / 2.0) }
}

// A free lane, and one way to reach a face from it.
data Opening { lane: Lane, placing: NarrowPlacing }

fn nearest_opening(face: Extent, taken: [Lane]) -> Opening? {
  above = NarrowPlacing { tip: vector(face.x, face.top), is_below: false, lean: face.outward }
  below = NarrowPlacing { ..above, tip: vector(face.x, face.bottom), is_below: true }
  var best: Opening? = none
  for lane in 0..lane_count {
    if taken.has(lane) { continue }
    best = better_of(best, Opening { lane, placing: above })
    best = better_of(best, Opening { lane, placing: below })
  }

  best
}

fn better_of(best: Opening?, other: Opening) -> Opening {
  if best is some(it) and it.awkwardness() <= other.awkwardness() { it } else { other }
}

// How far the lane's edge is from the face. Covering the face counts double.
fn Opening.awkwardness(self) -> F64 {
  (lane_top, tip_y) = (F64(@lane) * lane_height, @placing.tip.y)
  gap = if @placing.is_below { lane_top - tip_y } else { tip_y - lane_top - lane_height }
  max(gap, -2.0 * gap)
}

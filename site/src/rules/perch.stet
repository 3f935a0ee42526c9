// Where a speech bubble goes. The stage is cut into level lanes, and each bubble has one to itself,
// so they stay off each other at any size of window. The style sheet fits a bubble into its lane,
// next to its face in a narrow tank, and out at one side in a wide one.
import ./body { Body, stage_size }
import ./crowd { Face }
import ./plane { Vector, vector }

pub const lane_count = 4
const lane_height = stage_size / F64(lane_count)

// A bubble at the side of a wide tank reaches no further than this onto the stage.
const side_width = 210.0

pub type Lane = Int where 0 <= it < lane_count

// `tip` is the point of the stage that the tail reaches for, just above the face or just below it.
// In a wide tank the bubble goes to one side, and its tail points at the face's middle.
pub data Perch {
  lane: Lane,
  tip: Vector,
  is_below: Bool,
  leans_left: Bool,
  middle_y: F64,
  goes_left: Bool,
}

// The nearest place to the face that's in a free lane. It leans away from the figure's middle.
pub fn perch_near(face: Face, body: Body, taken: [Lane]) -> Perch? {
  claim if result is some(perch) { not taken.has(perch.lane) }
  claim if not face.eyes.is_empty() and taken.size < lane_count { result is not none }

  // In a wide tank, no bubble opens at a side that its face has swung out to.
  claim if result is some(perch) {
    if perch.goes_left { perch.tip.x >= 210.0 } else { not (perch.tip.x > 510.0) }
  }

  discs = face.eyes.map(eye => (body.point_at(eye.socket.middle()), F64(eye.socket.radius)))
  x = discs.sum(((point, _)) => point.x) / F64(discs.size)
  top = try discs.map(((point, radius)) => point.y - radius).min()
  bottom = try discs.map(((point, radius)) => point.y + radius).max()

  middle_y = (top + bottom) / 2.0
  leans_left = x < body.position.x

  // A face that has swung out to one side would be under a bubble there, so it gets the other.
  goes_left = x > stage_size - side_width or (leans_left and x >= side_width)
  var best: Perch? = none
  for lane in 0..lane_count {
    if taken.has(lane) { continue }
    above = Perch { lane, tip: vector(x, top), is_below: false, leans_left, middle_y, goes_left }
    below = Perch { ..above, tip: vector(x, bottom), is_below: true }
    best = better_of(better_of(best, above), below)
  }

  best
}

fn better_of(best: Perch?, other: Perch) -> Perch {
  if best is some(perch) and perch.awkwardness() <= other.awkwardness() { perch } else { other }
}

// How far the lane's edge is from the face. Covering the face counts double.
fn Perch.awkwardness(self) -> F64 {
  lane_top = F64(@lane) * lane_height
  gap = if @is_below { lane_top - @tip.y } else { @tip.y - lane_top - lane_height }
  max(gap, -2.0 * gap)
}

// A figure that the player draws, as it's saved. Its points are on the sketch pad, whose middle is
// the origin.
import json { Json }
import ./plane { Vector, vector }

pub const half_width = 280
pub const half_height = 210

// Twelve snapshots of a doodle have to fit in the browser's storage, so the crayons run out.
pub const most_points = 2500

// A stroke takes a new point once the pointer has gone this far.
const spacing = 5.0

pub table Crayon | title: Str | color: Literal {
  yellow         | "Yellow"   | "#ffd45e"
  orange         | "Orange"   | "#ffa45c"
  red            | "Red"      | "#f2635f"
  pink           | "Pink"     | "#f7b0cf"
  purple         | "Purple"   | "#a98af0"
  green          | "Green"    | "#7fd97a"
  white          | "White"    | "#fff6e6"
  black          | "Black"    | "#141b33"
}

type Across = Int where -half_width <= it <= half_width
type Down = Int where -half_height <= it <= half_height

pub type Stroke { pub readonly crayon: Crayon, points: List<(Across, Down)> }
  claim @points.size > 0

pub data Doodle { strokes: List<Stroke> = [] }

pub Stroke is Json
pub Doodle is Json

pub fn Stroke.new(crayon: Crayon, start: Vector) -> Stroke {
  Stroke { crayon, points: [on_pad(start)] }
}

fn on_pad(point: Vector) -> (Across, Down) {
  (
    point.x.round().to_int_clamped(-half_width, half_width),
    point.y.round().to_int_clamped(-half_height, half_height),
  )
}

fn vector_of(point: (Across, Down)) -> Vector { vector(F64(point.0), F64(point.1)) }

// `room` is how many points the stroke may have in all.
pub fn Stroke.extend_to(edit self, point: Vector, room: Int) {
  next = on_pad(point)
  step = vector_of(next) - @end()
  if step.length() >= spacing and @points.size < room { @points.push(next) }
}

pub fn Stroke.track(self) -> List<Vector> { @points.map(vector_of) }

pub fn Stroke.size(self) -> Int { @points.size }

pub fn Stroke.end(self) -> Vector { vector_of(@points[@points.size - 1]) }

pub fn Doodle.room_left(self) -> Int { most_points - @strokes.sum(stroke => stroke.size()) }

pub fn Doodle.is_version_of(self, other: Doodle) -> Bool {
  @strokes.first() == other.strokes.first()
}

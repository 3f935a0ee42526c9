// A figure that the player draws. Its points are on the sketch pad, whose middle is the origin.
import json { Json }
import ./curve { Curve }
import ./drawing { Part, ink, line, patch, point_text, polygon }
import ./enclosure { outlines_of }
import ./framing { Framing, as_drawn }
import ./plane { Bounds, Vector, vector }

pub const half_width = 280
pub const half_height = 210

// Twelve snapshots of a doodle have to fit in the browser's storage, so the crayons run out.
pub const most_points = 2500

// A stroke takes a new point once the pointer has gone this far.
const spacing = 5.0

// A doodle is scaled to fit this box when it's hung, but a speck isn't blown up to fill it.
const hung_size = vector(500.0, 350.0)
const largest_scale = 3.0

pub table Crayon | title: Str | color: Literal {
  yellow         | "Yellow"   | "#ffd45e"
  orange         | "Orange"   | "#ffa45c"
  red            | "Red"      | "#f2635f"
  pink           | "Pink"     | "#f7b0cf"
  purple         | "Purple"   | "#a98af0"
  green          | "Green"    | "#7fd97a"
  white          | "White"    | "#fff6e6"
  black          | "Black"    | "#141b33"
}

type Across = Int where -half_width <= it <= half_width
type Down = Int where -half_height <= it <= half_height

pub type Stroke { crayon: Crayon, points: List<(Across, Down)> }
  claim @points.size > 0

pub data Doodle { strokes: List<Stroke> = [] }

pub Stroke is Json
pub Doodle is Json

pub fn Stroke.new(crayon: Crayon, start: Vector) -> Stroke {
  Stroke { crayon, points: [on_pad(start)] }
}

fn on_pad(point: Vector) -> (Across, Down) {
  (
    point.x.round().to_int_clamped(-half_width, half_width),
    point.y.round().to_int_clamped(-half_height, half_height),
  )
}

fn vector_of(point: (Across, Down)) -> Vector { vector(F64(point.0), F64(point.1)) }

// `room` is how many points the stroke may have in all.
pub fn Stroke.extend_to(edit self, point: Vector, room: Int) {
  next = on_pad(point)
  step = vector_of(next) - vector_of(@points[@points.size - 1])
  if step.length() >= spacing and @points.size < room { @points.push(next) }
}

fn Stroke.track(self) -> List<Vector> { @points.map(vector_of) }

pub fn Stroke.parts(self) -> List<Part> { marks(@crayon, Curve.along(@track()), as_drawn) }

// Forgetting costs about as much as a fill, so it's done only once in this many points.
const points_between_forgetting = 16

// A stroke that's still being drawn. Its fill is worked out again at every move, so it keeps its
// curve, less the samples that have been buried.
pub type Draft { pub readonly stroke: Stroke, curve: Curve }

pub fn Draft.new(crayon: Crayon, start: Vector) -> Draft {
  stroke = Stroke(crayon, start)
  Draft { curve: Curve.along(stroke.track()), stroke }
}

pub fn Draft.extend_to(edit self, point: Vector, room: Int) {
  size = @stroke.points.size
  @stroke.extend_to(point, room)
  if @stroke.points.size == size { return }

  @curve.extend_to(vector_of(@stroke.points[size]))
  if size % points_between_forgetting == 0 {
    thinnest = @stroke.crayon.lines().map(((_, width)) => width).min() else panic("it has a line")
    @curve.forget_buried(thinnest)
  }
}

pub fn Draft.parts(self) -> List<Part> { marks(@stroke.crayon, @curve, as_drawn) }

pub fn Doodle.room_left(self) -> Int { most_points - @strokes.sum(stroke => stroke.points.size) }

// The lines that a crayon draws, from the bottom up, each with its width on the pad.
fn Crayon.lines(self) -> List<(Literal, F64)> {
  if self == :black { [(ink, 9.0)] } else { [(ink, 24.0), (@color, 15.0)] }
}

// Under each of a crayon's lines goes all that the line closes off, so a loop has no ink inside it
// unless only the ink touches. That's settled on the pad, so the picture is the same in any
// framing.
fn marks(crayon: Crayon, curve: Curve, framing: Framing) -> List<Part> {
  (path, samples) = (curve.path(framing), curve.samples_to_end())
  var parts = List<Part>()
  for (color, width) in crayon.lines() {
    outlines = outlines_of(samples, width).map(outline => polygon(framing.show(outline)))
    if not outlines.is_empty() { parts.push(patch(outlines.join(" "), crayon.color)) }
    parts.push(line(path, color, width * framing.scale))
  }

  parts
}

fn Doodle.framing(self) -> Framing {
  bounds = Bounds.of(@strokes.flat_map(stroke => stroke.track()))
  size = bounds.size().max(hung_size / largest_scale)
  Framing { middle: bounds.middle(), scale: min(hung_size.x / size.x, hung_size.y / size.y) }
}

// The strokes as they hang, centered on the figure's middle and scaled to fit.
fn Doodle.hung_tracks(self) -> List<List<Vector>> {
  framing = @framing()
  @strokes.map(stroke => framing.show(stroke.track()))
}

pub fn Doodle.is_version_of(self, other: Doodle) -> Bool {
  @strokes.first() == other.strokes.first()
}

// What hung at a spot of one doodle hangs at `spot * scale + shift` on another.
pub data Zoom { scale: F64, shift: Vector }

pub fn Doodle.zoom_to(self, other: Doodle) -> Zoom {
  (from, to) = (@framing(), other.framing())
  Zoom { scale: to.scale / from.scale, shift: (from.middle - to.middle) * to.scale }
}

// Even a flat doodle's hook is well above its middle, or it wouldn't hang upright.
pub fn Doodle.hook(self) -> Vector {
  vector(0.0, min(Bounds.of(@hung_tracks().flat_map(track => track)).low.y, -70.0))
}

// A little above the middle of the largest stroke.
pub fn Doodle.brow(self) -> Vector {
  largest = @hung_tracks().map(track => Bounds.of(track)).max_by(it => it.size().x * it.size().y)
    else return Vector.zero()
  largest.middle() - vector(0.0, largest.size().y * 0.12)
}

// There may be nothing drawn at the hook, so a thread goes from it to each side of the doodle.
pub fn Doodle.hung_parts(self) -> List<Part> {
  (framing, hook) = (@framing(), @hook())
  points = @hung_tracks().flat_map(track => track)
  var parts = List<Part>()
  for side in [-1.0, 1.0] {
    nearest =
      points.filter(it => it.x * side >= 0.0).min_by(it => (it - hook).length()) else continue
    parts.push(line("M {point_text(hook)} L {point_text(nearest)}", "#cfe0ee", 3.0))
  }

  parts + @strokes.flat_map(stroke => marks(stroke.crayon, Curve.along(stroke.track()), framing))
}

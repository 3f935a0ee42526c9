// How a doodle hangs on the spring.
import ./coloring { stroke_parts }
import ./doodle { Doodle }
import ./drawing { Part, line, point_text }
import ./framing { Framing }
import ./plane { Bounds, Vector, vector }

// A doodle is scaled to fit this box when it's hung, but a speck isn't blown up to fill it.
const hung_size = vector(500.0, 350.0)
const largest_scale = 3.0

fn framing_of(doodle: Doodle) -> Framing {
  bounds = Bounds.of(doodle.strokes.flat_map(stroke => stroke.track()))
  size = bounds.size().max(hung_size / largest_scale)
  Framing { middle: bounds.middle(), scale: min(hung_size.x / size.x, hung_size.y / size.y) }
}

// The strokes as they hang, centered on the figure's middle and scaled to fit.
fn hung_tracks(doodle: Doodle) -> List<List<Vector>> {
  framing = framing_of(doodle)
  doodle.strokes.map(stroke => framing.show(stroke.track()))
}

// What hung at a spot of one doodle hangs at `spot * scale + shift` on another.
pub data Zoom { scale: F64, shift: Vector }

pub fn zoom_between(before: Doodle, after: Doodle) -> Zoom {
  (from, to) = (framing_of(before), framing_of(after))
  Zoom { scale: to.scale / from.scale, shift: (from.middle - to.middle) * to.scale }
}

// Even a flat doodle's hook is well above its middle, or it wouldn't hang upright.
pub fn hook_of(doodle: Doodle) -> Vector {
  vector(0.0, min(Bounds.of(hung_tracks(doodle).flat_map(track => track)).low.y, -70.0))
}

// A little above the middle of the largest stroke.
pub fn brow_of(doodle: Doodle) -> Vector {
  boxes = hung_tracks(doodle).map(track => Bounds.of(track))
  largest = boxes.max_by(it => it.size().x * it.size().y) else return Vector.zero()
  largest.middle() - vector(0.0, largest.size().y * 0.12)
}

// There may be nothing drawn at the hook, so a thread goes from it to each side of the doodle.
pub fn hung_parts(doodle: Doodle) -> List<Part> {
  (framing, hook) = (framing_of(doodle), hook_of(doodle))
  points = hung_tracks(doodle).flat_map(track => track)
  var parts = List<Part>()
  for side in [-1.0, 1.0] {
    nearest =
      points.filter(it => it.x * side >= 0.0).min_by(it => (it - hook).length()) else continue
    parts.push(line("M {point_text(hook)} L {point_text(nearest)}", "#cfe0ee", 3.0))
  }

  parts + doodle.strokes.flat_map(stroke => stroke_parts(stroke, framing))
}

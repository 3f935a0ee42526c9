// A stroke that's still being drawn. Its fill is worked out again at every move, so it keeps its
// curve, less the samples that have been buried.
import ./coloring { curve_parts, thinnest_width }
import ./curve { Curve }
import ./doodle { Crayon, Stroke }
import ./drawing { Part }
import ./plane { Vector }

// Forgetting takes another roll of the ball, so it's done only once in this many points.
const points_between_forgetting = 16

pub type Draft { pub readonly stroke: Stroke, curve: Curve }

pub fn Draft.new(crayon: Crayon, start: Vector) -> Draft {
  stroke = Stroke(crayon, start)
  Draft { curve: Curve.along(stroke.track()), stroke }
}

// `room` is how many points the stroke may have in all.
pub fn Draft.extend_to(edit self, point: Vector, room: Int) {
  size = @stroke.size()
  @stroke.extend_to(point, room)
  if @stroke.size() == size { return }

  @curve.extend_to(@stroke.end())
  if size % points_between_forgetting == 0 { @curve.forget_buried(thinnest_width(@stroke.crayon)) }
}

pub fn Draft.parts(self) -> List<Part> { curve_parts(@curve, @stroke.crayon) }

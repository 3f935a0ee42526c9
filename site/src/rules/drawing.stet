// A picture made of SVG paths. The same paths are drawn and are tested for a hit, so an eye sticks
// wherever there's something to see.
import ./plane { Vector, vector }

pub const ink = "#141b33"

// A path uses only M, L, Q, C and Z, with a space on each side of every number.
pub data Part {
  path: Text,
  fill: Literal = "none",
  stroke: Literal = "none",
  width: F64 = 0.0,
  opacity: F64 = 1.0,
}

// A filled shape with an ink outline.
pub fn shape(path: Str, fill: Literal) -> Part { Part { path, fill, stroke: ink, width: 5.0 } }

// A filled shape with no outline.
pub fn patch(path: Str, fill: Literal, opacity: F64 = 1.0) -> Part { Part { path, fill, opacity } }

pub fn line(path: Str, stroke: Literal, width: F64, opacity: F64 = 1.0) -> Part {
  Part { path, stroke, width, opacity }
}

// A point as a path has it.
pub fn point_text(point: Vector) -> Text { "{point.x.to_fixed(1)} {point.y.to_fixed(1)}" }

pub fn polygon(corners: [Vector]) -> Text { "M {corners.map(point_text).join(" L ")} Z" }

pub fn oval(x: Int, y: Int, across: Int, down: Int) -> Text {
  (left, right, top, bottom) = (x - across, x + across, y - down, y + down)

  // Four curves are nearly an ellipse if their handles are 55% of its radius.
  (dx, dy) = (across * 55 / 100, down * 55 / 100)
  "M {left} {y} C {left} {y - dy} {x - dx} {top} {x} {top} C {x + dx} {top} {right} {y - dy} {right} {y} "
    + "C {right} {y + dy} {x + dx} {bottom} {x} {bottom} C {x - dx} {bottom} {left} {y + dy} {left} {y} Z"
}

// A part's path as runs of straight pieces, which are quick to test.
type Contour { points: List<Vector>, is_filled: Bool, half_width: F64 }

pub type Silhouette { contours: List<Contour> }

// A press this near a line counts as on it.
const leeway = 8.0

pub fn Silhouette.of(parts: [Part]) -> Silhouette {
  var contours = List<Contour>()
  for part in parts {
    for points in traced(part.path) {
      contours.push(Contour {
        points,
        is_filled: part.fill != "none",
        half_width: part.width / 2.0,
      })
    }
  }

  Silhouette { contours }
}

pub fn Silhouette.covers(self, spot: Vector) -> Bool {
  @contours.any(
    contour => (contour.is_filled and contour.winds_round(spot)) or contour.is_near(spot)
  )
}

// SVG's "nonzero" rule: count the edges that pass to the right of the spot, by their direction.
fn Contour.winds_round(self, spot: Vector) -> Bool {
  var winding = 0
  for i, from in @points {
    to = @points[(i + 1) % @points.size]
    side = (to - from).cross(spot - from)
    if from.y <= spot.y < to.y and side > 0.0 { winding += 1 }
    if to.y <= spot.y < from.y and side < 0.0 { winding -= 1 }
  }

  winding != 0
}

fn Contour.is_near(self, spot: Vector) -> Bool {
  for i in 1..@points.size {
    if distance_to_edge(spot, @points[i - 1], @points[i]) <= @half_width + leeway { return true }
  }

  false
}

fn distance_to_edge(spot: Vector, from: Vector, to: Vector) -> F64 {
  edge = to - from
  share = (spot - from).dot(edge) / max(edge.length_squared(), 1e-9)
  (from + edge * share.clamp(0.0, 1.0) - spot).length()
}

// The points along a path, with a list for each time that the pen is put down.
fn traced(path: Str) -> List<List<Vector>> {
  var runs = List<List<Vector>>()
  for (letter, points) in commands_of(path) {
    if letter == 'M' {
      runs.push(points)
      continue
    }

    edit run = runs[runs.size - 1]
    match letter {
      'L' => run.extend(points)
      'Z' => run.push(copy run[0])
      'Q' | 'C' => {
        handles = [run[run.size - 1]] + points
        for step in 1..=6 { run.push(point_on_curve(handles, F64(step) / 6.0)) }
      }
      else => panic("a path has a command that isn't supported")
    }
  }

  runs
}

fn commands_of(path: Str) -> List<(u8, List<Vector>)> {
  var commands = List<(u8, List<Vector>)>(), across: F64? = none
  for word in path.words() {
    number = word.to_float() else {
      commands.push((word[0], []))
      continue
    }

    if across.take() is some(x) {
      commands[commands.size - 1].1.push(vector(x, number))
    } else {
      across = number
    }
  }

  commands
}

// De Casteljau's way: mix each handle with the next until one point is left.
fn point_on_curve(handles: [Vector], share: F64) -> Vector {
  var points = handles.map(handle => handle)
  for left in reverse 1..points.size {
    for i in 0..left { points[i] = points[i].mix(points[i + 1], share) }
  }

  points[0]
}

import random
import ./crowd { Crowd }
import ./doodle { Stroke }
import ./drawing { Silhouette }
import ./painter { Coat, coats_of, color_at, water }
import ./plane { direction }
import ./sketches { scribble, spot_near, stroke_through }
import ./sticking { plan_anywhere }

test "a doodle in a corner is centered and enlarged when it's hung" {
  doodle = Doodle { strokes: [stroke_through([(30, 100), (280, 200)])] }
  expect hung_tracks(doodle) == [[vector(-250.0, -100.0), vector(250.0, 100.0)]]
  expect hook_of(doodle) == vector(0.0, -100.0)
}

test "any doodle, even a dot, is tied to its hook and takes an eye" (
  start: (i8, i8),
  rest: List<(i8, i8)>,
) {
  doodle = Doodle { strokes: [stroke_through(([start] + rest).map(((x, y)) => (Int(x), Int(y))))] }
  silhouette = Silhouette.of(hung_parts(doodle))
  expect silhouette.covers(hook_of(doodle))
  expect plan_anywhere(Crowd(), silhouette, brow_of(doodle), 40) is :stick(_)
}

fn square(x: Int, y: Int, half: Int) -> Stroke {
  (left, right, top, bottom) = (x - half, x + half, y - half, y + half)
  stroke_through([(left, top), (right, top), (right, bottom), (left, bottom), (left, top)])
}

test "Add an eye finds the room at the far end of a caterpillar" {
  doodle = Doodle { strokes: [square(-210, 0, 40), square(0, 0, 30), square(220, 0, 30)] }
  silhouette = Silhouette.of(hung_parts(doodle))
  var crowd = Crowd()
  for _ in 0..3 {
    if plan_anywhere(crowd, silhouette, brow_of(doodle), 120) is :stick(socket) {
      _ = crowd.stick(socket)
    }
  }

  expect crowd.eyes.map(eye => Int(eye.socket.radius)) == [120, 120, 120]
}

// It's none at an edge, where rounding could give either color.
fn sure_color_at(picture: [Coat], spot: Vector) -> Text? {
  color = color_at(picture, spot)
  for i in 0..8 {
    if color_at(picture, spot + direction(F64(i) * 0.785) * 0.4) != color { return none }
  }

  color
}

test "what hangs is the pad's picture at another size, and a tap on its crayon never misses" (
  seed: u32,
) {
  var dice = random.new(seed), doodle = Doodle {}
  for _ in 0..=dice.below(3) { doodle.strokes.push(scribble(edit dice)) }

  points = doodle.strokes.flat_map(stroke => stroke.track())
  var low = points[0], high = points[0]
  for point in points { (low, high) = (low.min(point), high.max(point)) }
  scale = min(3.0, min(500.0 / (high.x - low.x), 350.0 / (high.y - low.y)))

  pad = coats_of(doodle.strokes.flat_map(stroke => stroke_parts(stroke)))
  hung = coats_of(hung_parts(doodle).filter(part => part.stroke != "#cfe0ee"))
  silhouette = Silhouette.of(hung_parts(doodle))
  for _ in 0..100 {
    spot = spot_near(edit dice, points)
    color = sure_color_at(pad, spot) else continue
    hung_spot = (spot - low.mix(high, 0.5)) * scale
    expect color_at(hung, hung_spot) == color
    expect color == water or silhouette.covers(hung_spot)
  }
}

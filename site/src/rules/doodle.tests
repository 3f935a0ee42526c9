import json
import random
import ./curve { smooth_path }
import ./drawing { Silhouette }
import ./crowd { Crowd }
import ./painter { Coat, coat_of, coats_of, color_at, water }
import ./plane { direction }
import ./sticking { plan_anywhere }

fn stroke_through(points: [(Int, Int)]) -> Stroke {
  var stroke = Stroke(:red, vector(F64(points[0].0), F64(points[0].1)))
  for (x, y) in points { stroke.extend_to(vector(F64(x), F64(y)), most_points) }
  stroke
}

test "a loop is filled, even if it doesn't quite close, and an arc isn't" {
  closed = stroke_through([(0, 0), (100, 0), (100, 100), (0, 100), (0, 20)])
  expect color_at(coats_of(closed.parts()), vector(50.0, 50.0)) == "#f2635f"
  open = stroke_through([(0, 0), (100, 0), (100, 100), (0, 100)])
  expect open.parts().all(part => part.fill == "none")
}

test "a stroke stays on the pad, skips a tremble, and stops when its crayon runs out" {
  var stroke = stroke_through([(0, 0), (2, 2), (900, -900)])
  expect stroke.points == [(0, 0), (280, -210)]
  stroke.extend_to(vector(50.0, 50.0), 2)
  expect stroke.points.size == 2 and Doodle { strokes: [stroke] }.room_left() == 2498
}

test "a doodle in a corner is centered and enlarged when it's hung" {
  doodle = Doodle { strokes: [stroke_through([(30, 100), (280, 200)])] }
  expect doodle.hung_tracks() == [[vector(-250.0, -100.0), vector(250.0, 100.0)]]
  expect doodle.hook() == vector(0.0, -100.0)
}

test "any doodle, even a dot, is tied to its hook and takes an eye" (
  start: (i8, i8),
  rest: List<(i8, i8)>,
) {
  doodle = Doodle { strokes: [stroke_through(([start] + rest).map(((x, y)) => (Int(x), Int(y))))] }
  silhouette = Silhouette.of(doodle.hung_parts())
  expect silhouette.covers(doodle.hook())
  expect plan_anywhere(Crowd(), silhouette, doodle.brow(), 40) is :stick(_)
}

test "a saved stroke is refused if it has no points" {
  expect json.try_decode<Stroke>(`{"crayon":"red","points":[[1,2]]}`) is not none
  expect json.try_decode<Stroke>(`{"crayon":"red","points":[]}`) is none
}

fn square(x: Int, y: Int, half: Int) -> Stroke {
  (left, right, top, bottom) = (x - half, x + half, y - half, y + half)
  stroke_through([(left, top), (right, top), (right, bottom), (left, bottom), (left, top)])
}

test "Add an eye finds the room at the far end of a caterpillar" {
  doodle = Doodle { strokes: [square(-210, 0, 40), square(0, 0, 30), square(220, 0, 30)] }
  silhouette = Silhouette.of(doodle.hung_parts())
  var crowd = Crowd()
  for _ in 0..3 {
    if plan_anywhere(crowd, silhouette, doodle.brow(), 120) is :stick(socket) {
      _ = crowd.stick(socket)
    }
  }

  expect crowd.eyes.map(eye => Int(eye.socket.radius)) == [120, 120, 120]
}

fn between(edit dice: random.Rng, low: F64, high: F64) -> F64 { low + dice.float() * (high - low) }

// A slow or a fast stroke that curls, turns corners and doubles back.
fn scribble(edit dice: random.Rng) -> Stroke {
  var point = vector(between(edit dice, -60.0, 60.0), between(edit dice, -60.0, 60.0))
  var heading = between(edit dice, 0.0, 6.3), curl = between(edit dice, -0.5, 0.5)
  var stroke = Stroke(Crayon.all[dice.below(Crayon.all.size)], point)
  step = [6.0, 8.0, 15.0, 50.0][dice.below(4)]
  for _ in 0..dice.below(60) {
    match dice.below(20) {
      0 => heading += between(edit dice, 0.0, 6.3)
      1 => heading += 3.14
      2 | 3 => curl = between(edit dice, -0.5, 0.5)
      else => heading += curl
    }

    point += direction(heading) * step
    stroke.extend_to(point, most_points)
  }

  stroke
}

fn spot_near(edit dice: random.Rng, track: [Vector]) -> Vector {
  track[dice.below(track.size)]
    + direction(between(edit dice, 0.0, 6.3)) * between(edit dice, 0.0, 30.0)
}

// It's none at an edge, where rounding could give either color.
fn sure_color_at(picture: [Coat], spot: Vector) -> Text? {
  color = color_at(picture, spot)
  for i in 0..8 {
    if color_at(picture, spot + direction(F64(i) * 0.785) * 0.4) != color { return none }
  }

  color
}

test "what hangs is the pad's picture at another size, and a tap on its crayon never misses" (
  seed: u32,
) {
  var dice = random.new(seed), doodle = Doodle {}
  for _ in 0..=dice.below(3) { doodle.strokes.push(scribble(edit dice)) }

  points = doodle.strokes.flat_map(stroke => stroke.track())
  var low = points[0], high = points[0]
  for point in points { (low, high) = (low.min(point), high.max(point)) }
  scale = min(3.0, min(500.0 / (high.x - low.x), 350.0 / (high.y - low.y)))

  pad = coats_of(doodle.strokes.flat_map(stroke => stroke.parts()))
  hung = coats_of(doodle.hung_parts().filter(part => part.stroke != "#cfe0ee"))
  silhouette = Silhouette.of(doodle.hung_parts())
  for _ in 0..100 {
    spot = spot_near(edit dice, points)
    color = sure_color_at(pad, spot) else continue
    hung_spot = (spot - low.mix(high, 0.5)) * scale
    expect color_at(hung, hung_spot) == color
    expect color == water or silhouette.covers(hung_spot)
  }
}

// Where the pointer went.
fn course_of(stroke: Stroke) -> Coat { coat_of(smooth_path(stroke.track()), "none", "none", 0.0) }

test "every stroke has its crayon's full line along all of its length" (seed: u32) {
  var dice = random.new(seed)
  stroke = scribble(edit dice)
  (course, picture) = (course_of(stroke), coats_of(stroke.parts()))
  (colored, inked) = if stroke.crayon == :black { (4.5, 4.5) } else { (7.5, 12.0) }
  for _ in 0..100 {
    spot = spot_near(edit dice, stroke.track())
    (distance, color) = (course.distance_to(spot), color_at(picture, spot))
    if distance < colored { expect color == stroke.crayon.color }
    if distance < inked { expect color != water }
  }
}

// The pad and a margin round it, in cells of one unit. Each holds how far its middle is from a
// line.
const grid_width = 600
const grid_height = 460

fn middle_of(cell: Int) -> Vector {
  vector(F64(cell % grid_width - grid_width / 2), F64(cell / grid_width - grid_height / 2))
}

fn cell_at(spot: Vector) -> Int {
  (column, row) = (spot.x.round().to_int_clamped(), spot.y.round().to_int_clamped())
  (row + grid_height / 2) * grid_width + column + grid_width / 2
}

// Only distances up to 15 are worked out.
fn distances_from(course: Coat) -> List<F64> {
  var distances = List.filled(grid_width * grid_height, 99.0)
  run = course.runs[0]
  for i in 1..run.size {
    (from, to, margin) = (run[i - 1], run[i], vector(16.0, 16.0))
    piece = Coat { ..course, runs: [[from, to]] }
    (first, last) = (cell_at(from.min(to) - margin), cell_at(from.max(to) + margin))
    for row in first / grid_width..=last / grid_width {
      for column in first % grid_width..=last % grid_width {
        cell = row * grid_width + column
        distances[cell] = min(distances[cell], piece.distance_to(middle_of(cell)))
      }
    }
  }

  distances
}

// The cells that water reaches from a corner, if it keeps this far from the line.
fn flooded(distances: [F64], clearance: F64) -> List<Bool> {
  var is_wet = List.filled(distances.size, false), edge: List<Int> = [0]
  while edge.pop() is some(cell) {
    if not (0 <= cell < distances.size) or is_wet[cell] or distances[cell] <= clearance { continue }
    is_wet[cell] = true
    edge.extend([cell - 1, cell + 1, cell - grid_width, cell + grid_width])
  }

  is_wet
}

// The cells can't tell a touch from a near miss, so the line is tried a little thin and a little
// thick.
test "a stroke fills all the water that it closes off, and no other" (seed: u32) {
  var dice = random.new(seed)
  stroke = scribble(edit dice)
  (track, picture) = (stroke.track(), coats_of(stroke.parts()))
  span = Bounds.of(track).size().max_abs_component()
  var course = course_of(stroke)
  if span >= 14.0 and (track[0] - track[track.size - 1]).length() <= span * 0.35 {
    course.runs[0].push(track[0])
  }

  (distances, radius) = (distances_from(course), if stroke.crayon == :black { 4.5 } else { 12.0 })
  (may_be_wet, is_wet) = (flooded(distances, radius - 0.7), flooded(distances, radius + 1.3))
  for cell in 0..distances.size by 23 {
    if not may_be_wet[cell] {
      color = color_at(picture, middle_of(cell))
      expect color != water and (distances[cell] < radius + 0.2 or color == stroke.crayon.color)
    } else if is_wet[cell] and (distances[cell] < 16.0 or cell % 20 == 0) {
      expect color_at(picture, middle_of(cell)) == water
    }
  }
}

// Points that are given twice make sharp corners.
fn stroke_round(crayon: Crayon, corners: [(Int, Int)]) -> Stroke {
  Stroke { crayon, points: corners.flat_map(corner => [corner, corner]) }
}

test "a line that just touches itself closes a loop, and one that leaves a gap doesn't" {
  (crayon, width) = each((Crayon.red, 24), (Crayon.black, 9))
  for gap in 0..=width + 5 {
    for shift in 0..9 {
      // It's a 9, whose end comes up to its stem.
      nine = stroke_round(crayon, [(0, 200), (0, -100), (-100, -100), (-100, shift), (-gap, shift)])
      color = color_at(coats_of(nine.parts()), vector(-50.0, -50.0))
      if gap <= width { expect color == crayon.color }
      if gap >= width + 2 { expect color == water }
    }
  }
}

test "a loop stays filled when the stroke goes back round it the other way" {
  there = [(0, 0), (100, 0), (100, 100), (0, 100), (0, 0)]
  stroke =
    stroke_round(:red, each(there + there.reversed(), there + there.reversed() + [(-200, 0)]))
  expect color_at(coats_of(stroke.parts()), vector(50.0, 50.0)) == Crayon.red.color
}

test "two passes whose outlines meet keep the ink between them" {
  hairpin = stroke_round(:red, [(-200, 0), (100, 0), (100, 20), (0, 20)])
  expect color_at(coats_of(hairpin.parts()), vector(50.0, 10.0)) == ink
}

test "a stroke that's being drawn looks just as it will when the pointer lifts" (seed: u32) {
  var dice = random.new(seed)
  model = scribble(edit dice)
  track = model.track() + scribble(edit dice).track()
  var draft = Draft(model.crayon, track[0])
  for point in track {
    draft.extend_to(point, 100)
    expect draft.parts() == draft.stroke.parts()
  }
}

test "a stroke that uses all the crayons keeps few enough points to be filled at every move" {
  var draft = Draft(each(Crayon.red, Crayon.black), Vector.zero())
  for i in 1..most_points {
    draft.extend_to(
      vector((F64(i) * 0.31).cos() * 260.0, (F64(i) * 0.27).sin() * 190.0),
      most_points,
    )
  }

  expect Curve.along(draft.stroke.track()).samples.size > 15_000 and draft.curve.samples.size < 1000
  expect draft.parts() == draft.stroke.parts()
}

// On a lattice, many points coincide, line up or are equally far from the ball.
test "a stroke that goes over and over the same few points can still be drawn" (seed: u32) {
  var dice = random.new(seed)
  (pitch, count) = (5 + dice.below(24), 2 + dice.below(5))
  var draft = Draft(if dice.below(2) == 0 { :red } else { :black }, Vector.zero())
  for _ in 0..dice.below(40) {
    point = vector(F64(dice.below(count) * pitch), F64(dice.below(count) * pitch))
    draft.extend_to(point, most_points)
  }

  expect draft.parts() == draft.stroke.parts()
}

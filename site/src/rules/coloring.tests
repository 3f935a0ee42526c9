import random
import ./curve { smooth_path }
import ./painter { Coat, coat_of, coats_of, color_at, water }
import ./plane { Bounds, Vector, vector }
import ./sketches { doodle_of, scribble, spot_near, stroke_through }

test "a loop is filled, even if it doesn't quite close, and an arc isn't" {
  closed = stroke_through([(0, 0), (100, 0), (100, 100), (0, 100), (0, 20)])
  expect color_at(coats_of(stroke_parts(closed)), vector(50.0, 50.0)) == "#f2635f"
  open = stroke_through([(0, 0), (100, 0), (100, 100), (0, 100)])
  expect stroke_parts(open).all(part => part.fill == "none")
}

// Where the pointer went.
fn course_of(stroke: Stroke) -> Coat { coat_of(smooth_path(stroke.track()), "none", "none", 0.0) }

test "every stroke has its crayon's full line along all of its length" (seed: u32) {
  var dice = random.new(seed)
  stroke = scribble(edit dice)
  (course, picture) = (course_of(stroke), coats_of(stroke_parts(stroke)))
  (colored, inked) = if stroke.crayon == :black { (4.5, 4.5) } else { (7.5, 12.0) }
  for _ in 0..100 {
    spot = spot_near(edit dice, stroke.track())
    (distance, color) = (course.distance_to(spot), color_at(picture, spot))
    if distance < colored { expect color == stroke.crayon.color }
    if distance < inked { expect color != water }
  }
}

// The pad and a margin round it, in cells of one unit. Each holds how far its middle is from a
// line.
const grid_width = 600
const grid_height = 460

fn middle_of(cell: Int) -> Vector {
  vector(F64(cell % grid_width - grid_width / 2), F64(cell / grid_width - grid_height / 2))
}

fn cell_at(spot: Vector) -> Int {
  (column, row) = (spot.x.round().to_int_clamped(), spot.y.round().to_int_clamped())
  (row + grid_height / 2) * grid_width + column + grid_width / 2
}

// Only distances up to 15 are worked out.
fn distances_from(course: Coat) -> List<F64> {
  var distances = List.filled(grid_width * grid_height, 99.0)
  run = course.runs[0]
  for i in 1..run.size {
    (from, to, margin) = (run[i - 1], run[i], vector(16.0, 16.0))
    piece = Coat { ..course, runs: [[from, to]] }
    (first, last) = (cell_at(from.min(to) - margin), cell_at(from.max(to) + margin))
    for row in first / grid_width..=last / grid_width {
      for column in first % grid_width..=last % grid_width {
        cell = row * grid_width + column
        distances[cell] = min(distances[cell], piece.distance_to(middle_of(cell)))
      }
    }
  }

  distances
}

// The cells that water reaches from a corner, if it keeps this far from the line.
fn flooded(distances: [F64], clearance: F64) -> List<Bool> {
  var is_wet = List.filled(distances.size, false), edge: List<Int> = [0]
  while edge.pop() is some(cell) {
    if not (0 <= cell < distances.size) or is_wet[cell] or distances[cell] <= clearance { continue }
    is_wet[cell] = true
    edge.extend([cell - 1, cell + 1, cell - grid_width, cell + grid_width])
  }

  is_wet
}

// The cells can't tell a touch from a near miss, so the line is tried a little thin and a little
// thick.
test "a stroke fills all the water that it closes off, and no other" (seed: u32) {
  var dice = random.new(seed)
  stroke = scribble(edit dice)
  (track, picture) = (stroke.track(), coats_of(stroke_parts(stroke)))
  span = Bounds.of(track).size().max_abs_component()
  var course = course_of(stroke)
  if span >= 14.0 and (track[0] - track[track.size - 1]).length() <= span * 0.35 {
    course.runs[0].push(track[0])
  }

  (distances, radius) = (distances_from(course), if stroke.crayon == :black { 4.5 } else { 12.0 })
  (may_be_wet, is_wet) = (flooded(distances, radius - 0.7), flooded(distances, radius + 1.3))
  for cell in 0..distances.size by 23 {
    if not may_be_wet[cell] {
      color = color_at(picture, middle_of(cell))
      expect color != water and (distances[cell] < radius + 0.2 or color == stroke.crayon.color)
    } else if is_wet[cell] and (distances[cell] < 16.0 or cell % 20 == 0) {
      expect color_at(picture, middle_of(cell)) == water
    }
  }
}

// Points that are given twice make sharp corners.
fn stroke_round(crayon: Crayon, corners: [(Int, Int)]) -> Stroke {
  doodle_of([corners.flat_map(corner => [corner, corner])], crayon).strokes[0]
}

test "a line that just touches itself closes a loop, and one that leaves a gap doesn't" {
  (crayon, width) = each((Crayon.red, 24), (Crayon.black, 9))
  for gap in 0..=width + 5 {
    for shift in 0..9 {
      // It's a 9, whose end comes up to its stem.
      nine = stroke_round(crayon, [(0, 200), (0, -100), (-100, -100), (-100, shift), (-gap, shift)])
      color = color_at(coats_of(stroke_parts(nine)), vector(-50.0, -50.0))
      if gap <= width { expect color == crayon.color }
      if gap >= width + 2 { expect color == water }
    }
  }
}

test "a loop stays filled when the stroke goes back round it the other way" {
  there = [(0, 0), (100, 0), (100, 100), (0, 100), (0, 0)]
  stroke =
    stroke_round(:red, each(there + there.reversed(), there + there.reversed() + [(-200, 0)]))
  expect color_at(coats_of(stroke_parts(stroke)), vector(50.0, 50.0)) == Crayon.red.color
}

test "two passes whose outlines meet keep the ink between them" {
  hairpin = stroke_round(:red, [(-200, 0), (100, 0), (100, 20), (0, 20)])
  expect color_at(coats_of(stroke_parts(hairpin)), vector(50.0, 10.0)) == ink
}

// Drawings for the tests.
import json
import random
import ./doodle { Crayon, Doodle, Stroke, most_points }
import ./plane { Vector, direction, vector }

// Each of these is one stroke that ends near its start.
pub const box: List<(Int, Int)> = [(-100, -70), (100, -70), (100, 70), (-100, 70), (-100, -60)]
pub const triangle: List<(Int, Int)> = [(0, -90), (120, 80), (-120, 80), (-5, -80)]

// The text that the browser's storage has for a sketch.
pub fn saved_sketch(strokes: [List<(Int, Int)>], crayon: Crayon = :red) -> Text {
  texts = strokes.map(points => json.fill(`{"crayon":?,"points":?}`, crayon.name, points))
  `{"strokes":[` + texts.join(",") + "]}"
}

// It goes through the saved form, so its strokes have just these points.
pub fn doodle_of(strokes: [List<(Int, Int)>], crayon: Crayon = :red) -> Doodle {
  json.decode<Doodle>(saved_sketch(strokes, crayon))
}

// A stroke that's drawn, so a point is skipped if it's too near the last.
pub fn stroke_through(points: [(Int, Int)]) -> Stroke {
  var stroke = Stroke(:red, vector(F64(points[0].0), F64(points[0].1)))
  for (x, y) in points { stroke.extend_to(vector(F64(x), F64(y)), most_points) }
  stroke
}

fn between(edit dice: random.Rng, low: F64, high: F64) -> F64 { low + dice.float() * (high - low) }

// A slow or a fast stroke that curls, turns corners and doubles back.
pub fn scribble(edit dice: random.Rng) -> Stroke {
  var point = vector(between(edit dice, -60.0, 60.0), between(edit dice, -60.0, 60.0))
  var heading = between(edit dice, 0.0, 6.3), curl = between(edit dice, -0.5, 0.5)
  var stroke = Stroke(Crayon.all[dice.below(Crayon.all.size)], point)
  step = [6.0, 8.0, 15.0, 50.0][dice.below(4)]
  for _ in 0..dice.below(60) {
    match dice.below(20) {
      0 => heading += between(edit dice, 0.0, 6.3)
      1 => heading += 3.14
      2 | 3 => curl = between(edit dice, -0.5, 0.5)
      else => heading += curl
    }

    point += direction(heading) * step
    stroke.extend_to(point, most_points)
  }

  stroke
}

pub fn spot_near(edit dice: random.Rng, track: [Vector]) -> Vector {
  track[dice.below(track.size)]
    + direction(between(edit dice, 0.0, 6.3)) * between(edit dice, 0.0, 30.0)
}

// Drawings for the tests. They go through the saved form, so each has just the points that it's
// given, and the tests would notice if a sketch that was saved that way stopped opening.
import json
import ./doodle { Crayon, Doodle }

// Each of these is one stroke that ends near its start.
pub const box: List<(Int, Int)> = [(-100, -70), (100, -70), (100, 70), (-100, 70), (-100, -60)]
pub const triangle: List<(Int, Int)> = [(0, -90), (120, 80), (-120, 80), (-5, -80)]

// The text that the browser's storage has for a sketch.
pub fn saved_sketch(strokes: [List<(Int, Int)>], crayon: Crayon = :red) -> Text {
  texts = strokes.map(points => json.fill(`{"crayon":?,"points":?}`, crayon.name, points))
  `{"strokes":[` + texts.join(",") + "]}"
}

pub fn doodle_of(strokes: [List<(Int, Int)>], crayon: Crayon = :red) -> Doodle {
  json.decode<Doodle>(saved_sketch(strokes, crayon))
}

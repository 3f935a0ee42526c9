import json
import ./sketches { stroke_through }

test "a stroke stays on the pad, skips a tremble, and stops when its crayon runs out" {
  var stroke = stroke_through([(0, 0), (2, 2), (900, -900)])
  expect stroke.points == [(0, 0), (280, -210)]
  stroke.extend_to(vector(50.0, 50.0), 2)
  expect stroke.points.size == 2 and Doodle { strokes: [stroke] }.room_left() == 2498
}

test "a saved stroke is refused if it has no points" {
  expect json.try_decode<Stroke>(`{"crayon":"red","points":[[1,2]]}`) is not none
  expect json.try_decode<Stroke>(`{"crayon":"red","points":[]}`) is none
}

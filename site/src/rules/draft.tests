import random
import ./coloring { stroke_parts }
import ./doodle { most_points }
import ./plane { vector }
import ./sketches { scribble }

test "a stroke that's being drawn looks just as it will when the pointer lifts" (seed: u32) {
  var dice = random.new(seed)
  model = scribble(edit dice)
  track = model.track() + scribble(edit dice).track()
  var draft = Draft(model.crayon, track[0])
  for point in track {
    draft.extend_to(point, 100)
    expect draft.parts() == stroke_parts(draft.stroke)
  }
}

test "a stroke that uses all the crayons keeps few enough points to be filled at every move" {
  var draft = Draft(each(Crayon.red, Crayon.black), Vector.zero())
  for i in 1..most_points {
    draft.extend_to(
      vector((F64(i) * 0.31).cos() * 260.0, (F64(i) * 0.27).sin() * 190.0),
      most_points,
    )
  }

  expect Curve.along(draft.stroke.track()).samples.size > 15_000 and draft.curve.samples.size < 1000
  expect draft.parts() == stroke_parts(draft.stroke)
}

// On a lattice, many points coincide, line up or are equally far from the ball.
test "a stroke that goes over and over the same few points can still be drawn" (seed: u32) {
  var dice = random.new(seed)
  (pitch, count) = (5 + dice.below(24), 2 + dice.below(5))
  var draft = Draft(if dice.below(2) == 0 { :red } else { :black }, Vector.zero())
  for _ in 0..dice.below(40) {
    point = vector(F64(dice.below(count) * pitch), F64(dice.below(count) * pitch))
    draft.extend_to(point, most_points)
  }

  expect draft.parts() == stroke_parts(draft.stroke)
}

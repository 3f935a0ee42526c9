fn covers(part: Part, x: F64, y: F64) -> Bool { Silhouette.of([part]).covers(vector(x, y)) }

test "a filled shape covers its inside, but not a notch" {
  cup = patch("M 0 0 L 50 0 L 50 150 L 150 150 L 150 0 L 200 0 L 200 200 L 0 200 Z", "red")
  expect covers(cup, 25.0, 50.0) and covers(cup, 100.0, 175.0)
  expect not covers(cup, 100.0, 50.0) and not covers(cup, -20.0, 50.0)
}

test "an oval is round, and not a box or a diamond" {
  ball = patch(oval(0, 0, 200, 100), "red")
  expect covers(ball, 135.0, 68.0) and covers(ball, -135.0, -68.0)
  expect not covers(ball, 165.0, 85.0)
}

test "a line covers only what's near it, and not the gap where the pen was lifted" {
  dashes = line("M 0 0 Q 50 100 100 0 M 200 0 L 300 0", "red", 10.0)
  expect covers(dashes, 50.0, 50.0) and covers(dashes, 250.0, 12.0)
  expect not covers(dashes, 50.0, 20.0) and not covers(dashes, 250.0, 14.0)
  expect not covers(dashes, 150.0, 0.0)
}

test "the middle of a star is filled, as a browser draws it" {
  star = patch("M 0 -200 L 118 162 L -190 -62 L 190 -62 L -118 162 Z", "red")
  expect covers(star, 0.0, 0.0)
}

import ./sketches { box, doodle_of }

fn crowd_of(eyes: [(Int, Int, Int)]) -> Crowd {
  Crowd(eyes.map(((x, y, radius)) => Socket { x, y, radius }))
}

// The box hangs 2.5 times as large as it's drawn, and with the dots, 1.25 times.
const plain = doodle_of([box])
const dotted = doodle_of([box, [(-200, -140)], [(200, 140)]])

test "a hat moves the eyes down with the drawing" {
  // The drawing is now 280 high, and its middle is 70 further up the pad.
  hatted = doodle_of([box, [(0, -70), (0, -210)]])
  expect refitted(crowd_of([(-101, -51, 45), (100, 0, 30)]), plain, hatted)
    == crowd_of([(-51, 62, 23), (50, 88, 15)])
}

test "sizes stay from 10 to 120" {
  expect refitted(crowd_of([(0, 0, 12)]), plain, dotted) == crowd_of([(0, 0, 10)])
  expect refitted(crowd_of([(0, 0, 70)]), dotted, plain) == crowd_of([(0, 0, 120)])
}

test "an older eye keeps its size, and a later one is shrunk or comes off" {
  small = (0, 0, 10)
  large = (50, 0, 40)
  expect refitted(crowd_of([small, large]), plain, dotted) == crowd_of([(0, 0, 10), (25, 0, 15)])
  expect refitted(crowd_of([large, small]), plain, dotted) == crowd_of([(25, 0, 20)])
}

test "an eye comes off with the stroke that it was on, and takes no room from the others" {
  eared = doodle_of([box, [(100, 0), (200, 0)]])
  expect refitted(crowd_of([(130, 0, 40), (60, 0, 30)]), eared, plain) == crowd_of([(215, 0, 45)])

  // This one would land 500 from the middle, which is further than an eye can be.
  expect refitted(crowd_of([(250, 175, 40)]), dotted, plain) == Crowd()
}

// Two dots give the box any bounds. The eye is inside the box, so it never comes off.
test "an eye stays on its spot of the pad, wherever the doodle's bounds go" (
  corners: ((i8, i8), (i8, i8)),
  spot: (i8, i8),
  radius: u8,
) {
  (left, top) = (-100 - Int(corners.0.0).abs(), -70 - Int(corners.0.1).abs())
  (right, bottom) = (100 + Int(corners.1.0).abs(), 70 + Int(corners.1.1).abs())
  grown = doodle_of([box, [(left, top)], [(right, bottom)]])
  (x, y, size) = (Int(spot.0), Int(spot.1), 10 + Int(radius) % 111)
  [eye] = refitted(crowd_of([(x, y, size)]), plain, grown).eyes else panic("it's inside the box")

  scale = min(500.0 / F64(right - left), 350.0 / F64(bottom - top))
  expect F64(eye.socket.x).is_near((F64(x) / 2.5 - F64(left + right) / 2.0) * scale, 0.500001)
  expect F64(eye.socket.y).is_near((F64(y) / 2.5 - F64(top + bottom) / 2.0) * scale, 0.500001)
  expect F64(eye.socket.radius).is_near(max(F64(size) / 2.5 * scale, 10.0), 0.500001)
}

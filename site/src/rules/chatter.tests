import math { pi }
import ./body { home }
import ./perch { Side }
import ./plane { vector }
import ./poses { five_moods, toast_of, two_moods }
import ./sighting { sightings_of }

fn seen(looks: [(Int, Int)]) -> List<Sighting> { sightings_of(toast_of(looks).crowd.faces()) }

fn said(chatter: Chatter) -> List<Text> {
  readings = chatter.bubbles.map(bubble => bubble.sighting.reading)
  readings.map(reading => "{reading.expression.title} {reading.strength}")
}

test "the three strongest faces that aren't bored get the bubbles" {
  var chatter = Chatter()
  expect chatter.hear(seen(five_moods), Body {}) == [3, 4, 1]
  expect said(chatter) == ["Despair 100", "Shock 95", "Suspicion 90"]
}

test "between equally strong faces, those with the oldest eyes get the bubbles" {
  var chatter = Chatter()
  expect chatter.hear(seen(List.filled(10, (0, 0))), Body {}) == [0, 1, 2]
}

test "a bubble isn't changed or pushed out by a stronger face, even its own" {
  var chatter = Chatter()
  _ = chatter.hear(seen([(80, 0), (80, 0), (0, 20), (0, 20)]), Body {})
  before = copy chatter.bubbles
  expect chatter.hear(seen(five_moods), Body { angle: 1.0 }) == [3]
  expect chatter.bubbles[..2] == before

  chatter.pop(1)
  expect chatter.hear(seen(five_moods), Body {}) == [4]
  expect said(chatter) == ["Suspicion 80", "Despair 100", "Shock 95"]
}

test "a bubble reaches for its face, wherever the figure has swung and turned to" {
  var chatter = Chatter()
  _ = chatter.hear(seen(two_moods), Body { position: home + vector(100.0, -150.0), angle: pi })

  // Upside down, A and B are at (525, 340), and C and D at (395, 220).
  [despair, suspicion] = chatter.bubbles.map(bubble => bubble.perch) else panic("there are two")
  expect (despair.narrow.tip - vector(525.0, 370.0)).length() < 0.01
  expect despair.lane == 2 and despair.narrow.is_below and despair.narrow.lean == :right
  expect (suspicion.narrow.tip - vector(395.0, 190.0)).length() < 0.01
  expect suspicion.lane == 0 and not suspicion.narrow.is_below and suspicion.narrow.lean == :left
}

test "in a wide tank a bubble goes to its face's side, unless the face has swung out there" {
  // The faces' middles are 65 to the left and the right of the figure's.
  (x, sides) = each(
    (360.0, [Side.left, Side.right]),
    (275.0, [Side.left, Side.right]),
    (274.0, [Side.right, Side.right]),
    (100.0, [Side.right, Side.right]),
    (446.0, [Side.left, Side.left]),
    (620.0, [Side.left, Side.left]),
  )

  var chatter = Chatter()
  _ = chatter.hear(seen(two_moods), Body { position: vector(x, 410.0) })
  expect chatter.bubbles.map(bubble => bubble.perch.wide.side) == sides
  expect chatter.bubbles.map(bubble => bubble.perch.wide.face_middle)
    == [vector(x - 65.0, 330.0), vector(x + 65.0, 450.0)]
}

test "wherever the figure is, three faces get three lanes" (x: i16, y: i16, angle: i8) {
  var chatter = Chatter()
  _ = chatter.hear(seen(five_moods), Body { position: vector(F64(x), F64(y)), angle: F64(angle) })
  expect Set.of(chatter.bubbles.map(bubble => bubble.perch.lane)).size == 3
}

import ./eye { Socket }
import ./poses { row_of }

fn described(eyes: [Eye]) -> Text {
  reading = read_eyes(eyes) else return "nothing"
  "{reading.expression.title} {reading.strength}"
}

fn named(looks: [(Int, Int)]) -> Text { described(row_of(looks)) }

test "each pose has its name" {
  expect named([(0, 100), (0, 100)]) == "Boredom 100"
  expect named([(-100, 0), (-100, 0)]) == "Suspicion 100"
  expect named([(-71, 71), (-71, 71)]) == "Guilt 100"
  expect named([(71, -71), (71, -71)]) == "Innocence 100"
  expect named([(0, -100), (0, -100)]) == "Exasperation 100"
  expect named([(0, 0), (0, 0)]) == "Shock 100"
  expect named([(-71, 71), (71, 71)]) == "Despair 100"
  expect named([(71, 71), (-71, 71)]) == "Scheming 100"
  expect named([(71, -71), (-71, -71)]) == "Longing 100"
  expect named([(100, 0), (-100, 0)]) == "Focus 100"
  expect named([(-100, 0), (100, 0)]) == "Vacancy 100"
  expect named([(0, -100), (0, 100)]) == "Delirium 100"
}

test "a mirror image counts, but two eyes that disagree about the side don't" {
  expect named([(100, 0), (100, 0)]) == "Suspicion 100"
  expect named([(0, 100), (0, -100)]) == "Delirium 100"
  expect named([(-71, -71), (71, -71)]) == "nothing"
}

test "the pupil that's furthest from the pose sets the strength" {
  expect named([(3, 4), (-9, 12)]) == "Shock 85"
  expect named([(0, 0), (25, 0)]) == "Shock 75"
  expect named([(0, 0), (26, 0)]) == "nothing"
}

test "every eye has to join in" {
  expect named([(100, 0), (100, 0), (-100, 0), (-90, 0)]) == "Focus 90"
  expect named([(100, 0), (-100, 0), (-100, 0), (-100, 0)]) == "nothing"
}

test "an eye on the midline may take either side" {
  expect named([(100, 0), (each(100, -100), 0), (-100, 0)]) == "Focus 100"
}

test "an eye is on the midline within half its radius of it, and no further" {
  var eyes = row_of([(100, 0), (100, 0), (-100, 0)])
  eyes[1].socket.x = -180
  expect described(eyes) == "Focus 100"
  eyes[1].socket.x = -179
  expect described(eyes) == "nothing"
}

test "pupils that each suit a name don't get it unless they suit it together" {
  expect named([(-100, 0), (100, 0), (-100, 0)]) == "nothing"
  expect named([(0, -100), (0, 100), (0, -100), (0, 100)]) == "nothing"
  expect named([(0, 100), (0, 100), (0, 100)]) == "Boredom 100"
}

test "left and right go by where the eyes are, and not by which was stuck on first" {
  expect described(row_of([(100, 0), (-100, 0)]).reversed()) == "Focus 100"
}

test "one eye, or a stack of them, can't cross" {
  expect named([]) == "nothing"
  expect named([(100, 0)]) == "Suspicion 100"
  expect named([(each(-71, 71), 71)]) == "Guilt 100"

  var stack = row_of([(100, 0), (-100, 0)])
  stack[1].socket = Socket { x: stack[0].socket.x + 10, y: 100, radius: 40 }
  expect described(stack) == "nothing"
}

test "no face fits two expressions" (a: (i8, i8), b: (i8, i8)) {
  eyes = row_of([(Int(a.0), Int(a.1)), (Int(b.0), Int(b.1))])
  expect Expression.all.count(expression => strength_of(expression, eyes) >= faintest) <= 1
}

test "a new eye has no expression yet" {
  expect described([Eye { socket: Socket { x: 0, y: 0, radius: 40 } }]) == "nothing"
}

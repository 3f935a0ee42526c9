import json

const moment = 1.0 / 480.0

fn eye_at(x: Coordinate, radius: Radius = 40) -> Eye {
  Eye { socket: Socket { x, y: 0, radius }, pupil: Pupil {} }
}

// Carries the eye for some moments on a body that keeps its speed and its spin, and counts the
// hits.
fn carry(edit eye: Eye, take body: Body, moments: Int, size: PupilSize = :usual) -> Int {
  var hits = 0
  for _ in 0..moments {
    before = copy body
    body.position += body.velocity * moment
    body.angle += body.spin * moment
    if eye.advance(size, moment, before, body) > 0.0 { hits += 1 }
  }

  hits
}

test "a pupil falls, bounces a few times and comes to rest at the bottom" {
  var eye = eye_at(0, radius: each(10, 40, 120))
  expect not eye.is_at_rest()
  expect 1 <= carry(edit eye, Body {}, 960) <= 8
  expect eye.is_at_rest() and eye.pupil.place.y.is_near(0.48, 0.001)
}

test "a pupil is left behind when its eye is jerked aside" {
  var eye = eye_at(0)
  size = each(PupilSize.usual, PupilSize.beady)
  _ = carry(edit eye, Body { velocity: vector(600.0, 0.0) }, 12, size)

  // The eye has gone 15 units, of its radius of 40.
  expect eye.pupil.place.point(size).x.is_near(-0.375, 0.01)
}

test "a pupil meets the rim when its edge gets there" {
  (size, room) = each((PupilSize.beady, 28.0), (PupilSize.usual, 19.2), (PupilSize.huge, 10.0))
  var eye = eye_at(0), body = Body { velocity: vector(480.0, 0.0) }, moments = 1

  // The eye goes one unit in each moment.
  while carry(edit eye, body, 1, size) == 0 { moments += 1 }
  expect F64(moments).is_near(room, 1.1)
}

test "on a spinning body, each pupil is flung outward from its own spot" {
  var left = eye_at(-150), right = eye_at(150)
  _ = carry(edit left, Body { spin: 20.0 }, 2400)
  _ = carry(edit right, Body { spin: 20.0 }, 2400)
  expect left.pupil.place.x < -0.45 and right.pupil.place.x > 0.45
}

test "on a figure that's upside down, the pupil sinks to the top of its eye" {
  var eye = eye_at(0)
  _ = carry(edit eye, Body { angle: tau / 2.0 }, 960)
  expect eye.pupil.place.y < -0.47
}

test "a pupil that's let go on the rim rolls down it without slipping" {
  var eye = eye_at(0)
  eye.pupil.place = Place.nearest(-0.5, 1.0)
  size = each(PupilSize.all)
  expect carry(edit eye, Body {}, 60, size) == 0
  expect eye.pupil.velocity.x > 30.0

  edge_speed = eye.pupil.spin * size.radius * 40.0
  expect edge_speed.is_near(eye.pupil.velocity.length(), 1.0)
  expect 0.1 < eye.pupil.roll < 1.0
}

test "a fast pupil whirls over the top of its eye" {
  var eye = eye_at(0), highest = 1.0
  eye.pupil = Pupil { place: Place.nearest(0.0, 1.0), velocity: vector(900.0, 0.0) }
  for _ in 0..120 {
    _ = carry(edit eye, Body {}, 1)
    highest = min(highest, eye.pupil.place.y)
  }

  expect highest < -0.47
}

test "an eye is saved with its pupil's place, and without its speed" {
  var eye = eye_at(5)
  _ = carry(edit eye, Body { velocity: vector(600.0, 0.0) }, 12)
  saved = json.decode<Eye>(json.encode(eye))
  expect saved.socket == eye.socket and saved.pupil.place == eye.pupil.place
  expect saved.pupil.velocity == vector(0.0, 0.0)
}

import json
import ./plane { vector }

const first = Socket { x: 0, y: 0, radius: 40 }

test "an eye may touch another, but not lie over it" {
  var face = Face([first])
  expect not face.stick(Socket { x: 30, y: 40, radius: 11 })
  expect face.stick(Socket { x: 30, y: 40, radius: 10 })
  expect face.eyes.size == 2
}

test "an eye is shrunk to the room that there is" {
  face = Face([first])
  expect face.fit(200, 0, 60)?.radius == 60
  expect face.fit(75, 0, 60)?.radius == 35
  expect face.fit(49, 0, 60) is none
}

test "the packet runs out" {
  face = Face(List.filled_by(35, i => Socket { x: i * 20 - 350, y: 0, radius: 10 }))
  expect face.eyes.size == 30 and face.is_full()
}

test "peeling takes off the eye that's under a spot" {
  second = Socket { x: 100, y: 0, radius: 20 }
  var face = Face([first, second])
  expect face.eye_at(vector(60.0, 0.0)) is none
  face.peel(face.eye_at(vector(-25.0, 25.0)) else panic("the first eye is there"))
  expect face.eyes.map(eye => eye.socket) == [second]
}

test "a saved face is refused if its eyes overlap" {
  saved = json.encode(Face([first, Socket { x: 100, y: 0, radius: 20 }]))
  expect json.try_decode<Face>(saved) is not none
  expect json.try_decode<Face>(saved.replace("100", "50")) is none
}

import json
import ./plane { vector }

const first = Socket { x: 0, y: 0, radius: 40 }

test "an eye may touch another, but not lie over it" {
  var crowd = Crowd([first])
  expect not crowd.stick(Socket { x: 30, y: 40, radius: 11 })
  expect crowd.stick(Socket { x: 30, y: 40, radius: 10 })
  expect crowd.eyes.size == 2
}

test "an eye is shrunk to the room that there is" {
  crowd = Crowd([first])
  expect crowd.fit(200, 0, 60)?.radius == 60
  expect crowd.fit(75, 0, 60)?.radius == 35
  expect crowd.fit(49, 0, 60) is none
}

test "the packet runs out" {
  crowd = Crowd(List.filled_by(35, i => Socket { x: i * 20 - 350, y: 0, radius: 10 }))
  expect crowd.eyes.size == 30 and crowd.is_full()
}

test "peeling takes off the eye that's under a spot" {
  second = Socket { x: 100, y: 0, radius: 20 }
  var crowd = Crowd([first, second])
  expect crowd.eye_at(vector(60.0, 0.0)) is none
  crowd.peel(crowd.eye_at(vector(-25.0, 25.0)) else panic("the first eye is there"))
  expect crowd.eyes.map(eye => eye.socket) == [second]
}

test "a saved crowd is refused if its eyes overlap" {
  saved = json.encode(Crowd([first, Socket { x: 100, y: 0, radius: 20 }]))
  expect json.try_decode<Crowd>(saved) is not none
  expect json.try_decode<Crowd>(saved.replace("100", "50")) is none
}

test "resizing the pupils moves no eye, and every face has the new size" (
  sockets: List<Socket>,
  size: PupilSize,
) {
  var crowd = Crowd(sockets)
  crowd.resize_pupils(size)
  expect crowd.sockets() == Crowd(sockets).sockets()
  expect crowd.pupil_size == size and crowd.faces().all(face => face.pupil_size == size)
}

// All the eyes that are stuck on a figure, and the size of their pupils.
import json { Json }
import ./body { Body }
import ./eye { Coordinate, Eye, Radius, Socket, smallest_radius }
import ./grouping { group_into_faces, is_some_of }
import ./place { PupilSize }
import ./plane { Vector }

part proofs/crowd

pub const most_eyes = 30

// No eye lies over another, where it would hide a pupil or seem to hold two.
pub type Crowd { pub readonly eyes: List<Eye>, pub readonly pupil_size: PupilSize = :usual }
  claim @eyes.size <= most_eyes
  // allow(slow-guard): A crowd has no more than 30 eyes.
  claim every later in 0..@eyes.size {
    every earlier in 0..later { are_apart(@eyes[earlier].socket, @eyes[later].socket) }
  }

pub Crowd is Json

// The eyes of a crowd that pull one expression together, as they were at one moment. Unlike a
// crowd, it can't be changed. A saved one is held to a crowd's rules as it's read.
pub type Face { pub readonly eyes: List<Eye>, pub readonly pupil_size: PupilSize = :usual }
  claim @eyes.size <= most_eyes
  // allow(slow-guard): A face has no more than 30 eyes.
  claim every later in 0..@eyes.size {
    every earlier in 0..later { are_apart(@eyes[earlier].socket, @eyes[later].socket) }
  }

pub Face is Json

pub const eyeless_face = Face { eyes: [] }

// A pupil's hit on its rim.
pub data Clack { speed: F64, radius: Radius }

fn are_apart(a: Socket, b: Socket) -> Bool {
  (across, down, radii) = (a.x - b.x, a.y - b.y, a.radius + b.radius)
  across * across + down * down >= radii * radii
}

// Any socket that there's no room for is left out.
pub fn Crowd.new(sockets: [Socket] = [], pupil_size: PupilSize = :usual) -> Crowd {
  claim result.pupil_size == pupil_size

  var crowd = Crowd { eyes: [], pupil_size }
  for socket in sockets { _ = crowd.stick(socket) }
  crowd
}

// The face with the oldest eye comes first.
pub fn Crowd.faces(self) -> List<Face> {
  spec groups = group_into_faces(@sockets())
  claim result.size == groups.size
  claim every i, face in result { identical(face.eyes, groups[i].map(number => @eyes[number])) }
  claim every face in result { face.pupil_size == @pupil_size }

  group_into_faces(@sockets()).map(numbers => @face_of(numbers))
}

fn Crowd.sockets(self) -> List<Socket> { @eyes.map(eye => eye.socket) }

fn Crowd.face_of(self, numbers: [Int]) -> Face {
  proved require is_some_of(numbers, @eyes.size)
  claim identical(result.eyes, numbers.map(number => @eyes[number]))
  claim result.pupil_size == @pupil_size

  Face { eyes: numbers.map(number => @eyes[number]), pupil_size: @pupil_size }
}

pub fn Crowd.is_full(self) -> Bool { @eyes.size == most_eyes }

fn Crowd.has_room_for(self, socket: Socket) -> Bool {
  @eyes.all(eye => are_apart(eye.socket, socket))
}

// The largest eye that fits at a spot, up to the size that's wanted.
pub fn Crowd.fit(self, x: Coordinate, y: Coordinate, wanted: Radius) -> Socket? {
  claim if result is some(socket) {
    socket.x == x and socket.y == y and socket.radius <= wanted and @has_room_for(socket)
  }

  claim if @has_room_for(Socket { x, y, radius: wanted }) { result?.radius == wanted }
  claim every radius: Radius {
    if radius <= wanted and @has_room_for(Socket { x, y, radius }) {
      radius <= (result?.radius else 0)
    }
  }

  for radius in reverse smallest_radius..=wanted {
    socket = Socket { x, y, radius }
    if @has_room_for(socket) { return socket }
  }

  none
}

pub fn Crowd.stick(edit self, socket: Socket) -> Bool {
  claim result == (not old @is_full() and old @has_room_for(socket))
  claim if result { identical(@eyes, old @eyes + [Eye { socket }]) }
  claim if not result { identical(self, old self) }
  claim @pupil_size == old @pupil_size

  if @is_full() or not @has_room_for(socket) { return false }
  @eyes.push(Eye { socket })
  true
}

pub fn Crowd.eye_at(self, spot: Vector) -> Int? { @eyes.find_where(eye => eye.socket.covers(spot)) }

pub fn Crowd.peel(edit self, index: Int) {
  require 0 <= index < @eyes.size
  claim identical(@eyes, old @eyes[..index] + old @eyes[index + 1..])
  claim @pupil_size == old @pupil_size

  _ = @eyes.remove(index)
}

pub fn Crowd.resize_pupils(edit self, size: PupilSize) {
  // Every pupil takes the new size, and no eye comes off, slips or changes size.
  claim @pupil_size == size and @eyes.size == old @eyes.size
  claim every i, eye in old @eyes {
    @eyes[i].socket == eye.socket
      and identical(@eyes[i].pupil.place, eye.pupil.place.resized(old @pupil_size, size))
  }

  before = copy @pupil_size
  for edit eye in @eyes { eye.pupil.place = eye.pupil.place.resized(before, size) }
  @pupil_size = size
}

// Moves every pupil on by a moment, and adds their hits to `clacks`.
pub fn Crowd.advance(edit self, seconds: F64, before: Body, after: Body, edit clacks: List<Clack>) {
  // However the body moves, no eye comes off, slips or changes size.
  claim @eyes.size == old @eyes.size
  claim every i in 0..@eyes.size { @eyes[i].socket == old @eyes[i].socket }
  claim @pupil_size == old @pupil_size

  for edit eye in @eyes {
    speed = eye.advance(@pupil_size, seconds, before, after)
    if speed > 0.0 { clacks.push(Clack { speed, radius: eye.socket.radius }) }
  }
}

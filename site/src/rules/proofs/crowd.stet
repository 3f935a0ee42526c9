// The claims on Crowd and the code that sticks eyes on both use `are_apart` and `has_room_for`, so
// a slip in those would pass. This says what they're for, in other words.
part of crowd

import ../expression { read_eyes }

spec fn is_inside(socket: Socket, x: Int, y: Int) -> Bool {
  (x - socket.x) * (x - socket.x) + (y - socket.y) * (y - socket.y) < socket.radius * socket.radius
}

pub proof fn no_point_is_in_two_eyes(crowd: Crowd, earlier: Int, later: Int, x: Int, y: Int) {
  require 0 <= earlier < later < crowd.eyes.size

  spec (a, b) = (crowd.eyes[earlier].socket, crowd.eyes[later].socket)
  claim not (is_inside(a, x, y) and is_inside(b, x, y))

  if is_inside(a, x, y) and is_inside(b, x, y) {
    triangle_inequality(x - a.x, y - a.y, a.radius, x - b.x, y - b.y, b.radius)
  }
}

// Whether both eyes hold the point between their middles that divides the way as their radii do.
// Everything is scaled up, to keep that point whole.
spec fn share_a_point(a: Socket, b: Socket) -> Bool {
  scale = a.radius + b.radius
  (x, y) = (a.x * b.radius + b.x * a.radius, a.y * b.radius + b.y * a.radius)
  is_inside_scaled(a, scale, x, y) and is_inside_scaled(b, scale, x, y)
}

spec fn is_inside_scaled(socket: Socket, scale: Int, x: Int, y: Int) -> Bool {
  (across, down, radius) = (x - socket.x * scale, y - socket.y * scale, socket.radius * scale)
  across * across + down * down < radius * radius
}

pub proof fn only_an_overlap_shrinks_an_eye(crowd: Crowd, larger: Socket, wanted: Radius) {
  require (crowd.fit(larger.x, larger.y, wanted)?.radius else 0) < larger.radius <= wanted
  claim any eye in crowd.eyes { share_a_point(eye.socket, larger) }

  prove every eye in crowd.eyes {
    are_apart(eye.socket, larger) or share_a_point(eye.socket, larger)
  }
}

// If (a, b) is shorter than r, and (c, d) than s, then their ends are less than r + s apart.
proof fn triangle_inequality(a: Int, b: Int, r: Int, c: Int, d: Int, s: Int) {
  require r > 0, s > 0, a * a + b * b < r * r, c * c + d * d < s * s
  claim (c - a) * (c - a) + (d - b) * (d - b) < (r + s) * (r + s)

  (dot, cross) = (a * c + b * d, a * d - b * c)

  // This is Lagrange's identity, which keeps the dot product under r * s.
  prove dot * dot + cross * cross == (a * a + b * b) * (c * c + d * d)
  products_grow(a * a + b * b, r * r, c * c + d * d, s * s)
  leg_is_shorter(dot, cross, r * s)
}

proof fn products_grow(a: Int, more_than_a: Int, b: Int, more_than_b: Int) {
  require 0 <= a < more_than_a, 0 <= b < more_than_b
  claim a * b < more_than_a * more_than_b
}

proof fn leg_is_shorter(leg: Int, other_leg: Int, length: Int) {
  require length > 0, leg * leg + other_leg * other_leg < length * length
  claim leg.abs() < length
}

spec fn is_in(eye: Eye, face: Face) -> Bool {
  any it in face.eyes { it.socket == eye.socket }
}

pub proof fn every_eye_is_in_exactly_one_face(crowd: Crowd, number: Int) {
  require 0 <= number < crowd.eyes.size

  spec (eye, faces) = (crowd.eyes[number], crowd.faces())
  claim any face in faces {
    any it in face.eyes { identical(it, eye) }
  }

  claim every later in 0..faces.size {
    every earlier in 0..later {
      not (is_in(eye, faces[earlier]) and is_in(eye, faces[later]))
    }
  }

  groups = group_into_faces(crowd.sockets())
  prove every i, other in crowd.eyes { (other.socket == eye.socket) == (i == number) }
  prove every i, face in faces { not is_in(eye, face) or groups[i].has(number) }
}

pub proof fn a_face_has_only_the_crowds_eyes(crowd: Crowd) {
  claim every face in crowd.faces() {
    face.eyes.size > 0 and every eye in face.eyes {
      any it in crowd.eyes { identical(it, eye) }
    }
  }
}

// Whatever the other pupils do, a face is the same eyes with the same name and strength.
pub proof fn other_pupils_have_no_say(before: Crowd, after: Crowd, number: Int) {
  require after.eyes.size == before.eyes.size and 0 <= number < before.faces().size
  require every i, eye in before.eyes { after.eyes[i].socket == eye.socket }
  require every i, eye in before.eyes {
    not is_in(eye, before.faces()[number]) or identical(after.eyes[i], eye)
  }

  claim after.faces().size == before.faces().size
  claim read_eyes(after.faces()[number].eyes) == read_eyes(before.faces()[number].eyes)

  prove identical(after.sockets(), before.sockets())
  prove identical(after.faces()[number].eyes, before.faces()[number].eyes)
}

pub proof fn motion_never_changes_faces(before: Crowd, after: Crowd) {
  require after.eyes.size == before.eyes.size
  require every i, eye in before.eyes { after.eyes[i].socket == eye.socket }
  claim after.faces().size == before.faces().size
  claim every i, face in before.faces() {
    after.faces()[i].eyes.map(eye => eye.socket) == face.eyes.map(eye => eye.socket)
  }
}

// A googly eye, and how its pupil moves.
//
// Nothing here tells a pupil that it's being shaken. It's a free disk that falls through the
// stage, while its eye is carried about by the body and runs into it. So each pupil feels the
// motion of its own spot, and two on a spinning figure are thrown opposite ways.
import json { Json }
import math { tau }
import ./body { Body, gravity }
import ./place { Place, PupilSize, play }
import ./plane { Vector, limited, turned, vector }

pub const smallest_radius = 10
pub const largest_radius = 120
pub const reach = 400

pub type Radius = Int where smallest_radius <= it <= largest_radius
pub type Coordinate = Int where -reach <= it <= reach

// Where an eye is stuck on the figure, and how large it is.
pub data Socket { x: Coordinate, y: Coordinate, radius: Radius }

// `place` and `roll` turn with the figure, as they're drawn. The two speeds are against the stage.
pub data Pupil {
  place: Place = place.middle,
  roll: F64 = 0.0,
  velocity: Vector = vector(0.0, 0.0),
  spin: F64 = 0.0,
}

// A new eye's pupil drops from one side. In the middle, it would be a perfect Shock for nothing.
const new_pupil = Pupil { place: Place.nearest(0.14, 0.1) }

// There's no way to write an eye that has no pupil, or two.
pub data Eye { socket: Socket, pupil: Pupil = new_pupil }

pub Socket is Json

pub Pupil is Json {
  skip velocity
  skip spin
}

pub Eye is Json

// How the pupil rubs on the card behind it.
const backing_drag = 0.6
const backing_friction = 45.0

// How it meets the rim. A hit that's slower than `gentle_speed` doesn't bounce, so the pupil rolls.
const rim_friction = 0.3
const gentle_speed = 60.0

pub fn Socket.middle(self) -> Vector { vector(F64(@x), F64(@y)) }

pub fn Socket.covers(self, spot: Vector) -> Bool { (spot - @middle()).length() <= F64(@radius) }

// Cheap eyes are never quite alike, which is what sets a matching pair at odds.
fn Socket.bounciness(self) -> F64 { 0.6 + F64((@x * 7 + @y * 13).floor_mod(17)) / 100.0 }

// Moves the pupil on by a moment, in which the body went from `before` to `after`. Returns how hard
// the pupil hit the rim, as a speed, which is 0 if it didn't.
pub fn Eye.advance(edit self, size: PupilSize, seconds: F64, before: Body, after: Body) -> F64 {
  claim @socket == old @socket

  point = @pupil_point(size, before)
  @pupil.slide(seconds, after.velocity_at(point), after.spin)

  offset = after.spot_at(point + @pupil.velocity * seconds) - @socket.middle()
  wanted = offset / (F64(@socket.radius) * size.roam)
  @pupil.place = Place.nearest(wanted.x, wanted.y)
  if wanted.length() <= play { return 0.0 }

  outward = turned(wanted.normalize_or_zero(), after.angle)
  contact = after.point_at(@socket.middle()) + outward * F64(@socket.radius)
  @pupil.hit_rim(size, @socket, outward, after.velocity_at(contact))
}

fn Eye.pupil_point(self, size: PupilSize, body: Body) -> Vector {
  body.point_at(@socket.middle() + @pupil.place.point(size) * F64(@socket.radius))
}

// The pupil falls, and is dragged a little by the backing that moves and turns behind it.
fn Pupil.slide(edit self, seconds: F64, backing_velocity: Vector, backing_spin: F64) {
  @velocity.y += gravity * seconds
  slip = @velocity - backing_velocity
  @velocity -= slip * (backing_drag * seconds) + limited(slip, backing_friction * seconds)
  @spin -= (@spin - backing_spin) * backing_drag * seconds
  @roll = (@roll + (@spin - backing_spin) * seconds).floor_mod(tau)
}

// The rim stops the pupil or throws it back, and its grip turns sliding into rolling.
fn Pupil.hit_rim(
  edit self,
  size: PupilSize,
  socket: Socket,
  outward: Vector,
  rim_velocity: Vector,
) -> F64 {
  relative = @velocity - rim_velocity
  closing_speed = relative.dot(outward)
  if closing_speed <= 0.0 { return 0.0 }

  is_gentle = closing_speed < gentle_speed
  push = closing_speed * (if is_gentle { 1.0 } else { 1.0 + socket.bounciness() })
  @velocity -= outward * push

  // A rub on a disk's edge changes that edge's speed three times as much as its middle's.
  along = outward.perpendicular()
  disk_radius = size.radius * F64(socket.radius)
  skid = relative.dot(along) + @spin * disk_radius
  rub = (-skid / 3.0).clamp(-rim_friction * push, rim_friction * push)
  @velocity += along * rub
  @spin += 2.0 * rub / disk_radius

  if is_gentle { 0.0 } else { closing_speed }
}

// Whether the pupil lies on the rim with too little motion left to see.
pub fn Eye.is_at_rest(self) -> Bool {
  is_at_bottom = @pupil.place.y > play * 0.998
  is_at_bottom and @pupil.velocity.length() < 6.0
}

// The figure as a rigid body that hangs from a spring. Distances are in the stage's units, and
// times are in seconds. A "spot" is measured on the figure, from its middle, and turns with it.
import math { pi, tau }
import ./plane { Vector, limited, turned, vector }

pub const stage_size = 720.0
pub const gravity = 2000.0

// The spring hangs from here, just above the stage, and holds the figure's middle at `home`.
pub const anchor = vector(stage_size / 2.0, -30.0)
pub const home = vector(stage_size / 2.0, 410.0)

// The body's mass is 1, so each of these forces is also an acceleration.
const spring_stiffness = 42.0
const hand_stiffness = 1100.0
const hand_damping = 42.0
const inertia = 120.0 * 120.0

const drag = 1.1
const spin_drag = 1.3
const top_speed = 4500.0
const top_spin = 24.0

// A figure that's swinging free bounces when its middle is this near the stage's edge.
const glass_margin = 150.0
const glass_bounce = 0.55

pub data Body {
  position: Vector = home,
  velocity: Vector = vector(0.0, 0.0),
  angle: F64 = 0.0,
  spin: F64 = 0.0,
}

// A hand that holds a spot of the figure, and pulls it toward a point on the stage.
pub data Grip { spot: Vector, target: Vector }

pub fn Body.point_at(self, spot: Vector) -> Vector { @position + turned(spot, @angle) }

pub fn Body.spot_at(self, point: Vector) -> Vector { turned(point - @position, -@angle) }

// How fast the part of the body that's at this point of the stage is going.
pub fn Body.velocity_at(self, point: Vector) -> Vector {
  @velocity + (point - @position).perpendicular() * @spin
}

// Moves on by a moment. The spring is tied to `hook`, a spot that's straight above the middle.
pub fn Body.advance(edit self, seconds: F64, hook: Vector, grip: Grip?) {
  @pull(hook, spring_force(@point_at(hook), hook), seconds)
  if grip is some(hand) {
    @pull(hand.spot, @hand_force(hand), seconds)
  } else {
    @bounce_off_glass()
  }

  @velocity.y += gravity * seconds

  @velocity = limited(@velocity * (1.0 - drag * seconds), top_speed)
  @spin = (@spin * (1.0 - spin_drag * seconds)).clamp(-top_spin, top_spin)
  @position += @velocity * seconds
  @angle = (@angle + @spin * seconds + pi).floor_mod(tau) - pi
}

// Sets it spinning as fast as it can, the way that it's already turning.
pub fn Body.twirl(edit self) { @spin = top_spin.copysign(@spin) }

fn Body.pull(edit self, spot: Vector, force: Vector, seconds: F64) {
  @velocity += force * seconds
  @spin += turned(spot, @angle).cross(force) / inertia * seconds
}

// Without the tank's glass, a good throw would take the eyes out of sight.
fn Body.bounce_off_glass(edit self) {
  @velocity = vector(rebound(@position.x, @velocity.x), rebound(@position.y, @velocity.y))
}

fn rebound(position: F64, speed: F64) -> F64 {
  is_leaving = if speed < 0.0 {
    position < glass_margin
  } else {
    position > stage_size - glass_margin
  }

  if is_leaving { -speed * glass_bounce } else { speed }
}

// The spring is cut to suit the hook, so that every figure comes to rest at `home`.
fn spring_force(end: Vector, hook: Vector) -> Vector {
  slack_length = home.y + hook.y - anchor.y - gravity / spring_stiffness
  reach = anchor - end
  reach.normalize_or_zero() * ((reach.length() - slack_length) * spring_stiffness)
}

// A pointer may leave the stage, but the hand stays on it.
fn Body.hand_force(self, grip: Grip) -> Vector {
  target = grip.target.map(number => number.clamp(0.0, stage_size))
  held = @point_at(grip.spot)
  (target - held) * hand_stiffness - @velocity_at(held) * hand_damping
}

// Whether it hangs at home, with too little motion left to see.
pub fn Body.is_at_rest(self) -> Bool {
  is_home = (@position - home).length() < 1.0 and @angle.abs() < 0.005
  is_home and @velocity.length() < 3.0 and @spin.abs() < 0.02
}

// An invisible hand that shakes the toy, for someone who presses a button instead of dragging.
import math { tau }
import random
import ./body { Grip, home }
import ./plane { Vector, direction, turned, vector }

const duration = 1.3

// The hand holds `spot`, and goes round an oval that's `size` across and tipped by `slant`.
pub type Shake { spot: Vector, size: Vector, slant: F64, turns_a_second: F64, age: F64 = 0.0 }

// Each seed gives a different shake.
pub fn Shake.new(seed: Int) -> Shake {
  var dice = random.new(seed)
  Shake {
    spot: direction(dice.float() * tau) * (30.0 + dice.float() * 60.0),
    size: vector(70.0 + dice.float() * 50.0, dice.float() * 120.0 - 60.0),
    slant: dice.float() * tau,
    turns_a_second: 2.0 + dice.float() * 1.5,
  }
}

// Moves the hand on by a frame. It's none once the hand has let go.
pub fn Shake.advance(edit self, seconds: F64) -> Grip? {
  @age += seconds
  if @age > duration { return none }

  phase = @age * @turns_a_second * tau
  offset = turned(vector(phase.sin() * @size.x, phase.cos() * @size.y), @slant)
  Grip { spot: @spot, target: home + @spot + offset }
}

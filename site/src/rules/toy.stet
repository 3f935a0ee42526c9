// A crowd of eyes on a body on a spring.
import ./body { Body, Grip }
import ./crowd { Clack, Crowd }
import ./plane { Vector }

// The physics goes in steps no longer than this, so that it looks the same at any frame rate.
const longest_moment = 1.0 / 480.0

// A hidden tab gets no frames, so a longer gap between two of them counts as this long.
const longest_frame = 0.05

pub data Toy { crowd: Crowd, hook: Vector, body: Body = Body {} }

// Moves on by one frame, and returns the hits of the pupils on their rims.
pub fn Toy.advance(edit self, seconds: F64, grip: Grip?) -> ignorable List<Clack> {
  claim @crowd.eyes.size == old @crowd.eyes.size
  claim every i in 0..@crowd.eyes.size { @crowd.eyes[i].socket == old @crowd.eyes[i].socket }
  claim @crowd.pupil_size == old @crowd.pupil_size

  span = min(seconds, longest_frame)
  moments = (span / longest_moment).ceil().to_int_clamped(low: 0)
  var clacks = List<Clack>()
  for _ in 0..moments {
    before = copy @body
    @body.advance(span / F64(moments), @hook, grip)
    @crowd.advance(span / F64(moments), before, @body, edit clacks)
  }

  clacks
}

pub fn Toy.is_at_rest(self) -> Bool {
  @body.is_at_rest() and @crowd.eyes.all(eye => eye.is_at_rest())
}

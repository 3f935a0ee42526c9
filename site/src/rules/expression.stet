// Names the expression that a set of eyes is making, from where their pupils are and nothing else.
// Up and down are the figure's own, so one that hangs upside down is rolling its eyes.
import ./eye { Eye }
import ./gaze { Gaze, ahead, down, down_left, down_right, left, right, up, up_left, up_right }
import ./place { Place }

part proofs/expression

// Where the eyes on the left of the picture look, and where those on the right do. The mirror image
// of each pose counts too, so suspicion may be of either side.
pub table Expression | title: Str     | left_gaze: Gaze | right_gaze: Gaze {
  boredom            | "Boredom"      | down            | down
  suspicion          | "Suspicion"    | left            | left
  guilt              | "Guilt"        | down_left       | down_left
  innocence          | "Innocence"    | up_right        | up_right
  exasperation       | "Exasperation" | up              | up
  shock              | "Shock"        | ahead           | ahead
  despair            | "Despair"      | down_left       | down_right
  scheming           | "Scheming"     | down_right      | down_left
  longing            | "Longing"      | up_right        | up_left
  focus              | "Focus"        | right           | left
  vacancy            | "Vacancy"      | left            | right
  delirium           | "Delirium"     | up              | down
}

// A perfect pose has a strength of 100, and one that's under this isn't an expression at all.
pub const faintest = 75

pub type Strength = Int where faintest <= it <= 100
pub data Reading { expression: Expression, strength: Strength }

// An eye that's on the face's midline may go along with either side.
type Side = left | middle | right

pub fn read_eyes(eyes: [Eye]) -> Reading? {
  claim if result is some(reading) { reading.strength == strength_of(reading.expression, eyes) }
  claim every other: Expression {
    strength_of(other, eyes) <= (result?.strength else faintest - 1)
  }

  var best: Reading? = none
  for expression in Expression.all {
    strength = Strength.of(strength_of(expression, eyes)) else continue
    if strength > (best?.strength else 0) { best = Reading { expression, strength } }
  }

  best
}

pub fn Expression.needs_two_sides(self) -> Bool { @left_gaze != @right_gaze }

// An expression is only as strong as the pupil that's furthest from its pose.
pub fn strength_of(expression: Expression, eyes: [Eye]) -> Int {
  claim 0 <= result <= 100
  claim every strength in 1..=100 {
    (result >= strength) == strikes_pose(expression, eyes, 100 - strength)
  }

  if eyes.is_empty() or (expression.needs_two_sides() and not has_two_sides(eyes)) { return 0 }
  (on_left, on_right) = (expression.left_gaze, expression.right_gaze)
  as_written = worst_miss(eyes, on_left, on_right)
  in_mirror = worst_miss(eyes, on_right.mirrored(), on_left.mirrored())
  max(0, 100 - min(as_written, in_mirror))
}

fn worst_miss(eyes: [Eye], on_left: Gaze, on_right: Gaze) -> Int {
  claim result >= 0
  claim every leeway in 0..100 {
    (result <= leeway) == all_look(eyes, on_left, on_right, leeway)
  }

  claim every eye in eyes { miss(eye, side_of(eye, eyes), on_left, on_right) <= result }
  claim result == 0
    or any eye in eyes { miss(eye, side_of(eye, eyes), on_left, on_right) == result }

  var worst = 0
  for eye in eyes {
    worst = max(worst, miss(eye, side_of(eye, eyes), on_left, on_right))
  }

  worst
}

fn miss(eye: Eye, side: Side, on_left: Gaze, on_right: Gaze) -> Int {
  claim every leeway in 0..100 {
    (result <= leeway)
      == ((side != :right and looks(eye, on_left, leeway))
        or (side != :left and looks(eye, on_right, leeway)))
  }

  actual = Gaze.of(eye.pupil.place)
  match side {
    :left => actual.distance_to(on_left)
    :right => actual.distance_to(on_right)
    :middle => min(actual.distance_to(on_left), actual.distance_to(on_right))
  }
}

pub fn has_two_sides(eyes: [Eye]) -> Bool {
  claim result == is_two_sided(eyes)

  eyes.any(eye => side_of(eye, eyes) == :left) and eyes.any(eye => side_of(eye, eyes) == :right)
}

// The midline is halfway between the outermost eyes. An eye is on it if it's within half a radius.
fn side_of(eye: Eye, eyes: [Eye]) -> Side {
  claim if any listed in eyes { listed.socket == eye.socket } {
    (result == :left) == is_on_left(eye, eyes) and (result == :right) == is_on_right(eye, eyes)
  }

  var leftmost = eye.socket.x, rightmost = eye.socket.x
  for at, other in eyes {
    invariant every seen in eyes[..at] { leftmost <= seen.socket.x <= rightmost }
    invariant leftmost == eye.socket.x or any seen in eyes { seen.socket.x == leftmost }
    invariant rightmost == eye.socket.x or any seen in eyes { seen.socket.x == rightmost }

    leftmost = min(leftmost, other.socket.x)
    rightmost = max(rightmost, other.socket.x)
  }

  twice_offset = 2 * eye.socket.x - leftmost - rightmost
  if twice_offset.abs() <= eye.socket.radius { return :middle }
  if twice_offset < 0 { :left } else { :right }
}

// The rest of this file says what a strength means, for the claims above. It's kept apart from the
// code that works one out, so that one slip can't change both.

// Whether the face has the eyes for an expression, and every pupil is within `leeway` of its pose,
// or else every pupil is within `leeway` of the mirror image.
spec fn strikes_pose(expression: Expression, eyes: [Eye], leeway: Int) -> Bool {
  (on_left, on_right) = (expression.left_gaze, expression.right_gaze)
  mirror_left = Gaze { x: -on_right.x, y: on_right.y }
  mirror_right = Gaze { x: -on_left.x, y: on_left.y }
  has_the_eyes = if on_left == on_right { eyes.size > 0 } else { is_two_sided(eyes) }
  has_the_eyes
    and (all_look(eyes, on_left, on_right, leeway)
      or all_look(eyes, mirror_left, mirror_right, leeway))
}

spec fn all_look(eyes: [Eye], on_left: Gaze, on_right: Gaze, leeway: Int) -> Bool {
  every eye in eyes {
    (not is_on_right(eye, eyes) and looks(eye, on_left, leeway))
      or (not is_on_left(eye, eyes) and looks(eye, on_right, leeway))
  }
}

// A distance is rounded down, so one that's under `leeway` + 1 will do.
spec fn looks(eye: Eye, aim: Gaze, leeway: Int) -> Bool {
  gaze = Gaze.of(eye.pupil.place)
  (across, downward) = (gaze.x - aim.x, gaze.y - aim.y)
  across * across + downward * downward < (leeway + 1) * (leeway + 1)
}

spec fn is_two_sided(eyes: [Eye]) -> Bool {
  (any eye in eyes { is_on_left(eye, eyes) }) and (any eye in eyes { is_on_right(eye, eyes) })
}

spec fn is_on_left(eye: Eye, eyes: [Eye]) -> Bool {
  2 * eye.socket.x + eye.socket.radius < twice_midline(eyes)
}

spec fn is_on_right(eye: Eye, eyes: [Eye]) -> Bool {
  2 * eye.socket.x - eye.socket.radius > twice_midline(eyes)
}

spec fn twice_midline(eyes: [Eye]) -> Int {
  xs = eyes.map(eye => Int(eye.socket.x))
  (xs.min() else 0) + (xs.max() else 0)
}

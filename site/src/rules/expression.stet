// Names the expression that a set of eyes is making, from where their pupils are and nothing else.
// Up and down are the figure's own, so one that hangs upside down is rolling its eyes.
import ./eye { Eye }
import ./gaze { Gaze, ahead, down, down_left, down_right, left, right, up, up_left, up_right }
import ./place { Place }

// Where the eyes on the left of the picture look, and where those on the right do. The mirror image
// of each pose counts too, so suspicion may be of either side.
pub table Expression | title: Str     | left_gaze: Gaze | right_gaze: Gaze {
  boredom            | "Boredom"      | down            | down
  suspicion          | "Suspicion"    | left            | left
  guilt              | "Guilt"        | down_left       | down_left
  innocence          | "Innocence"    | up_right        | up_right
  exasperation       | "Exasperation" | up              | up
  shock              | "Shock"        | ahead           | ahead
  despair            | "Despair"      | down_left       | down_right
  scheming           | "Scheming"     | down_right      | down_left
  longing            | "Longing"      | up_right        | up_left
  focus              | "Focus"        | right           | left
  vacancy            | "Vacancy"      | left            | right
  delirium           | "Delirium"     | up              | down
}

// A perfect pose has a strength of 100, and one that's under this isn't an expression at all.
pub const faintest = 75

pub type Strength = Int where faintest <= it <= 100
pub data Reading { expression: Expression, strength: Strength }

// An eye that's on the face's midline may go along with either side.
type Side = left | middle | right

pub fn read_eyes(eyes: [Eye]) -> Reading? {
  claim if result is some(reading) { reading.strength == strength_of(reading.expression, eyes) }
  claim every other: Expression {
    strength_of(other, eyes) <= (result?.strength else faintest - 1)
  }

  var best: Reading? = none
  for expression in Expression.all {
    strength = Strength.of(strength_of(expression, eyes)) else continue
    if strength > (best?.strength else 0) { best = Reading { expression, strength } }
  }

  best
}

pub fn Expression.needs_two_sides(self) -> Bool { @left_gaze != @right_gaze }

// An expression is only as strong as the pupil that's furthest from its pose.
pub fn strength_of(expression: Expression, eyes: [Eye]) -> Int {
  claim 0 <= result <= 100

  if eyes.is_empty() or (expression.needs_two_sides() and not has_two_sides(eyes)) { return 0 }
  (on_left, on_right) = (expression.left_gaze, expression.right_gaze)
  as_written = worst_miss(eyes, on_left, on_right)
  in_mirror = worst_miss(eyes, on_right.mirrored(), on_left.mirrored())
  max(0, 100 - min(as_written, in_mirror))
}

fn worst_miss(eyes: [Eye], on_left: Gaze, on_right: Gaze) -> Int {
  claim result >= 0
  claim every eye in eyes { miss(eye, side_of(eye, eyes), on_left, on_right) <= result }
  claim result == 0
    or any eye in eyes { miss(eye, side_of(eye, eyes), on_left, on_right) == result }

  var worst = 0
  for eye in eyes {
    worst = max(worst, miss(eye, side_of(eye, eyes), on_left, on_right))
  }

  worst
}

fn miss(eye: Eye, side: Side, on_left: Gaze, on_right: Gaze) -> Int {
  actual = Gaze.of(eye.pupil.place)
  match side {
    :left => actual.distance_to(on_left)
    :right => actual.distance_to(on_right)
    :middle => min(actual.distance_to(on_left), actual.distance_to(on_right))
  }
}

pub fn has_two_sides(eyes: [Eye]) -> Bool {
  eyes.any(eye => side_of(eye, eyes) == :left) and eyes.any(eye => side_of(eye, eyes) == :right)
}

// The midline is halfway between the outermost eyes. An eye is on it if it's within half a radius.
fn side_of(eye: Eye, eyes: [Eye]) -> Side {
  var leftmost = eye.socket.x, rightmost = eye.socket.x
  for other in eyes {
    leftmost = min(leftmost, other.socket.x)
    rightmost = max(rightmost, other.socket.x)
  }

  twice_offset = 2 * eye.socket.x - leftmost - rightmost
  if twice_offset.abs() <= eye.socket.radius { return :middle }
  if twice_offset < 0 { :left } else { :right }
}

// A name that doesn't fit the picture would spoil the joke. So this says what anyone would expect
// of each pupil under each name, in the numbers that are drawn, where the rim is at 0.48.
spec fn looks_the_part(expression: Expression, side: Side, place: Place) -> Bool {
  (x, y) = (place.x, place.y)
  is_inward = (side != :left or x > 0.21) and (side != :right or x < -0.21)
  is_outward = (side != :left or x < -0.21) and (side != :right or x > 0.21)
  match expression {
    :boredom => y > 0.35
    :suspicion => x.abs() > 0.35
    :guilt => x.abs() > 0.21 and y > 0.21
    :innocence => x.abs() > 0.21 and y < -0.21
    :exasperation => y < -0.35
    :shock => x.abs() < 0.13 and y.abs() < 0.13
    :despair => is_outward and y > 0.21
    :scheming => is_inward and y > 0.21
    :longing => is_inward and y < -0.21
    :focus => is_inward and x.abs() > 0.35
    :vacancy => is_outward and x.abs() > 0.35
    :delirium => y.abs() > 0.35
  }
}

pub proof fn names_are_deserved(eyes: [Eye], eye: Eye) {
  claim if eyes.is_empty() { read_eyes(eyes) is none }
  claim if read_eyes(eyes) is some(reading) and eyes.has(eye) {
    looks_the_part(reading.expression, side_of(eye, eyes), eye.pupil.place)
  }

  if read_eyes(eyes) is some(reading) and eyes.has(eye) {
    near_pose_looks_the_part(reading.expression, side_of(eye, eyes), eye)
  }
}

proof fn near_pose_looks_the_part(expression: Expression, side: Side, eye: Eye) {
  spec (on_left, on_right) = (expression.left_gaze, expression.right_gaze)
  claim if miss(eye, side, on_left, on_right) <= 25
      or miss(eye, side, on_right.mirrored(), on_left.mirrored()) <= 25 {
    looks_the_part(expression, side, eye.pupil.place)
  }
}

// What a player can count on in a name and its strength.
part of expression

// How far along one axis a named pupil's place is, where the rim is at 0.48. These are worked out
// by hand on purpose, and not from the gazes or `faintest`. A pupil may be 25 hundredths of the way
// from its pose, and each bound gives a little more for rounding.
const far_out = 0.35      // A straight pose is at 100, and 75% of 0.48 is 0.36.
const well_out = 0.21     // A slanted one is at 71, and 46% is 0.22.
const near_middle = 0.13  // Shock is at 0, and 25% is 0.12.

spec fn keeps_to_bounds(percent: Int, offset: F64) -> Bool {
  (percent < 75 or offset > far_out)
    and (percent > -75 or offset < -far_out)
    and (percent < 46 or offset > well_out)
    and (percent > -46 or offset < -well_out)
    and (percent > 25 or offset < near_middle)
    and (percent < -25 or offset > -near_middle)
}

spec fn is_gaze_in_bounds(place: Place) -> Bool {
  keeps_to_bounds(Gaze.of(place).x, place.x) and keeps_to_bounds(Gaze.of(place).y, place.y)
}

// This says less than `is_nearest` does. It's a step for the proofs below, which get lost in the
// division without it.
proof fn gaze_keeps_to_bounds(place: Place) { claim is_gaze_in_bounds(place) }

// A name that doesn't fit the picture would spoil the joke. So this says what anyone would expect
// of each pupil under each name. A place is where a Usual pupil is drawn, and `gazes_are_as_drawn`
// shows that one of another size is drawn at the same share of the way to its rim.
spec fn looks_the_part(expression: Expression, side: Side, place: Place) -> Bool {
  (x, y) = (place.x, place.y)
  is_inward = (side != :left or x > well_out) and (side != :right or x < -well_out)
  is_outward = (side != :left or x < -well_out) and (side != :right or x > well_out)
  match expression {
    :boredom => y > far_out
    :suspicion => x.abs() > far_out
    :guilt => x.abs() > well_out and y > well_out
    :innocence => x.abs() > well_out and y < -well_out
    :exasperation => y < -far_out
    :shock => x.abs() < near_middle and y.abs() < near_middle
    :despair => is_outward and y > well_out
    :scheming => is_inward and y > well_out
    :longing => is_inward and y < -well_out
    :focus => is_inward and x.abs() > far_out
    :vacancy => is_outward and x.abs() > far_out
    :delirium => y.abs() > far_out
  }
}

spec fn true_side(eye: Eye, eyes: [Eye]) -> Side {
  if is_on_left(eye, eyes) { :left } else if is_on_right(eye, eyes) { :right } else { :middle }
}

pub proof fn names_are_deserved(eyes: [Eye]) {
  claim if eyes.is_empty() { read_eyes(eyes) is none }
  claim if read_eyes(eyes) is some(reading) {
    every eye in eyes {
      looks_the_part(reading.expression, true_side(eye, eyes), eye.pupil.place)
    }
  }

  if read_eyes(eyes) is some(reading) {
    prove every eye in eyes {
      looks_the_part(reading.expression, true_side(eye, eyes), eye.pupil.place)
    } by {
      near_pose_looks_the_part(reading.expression, side_of(eye, eyes), eye)
    }
  }
}

// What anyone would expect of two pupils together, under a name that has a mirror image.
spec fn agree(expression: Expression, a: Eye, b: Eye, eyes: [Eye]) -> Bool {
  (here, there) = (a.pupil.place, b.pupil.place)
  match expression {
    :suspicion | :guilt | :innocence => (here.x > 0.0) == (there.x > 0.0)
    :delirium => true_side(a, eyes) == :middle
      or true_side(b, eyes) == :middle
      or ((here.y > 0.0) == (there.y > 0.0)) == (true_side(a, eyes) == true_side(b, eyes))
    else => true
  }
}

pub proof fn pupils_agree(eyes: [Eye]) {
  claim if read_eyes(eyes) is some(reading) {
    every a in eyes {
      every b in eyes { agree(reading.expression, a, b, eyes) }
    }
  }

  prove every eye in eyes { is_gaze_in_bounds(eye.pupil.place) } by {
    gaze_keeps_to_bounds(eye.pupil.place)
  }

  if read_eyes(eyes) is some(reading) { near_poses_are_named(eyes, reading.expression) }
}

// Whether two eyes, the first further left than the second, show what the name is about.
spec fn is_telling_pair(expression: Expression, first: Eye, second: Eye) -> Bool {
  (a, b) = (first.pupil.place, second.pupil.place)
  first.socket.x < second.socket.x and match expression {
    :despair | :vacancy => a.x < -well_out and b.x > well_out
    :scheming | :longing | :focus => a.x > well_out and b.x < -well_out
    :delirium => (a.y < -far_out and b.y > far_out) or (a.y > far_out and b.y < -far_out)
    else => false
  }
}

// So one eye, or a stack of them, can't despair. This doesn't rely on where the midline is.
pub proof fn paired_names_have_a_pair(eyes: [Eye]) {
  claim if read_eyes(eyes) is some(reading) and takes_a_pair(reading.expression) {
    any first in eyes {
      any second in eyes { is_telling_pair(reading.expression, first, second) }
    }
  }

  prove every eye in eyes { is_gaze_in_bounds(eye.pupil.place) } by {
    gaze_keeps_to_bounds(eye.pupil.place)
  }

  if read_eyes(eyes) is some(reading) { near_poses_are_named(eyes, reading.expression) }
}

proof fn near_pose_looks_the_part(expression: Expression, side: Side, eye: Eye) {
  spec (on_left, on_right) = (expression.left_gaze, expression.right_gaze)
  claim if miss(eye, side, on_left, on_right) <= 25
      or miss(eye, side, on_right.mirrored(), on_left.mirrored()) <= 25 {
    looks_the_part(expression, side, eye.pupil.place)
  }

  gaze_keeps_to_bounds(eye.pupil.place)
}

// No face has a claim to two names, so the order of the table never decides one.
pub proof fn poses_are_distinct(eyes: [Eye], one: Expression, other: Expression) {
  claim if strikes_pose(one, eyes, 25) and strikes_pose(other, eyes, 25) { one == other }

  cases one
}

// Nothing that's near enough goes unnamed, or gets another's name.
pub proof fn near_poses_are_named(eyes: [Eye], expression: Expression) {
  claim (read_eyes(eyes)?.expression == expression) == strikes_pose(expression, eyes, 25)

  if read_eyes(eyes) is some(reading) { poses_are_distinct(eyes, expression, reading.expression) }
}

// The album compares strengths, so the nearer of two examples must have the higher one.
pub proof fn nearer_is_stronger(
  expression: Expression,
  nearer: [Eye],
  further: [Eye],
  leeway: Int,
) {
  claim if 0 <= leeway < 100
      and strikes_pose(expression, nearer, leeway)
      and not strikes_pose(expression, further, leeway) {
    strength_of(expression, nearer) > strength_of(expression, further)
  }
}

// A way to go along an axis, where back is left or up.
table Way | sign: Int {
  back    | -1
  neither | 0
  forth   | 1
}

// Whether a place is against the rim in this direction, or with no direction, in the middle.
spec fn points(place: Place, direction: (Way, Way)) -> Bool {
  (across, downward) = direction
  is_slanted = across != :neither and downward != :neither
  is_along(place.x, across, is_slanted) and is_along(place.y, downward, is_slanted)
}

// A pupil on the rim is 0.48 along one axis, or on a slant, 0.48 / sqrt(2) along both. Each range
// is a thousandth wide, and is written out on purpose, as those at the top of this file are.
spec fn is_along(offset: F64, way: Way, is_slanted: Bool) -> Bool {
  (low, high) = if is_slanted { (0.339, 0.34) } else { (0.479, 0.48) }
  match way {
    :back => low <= -offset <= high
    :neither => offset.abs() <= 0.001
    :forth => low <= offset <= high
  }
}

// Each pose as its card describes it, without the table of gazes. `outward` leads away from the
// face's midline, and `aside` is the side that the whole face has chosen.
spec fn direction_in(expression: Expression, outward: Way, aside: Way) -> (Way, Way) {
  inward: Way = if outward == :back { :forth } else { :back }
  match expression {
    :boredom => (:neither, :forth)
    :suspicion => (aside, :neither)
    :guilt => (aside, :forth)
    :innocence => (aside, :back)
    :exasperation => (:neither, :back)
    :shock => (:neither, :neither)
    :despair => (outward, :forth)
    :scheming => (inward, :forth)
    :longing => (inward, :back)
    :focus => (inward, :neither)
    :vacancy => (outward, :neither)
    :delirium => (:neither, if outward == aside { :back } else { :forth })
  }
}

spec fn takes_a_pair(expression: Expression) -> Bool {
  expression is :despair | :scheming | :longing | :focus | :vacancy | :delirium
}

pub proof fn perfect_poses_score_100(eyes: [Eye], expression: Expression, aside: Way) {
  require aside != :neither
  require if takes_a_pair(expression) { is_two_sided(eyes) } else { eyes.size > 0 }
  require every eye in eyes {
    (not is_on_right(eye, eyes) and points(eye.pupil.place, direction_in(expression, :back, aside)))
      or (not is_on_left(eye, eyes)
        and points(eye.pupil.place, direction_in(expression, :forth, aside)))
  }

  claim read_eyes(eyes) == Reading { expression, strength: 100 }

  (on_left, on_right) = gazes_toward(expression, aside)
  prove every eye in eyes {
    (not is_on_right(eye, eyes) and looks(eye, on_left, 0))
      or (not is_on_left(eye, eyes) and looks(eye, on_right, 0))
  } by {
    perfect_pupil_hits(eye, expression, aside)
  }

  prove strikes_pose(expression, eyes, 0)
  near_poses_are_named(eyes, expression)
}

// The table has Innocence looking to the right, and the others to the left.
spec fn gazes_toward(expression: Expression, aside: Way) -> (Gaze, Gaze) {
  (on_left, on_right) = (expression.left_gaze, expression.right_gaze)
  is_as_written = (aside == :forth) == (expression == :innocence)
  if is_as_written { (on_left, on_right) } else { (on_right.mirrored(), on_left.mirrored()) }
}

proof fn perfect_pupil_hits(eye: Eye, expression: Expression, aside: Way) {
  require aside != :neither

  spec gazes = gazes_toward(expression, aside)
  claim if points(eye.pupil.place, direction_in(expression, :back, aside)) {
    looks(eye, gazes.0, 0)
  }

  claim if points(eye.pupil.place, direction_in(expression, :forth, aside)) {
    looks(eye, gazes.1, 0)
  }

  rounds_to_its_gaze(eye.pupil.place, direction_in(expression, :back, aside))
  rounds_to_its_gaze(eye.pupil.place, direction_in(expression, :forth, aside))
}

proof fn rounds_to_its_gaze(place: Place, direction: (Way, Way)) {
  spec is_slanted = direction.0 != :neither and direction.1 != :neither
  spec reach = if is_slanted { 71 } else { 100 }
  claim if points(place, direction) {
    Gaze.of(place).x == direction.0.sign * reach and Gaze.of(place).y == direction.1.sign * reach
  }

  rounds_along(Gaze.of(place).x, place.x, direction.0, is_slanted)
  rounds_along(Gaze.of(place).y, place.y, direction.1, is_slanted)
}

proof fn rounds_along(percent: gaze.Percent, offset: F64, way: Way, is_slanted: Bool) {
  require offset.abs() <= 1.0 and gaze.is_nearest(percent, offset)
  claim if is_along(offset, way, is_slanted) {
    percent == way.sign * (if is_slanted { 71 } else { 100 })
  }
}

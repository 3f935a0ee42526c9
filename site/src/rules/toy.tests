import ./body { home }
import ./expression { Expression, read_eyes }
import ./eye { Radius, Socket }
import ./place { PupilSize }
import ./plane { vector }
import ./shake { Shake }

const frame = 1.0 / 60.0

fn toy_with(radius: Radius, size: PupilSize = :usual) -> Toy {
  sockets = [Socket { x: -130, y: -30, radius }, Socket { x: 130, y: -30, radius }]
  Toy { crowd: Crowd(sockets, size), hook: vector(0.0, -110.0) }
}

// Gives the toy one shake and two seconds to swing, and calls `look` after each frame.
fn shake_once(edit toy: Toy, seed: Int, look: fn(Toy)) {
  var hand = Shake(seed)
  for _ in 0..200 {
    toy.advance(frame, hand.advance(frame))
    look(toy)
  }
}

// A pull to anywhere, for a frame of any length, with a time that may even run backward.
data Yank { spot: (i8, i8), target: (i16, i16), milliseconds: i8 }

test "no yanking loses a pupil or the toy" (radius: Radius, size: PupilSize, yanks: List<Yank>) {
  var toy = toy_with(radius, size)
  for yank in yanks {
    spot = vector(F64(yank.spot.0), F64(yank.spot.1))
    target = vector(F64(yank.target.0), F64(yank.target.1))
    toy.advance(F64(yank.milliseconds) / 1000.0, Grip { spot, target })

    expect (toy.body.position - home).length() < 1200.0
    expect toy.crowd.eyes.size == 2
    for eye in toy.crowd.eyes {
      expect eye.pupil.place.point(size).length() + size.radius <= 1.0
      expect eye.pupil.velocity.length() < 50_000.0
    }
  }
}

test "after a shake it comes to rest, and looks bored" {
  var toy = toy_with(each(10, 40, 120), each(PupilSize.all))
  shake_once(edit toy, each(1, 2, 3), _ => {})
  expect not toy.is_at_rest()

  for _ in 0..15 * 60 { toy.advance(frame, none) }
  expect toy.is_at_rest()
  expect read_eyes(toy.crowd.eyes)?.expression == :boredom
}

test "it swings the same way on a slow screen as on a fast one" {
  var slow = toy_with(40)
  slow.body.position = home + vector(100.0, 100.0)
  var fast = copy slow
  for _ in 0..30 { slow.advance(1.0 / 30.0, none) }
  for _ in 0..144 { fast.advance(1.0 / 144.0, none) }
  expect (slow.body.position - fast.body.position).length() < 2.0
}

fn expressions_in(shakes: Int, radius: Radius = 40, size: PupilSize = :usual) -> Size {
  var toy = toy_with(radius, size), seen = Set<Expression>()
  for seed in 0..shakes {
    if seen.size == Expression.all.size { break }
    shake_once(edit toy, seed, now => {
      if read_eyes(now.crowd.eyes) is some(reading) { seen.add(reading.expression) }
    })
  }

  seen.size
}

test "one shake finds some of the expressions, and many find them all" {
  expect 2 <= expressions_in(1) <= 9
  expect expressions_in(40) == Expression.all.size
}

// Shock is the rarest. A Huge pair's target is smallest, and it hits that in about one shake of 40.
test "all twelve can be caught with pupils of every size, in eyes of any size" {
  expect expressions_in(200, each(10, 40, 120), each(PupilSize.all)) == Expression.all.size
}

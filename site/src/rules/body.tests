const moment = 1.0 / 480.0
const hook = vector(0.0, -120.0)

fn after(seconds: Int, take body: Body, grip: Grip? = none) -> Body {
  for _ in 0..seconds * 480 { body.advance(moment, hook, grip) }
  body
}

test "a spot turns with the body, and can be found again" {
  body = Body { position: vector(100.0, 200.0), angle: pi / 2.0 }
  expect (body.point_at(vector(10.0, 0.0)) - vector(100.0, 210.0)).length() < 1e-9
  expect (body.spot_at(vector(100.0, 210.0)) - vector(10.0, 0.0)).length() < 1e-9
}

test "the two ends of a spinning body go opposite ways" {
  body = Body { spin: 2.0 }
  expect body.velocity_at(home + vector(50.0, 0.0)) == vector(0.0, 100.0)
  expect body.velocity_at(home - vector(50.0, 0.0)) == vector(0.0, -100.0)
}

test "left alone, it stays at home" { expect after(2, Body {}).is_at_rest() }

test "pulled down and let go, it bounces above home before it settles" {
  var body = Body { position: home + vector(60.0, 150.0) }, highest = stage_size
  for _ in 0..480 {
    body.advance(moment, hook, none)
    highest = min(highest, body.position.y)
  }

  expect highest < home.y - 80.0
  expect not body.is_at_rest() and after(15, body).is_at_rest()
}

test "a hand brings the spot that it holds to the pointer" {
  grip = Grip { spot: vector(80.0, 20.0), target: vector(200.0, 500.0) }
  expect (after(3, Body {}, grip).point_at(grip.spot) - grip.target).length() < 10.0
}

test "no pull takes it far from the stage" (across: i16, down: i16, spot_x: i8, spot_y: i8) {
  spot = vector(F64(spot_x), F64(spot_y))
  body = after(1, Body {}, Grip { spot, target: vector(F64(across), F64(down)) })
  expect (body.position - home).length() < stage_size + 100.0
}

test "a throw bounces off the glass, and stays in sight" (across: i16, down: i16) {
  var body = Body { velocity: vector(F64(across), F64(down)) }
  for _ in 0..960 {
    body.advance(moment, hook, none)
    expect 130.0 < body.position.x < 590.0 and 130.0 < body.position.y < 590.0
  }
}

test "let go outside the glass, it still comes home" {
  expect after(15, Body { position: vector(each(0.0, 720.0), each(0.0, 720.0)) }).is_at_rest()
}

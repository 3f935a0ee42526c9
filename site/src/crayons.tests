// What a stroke looks like, on the pad and when it's hung.
import test_tabs { BrowserTab, css, open_tab }
import ./helpers { Silence, draw, hang_after, open_pad, put_on_pad, sockets_in, stick }
import ./rules/doodle { Crayon }
import ./rules/drawing { ink }
import ./rules/painter { Coat, coat_of, color_at, water }
import ./rules/plane { Vector, direction, vector }
import ./rules/sketches { box }
import ./speaker { Speaker }

with test_tabs, Speaker = Silence {}

// Goes straight from corner to corner, in steps of about 8.
fn through(corners: [(Int, Int)]) -> List<Vector> {
  points = corners.map(((x, y)) => vector(F64(x), F64(y)))
  var track: List<Vector> = [points[0]]
  for i in 1..points.size {
    steps = ((points[i] - points[i - 1]).length() / 8.0).round().to_int_clamped(low: 1)
    for step in 1..=steps {
      track.push(points[i - 1].mix(points[i], F64(step) / F64(steps)))
    }
  }

  track
}

// Level passes, back and forth, about the pad's middle.
fn passes(count: Int, reach: Int, apart: Int) -> List<Vector> {
  var corners = List<(Int, Int)>()
  for i in 0..count {
    (x, y) = (if i % 2 == 0 { reach } else { -reach }, i * apart - (count - 1) * apart / 2)
    corners.extend([(-x, y), (x, y)])
  }

  through(corners)
}

// Opens the pad with one stroke on it.
fn pad_with(crayon: Crayon, track: [Vector]) -> BrowserTab {
  points = track.map(it => (it.x.round().to_int_clamped(), it.y.round().to_int_clamped()))
  tab = open_pad()
  put_on_pad(tab, [points], crayon)
  tab
}

fn coats_in(tab: BrowserTab, where_to_look: Str) -> List<Coat> {
  List.filled_by(tab.count(css("{where_to_look} .drawing path")), i => {
    path = css("{where_to_look} .drawing path:nth-child({i + 1})")
    [d, fill, stroke, width] = ["d", "fill", "stroke", "stroke-width"].map(
      name => tab.attribute(path, name) else ""
    ) else panic("there are four")
    coat_of(d, fill, stroke, width.to_float() else panic("a width is a number"))
  })
}

fn takes_an_eye(tab: BrowserTab, spot: Vector) -> Bool {
  before = sockets_in(tab, "#stage").size
  stick(tab, spot.x, spot.y, 10)
  sockets_in(tab, "#stage").size == before + 1
}

test "a small block hangs as a solid one, three times the size, whose middle takes an eye" {
  tab = pad_with(:yellow, passes(8, 70, 14))
  tab.click("Hang it up")
  hung = coats_in(tab, "#stage")
  for y in -165..=165 {
    expect color_at(hung, vector(0.0, F64(y))) == Crayon.yellow.color
  }

  expect color_at(hung, vector(0.0, 181.0)) != water and color_at(hung, vector(0.0, 185.0)) == water
  expect takes_an_eye(tab, Vector.zero())
}

test "six passes back and forth make a solid bar" {
  tab = pad_with(:red, passes(6, 120, 12))
  pad = coats_in(tab, "#pad")
  tab.click("Hang it up")
  hung = coats_in(tab, "#stage")
  for y in -30..=30 {
    spot = vector(0.0, F64(y))
    expect color_at(pad, spot) == Crayon.red.color
    expect color_at(hung, spot * (500.0 / 240.0)) == Crayon.red.color
  }
}

test "a line that's drawn out and back is as red and as thick as one that stops" {
  corners = each([(-100, 0), (100, 0), (100, 0)], [(-100, 0), (100, 0), (-80, 0)])
  pad = coats_in(pad_with(:red, through(corners)), "#pad")
  for x in [-90.0, 0.0, 90.0] {
    across = [-13.0, -11.0, -7.0, 0.0, 7.0, 11.0, 13.0].map(y => color_at(pad, vector(x, y)))
    red = Crayon.red.color
    expect across == [water, ink, red, red, red, ink, water]
  }
}

// It starts with a radius of 120, which changes evenly to `last_radius`.
fn arc(degrees: Int, last_radius: F64) -> List<Vector> {
  steps = degrees / 4
  List.filled_by(steps + 1, i => {
    share = F64(i) / F64(steps)
    direction((F64(degrees) * share).to_radians()) * (120.0 + (last_radius - 120.0) * share)
  })
}

test "a circle is filled, however far it runs on past its start, and an open arc isn't" {
  (degrees, last_radius) =
    each((270, 120.0), (340, 120.0), (405, 120.0), (450, 120.0), (450, 130.0))
  crayon = each(Crayon.green, Crayon.black)
  tab = pad_with(crayon, arc(degrees, last_radius))
  pad = coats_in(tab, "#pad")
  tab.click("Hang it up")
  inside = if degrees == 270 { water } else { crayon.color }
  expect color_at(pad, Vector.zero()) == inside
  expect color_at(coats_in(tab, "#stage"), Vector.zero()) == inside
  expect takes_an_eye(tab, Vector.zero()) == (degrees != 270)
}

test "a fish that crosses itself has its body filled, and not the fork of its tail" {
  fish = [
    (160, -60), (80, 0), (0, 60), (-100, 60), (-160, 0), (-100, -60), (0, -60), (80, 0), (160, 60),
  ]

  tab = pad_with(:orange, through(fish))
  pad = coats_in(tab, "#pad")
  tab.click("Hang it up")
  hung = coats_in(tab, "#stage")
  (body, fork, scale) = (vector(-40.0, 0.0), vector(145.0, 0.0), 500.0 / 320.0)
  for x in -160..=80 {
    expect color_at(pad, vector(F64(x), 0.0)) == Crayon.orange.color
  }

  expect color_at(hung, body * scale) == Crayon.orange.color and takes_an_eye(tab, body * scale)
  expect color_at(pad, fork) == water and color_at(hung, fork * scale) == water
  expect not takes_an_eye(tab, fork * scale)
}

test "a loop that's made of several strokes isn't filled" {
  tab = open_tab("/")
  hang_after(tab, () => for i in 0..4 { draw(tab, [box[i], box[(i + 1) % 4]]) })
  expect not takes_an_eye(tab, Vector.zero())
  expect tab.has_text(css(".hint"), "Eyes don't stick to water")
  expect takes_an_eye(tab, vector(250.0, 0.0))
}

test "the threads that a doodle hangs by take eyes too" {
  tab = open_tab("/")
  hang_after(tab, () => for x in [-100, 100] { draw(tab, [(x, 0)]) })
  expect not takes_an_eye(tab, Vector.zero())
  expect takes_an_eye(tab, vector(125.0, -35.0))
}

// Where the bubbles go, whatever the window's size. speech.tests has what they say, and when.
import json
import test_tabs { BoundingBox, BrowserTab, css, wait }
import ../helpers { Silence, Swing, stage_svg, swing_of }
import ../rules/plane { Vector, vector }
import ../rules/poses { toast_of }
import ../speaker { Speaker }
import ../windows { is_within, open_on, windows }

with test_tabs, Speaker = Silence {}

// Whether each bubble is inside the tank, by itself, and has room for words that are large enough.
fn are_bubbles_readable(tab: BrowserTab) -> Bool {
  (tank, bubbles) = (tab.bounding_box(css(".tank")), tab.bounding_boxes(css(".bubble")))
  others = tab.bounding_boxes(css(".tank button, .latest .photo, .latest .news, .mood"))
  contents = tab.bounding_boxes(css(".bubble p > *"))
  (bodies, names) =
    (tab.bounding_boxes(css(".bubble p")), tab.bounding_boxes(css(".bubble strong")))

  // The border takes two of these pixels.
  for i, name in names {
    if name.y - bodies[i].y < 5.0 { return false }
  }

  bubbles.all(bubble => {
    is_within(bubble, tank)
      and bubbles.count(it => it.overlaps(bubble)) == 1
      and not others.any(it => it.overlaps(bubble))
      and contents.count(it => is_within(it, bubble) and it.height >= 14.0) == 3
  })
}

test "thirty eyes that are shaken have up to three bubbles, which can all be read" {
  set_time_limit(120s)
  (width, height) = each((568, 320), (390, 844), (1366, 768))
  tab = open_on(has_touch: width < 1000)
  tab.resize(width, height)

  // The print is larger for a moment as it pops up, and then lies under any bubble that it meets.
  tab.set_reduced_motion(true)
  tab.click("Toast")
  tab.type("Size of the next eye", "15")
  for _ in 0..30 { tab.click("Add an eye") }
  tab.set_frame_rate(30)
  tab.click("Shake")
  var most = 0
  for _ in 0..12 {
    wait(300ms)
    count = tab.count(css(".bubble"))
    most = max(most, count)
    if count > 0 { expect are_bubbles_readable(tab) }
  }

  expect most == 3
}

// Holds the toast at a point of the stage, and gives it three faces that all look one way.
fn held_at(x: F64, y: F64, look: (Int, Int), browser: Str = "tab") -> BrowserTab {
  tab = open_on(has_touch: true, browser: browser)
  tab.set_reduced_motion(true)
  tab.click("Toast")
  swing = swing_of(tab)
  tab.point_at(stage_svg(), swing.x, swing.y)
  tab.pointer_down()
  tab.point_at(stage_svg(), x, y)
  wait(1s)
  tab.store(:local, "design", json.encode(toast_of(List.filled(6, look))))
  wait(20ms)
  tab
}

// Exasperation is the longest name.
fn exasperated_at(x: F64, y: F64) -> BrowserTab {
  tab = held_at(x, y, look: (0, -100))
  expect tab.texts(css(".bubble strong, .latest .name")).count(it => it.contains("Exasp")) == 4
  tab
}

test "in any window, bubbles can be read even with the figure in a corner" {
  set_time_limit(120s)
  (x, y) = each((0.0, 0.0), (720.0, 0.0), (720.0, 200.0), (720.0, 720.0))
  tab = exasperated_at(x, y)
  var spoiled = List<(Int, Int)>()
  for (width, height) in windows() + [(340, 700), (390, 844), (1000, 320), (1264, 576)] {
    tab.resize(width, height)
    if not are_bubbles_readable(tab) { spoiled.push((width, height)) }
  }

  expect tab.count(css(".bubble")) == 3 and spoiled == []
}

test "in a narrow tank of any shape, a bubble is near its face, and not on it" {
  tab = exasperated_at(each(250.0, 400.0), 410.0)
  for (width, height) in [(568, 320), (390, 844), (1088, 1080), (1263, 768), (932, 430)] {
    tab.resize(width, height)
    expect tab.bounding_box(css(".tank")).width < 600.0
    bubble = tab.bounding_boxes(css(".bubble"))[0]
    face = tab.bounding_boxes(css(".tie"))[0]
    unit = tab.bounding_box(stage_svg()).width / 720.0
    gap = max(bubble.y - face.y - face.height, face.y - bubble.y - bubble.height)
    expect -40.0 * unit < gap < 70.0 * unit
    expect bubble.x < face.x + face.width / 2.0 < bubble.x + bubble.width
  }
}

fn middle_of(box: BoundingBox) -> Vector {
  vector(box.x + box.width / 2.0, box.y + box.height / 2.0)
}

// The way from one box's middle to another's.
fn way(from: BoundingBox, to: BoundingBox) -> Vector { middle_of(to) - middle_of(from) }

test "in a tank that's 600 wide or more, bubbles are at its sides, with tails toward their faces" {
  set_time_limit(120s)
  (x, y) = each((360.0, 410.0), (100.0, 200.0), (620.0, 600.0))
  tab = exasperated_at(x, y)
  for (width, height) in [(1264, 768), (1366, 768), (1920, 640), (1300, 1200), (650, 900)] {
    tab.resize(width, height)
    tank = tab.bounding_box(css(".tank"))
    (tails, faces) = (tab.bounding_boxes(css(".tail")), tab.bounding_boxes(css(".tie")))
    expect tank.width >= 600.0 and are_bubbles_readable(tab)

    // The three are equally strong, so the bubbles are in their faces' order.
    for i, bubble in tab.bounding_boxes(css(".bubble")) {
      expect min(bubble.x - tank.x, tank.x + tank.width - bubble.x - bubble.width) <= 8.0
      (to_tail, to_face) = (way(bubble, tails[i]), way(bubble, faces[i]))
      expect to_tail.x * to_face.x.sign() > bubble.width / 3.0
      expect to_face.y.abs() < 10.0 or to_tail.y * to_face.y > 0.0
    }
  }
}

fn is_a_pupil_hidden(tab: BrowserTab) -> Bool {
  bubbles = tab.bounding_boxes(css(".bubble"))
  tab.bounding_boxes(css("#stage .pupil")).any(pupil => {
    middle = middle_of(pupil)
    point = BoundingBox { x: middle.x, y: middle.y, width: 0.0, height: 0.0 }
    bubbles.any(bubble => is_within(point, bubble))
  })
}

test "on a laptop, bubbles hide a pupil in no more than 15 of 60 looks at eight shaken eyes" {
  set_time_limit(180s)
  tab = open_on(has_touch: false)
  tab.resize(1366, 768)
  tab.set_reduced_motion(true)
  tab.click("Toast")
  tab.type("Size of the next eye", "30")
  for _ in 0..8 { tab.click("Add an eye") }

  tab.set_frame_rate(60)
  var with_bubbles = 0, hidden = 0
  for look in 0..60 {
    if look % 12 == 0 { tab.click("Shake") }
    wait(200ms)
    if tab.count(css(".bubble")) == 0 { continue }
    with_bubbles += 1
    expect are_bubbles_readable(tab)
    if is_a_pupil_hidden(tab) { hidden += 1 }
  }

  expect with_bubbles >= 50 and hidden <= 15
}

// Where the figure is, and what the page says, after a drag or a tap from a point of the stage.
fn after_press(tab: BrowserTab, x: F64, y: F64, is_drag: Bool) -> (Swing, List<Text>) {
  tab.point_at(stage_svg(), x, y)
  tab.pointer_down()
  if is_drag {
    tab.point_at(stage_svg(), x, y + 100.0)
    wait(1s)
    expect tab.count(css("#stage.dragging")) == 1
  }

  tab.pointer_up()
  (swing_of(tab), tab.texts(css(".eye-count, .hint")))
}

test "a tap or a drag that starts on a bubble does what it would without it" {
  set_time_limit(120s)
  (width, height) = each((568, 320), (390, 844), (1366, 768))
  is_drag = each(true, false)
  tab = exasperated_at(360.0, 410.0)
  tab.pointer_up()
  tab.resize(width, height)

  // This is the point of the stage that's under the middle of the first bubble.
  (bubble, square) = (tab.bounding_boxes(css(".bubble"))[0], tab.bounding_box(stage_svg()))
  x = (bubble.x + bubble.width / 2.0 - square.x) * 720.0 / square.width
  y = (bubble.y + bubble.height / 2.0 - square.y) * 720.0 / square.width
  (swing, words) = after_press(tab, x, y, is_drag)
  tab.close()

  bored = held_at(360.0, 410.0, look: (0, 100), browser: "another")
  bored.pointer_up()
  bored.resize(width, height)
  expect bored.count(css(".bubble")) == 0
  (plain_swing, plain_words) = after_press(bored, x, y, is_drag)
  expect words == plain_words and (swing.x - plain_swing.x).hypot(swing.y - plain_swing.y) < 1.0
}

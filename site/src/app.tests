import test_tabs { becomes_true, css, open_tab, wait }
import ./helpers {
  Silence, album_of, distance_from_home, numbers_in, open_still, pupils_in, stage_svg, swing_of,
}
import ./speaker { Speaker }

with test_tabs, Speaker = Silence {}

test "the page opens on a barreleye, whose two pupils settle at the bottom" {
  tab = open_still()
  expect tab.name_of(stage_svg()) == "Barreleye on a spring, with 2 eyes"
  pupils = pupils_in(tab, "#stage")
  expect pupils.size == 2 and pupils.all(((x, y)) => x.abs() < 0.04 and y > 0.47)
}

test "README.md's example leads from a first visit to a saved picture" {
  tab = open_still()
  expect tab.texts(css(".mood strong")) == ["Boredom"] and album_of(tab).keys() == ["Boredom"]
  tab.click("Toast")
  expect tab.name_of(stage_svg()) == "Toast on a spring, with 0 eyes"
  for _ in 0..2 { tab.click("Add an eye") }
  tab.click("Shake")
  wait(3s)
  expect album_of(tab).size > 1

  tab.click(css(".cards .boredom"))
  tab.click("Save picture")
  expect becomes_true(10s, () => tab.downloads().size == 1)
  file = tab.downloads()[0]
  expect file.name == "boredom.png" and file.body.be32(16) == 1000 and file.body.be32(20) == 1200
}

test "the figure follows a drag, with the spring on its hook, and bounces back when let go" {
  tab = open_still()
  tab.point_at(stage_svg(), 360.0, 410.0)
  tab.pointer_down()
  tab.point_at(stage_svg(), 360.0, 600.0)
  wait(1s)
  swing = swing_of(tab)
  expect swing.y.is_near(600.0, 10.0)

  wire = numbers_in(tab, "#stage .wire", "points")
  expect wire[wire.size - 1].is_near(swing.y - 112.0, 0.2)

  tab.pointer_up()
  wait(480ms)
  expect swing_of(tab).y < 300.0
}

test "however hard it's shaken, each eye is drawn with one pupil that's inside it" {
  set_time_limit(120s)
  tab = open_still()
  tab.point_at(stage_svg(), 250.0, 400.0)
  tab.pointer_down()
  var highest = 1.0
  for i in 0..40 {
    tab.point_at(stage_svg(), if i % 2 == 0 { -200.0 } else { 900.0 }, F64(i * 277 % 700))
    wait(70ms)
    expect tab.count(css("#stage .pupil")) == 2
    for (x, y) in pupils_in(tab, "#stage") {
      expect x.hypot(y) + 0.52 <= 1.0
      highest = min(highest, y)
    }
  }

  expect highest < -0.3
  expect tab.count(css(`#stage .pupil[r="0.52"]`)) == 2
    and tab.count(css(`#stage .white[r="1"]`)) == 2
}

test "a second finger doesn't take over, and an interrupted touch lets go" {
  tab = open_still()
  tab.finger_down(stage_svg(), 360.0, 410.0)
  tab.finger_move(stage_svg(), 360.0, 600.0)
  tab.finger_down(stage_svg(), 100.0, 100.0, finger: 2)
  tab.finger_move(stage_svg(), 100.0, 20.0, finger: 2)
  tab.finger_up(finger: 2)
  wait(1s)
  expect swing_of(tab).y.is_near(600.0, 10.0)

  tab.cancel_touch()
  wait(480ms)
  expect swing_of(tab).y < 300.0
}

test "Shake throws it about, and then lets go" {
  tab = open_still()
  tab.click("Shake")
  var furthest = 0.0
  for _ in 0..10 {
    wait(100ms)
    furthest = max(furthest, distance_from_home(tab))
  }

  expect furthest > 60.0
  wait(14s)
  expect distance_from_home(tab) < 1.5
}

test "Twirl spins it, and at a quarter of the speed in slow motion" {
  tab = open_still()
  is_slow = each(false, true)
  if is_slow { tab.click("Slow-mo") }
  tab.click("Twirl")
  wait(100ms)
  degrees = swing_of(tab).degrees.abs()
  expect if is_slow { 20.0 < degrees < 35.0 } else { 80.0 < degrees < 140.0 }
}

test "it can all be done from the keyboard, but not from inside a dialog" {
  tab = open_still()
  tab.press("e")
  expect tab.count(css("#stage .eye")) == 3
  tab.press("ctrl+z")
  expect tab.count(css("#stage .eye")) == 2

  tab.press(each("s", "t"))
  wait(200ms)
  expect swing_of(tab).degrees.abs() > 1.0
  tab.press("m")
  expect tab.attribute("Slow-mo", "aria-pressed") == "true"

  tab.click("Draw your own")
  tab.press("e")
  expect tab.count(css("#stage .eye")) == 2
}

test "the page fits a phone, a tablet and a laptop" {
  tab = open_tab("/")
  (width, height) = each((340, 700), (800, 1000), (1100, 640))
  tab.resize(width, height)
  expect not tab.overflows_horizontally(css("html"))

  // A pointer's position is scaled by the stage's width, so the stage has to be square.
  box = tab.bounding_box(stage_svg())
  expect box.width > 300.0 and box.width.is_near(box.height, 1.0)
  shake = tab.bounding_box("Shake")
  expect shake.y + shake.height < F64(height)
}

test "random clicks, keys and reloads break nothing" {
  set_time_limit(120s)
  open_tab("/").run_random_steps(40)
}

const style_sheets = embed "../styles/"

// Stet draws its notices, such as that a save failed, outside `.app` and in colors of its own. A
// test can't read a color from the page, so this reads the style sheets.
test "every style names a class, so that none spoils Stet's notices" {
  var too_wide = List<Text>()
  for (_, sheet) in style_sheets {
    for line in sheet.utf8_lossy().lines() {
      (before, some(_)) = line.cut('{') else continue
      selector = before.trim()
      is_keyframe = selector is "from" | "to" or selector.ends_with("%")
      if selector.starts_with("@") or is_keyframe { continue }
      if not selector.cut_text(":not(").0.has('.') { too_wide.push(selector) }
    }
  }

  expect too_wide == []
}

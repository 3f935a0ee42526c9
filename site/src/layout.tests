// What has to be in sight together, whatever the window's size.
import test_tabs { BoundingBox, BrowserTab, css, wait }
import ./helpers { Silence, put_on_pad, stage_svg }
import ./rules/doodle { most_points }
import ./speaker { Speaker }
import ./windows { is_within, open_on, windows }

with test_tabs, Speaker = Silence {}

fn window_of(width: Int, height: Int) -> BoundingBox {
  BoundingBox { x: 0.0, y: 0.0, width: F64(width), height: F64(height) }
}

// The pad, its message, the eight crayons and the four buttons.
fn pad_parts(tab: BrowserTab) -> List<BoundingBox> {
  parts = tab.bounding_boxes(css("#pad, .sketch-pad p, .sketch-pad button"))
  expect parts.size == 14
  parts
}

test "on a phone that's on its side, all of the pad shows, and draws under the finger" {
  (width, height) = each((844, 340), (844, 390), (568, 320))
  tab = open_on(has_touch: true)
  tab.resize(width, height)
  tab.click("Draw your own")
  expect pad_parts(tab).all(part => is_within(part, window_of(width, height)))

  wait(1s)
  tab.finger_down(css("#pad"), -250.0, 180.0)
  tab.finger_up()
  (pad, dot) = (tab.bounding_box(css("#pad")), tab.bounding_box(css("#pad .drawing")))
  expect (dot.x + dot.width / 2.0).is_near(pad.x + pad.width * 30.0 / 560.0, 1.5)
  expect (dot.y + dot.height / 2.0).is_near(pad.y + pad.height * 390.0 / 420.0, 1.5)
}

test "on a phone that's on its side, the figure shows while an eye is added" {
  (width, height) = each((844, 340), (844, 390), (568, 320))
  tab = open_on(has_touch: true)
  tab.resize(width, height)
  tab.click("Draw your own")
  tab.click("Close")
  tab.click("Add an eye")
  expect tab.count(css("#stage .eye")) == 3
  expect is_within(tab.bounding_box(css("#stage .figure")), window_of(width, height))
}

fn is_all_in_sight(tab: BrowserTab, window: BoundingBox) -> Bool {
  (dialog, pad, parts) =
    (tab.bounding_box(css("dialog")), tab.bounding_box(css("#pad")), pad_parts(tab))
  tab.scroll_by(css("#pad"), 0.0, 100.0)
  if tab.bounding_box(css("#pad")) != pad { return false }

  // A pointer's position is scaled by the pad's width, so the pad has to keep its shape.
  pad.width > 280.0
    and pad.height.is_near(pad.width * 0.75, 1.0)
    and is_within(dialog, window)
    and parts.all(part => is_within(part, dialog) and parts.count(it => it.overlaps(part)) == 1)
}

test "in any window, the pad and all that goes with it show at once, with either message" {
  set_time_limit(120s)
  tab = open_on(has_touch: true)
  tab.click("Draw your own")
  if each(false, true) {
    put_on_pad(tab, [List.filled(most_points, (0, 0))])
    expect tab.has_text(css("dialog"), "The crayons have run out.")
  }

  var cut_off = List<(Int, Int)>()
  for (width, height) in windows() {
    tab.resize(width, height)
    if not is_all_in_sight(tab, window_of(width, height)) { cut_off.push((width, height)) }
  }

  expect cut_off == []
}

test "in any window that's on its side, the stage shows from the first eye tool to the last" {
  set_time_limit(120s)
  tab = open_on(has_touch: true)
  tab.click("Add an eye")
  var cut_off = Set<(Int, Int)>()
  for (width, height) in windows().filter(((width, height)) => width > height) {
    tab.resize(width, height)
    window = window_of(width, height)

    // The focus scrolls a control into sight, as a person would have to.
    tab.focus("Sound")
    for tool in ["Size of the next eye", "Undo"] {
      tab.focus(tool)

      // A page scrolls by whole pixels, which can leave part of one below the window.
      expect is_within(tab.bounding_box(tool), window_of(width, height + 1))
      shown = tab.bounding_boxes(css("#stage, .hint"))
      if not shown.all(part => is_within(part, window)) { cut_off.add((width, height)) }
    }

    box = tab.bounding_box(stage_svg())
    expect box.width > 150.0 and box.width.is_near(box.height, 1.0)
    expect not tab.overflows_horizontally(css("html"))
  }

  expect cut_off == Set()
}

test "in any window, the choice of pupils fits its panel, with room for a finger on each" {
  set_time_limit(120s)
  tab = open_on(has_touch: true)
  var spoiled = List<(Int, Int)>()
  for (width, height) in windows() + [(340, 700)] {
    tab.resize(width, height)
    tab.focus("Sound")
    tab.focus("Huge")
    row = tab.bounding_box(css(".pupil-choice"))
    buttons = tab.bounding_boxes(css(".pupil-choice button"))
    is_sound = is_within(row, window_of(width, height + 1))
      and not tab.overflows_horizontally(css(".pupil-choice, .pupil-choice button, .tools"))
      and buttons.count(it => is_within(it, row) and min(it.width, it.height) >= 40.0) == 3
    if not is_sound { spoiled.push((width, height)) }
  }

  expect spoiled == []
}

test "Add an eye stays under the finger while the count of faces grows" {
  (width, height) = each((568, 320), (1366, 768))
  tab = open_on(has_touch: true)
  tab.resize(width, height)
  tab.type("Size of the next eye", "10")
  tab.click("Add an eye")
  before = tab.bounding_box("Add an eye")
  for _ in 0..27 { tab.press("e") }
  expect tab.has_text(css(".eye-count"), " faces") and tab.bounding_box("Add an eye") == before
  expect not tab.bounding_box(css(".eye-count")).overlaps(tab.bounding_box(css(".sizer")))
}

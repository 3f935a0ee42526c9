// What has to be in sight together, whatever the window's size.
import test_tabs { BoundingBox, BrowserTab, css, open_blank_tab, wait }
import ./helpers { Silence, box, draw }
import ./speaker { Speaker }

with test_tabs, Speaker = Silence {}

fn is_within(inner: BoundingBox, outer: BoundingBox) -> Bool {
  inner.x >= outer.x
    and inner.y >= outer.y
    and inner.x + inner.width <= outer.x + outer.width
    and inner.y + inner.height <= outer.y + outer.height
}

fn window_of(width: Int, height: Int) -> BoundingBox {
  BoundingBox { x: 0.0, y: 0.0, width: F64(width), height: F64(height) }
}

// A touch screen gets taller buttons.
fn open_on(has_touch: Bool) -> BrowserTab {
  tab = open_blank_tab()
  if has_touch { tab.add_touch_screen() }
  tab.visit("/")
  tab
}

// The pad, its message, the eight crayons and the four buttons.
fn pad_parts(tab: BrowserTab) -> List<BoundingBox> {
  parts = tab.bounding_boxes(css("#pad, .sketch-pad p, .sketch-pad button"))
  expect parts.size == 14
  parts
}

test "on a phone that's on its side, all of the pad shows, and draws under the finger" {
  (width, height) = each((844, 340), (844, 390), (568, 320))
  tab = open_on(has_touch: true)
  tab.resize(width, height)
  tab.click("Draw your own")
  expect pad_parts(tab).all(part => is_within(part, window_of(width, height)))

  tab.finger_down(css("#pad"), -250.0, 180.0)
  tab.finger_up()
  (pad, dot) = (tab.bounding_box(css("#pad")), tab.bounding_box(css("#pad .drawing")))
  expect (dot.x + dot.width / 2.0).is_near(pad.x + pad.width * 30.0 / 560.0, 1.5)
  expect (dot.y + dot.height / 2.0).is_near(pad.y + pad.height * 390.0 / 420.0, 1.5)
}

test "on a phone that's on its side, the figure shows while an eye is added" {
  (width, height) = each((844, 340), (844, 390), (568, 320))
  tab = open_on(has_touch: true)
  tab.resize(width, height)
  tab.click("Draw your own")
  tab.click("Close")
  tab.click("Add an eye")
  expect tab.count(css("#stage .eye")) == 3
  expect is_within(tab.bounding_box(css("#stage .figure")), window_of(width, height))
}

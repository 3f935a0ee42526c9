// The windows that the tests of layout try, and what they share.
import random
import test_tabs { BoundingBox, BrowserTab, open_blank_tab }

pub fn is_within(inner: BoundingBox, outer: BoundingBox) -> Bool {
  inner.x >= outer.x
    and inner.y >= outer.y
    and inner.x + inner.width <= outer.x + outer.width
    and inner.y + inner.height <= outer.y + outer.height
}

// A touch screen gets taller buttons.
pub fn open_on(has_touch: Bool, browser: Str = "tab") -> BrowserTab {
  tab = open_blank_tab(browser: browser)
  if has_touch { tab.add_touch_screen() }
  tab.visit("/")
  tab
}

// Windows from 568 by 320 up. A layout is tightest just beside a size where it changes, so these
// have both sides of each of those, and then some at random.
pub fn windows() -> List<(Int, Int)> {
  var sizes = List<(Int, Int)>(), dice = random.new(1)
  for width in [568, 703, 704, 1087, 1088] {
    for height in [320, 575, 576, 639, 640, 703, 704, 1080] { sizes.push((width, height)) }
  }

  sizes + List.filled_by(12, _ => (568 + dice.below(1400), 320 + dice.below(500)))
}

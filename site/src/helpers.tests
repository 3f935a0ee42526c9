// Steps and questions that the page's tests share.
import json
import test_tabs { BrowserTab, css, open_blank_tab, open_tab, wait }
import ./rules/design { Design }
import ./rules/doodle { Crayon }
import ./rules/plane { turned, vector }
import ./rules/sketches { saved_sketch }
import ./rules/snapshot { Snapshot }
import ./speaker { Speaker }

// Real sound would move every test to Chromium, which is slower than the simulated browser.
pub data Silence {}

pub Silence is Speaker {
  fn wake(self) {}
  fn tick(self, _frequency: F64, _volume: F64) {}
}

pub fn stage_svg() -> Text { css("#stage") }

// Opens the page, and waits for the figure to hang still. Its middle is then at (360, 410).
pub fn open_still() -> BrowserTab {
  tab = open_tab("/")
  wait(3s)
  tab
}

pub fn open_with_album(snapshots: List<Snapshot>) -> BrowserTab {
  tab = open_blank_tab()
  tab.store(:local, "album", json.encode(snapshots))
  tab.visit("/")
  wait(3s)
  tab
}

// The album's cards that have been caught, as in "Boredom" => 99.
pub fn album_of(tab: BrowserTab) -> Map<Text, Int> {
  names = tab.texts(css(".cards .photo:not(.missing) .name"))
  strengths = tab.texts(css(".cards .strength"))
  Map.of(List.filled_by(names.size, i => i), i => (names[i], percent_in(strengths[i])))
}

// The same, as in "Boredom 99".
pub fn cards_in(tab: BrowserTab) -> List<Text> {
  album_of(tab).map((name, strength) => "{name} {strength}")
}

pub fn percent_in(text: Str) -> Int {
  text.replace("%", "").to_int() else panic("not a percentage")
}

// Hangs up a posed figure, and shows one frame that's too short for any pupil to move.
pub fn open_posed(design: Design, album: Str = "[]") -> BrowserTab {
  tab = open_blank_tab()
  tab.store(:local, "design", json.encode(design))
  tab.store(:local, "album", album)
  tab.set_frame_rate(1000)
  tab.visit("/")
  wait(2ms)
  tab.set_frame_rate(60)
  tab
}

// The numbers in an attribute such as "translate(1 2) rotate(3)".
pub fn numbers_in(tab: BrowserTab, selector: Str, name: Str) -> List<F64> {
  text = tab.attribute(css(selector), name) else panic("{selector} has no {name}")
  spaced = text.replace("(", " ").replace(")", " ").replace(",", " ")
  spaced.words().list().filter_map(word => word.to_float())
}

// Where the figure has swung to, and how far it has turned.
pub data Swing { x: F64, y: F64, degrees: F64 }

pub fn swing_of(tab: BrowserTab) -> Swing {
  numbers = numbers_in(tab, "#stage .figure", "transform")
  Swing { x: numbers[0], y: numbers[1], degrees: numbers[2] }
}

pub fn distance_from_home(tab: BrowserTab) -> F64 {
  swing = swing_of(tab)
  (swing.x - 360.0).hypot(swing.y - 410.0)
}

// Where each pupil is drawn in its eye, whose radius is 1.
pub fn pupils_in(tab: BrowserTab, picture: Str) -> List<(F64, F64)> {
  List.filled_by(tab.count(css("{picture} .eye")), i => {
    pupil = "{picture} .eye:nth-child({i + 1} of .eye) .pupil"
    (numbers_in(tab, pupil, "cx")[0], numbers_in(tab, pupil, "cy")[0])
  })
}

// The size of pupil that the choice shows as set.
pub fn chosen_in(tab: BrowserTab) -> Text {
  tab.texts(css(`.pupil-choice [aria-pressed="true"]`)).join(" and ")
}

// Each pupil's radius, in the stage's units and to a tenth.
pub fn pupil_radii_in(tab: BrowserTab, picture: Str) -> List<F64> {
  sockets = sockets_in(tab, picture)
  List.filled_by(sockets.size, i => {
    share = numbers_in(tab, "{picture} .eye:nth-child({i + 1} of .eye) .pupil", "r")[0]
    (share * sockets[i][2] * 10.0).round() / 10.0
  })
}

// Clicks at a point of the stage.
pub fn tap_at(tab: BrowserTab, x: F64, y: F64) {
  tab.point_at(stage_svg(), x, y)
  tab.pointer_down()
  tab.pointer_up()
}

// Taps a spot of the figure, wherever it has swung to.
pub fn stick(tab: BrowserTab, x: F64, y: F64, size: Int) {
  tab.type("Size of the next eye", "{size}")
  swing = swing_of(tab)
  offset = turned(vector(x, y), swing.degrees.to_radians())
  tap_at(tab, swing.x + offset.x, swing.y + offset.y)
}

// Opens the page, picks Toast, and sticks an eye on each of these spots.
pub fn toast_with(spots: [(F64, F64)], size: Int = 30) -> BrowserTab {
  tab = open_tab("/")
  tab.click("Toast")
  for (x, y) in spots { stick(tab, x, y, size) }
  tab
}

// Each eye's x, y and radius on the figure.
pub fn sockets_in(tab: BrowserTab, picture: Str) -> List<List<F64>> {
  List.filled_by(tab.count(css("{picture} .eye")), i => {
    numbers_in(tab, "{picture} .eye:nth-child({i + 1} of .eye)", "transform")
  })
}

pub fn open_pad() -> BrowserTab {
  tab = open_tab("/")
  tab.click("Draw your own")
  tab
}

// Replaces the sketch, as another tab would. It's much quicker than drawing each point.
pub fn put_on_pad(tab: BrowserTab, strokes: [List<(Int, Int)>], crayon: Crayon = :red) {
  tab.store(:local, "sketch", saved_sketch(strokes, crayon))
}

// Draws a stroke on the sketch pad, which has to be open.
pub fn draw(tab: BrowserTab, points: [(Int, Int)]) {
  for i, (x, y) in points {
    tab.point_at(css("#pad"), F64(x), F64(y))
    if i == 0 { tab.pointer_down() }
  }

  tab.pointer_up()
}

// Opens the pad, works on it, and hangs the drawing up.
pub fn hang_after(tab: BrowserTab, work: fn()) {
  tab.click("Draw your own")
  work()
  tab.click("Hang it up")
}

import json
import random
import test_tabs { BrowserTab, css, open_tab, wait }
import ../helpers { Silence, draw, numbers_in, open_pad, put_on_pad, stage_svg, tap_at }
import ../rules/design { Design }
import ../rules/doodle { most_points }
import ../rules/eye { Socket }
import ../rules/crowd { Crowd }
import ../rules/figure { Creature }
import ../rules/sketches { box, doodle_of }
import ../rules/wardrobe { first_wardrobe }
import ../speaker { Speaker }

with test_tabs, Speaker = Silence {}

fn stroke_count(tab: BrowserTab) -> Int { tab.count(css("#pad .drawing")) }

fn pad_undo() -> Text { css("dialog button", text: "Undo") }

test "a doodle is drawn, hung, given eyes and shaken into the album" {
  tab = open_pad()
  expect tab.is_disabled("Hang it up")
  tab.click("Green")
  draw(tab, box)
  path = tab.attribute(css("#pad path:last-child"), "d") else ""
  expect path.starts_with("M -100.0 -70.0 Q 100.0 -70.0 ")

  tab.click("Hang it up")
  expect tab.name_of(stage_svg()) == "Your doodle on a spring, with 0 eyes"

  // There's a fill under each of the crayon's two lines.
  expect tab.count(css(`#stage path[fill="#7fd97a"]`)) == 2

  tap_at(tab, 300.0, 340.0)
  tap_at(tab, 440.0, 340.0)
  tab.click("Shake")
  wait(2s)
  tab.reload()
  expect tab.name_of(stage_svg()) == "Your doodle on a spring, with 2 eyes"
  expect tab.count(css(`.cards path[fill="#7fd97a"]`)) >= 4
}

test "Undo takes back a stroke or a Clear, and closing the pad keeps the drawing" {
  tab = open_pad()
  draw(tab, box)
  draw(tab, [(0, 0)])
  tab.click("Clear")
  expect stroke_count(tab) == 0
  tab.click(pad_undo())
  expect stroke_count(tab) == 2
  tab.press("ctrl+z")

  tab.press("escape")
  expect tab.name_of(stage_svg()) == "Barreleye on a spring, with 2 eyes"
  tab.click("Draw your own")
  expect stroke_count(tab) == 1
}

test "with no room to save, a drawing lasts only until the pad is closed" {
  tab = open_tab("/")
  tab.set_storage_full(true)
  tab.click("Draw your own")
  draw(tab, box)
  expect stroke_count(tab) == 1
  tab.click("Close")
  tab.click("Draw your own")
  expect stroke_count(tab) == 0
}

test "a stroke that runs off the pad stops at its edge, and doesn't close it" {
  tab = open_pad()
  draw(tab, [(0, 0), (480, 0)])
  expect tab.attribute(css("#pad path:first-child"), "d") == "M 0.0 0.0 L 280.0 0.0"
}

test "a second finger doesn't scribble, and an interrupted stroke is kept" {
  tab = open_pad()
  tab.finger_down(css("#pad"), -100.0, 0.0)
  tab.finger_down(css("#pad"), 0.0, 150.0, finger: 2)
  tab.finger_move(css("#pad"), 200.0, 150.0, finger: 2)
  tab.finger_up(finger: 2)
  tab.cancel_touch()
  expect stroke_count(tab) == 1 and tab.is_enabled("Hang it up")
  expect tab.attribute(css("#pad path:first-child"), "d") == "M -100.0 0.0 L -100.0 0.0"
}

fn staircase(size: Int) -> List<(Int, Int)> { List.filled_by(size, i => (i % 200, i / 20)) }

test "the pad says when the crayons have run out, and takes no more" {
  tab = open_pad()
  put_on_pad(tab, [staircase(most_points)])
  draw(tab, box)
  expect stroke_count(tab) == 1 and tab.has_text(css("dialog"), "The crayons have run out.")
}

fn spiral(size: Int) -> List<(Int, Int)> {
  List.filled_by(size, i => {
    (angle, radius) = (F64(i) * 0.04, 200.0 - F64(i) * 0.01)
    ((angle.cos() * radius).to_int_clamped(), (angle.sin() * radius).to_int_clamped())
  })
}

test "the largest doodle, with every eye on it, is shaken into an album that fits in storage" {
  set_time_limit(120s)
  tab = open_pad()
  put_on_pad(tab, [spiral(most_points)])
  tab.click("Hang it up")
  tab.type("Size of the next eye", "20")
  for _ in 0..30 { tab.click("Add an eye") }
  tab.click("Shake")
  wait(6s)
  expect tab.count(css("#stage .pupil")) == 30

  // A browser has about 5 MB, and the album may need twelve snapshots like this design.
  expect 20_000 < (tab.stored(:local, "design") else "").size < 50_000
}

test "thirty eyes follow the largest doodle, and the other figures keep theirs" {
  set_time_limit(120s)
  crowd =
    Crowd(List.filled_by(30, i => Socket { x: i % 6 * 40 - 100, y: i / 6 * 40 - 80, radius: 20 }))
  stroke = spiral(most_points - 1)
  var wardrobe = first_wardrobe
  wardrobe.hang(Design { figure: :doodle(doodle_of([stroke])), crowd })
  for creature in Creature.all { wardrobe.hang(Design { figure: :creature(creature), crowd }) }

  tab = open_pad()
  tab.store(:local, "design", json.encode(wardrobe))
  put_on_pad(tab, [stroke])
  draw(tab, [(270, 205)])
  tab.click("Hang it up")
  tab.reload()
  expect tab.name_of(stage_svg()) == "Your doodle on a spring, with 30 eyes"
  for creature in Creature.all {
    tab.click(creature.title)
    expect tab.count(css("#stage .eye")) == 30
  }

  expect (tab.stored(:local, "design") else "").size < 100_000
}

test "a drawing that was cleared by mistake can be got back after the pad has been closed" {
  tab = open_pad()
  draw(tab, box)
  tab.click("Clear")
  tab.click("Close")
  tab.click("Draw your own")
  expect tab.is_enabled(pad_undo())
  tab.click(pad_undo())
  expect stroke_count(tab) == 1
}

test "when the pad says to undo a stroke, that can be done, even on a later visit" {
  tab = open_pad()
  put_on_pad(tab, [staircase(most_points - 1)])
  draw(tab, box)
  tab.reload()
  tab.click("Draw your own")
  expect tab.has_text(css("dialog"), "Undo a stroke") and tab.is_enabled(pad_undo())
  tab.click(pad_undo())
  expect stroke_count(tab) == 1 and tab.has_text(css("dialog"), "Close a loop")
}

type Step = dot | clear | undo | reopen | reload

// How far across the pad each dot is.
fn dots_in(tab: BrowserTab) -> List<F64> {
  List.filled_by(stroke_count(tab), i => {
    numbers_in(tab, "#pad .drawing:nth-child({i + 1}) path:first-child", "d")[0]
  })
}

test "Undo goes back through every stroke, and every Clear of this visit" {
  set_time_limit(120s)
  tab = open_pad()
  steps: List<Step> = [:dot, :dot, :dot, :clear, :undo, :undo, :undo, :reopen, :reload]
  var dice = random.new(each(1, 2, 3)), dots = List<F64>(), earlier = List<List<F64>>()
  for turn in 0..50 {
    match steps[dice.below(steps.size)] {
      :dot => {
        draw(tab, [(turn * 4, 0)])
        earlier.push(dots)
        dots.push(F64(turn * 4))
      }
      :clear => if not dots.is_empty() {
        tab.click("Clear")
        earlier.push(dots)
        dots = []
      }
      :undo => if earlier.pop() is some(version) {
        tab.click(pad_undo())
        dots = version
      }
      :reopen => {
        tab.press("escape")
        tab.click("Draw your own")
      }
      :reload => {
        tab.reload()
        tab.click("Draw your own")
        earlier = List.filled_by(dots.size, size => dots[..size])
      }
    }

    expect dots_in(tab) == dots
    expect tab.is_enabled(pad_undo()) == not earlier.is_empty()
  }
}

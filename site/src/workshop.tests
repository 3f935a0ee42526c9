import random
import test_tabs { BrowserTab, css, open_tab, wait }
import ./helpers { Silence, chosen_in, numbers_in, open_still, sockets_in, stage_svg, tap_at }
import ./speaker { Speaker }

with test_tabs, Speaker = Silence {}

test "a tap sticks on an eye of the chosen size, where the ring showed it" {
  tab = open_still()
  tab.type("Size of the next eye", "25")
  tab.point_at(stage_svg(), 460.0, 430.0)
  expect numbers_in(tab, ".preview", "r") == [25.0]
  expect numbers_in(tab, ".preview", "cx") == [100.0]
    and numbers_in(tab, ".preview", "cy") == [20.0]

  tap_at(tab, 460.0, 430.0)
  expect sockets_in(tab, "#stage")[2] == [100.0, 20.0, 25.0]
  expect tab.texts(css(".eye-count")) == ["3 of 30"]
}

test "a tap on an eye peels that one off, and Undo puts it back" {
  tab = open_still()
  expect tab.is_disabled("Undo")
  tap_at(tab, 190.0, 360.0)
  expect sockets_in(tab, "#stage") == [[-77.0, -62.0, 47.0]]
  tab.click("Undo")
  expect sockets_in(tab, "#stage") == [[-170.0, -50.0, 38.0], [-77.0, -62.0, 47.0]]
  expect tab.is_disabled("Undo")
}

test "Undo goes back 100 steps, and no further" {
  set_time_limit(120s)
  tab = open_tab("/")
  for i in 0..101 {
    tab.click(if i % 2 == 0 { "Beady" } else { "Huge" })
  }

  for _ in 0..100 {
    expect tab.is_enabled("Undo")
    tab.click("Undo")
  }

  expect tab.is_disabled("Undo") and chosen_in(tab) == "Beady"
}

test "a tap in the water sticks nothing on, and says why for a while" {
  tab = open_still()
  tap_at(tab, 100.0, 650.0)
  expect tab.count(css("#stage .eye")) == 2 and tab.is_disabled("Undo")
  expect tab.has_text(css(".hint"), "Eyes don't stick to water.")
  wait(4s)
  expect tab.has_text(css(".hint"), "Drag to shake.")
}

test "a drag that ends where it began isn't a tap, and nor is a touch that's interrupted" {
  tab = open_still()
  tab.point_at(stage_svg(), 460.0, 430.0)
  tab.pointer_down()
  tab.point_at(stage_svg(), 500.0, 430.0)
  tab.point_at(stage_svg(), 460.0, 430.0)
  tab.pointer_up()

  tab.finger_down(stage_svg(), 460.0, 430.0)
  tab.cancel_touch()
  expect tab.count(css("#stage .eye")) == 2
}

test "the buttons peel everything off, and add eyes until the packet is empty" {
  tab = open_tab("/")
  tab.click("Peel all off")
  expect tab.is_disabled("Peel all off") and tab.is_visible("Tap the figure to stick on an eye.")

  tab.type("Size of the next eye", "10")
  for _ in 0..31 { tab.click("Add an eye") }
  expect tab.count(css("#stage .eye")) == 30 and tab.count(css("#stage .pupil")) == 30
  expect tab.has_text(css(".hint"), "The packet is empty.")
}

test "the eyes are still there after a reload" {
  tab = open_tab("/")
  tab.click("Add an eye")
  before = sockets_in(tab, "#stage")
  tab.reload()
  expect before.size == 3 and sockets_in(tab, "#stage") == before
}

test "another creature comes bare, and Undo brings back the last one with its eyes" {
  tab = open_tab("/")
  tab.click("Blobfish")
  expect tab.name_of(stage_svg()) == "Blobfish on a spring, with 0 eyes"
  expect tab.texts(css(`.shelf [aria-pressed="true"]`)) == ["Blobfish"]
  expect numbers_in(tab, "#stage .figure > circle", "cy") == [-146.0]
  tab.click("Undo")
  expect tab.name_of(stage_svg()) == "Barreleye on a spring, with 2 eyes"
}

test "choosing the creature that's already hanging leaves its eyes on" {
  tab = open_tab("/")
  tab.click("Barreleye")
  expect tab.count(css("#stage .eye")) == 2 and tab.is_disabled("Undo")
}

test "eyes stick to the creature that's hanging now" {
  tab = open_tab("/")
  tab.set_frame_rate(20)
  tab.click("Toast")
  wait(10s)

  // This is where the barreleye's tail was.
  tap_at(tab, 600.0, 418.0)
  expect tab.count(css("#stage .eye")) == 0
  tap_at(tab, 240.0, 560.0)
  expect tab.count(css("#stage .eye")) == 1
}

test "an eye that's added in an older tab doesn't replace the toy that another has made" {
  (older, newer) = (open_tab("/"), open_tab("/"))
  newer.click("Teapot")
  for _ in 0..5 { newer.click("Add an eye") }
  older.click("Add an eye")
  newer.reload()
  expect newer.name_of(stage_svg()) == "Teapot on a spring, with 6 eyes"
}

table Button | label: Str {
  add_eye    | "Add an eye"
  peel_all   | "Peel all off"
  toast      | "Toast"
  teapot     | "Teapot"
  undo       | "Undo"
  sound      | "Sound"
}

type Step = press(Button) | switch_tabs | reload

// Opening a tab is slow, so a few long sessions take the place of many short ones.
fn session(seed: Int) -> List<Step> {
  var steps: List<Step> = [:switch_tabs, :switch_tabs, :reload]
  for button in Button.all { steps.push(:press(button)) }

  var dice = random.new(seed)
  List.filled_by(80, _ => steps[dice.below(steps.size)])
}

fn toy_in(tab: BrowserTab) -> (Text, List<List<F64>>, Text?) {
  (tab.name_of(stage_svg()), sockets_in(tab, "#stage"), tab.attribute("Sound", "aria-pressed"))
}

test "work that's spread over two tabs comes out as it does in one" {
  set_time_limit(120s)
  (tabs, lone) = ([open_tab("/"), open_tab("/")], open_tab("/", browser: "another"))

  // A tab may undo only the changes that it has made since the other's last one.
  var at = 0, undoable = [0, 0]
  for step in session(each(1, 2, 3)) {
    match step {
      :switch_tabs => at = 1 - at
      :reload => {
        tabs[at].reload()
        undoable[at] = 0
      }
      :press(button) => {
        if tabs[at].is_disabled(button.label) { continue }
        before = toy_in(lone)
        tabs[at].click(button.label)
        lone.click(button.label)
        if button != :sound and toy_in(lone) != before {
          undoable[at] += if button == :undo { -1 } else { 1 }
          undoable[1 - at] = 0
        }
      }
    }

    for i, tab in tabs {
      expect toy_in(tab) == toy_in(lone)
      expect tab.is_enabled("Undo") == (undoable[i] > 0)
    }
  }
}

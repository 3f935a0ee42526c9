// Beady pupils and huge ones.
import test_tabs { BrowserTab, css, open_tab, wait }
import ./helpers {
  Silence, box, chosen_in, draw, hang_after, open_posed, percent_in, pose_of, pupil_radii_in,
  pupils_in, sockets_in, stage, stick,
}
import ./rules/poses { toast_of, two_moods }
import ./speaker { Speaker }

with test_tabs, Speaker = Silence {}

fn bare_toast() -> BrowserTab {
  tab = open_tab("/")
  tab.click("Toast")
  tab
}

fn toast_with_pair() -> BrowserTab {
  tab = bare_toast()
  for x in [-50.0, 50.0] { stick(tab, x, -40.0, 40) }
  tab
}

// Whether both of the pair's pupils have their middles this far from their eyes' middles.
fn are_both_out_by(tab: BrowserTab, distance: F64) -> Bool {
  pupils_in(tab, "#stage").count(((x, y)) => (x.hypot(y) * 40.0).is_near(distance, 0.1)) == 2
}

test "pupils that are made Beady shrink where they are, and then drop to the rim" {
  tab = toast_with_pair()
  wait(12s)
  expect chosen_in(tab) == "Usual" and pupil_radii_in(tab, "#stage") == [20.8, 20.8]

  tab.click("Beady")
  expect chosen_in(tab) == "Beady" and pupil_radii_in(tab, "#stage") == [12.0, 12.0]
  expect sockets_in(tab, "#stage") == [[-50.0, -40.0, 40.0], [50.0, -40.0, 40.0]]
  expect are_both_out_by(tab, 19.2)

  wait(5s)
  expect are_both_out_by(tab, 28.0)
  [name, strength] = tab.texts(css(".mood"))[0].words().list() else panic("it has a name")
  expect name == "Boredom" and percent_in(strength) >= 90
}

test "the sample, the title and eyes that are stuck on later have the size that was chosen" {
  tab = bare_toast()
  tab.click("Huge")
  expect pupil_radii_in(tab, ".sizer") == [30.0]
  expect pupil_radii_in(tab, ".masthead") == [37.5, 37.5]
  stick(tab, -80.0, -40.0, 40)
  stick(tab, 80.0, -40.0, 20)
  expect pupil_radii_in(tab, "#stage") == [30.0, 15.0]
}

test "a new eye isn't a Shock for nothing, whatever its pupil's size" {
  tab = bare_toast()
  tab.click(each("Beady", "Usual", "Huge"))
  tab.click("Add an eye")
  expect tab.texts(css(".mood")) == ["Inscrutable"] and tab.is_visible("Shock, not caught yet")
}

test "choosing is one step of Undo, and choosing what's set is none" {
  tab = bare_toast()
  for size in ["Huge", "Beady", "Beady"] { tab.click(size) }
  tab.click("Undo")
  expect chosen_in(tab) == "Huge"
  tab.click("Undo")
  expect chosen_in(tab) == "Usual" and tab.attribute("Toast", "aria-pressed") == "true"
}

test "choosing clears the bubbles, unless it's what's set" {
  tab = open_posed(toast_of(two_moods))

  // By now the faces are bored, so the frame that follows the change gives no new bubble.
  wait(1400ms)
  tab.click("Usual")
  expect tab.count(css(".bubble")) == 2 and tab.is_disabled("Undo")
  tab.click(each("Beady", "Huge"))
  expect tab.count(css(".bubble")) == 0
}

test "pupils change at once during a Shake, which goes on" {
  tab = bare_toast()
  for _ in 0..2 { tab.click("Add an eye") }
  tab.click("Shake")
  for _ in 0..4 {
    for (size, radius) in [("Beady", 12.0), ("Huge", 30.0), ("Usual", 20.8)] {
      wait(100ms)
      before = pose_of(tab)
      tab.click(size)
      expect pose_of(tab) == before and pupil_radii_in(tab, "#stage") == [radius, radius]
      expect pupils_in(tab, "#stage").all(((x, y)) => x.hypot(y) * 40.0 + radius <= 40.0)
    }
  }

  // The hand still has hold, since only a free figure shows the ring under the mouse.
  tab.point_at(stage(), pose_of(tab).x, pose_of(tab).y)
  expect tab.count(css(".preview")) == 0
  wait(300ms)
  tab.point_at(stage(), pose_of(tab).x, pose_of(tab).y)
  expect tab.count(css(".preview")) == 1
}

test "the pupils can be chosen from the keyboard" {
  tab = open_tab("/")
  tab.focus("Size of the next eye")
  tab.press("tab")
  tab.press("enter")
  expect chosen_in(tab) == "Beady"
  for _ in 0..2 { tab.press("tab") }
  tab.press("space")
  expect chosen_in(tab) == "Huge" and tab.is_focused("Huge")
  tab.press("ctrl+z")
  expect chosen_in(tab) == "Beady"
  expect tab.name_of(css(".pupil-choice")) == "Pupils"
}

test "a figure keeps its own size, after a reload, in a second tab and while it's bare" {
  tab = toast_with_pair()
  tab.click("Beady")
  tab.click("Teapot")
  expect chosen_in(tab) == "Usual"
  tab.click("Toast")
  expect chosen_in(tab) == "Beady"

  tab.reload()
  for it in [tab, open_tab("/")] {
    expect chosen_in(it) == "Beady" and pupil_radii_in(it, "#stage") == [12.0, 12.0]
  }

  tab.click("Peel all off")
  tab.reload()
  tab.click("Add an eye")
  expect chosen_in(tab) == "Beady" and pupil_radii_in(tab, "#stage") == [12.0]
}

test "a changed doodle keeps its size, a new one is Usual, and Undo brings the old one back" {
  tab = open_tab("/")
  tab.click("Huge")
  hang_after(tab, () => draw(tab, box))
  expect chosen_in(tab) == "Usual"
  eye_count = each(0, 2)
  for _ in 0..eye_count { tab.click("Add an eye") }
  tab.click("Beady")

  hang_after(tab, () => draw(tab, [(0.0, 0.0), (0.0, 20.0)]))
  beady = List.filled(eye_count, 12.0)
  expect chosen_in(tab) == "Beady" and pupil_radii_in(tab, "#stage") == beady
  paths = tab.count(css("#stage .drawing path"))

  hang_after(tab, () => {
    tab.click("Clear")
    draw(tab, [(0.0, -90.0), (120.0, 80.0), (-120.0, 80.0), (-5.0, -80.0)])
  })

  expect chosen_in(tab) == "Usual"
  tab.click("Undo")
  expect chosen_in(tab) == "Beady" and pupil_radii_in(tab, "#stage") == beady
  expect tab.count(css("#stage .drawing path")) == paths
}

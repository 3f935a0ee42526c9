// Beady pupils and huge ones.
import json
import test_tabs { BrowserTab, becomes_true, css, open_blank_tab, open_tab, wait }
import ./helpers {
  Silence, album_of, chosen_in, draw, hang_after, numbers_in, open_posed, percent_in,
  pupil_radii_in, pupils_in, sockets_in, stage_svg, stick, swing_of, toast_with,
}
import ./old_saves { old_design, old_eyes }
import ./rules/poses { pair_of, toast_of, two_moods }
import ./rules/sketches { box, triangle }
import ./speaker { Speaker }

with test_tabs, Speaker = Silence {}

const pair = [(-50.0, -40.0), (50.0, -40.0)]

// Whether both of the pair's pupils have their middles this far from their eyes' middles.
fn are_both_out_by(tab: BrowserTab, distance: F64) -> Bool {
  pupils_in(tab, "#stage").count(((x, y)) => (x.hypot(y) * 40.0).is_near(distance, 0.1)) == 2
}

test "pupils that are made Beady shrink where they are, and then drop to the rim" {
  set_time_limit(120s)
  tab = toast_with(pair, size: 40)
  wait(12s)
  expect chosen_in(tab) == "Usual" and pupil_radii_in(tab, "#stage") == [20.8, 20.8]

  tab.click("Beady")
  expect chosen_in(tab) == "Beady" and pupil_radii_in(tab, "#stage") == [12.0, 12.0]
  expect sockets_in(tab, "#stage") == [[-50.0, -40.0, 40.0], [50.0, -40.0, 40.0]]
  expect are_both_out_by(tab, 19.2)

  wait(5s)
  expect are_both_out_by(tab, 28.0)
  [name, strength] = tab.texts(css(".mood"))[0].words().list() else panic("it has a name")
  expect name == "Boredom" and percent_in(strength) >= 90
}

test "the sample, the title and eyes that are stuck on later have the size that was chosen" {
  tab = toast_with([])
  tab.click("Huge")
  expect pupil_radii_in(tab, ".sizer") == [30.0]
  expect pupil_radii_in(tab, ".masthead") == [37.5, 37.5]
  stick(tab, -80.0, -40.0, 40)
  stick(tab, 80.0, -40.0, 20)
  expect pupil_radii_in(tab, "#stage") == [30.0, 15.0]
}

test "a new eye isn't a Shock for nothing, whatever its pupil's size" {
  tab = toast_with([])
  tab.click(each("Beady", "Usual", "Huge"))
  tab.click("Add an eye")
  expect tab.texts(css(".mood")) == ["Inscrutable"] and tab.is_visible("Shock, not caught yet")
}

test "choosing is one step of Undo, and choosing what's set is none" {
  tab = toast_with([])
  for size in ["Huge", "Beady", "Beady"] { tab.click(size) }
  tab.click("Undo")
  expect chosen_in(tab) == "Huge"
  tab.click("Undo")
  expect chosen_in(tab) == "Usual" and tab.attribute("Toast", "aria-pressed") == "true"
}

test "choosing clears the bubbles, unless it's what's set" {
  tab = open_posed(toast_of(two_moods))

  // By now the faces are bored, so the frame that follows the change gives no new bubble.
  wait(1400ms)
  tab.click("Usual")
  expect tab.count(css(".bubble")) == 2 and tab.is_disabled("Undo")
  tab.click(each("Beady", "Huge"))
  expect tab.count(css(".bubble")) == 0
}

test "pupils change at once during a Shake, which goes on" {
  tab = toast_with([])
  for _ in 0..2 { tab.click("Add an eye") }
  tab.click("Shake")
  for _ in 0..4 {
    for (size, radius) in [("Beady", 12.0), ("Huge", 30.0), ("Usual", 20.8)] {
      wait(100ms)
      before = swing_of(tab)
      tab.click(size)
      expect swing_of(tab) == before and pupil_radii_in(tab, "#stage") == [radius, radius]
      expect pupils_in(tab, "#stage").all(((x, y)) => x.hypot(y) * 40.0 + radius <= 40.0)
    }
  }

  // The hand still has hold, since only a free figure shows the ring under the mouse.
  tab.point_at(stage_svg(), swing_of(tab).x, swing_of(tab).y)
  expect tab.count(css(".preview")) == 0
  wait(300ms)
  tab.point_at(stage_svg(), swing_of(tab).x, swing_of(tab).y)
  expect tab.count(css(".preview")) == 1
}

test "the pupils can be chosen from the keyboard" {
  tab = open_tab("/")
  tab.focus("Size of the next eye")
  tab.press("tab")
  tab.press("enter")
  expect chosen_in(tab) == "Beady"
  for _ in 0..2 { tab.press("tab") }
  tab.press("space")
  expect chosen_in(tab) == "Huge" and tab.is_focused("Huge")
  tab.press("ctrl+z")
  expect chosen_in(tab) == "Beady"
  expect tab.name_of(css(".pupil-choice")) == "Pupils"
}

test "a figure keeps its own size, after a reload, in a second tab and while it's bare" {
  tab = toast_with(pair, size: 40)
  tab.click("Beady")
  tab.click("Teapot")
  expect chosen_in(tab) == "Usual"
  tab.click("Toast")
  expect chosen_in(tab) == "Beady"

  tab.reload()
  for it in [tab, open_tab("/")] {
    expect chosen_in(it) == "Beady" and pupil_radii_in(it, "#stage") == [12.0, 12.0]
  }

  tab.click("Peel all off")
  tab.reload()
  tab.click("Add an eye")
  expect chosen_in(tab) == "Beady" and pupil_radii_in(tab, "#stage") == [12.0]
}

test "a changed doodle keeps its size, a new one is Usual, and Undo brings the old one back" {
  tab = open_tab("/")
  tab.click("Huge")
  hang_after(tab, () => draw(tab, box))
  expect chosen_in(tab) == "Usual"
  eye_count = each(0, 2)
  for _ in 0..eye_count { tab.click("Add an eye") }
  tab.click("Beady")

  hang_after(tab, () => draw(tab, [(0, 0), (0, 20)]))
  beady = List.filled(eye_count, 12.0)
  expect chosen_in(tab) == "Beady" and pupil_radii_in(tab, "#stage") == beady
  paths = tab.count(css("#stage .drawing path"))

  hang_after(tab, () => {
    tab.click("Clear")
    draw(tab, triangle)
  })

  expect chosen_in(tab) == "Usual"
  tab.click("Undo")
  expect chosen_in(tab) == "Beady" and pupil_radii_in(tab, "#stage") == beady
  expect tab.count(css("#stage .drawing path")) == paths
}

// Whether a picture has the pair with Beady pupils, whose middles are this far from their eyes'.
fn shows_beady(tab: BrowserTab, picture: Str, offsets: [(F64, F64)]) -> Bool {
  for i, (x, y) in pupils_in(tab, picture) {
    if (x * 40.0 - offsets[i].0).hypot(y * 40.0 - offsets[i].1) > 0.1 { return false }
  }

  pupil_radii_in(tab, picture) == [12.0, 12.0]
}

test "bubbles, prints, cards and close-ups keep the size that was caught, and poses stay Usual" {
  // The first two are on the rim, 28 out, at 7:30 and 4:30.
  (despair, suspicion) = ([(-19.8, 19.8), (19.8, 19.8)], [(-25.2, 0.0), (-25.2, 0.0)])
  first = open_posed(pair_of((-71, 71), (71, 71), :beady))
  expect first.texts(css(".bubble, .mood, .latest .name")) == List.filled(3, "Despair 100%")
  for picture in ["#stage", ".bubble", ".latest"] { expect shows_beady(first, picture, despair) }
  album = first.stored(:local, "album") else panic("the album was saved")
  first.close()

  tab = open_posed(pair_of((-90, 0), (-90, 0), :beady), album)
  expect tab.texts(css(".mood")) == ["Suspicion 90%"] and shows_beady(tab, "#stage", suspicion)

  tab.click("Peel all off")
  tab.click("Huge")
  expect shows_beady(tab, ".latest", suspicion)
  tab.reload()
  expect chosen_in(tab) == "Huge" and album_of(tab).size == 2
  for at, (name, strength, offsets) in [("Despair", 100, despair), ("Suspicion", 90, suspicion)] {
    expect shows_beady(tab, ".cards .{name.lower_ascii()}", offsets)
    tab.click("{name}, {strength}%")
    expect shows_beady(tab, "#print", offsets)
    tab.click("Save picture")
    expect becomes_true(10s, () => tab.downloads().size == at + 1)
    tab.click("Close")
  }

  // A pose's eyes are of size 44.
  tab.click("Focus, not caught yet")
  for pose in [".cards .focus", "dialog"] { expect pupil_radii_in(tab, pose) == [22.9, 22.9] }
}

test "choosing a size leaves a snapshot alone, even one that it ties with" {
  bored = pair_of((0, 100), (0, 100), :beady)
  before = json.encode([bored])
  tab = open_posed(bored, album: before)
  for size in ["Huge", "Usual", "Beady", "Undo"] {
    tab.click(size)
    wait(1s)
    expect tab.stored(:local, "album") == before
  }

  expect shows_beady(tab, ".cards .boredom", [(0.0, 28.0), (0.0, 28.0)])
}

test "a toy and an album that were saved before there were sizes are Usual, and as they were" {
  row = [(-105, -40), (-35, -40), (35, -40), (105, -40)]
  places = [(0.4799, 0.0), (-0.432, 0.0), (0.2, 0.0), (0.1, 0.0)]
  (face, crowd) = (old_eyes(row, 30, places[..2]), old_eyes(row, 30, places))
  toy = old_design("toast", crowd, [`"put_away":[` + old_design("octopus", face) + "]"])
  snapshot = old_design("toast", face, [`"crowd":` + crowd])
  tab = open_blank_tab()
  tab.store(:local, "design", toy)
  tab.store(:local, "album", "[{snapshot}]")
  tab.visit("/")
  for (creature, eye_count) in [("Toast", 4), ("Octopus", 2), ("Teapot", 0)] {
    tab.click(creature)
    expect chosen_in(tab) == "Usual"
    expect pupil_radii_in(tab, "#stage") == List.filled(eye_count, 15.6)
  }

  // The card is the same once a Huge Boredom has been saved beside it.
  tab.click("Huge")
  tab.click("Add an eye")
  for _ in 0..2 {
    expect album_of(tab).get("Focus") == 90
    expect pupils_in(tab, ".cards .focus") == places
    expect pupil_radii_in(tab, ".cards .focus") == List.filled(4, 15.6)
    expect numbers_in(tab, ".cards .focus svg", "viewBox") == [-185.0, -139.0, 230.0, 230.0]
    wait(3s)
    tab.reload()
  }

  expect pupil_radii_in(tab, ".cards .boredom") == [30.0]
}

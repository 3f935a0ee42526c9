// Many eyes make many faces.
import json
import test_tabs { BrowserTab, becomes_true, css, wait }
import ./helpers {
  Silence, album_of, cards_in, numbers_in, open_posed, pupils_in, sockets_in, stick, toast_with,
}
import ./old_saves { old_design, old_eyes }
import ./rules/poses { five_moods, snapshot_of, spots, toast_of, two_moods }
import ./speaker { Speaker }

with test_tabs, Speaker = Silence {}

fn count_in(tab: BrowserTab) -> Text { tab.texts(css(".eye-count"))[0] }

// The middles of the eyes that are shown to go together.
fn ties_in(tab: BrowserTab) -> List<Text> {
  List.filled_by(tab.count(css(".tie")), i => {
    tab.attribute(css(".tie:nth-child({i + 1} of .tie) polyline"), "points") else "no points"
  })
}

test "faces are worked out afresh when the eyes change, and not when they move" {
  tab = toast_with([(-100.0, -80.0), (-30.0, -80.0), (30.0, 40.0), (100.0, 40.0)])
  expect count_in(tab) == "4 of 30, 2 faces"
  expect ties_in(tab) == ["-100,-80 -30,-80", "30,40 100,40"]

  stick(tab, 100.0, 110.0, 30)
  with_five: List<Text> = ["-100,-80 -30,-80", "30,40 100,40 100,110"]
  expect count_in(tab) == "5 of 30, 2 faces" and ties_in(tab) == with_five

  // A tap on an eye peels it off.
  stick(tab, -30.0, -80.0, 30)
  expect ties_in(tab) == ["-100,-80 100,110", "30,40 100,40"]
  tab.click("Undo")
  expect ties_in(tab) == with_five

  tab.click(each("Shake", "Twirl"))
  for _ in 0..10 {
    wait(100ms)
    expect ties_in(tab) == with_five
  }

  tab.reload()
  expect ties_in(tab) == with_five
}

test "four eyes in a row pair up by the order that they were stuck on in" {
  tab = toast_with([(-105.0, 0.0), (-35.0, 0.0), (35.0, 0.0), (105.0, 0.0)])
  expect ties_in(tab) == ["-105,0 -35,0", "35,0 105,0"]
  tab.click("Peel all off")
  for x in [-35.0, 35.0, -105.0, 105.0] { stick(tab, x, 0.0, 30) }
  expect ties_in(tab) == ["-35,0 35,0", "-105,0 105,0"]
}

test "four eyes in a box are an upper face and a lower one" {
  tab = toast_with([(-50.0, -40.0), (-50.0, 40.0), (50.0, -40.0), (50.0, 40.0)])
  expect ties_in(tab) == ["-50,-40 50,-40", "-50,40 50,40"]

  // What's drawn after the ties lies over them.
  expect tab.count(css("#stage .tie ~ .eye")) == 4 and tab.count(css("#stage .eye ~ .tie")) == 0
}

test "a column of eyes is one face, which isn't counted or marked" {
  tab = toast_with([(0.0, -105.0), (0.0, -35.0), (0.0, 35.0), (0.0, 105.0)])
  expect count_in(tab) == "4 of 30" and ties_in(tab) == []
}

test "each face is named by itself, and the line and the print give the strongest" {
  tab = open_posed(toast_of(two_moods))
  expect tab.texts(css(".mood")) == ["Despair 100%"]
  expect cards_in(tab) == ["Suspicion 90", "Despair 100"]
  expect tab.texts(css(".latest span")) == ["New!", "Despair 100%"]
}

test "five faces fill five cards in one frame" {
  tab = open_posed(toast_of(five_moods))
  expect cards_in(tab) == ["Boredom 98", "Suspicion 90", "Shock 95", "Despair 100", "Focus 85"]
  expect tab.texts(css(".mood, .latest .name")) == ["Despair 100%", "Despair 100%"]
}

test "between equally strong faces, the line and the print give the one with the oldest eye" {
  (shock, suspicion) = ([(0, 0), (0, 10)], [(100, 0), (90, 0)])
  is_shock_older = each(true, false)
  tab = open_posed(
    toast_of(if is_shock_older { shock[..] + suspicion } else { suspicion[..] + shock })
  )
  name = if is_shock_older { "Shock 90%" } else { "Suspicion 90%" }
  expect tab.texts(css(".mood, .latest .name")) == [name, name]
}

test "the print shows a first catch before a better one, and otherwise the strongest" {
  (despair, suspicion) = (snapshot_of([(-71, 71), (71, 51)]), snapshot_of([(80, 0)]))
  tab = open_posed(toast_of(two_moods), album: json.encode([despair]))
  expect tab.texts(css(".latest span")) == ["New!", "Suspicion 90%"]
  expect cards_in(tab) == ["Suspicion 90", "Despair 100"]
  tab.close()

  other = open_posed(toast_of(two_moods), album: json.encode([suspicion, despair]))
  expect other.texts(css(".latest span")) == ["Better!", "Despair 100%"]
}

// What a picture shows: its frame, its eyes, their pupils, and which of them are faded.
data Picture { frame: List<F64>, sockets: List<List<F64>>, pupils: List<(F64, F64)>, faded: Text }

fn picture_in(tab: BrowserTab, holder: Str) -> Picture {
  sockets = sockets_in(tab, holder)
  var faded = ""
  for i in 0..sockets.size {
    opacity = tab.attribute(css("{holder} .eye:nth-child({i + 1} of .eye)"), "opacity")
    if opacity is not none { faded.push(u8(65 + i)) }
  }

  frame = numbers_in(tab, "{holder} .snapshot", "viewBox")
  Picture { frame, sockets, pupils: pupils_in(tab, holder), faded }
}

test "a snapshot is framed on its face with the rest faded, and stays so when an eye is peeled" {
  tab = open_posed(toast_of(two_moods))
  (despair, suspicion) = (picture_in(tab, ".cards .despair"), picture_in(tab, ".cards .suspicion"))

  // A and B reach from -130 to 0, C and D from 0 to 130, and there's a margin of 50.
  expect despair.frame == [-180.0, -179.0, 230.0, 230.0] and despair.faded == "CD"
  expect suspicion.frame == [-50.0, -59.0, 230.0, 230.0] and suspicion.faded == "AB"
  expect despair.sockets == sockets_in(tab, "#stage") and despair.sockets.size == 4
  expect picture_in(tab, ".latest") == despair

  stick(tab, -30.0, -80.0, 30)
  expect count_in(tab) == "3 of 30"
  for _ in 0..2 {
    expect picture_in(tab, ".cards .despair") == despair
    expect picture_in(tab, ".cards .suspicion") == suspicion
    tab.reload()
  }

  // The close-up has a margin of 120, and is what's saved as a picture.
  tab.click("Despair, 100%")
  expect picture_in(tab, "#print") == Picture { ..despair, frame: [-250.0, -225.0, 370.0, 370.0] }
  tab.click("Save picture")
  expect becomes_true(10s, () => tab.downloads().size == 1)
}

// Vacancy and Suspicion on A, B, C and D, as the version before crowds saved them.
fn old_album() -> Text {
  snapshots = [[-1.0, -1.0, 1.0, 1.0], [-1.0, -1.0, -1.0, -0.8]].map(shares => {
    old_design("toast", old_eyes(spots, 30, shares.map(share => (share * 0.4799, 0.0))))
  })

  "[{snapshots.join(",")}]"
}

test "a snapshot from before crowds is one face, also once the album has been saved again" {
  tab = open_posed(toast_of([]), album: old_album())
  expect cards_in(tab) == ["Suspicion 80", "Vacancy 100"]
  before = [picture_in(tab, ".cards .suspicion"), picture_in(tab, ".cards .vacancy")]
  for picture in before {
    expect picture.sockets.size == 4 and picture.faded == ""
    expect picture.frame == [-180.0, -184.0, 360.0, 360.0]
  }

  tab.store(:local, "design", json.encode(toast_of([(0, 100), (0, 100)])))
  tab.click("Add an eye")
  tab.click("Undo")
  tab.reload()
  expect cards_in(tab) == ["Boredom 100", "Suspicion 80", "Vacancy 100"]
  expect [picture_in(tab, ".cards .suspicion"), picture_in(tab, ".cards .vacancy")] == before
}

test "a snapshot from before crowds stays until a face beats it" {
  (strength, faded) = each((80, ""), (81, "AB"))
  design = toast_of([(50, 0), (50, 0), (100, 0), (strength, 0)])
  tab = open_posed(design, album: old_album())
  expect tab.texts(css(".mood")) == ["Suspicion {strength}%"]
  expect cards_in(tab) == ["Suspicion {strength}", "Vacancy 100"]
  expect picture_in(tab, ".cards .suspicion").faded == faded
  expect (tab.stored(:local, "album") == old_album()) == (strength == 80)
}

test "a snapshot whose face has an eye that isn't in the picture costs only itself" {
  tab = open_posed(toast_of(two_moods))
  saved = tab.stored(:local, "album") else panic("the album was saved")
  tab.close()

  // Only Suspicion's face begins with C.
  (start, eye_c) = (`"face":{"eyes":[`, `{"socket":{"x":30,`)
  fifth = `{"socket":{"x":100,"y":110,"radius":30},"pupil":{"place":{"x":-0.4799,"y":0}}},`
  damaged = saved.replace(start + eye_c, start + fifth + eye_c)
  expect cards_in(open_posed(toast_of([]), album: damaged)) == ["Despair 100"]
}

test "twenty Shakes of eight eyes catch at least ten expressions" {
  set_time_limit(120s)
  tab = toast_with([])
  tab.type("Size of the next eye", "30")
  for _ in 0..8 { tab.click("Add an eye") }
  expect count_in(tab) == "8 of 30, 4 faces"

  tab.set_frame_rate(60)
  for _ in 0..20 {
    tab.click("Shake")
    wait(3s)
  }

  expect album_of(tab).size >= 10
}

// Many eyes make many faces.
import test_tabs { BrowserTab, css, open_tab, wait }
import ./helpers { Silence, stick }
import ./speaker { Speaker }

with test_tabs, Speaker = Silence {}

fn toast_with(spots: [(F64, F64)]) -> BrowserTab {
  tab = open_tab("/")
  tab.click("Toast")
  for (x, y) in spots { stick(tab, x, y, 30) }
  tab
}

fn count_in(tab: BrowserTab) -> Text { tab.texts(css(".eye-count"))[0] }

// The middles of the eyes that are shown to go together.
fn ties_in(tab: BrowserTab) -> List<Text> {
  List.filled_by(tab.count(css(".tie")), i => {
    tab.attribute(css(".tie:nth-child({i + 1} of .tie) polyline"), "points") else "no points"
  })
}

test "faces are worked out afresh when the eyes change, and not when they move" {
  tab = toast_with([(-100.0, -80.0), (-30.0, -80.0), (30.0, 40.0), (100.0, 40.0)])
  expect count_in(tab) == "4 of 30, 2 faces"
  expect ties_in(tab) == ["-100,-80 -30,-80", "30,40 100,40"]

  stick(tab, 100.0, 110.0, 30)
  with_five: List<Text> = ["-100,-80 -30,-80", "30,40 100,40 100,110"]
  expect count_in(tab) == "5 of 30, 2 faces" and ties_in(tab) == with_five

  // A tap on an eye peels it off.
  stick(tab, -30.0, -80.0, 30)
  expect ties_in(tab) == ["-100,-80 100,110", "30,40 100,40"]
  tab.click("Undo")
  expect ties_in(tab) == with_five

  tab.click(each("Shake", "Twirl"))
  for _ in 0..10 {
    wait(100ms)
    expect ties_in(tab) == with_five
  }

  tab.reload()
  expect ties_in(tab) == with_five
}

test "four eyes in a row pair up by the order that they were stuck on in" {
  tab = toast_with([(-105.0, 0.0), (-35.0, 0.0), (35.0, 0.0), (105.0, 0.0)])
  expect ties_in(tab) == ["-105,0 -35,0", "35,0 105,0"]
  tab.click("Peel all off")
  for x in [-35.0, 35.0, -105.0, 105.0] { stick(tab, x, 0.0, 30) }
  expect ties_in(tab) == ["-35,0 35,0", "-105,0 105,0"]
}

test "four eyes in a box are an upper face and a lower one" {
  tab = toast_with([(-50.0, -40.0), (-50.0, 40.0), (50.0, -40.0), (50.0, 40.0)])
  expect ties_in(tab) == ["-50,-40 50,-40", "-50,40 50,40"]

  // What's drawn after the ties lies over them.
  expect tab.count(css("#stage .tie ~ .eye")) == 4 and tab.count(css("#stage .eye ~ .tie")) == 0
}

test "a column of eyes is one face, which isn't counted or marked" {
  tab = toast_with([(0.0, -105.0), (0.0, -35.0), (0.0, 35.0), (0.0, 105.0)])
  expect count_in(tab) == "4 of 30" and ties_in(tab) == []
}

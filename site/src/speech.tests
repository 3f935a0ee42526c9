import json
import test_tabs { BrowserTab, css, wait }
import ./helpers { Silence, open_posed, open_still, pupils_in, sockets_in, stick }
import ./rules/poses { five_moods, toast_of, two_moods }
import ./speaker { Speaker }

with test_tabs, Speaker = Silence {}

fn said_in(tab: BrowserTab) -> List<Text> { tab.texts(css(".bubble")) }

// A bubble's words, its place and its still.
data Shown { words: Text, style: Text?, sockets: List<List<F64>>, pupils: List<(F64, F64)> }

fn bubbles_in(tab: BrowserTab) -> List<Shown> {
  words = said_in(tab)
  List.filled_by(words.size, i => {
    bubble = ".bubble:nth-child({i + 1})"
    Shown {
      words: words[i],
      style: tab.attribute(css(bubble), "style"),
      sockets: sockets_in(tab, bubble),
      pupils: pupils_in(tab, bubble),
    }
  })
}

test "each face's bubble has its name, its strength and a still of just its own eyes" {
  tab = open_posed(toast_of(two_moods))
  expect said_in(tab) == ["Despair 100%", "Suspicion 90%"]

  [despair, suspicion] = bubbles_in(tab) else panic("there are two")
  expect despair.sockets == [[-100.0, -80.0, 30.0], [-30.0, -80.0, 30.0]]
  expect suspicion.sockets == [[30.0, 40.0, 30.0], [100.0, 40.0, 30.0]]
  expect despair.pupils == pupils_in(tab, ".cards .despair")[..2]
  expect suspicion.pupils == pupils_in(tab, ".cards .suspicion")[2..]
}

test "three of five faces get bubbles, which stay as they are for a second and a half" {
  tab = open_posed(toast_of(five_moods))
  expect said_in(tab) == ["Despair 100%", "Shock 95%", "Suspicion 90%"]
  before = bubbles_in(tab)
  tab.click(each("Shake", "Slow-mo"))
  for time in [1s, 490ms] {
    wait(time)
    expect bubbles_in(tab) == before
  }

  wait(20ms)
  expect bubbles_in(tab).all(bubble => not before.has(bubble))
}

test "a lone face gets one bubble at a time, and none while it's bored" {
  tab = open_still()
  expect tab.texts(css(".mood strong")) == ["Boredom"] and said_in(tab) == []
  tab.click("Shake")
  var most = 0
  for _ in 0..30 {
    wait(100ms)
    most = max(most, said_in(tab).size)
    expect not tab.has_text(css(".bubbles"), "Boredom")
  }

  expect most == 1
}

test "any change to the eyes or the figure clears the bubbles, even in another tab" {
  tab = open_posed(toast_of(two_moods))

  // By now the faces are bored, so the frame that follows the change gives no new bubble.
  wait(1400ms)
  expect said_in(tab).size == 2
  match each("Add an eye", "Peel all off", "Teapot", "peel B", "elsewhere") {
    "peel B" => stick(tab, -30.0, -80.0, 30)
    "elsewhere" => tab.store(:local, "design", json.encode(toast_of([(0, 100)])))
    button => tab.click(button)
  }

  expect said_in(tab) == []
}

test "a tap that's refused leaves the bubbles up" {
  tab = open_posed(toast_of(two_moods))
  stick(tab, -300.0, 200.0, 30)
  expect tab.has_text(css(".hint"), "Eyes don't stick") and said_in(tab).size == 2
}

test "a bubble that was cleared doesn't cut short the next one of its face" {
  tab = open_posed(toast_of(two_moods))
  wait(1s)
  tab.store(:local, "design", json.encode(toast_of([(0, 0), (0, 0), (0, 0), (0, 0)])))
  wait(50ms)
  before = bubbles_in(tab)
  wait(1400ms)
  expect before.size == 2 and bubbles_in(tab) == before
}

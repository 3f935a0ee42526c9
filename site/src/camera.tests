import json
import test_tabs { becomes_true, css, open_blank_tab, open_tab, wait }
import ./helpers {
  Silence, album_of, numbers_in, open_still, open_with_album, percent_in, pupils_in, tap_at,
}
import ./rules/expression { Expression }
import ./rules/eye { Socket }
import ./rules/crowd { Crowd }
import ./rules/poses { snapshot_of }
import ./speaker { Speaker }

with test_tabs, Speaker = Silence {}

test "the first catch is the face that it makes at rest" {
  tab = open_tab("/")
  expect tab.texts(css(".album-count")) == ["0 of 12 caught"] and tab.is_disabled("Empty album")
  expect tab.texts(css(".mood")) == ["Inscrutable"]
  wait(1s)
  expect tab.texts(css(".latest .news")) == ["New!"]

  wait(5s)
  expect tab.texts(css(".mood strong")) == ["Boredom"] and tab.count(css(".latest .photo")) == 0
  expect album_of(tab).keys() == ["Boredom"]
    and tab.texts(css(".album-count")) == ["1 of 12 caught"]
  tab.click("Peel all off")
  expect tab.texts(css(".mood")) == ["No eyes, no feelings"]
}

test "the album ends up with the best of each name that was shown, and with nothing else" {
  set_time_limit(120s)
  tab = open_still()
  tab.set_frame_rate(50)
  var best = album_of(tab)
  for frame in 0..300 {
    if frame % 100 == 0 { tab.click("Shake") }
    wait(20ms)
    (name, some(percent)) = tab.texts(css(".mood"))[0].cut(' ') else continue
    best[name] = max(percent_in(percent), best.get(name) else 0)
  }

  expect best.size >= 5 and album_of(tab) == best
  expect tab.texts(css(".album-count")) == ["{best.size} of 12 caught"]
}

// The clock positions of the left and the right pupil in each pose, where 0 is the eye's middle.
const hours = [
  ("Boredom", 6.0, 6.0), ("Suspicion", 9.0, 9.0), ("Guilt", 7.5, 7.5), ("Innocence", 1.5, 1.5),
  ("Exasperation", 12.0, 12.0), ("Shock", 0.0, 0.0), ("Despair", 7.5, 4.5), ("Scheming", 4.5, 7.5),
  ("Longing", 1.5, 10.5), ("Focus", 3.0, 9.0), ("Vacancy", 9.0, 3.0), ("Delirium", 12.0, 6.0),
]

// `rim` is how far the pupil's middle can go.
fn percent_from(pupil: (F64, F64), hour: F64, rim: F64) -> F64 {
  (angle, length) = ((hour * 30.0).to_radians(), if hour == 0.0 { 0.0 } else { 1.0 })
  (pupil.0 / rim - angle.sin() * length).hypot(pupil.1 / rim + angle.cos() * length) * 100.0
}

test "each card's strength is that of the pupils in its picture, whatever their size" {
  tab = open_tab("/")

  // The last of these changes the size in the middle of each Shake.
  (first, second) =
    each(("Usual", "Usual"), ("Beady", "Beady"), ("Huge", "Huge"), ("Beady", "Huge"))
  for _ in 0..5 {
    tab.click(first)
    tab.click("Shake")
    wait(1s)
    tab.click(second)
    wait(1s)
  }

  caught = album_of(tab)
  expect caught.size >= 7
  for (name, left_hour, right_hour) in hours {
    strength = caught.get(name) else continue
    card = ".cards .{name.lower_ascii()}"
    [left, right] = pupils_in(tab, card) else panic("it has two eyes")
    rim = 1.0 - numbers_in(tab, "{card} .eye:last-child .pupil", "r")[0]
    miss = max(percent_from(left, left_hour, rim), percent_from(right, right_hour, rim))
    mirror_miss = max(
      percent_from((-right.0, right.1), left_hour, rim),
      percent_from((-left.0, left.1), right_hour, rim),
    )
    expect F64(strength).is_near(100.0 - min(miss, mirror_miss), 2.0)
  }
}

test "a snapshot stays as it was when the toy changes, and after a reload" {
  tab = open_still()
  before = pupils_in(tab, ".cards .boredom")
  tab.click("Toast")
  wait(1s)
  tab.reload()
  expect before.size == 2 and pupils_in(tab, ".cards .boredom") == before
}

test "a catch doesn't undo a better one that another tab has just saved" {
  tab = open_still()
  theirs = [snapshot_of([(100, 0), (100, 0)]), snapshot_of([(100, 0), (-90, 0)])]
  tab.store(:local, "album", json.encode(theirs), is_heard: false)
  tab.click("Shake")
  wait(3s)
  tab.reload()
  expect album_of(tab).get("Suspicion") == 100 and album_of(tab).get("Focus") == 90
}

// The line that joins `with_offer` to the slot isn't proved, so it's tried at its largest.
test "a catch by thirty eyes changes one snapshot of a full album, and no other" {
  full = Expression.all.map(expression => {
    (left, right) = (expression.left_gaze, expression.right_gaze)
    snapshot_of([(left.x * 9 / 10, left.y * 9 / 10), (right.x, right.y)])
  })

  sockets = List.filled_by(30, i => Socket { x: i * 20 - 300, y: 0, radius: 10 })
  tab = open_blank_tab()
  tab.store(:local, "album", json.encode(full))
  tab.store(:local, "design", json.encode(Design {
    figure: :creature(:teapot),
    crowd: Crowd(sockets),
  }))

  tab.visit("/")
  expect album_of(tab).size == 12 and album_of(tab).get("Boredom") == 90

  wait(3s)
  now = json.decode<List<Snapshot>>(tab.stored(:local, "album") else "")
  expect now[0].eyes().size == 30 and now[1..] == full[1..]
}

test "two tabs that are shaken at once fill one album" {
  (first, second) = (open_tab("/"), open_tab("/"))
  first.click("Shake")
  second.click("Twirl")
  wait(4s)
  expect album_of(first).size >= 4 and album_of(first) == album_of(second)
}

test "the album is emptied only after a yes" {
  tab = open_with_album([snapshot_of([(0, 0), (0, 10)])])
  tab.click("Empty album")
  tab.click("Cancel")
  expect album_of(tab).get("Shock") == 90
  tab.click("Empty album")
  tab.click("Empty it")
  expect tab.texts(css(".album-count")) == ["0 of 12 caught"]
}

test "Escape isn't a yes, and a yes empties what's saved too" {
  tab = open_with_album([snapshot_of([(0, 0), (0, 10)])])
  before = tab.stored(:local, "album")
  tab.click("Empty album")
  tab.press("escape")
  expect tab.count(css("dialog")) == 0 and tab.stored(:local, "album") == before
  tab.click("Empty album")
  tab.click("Empty it")
  expect tab.stored(:local, "album") == "[]"
}

test "after Empty album, even Boredom waits for some motion" {
  set_time_limit(120s)
  tab = open_tab("/")
  wait(15s)
  tab.click("Empty album")
  tab.click("Empty it")
  wait(5s)
  expect tab.texts(css(".mood strong")) == ["Boredom"]
  expect tab.texts(css(".album-count")) == ["0 of 12 caught"]

  tab.click("Twirl")
  wait(15s)
  expect album_of(tab).has("Boredom")
}

test "a catch doesn't bring back an album that another tab has just emptied" {
  tab = open_with_album([snapshot_of([(100, 0), (-100, 0)], creature: :teapot)])
  expect tab.stored(:local, "album")?.contains("teapot") == true
  tab.store(:local, "album", "[]", is_heard: false)
  tab.click("Shake")
  wait(3s)
  expect album_of(tab).size >= 2 and tab.stored(:local, "album")?.contains("teapot") == false
}

// The proofs can't tell one slot from another, so this is what keeps the others off the album's.
test "saving the toy, the sound and the sketch leaves the saved album alone" {
  tab = open_with_album([snapshot_of([(100, 0), (-100, 0)]), snapshot_of([(0, 100)])])
  before = tab.stored(:local, "album")
  tab.click("Toast")
  tab.click("Sound")
  tab.click("Draw your own")
  tab.point_at(css("#pad"), 100.0, 100.0)
  tab.pointer_down()
  tab.pointer_up()
  expect ["design", "sound", "sketch"].all(key => tab.stored(:local, key) is not none)
  expect tab.stored(:local, "album") == before
}

test "saved data that's damaged doesn't stop the toy" {
  tab = open_blank_tab()
  damaged = json.encode([snapshot_of([(0, 0)])]).replace(`"place":{"x":0`, `"place":{"x":9`)
  tab.store(:local, "album", damaged)
  tab.store(:local, "design", "[")
  tab.visit("/")
  wait(3s)
  expect tab.count(css("#stage .eye")) == 2 and album_of(tab).keys() == ["Boredom"]
}

test "a snapshot that can't be read doesn't take the good ones with it" {
  (sound, spoiled) =
    each((`"toast"`, `"kraken"`), (`"place":{"x":0`, `"place":{"x":9`), (`"x":-200`, `"x":-299`))
  bad = json.encode(snapshot_of([(0, 0), (0, 0)])).replace(sound, spoiled)
  focus = json.encode(snapshot_of([(100, 0), (-100, 0)]))
  guilt = json.encode(snapshot_of([(-71, 61)]))
  text = "[{focus},{bad},{guilt}]"
  tab = open_blank_tab()
  tab.store(:local, "album", text)
  tab.visit("/")
  expect album_of(tab).keys() == ["Guilt", "Focus"] and album_of(tab).values() == [90, 100]

  // The free Boredom is saved beside them, and the text that had the bad one is put aside.
  wait(3s)
  tab.reload()
  expect album_of(tab).keys() == ["Boredom", "Guilt", "Focus"] and album_of(tab).get("Focus") == 100
  expect tab.stored(:local, "album.replaced") == text
}

test "an album that can't be read at all is put aside before a new one is saved" {
  cut_short = json.encode([snapshot_of([(100, 0), (-100, 0)])]).first_bytes(60)
  tab = open_blank_tab()
  tab.store(:local, "album", cut_short)
  tab.visit("/")
  wait(3s)
  expect album_of(tab).keys() == ["Boredom"] and tab.stored(:local, "album.unread") == cut_short
}

test "with no room to save, the album still fills for this visit" {
  tab = open_still()
  tab.set_storage_full(true)
  tab.click("Shake")
  wait(3s)
  expect album_of(tab).size >= 3
}

test "a card opens its snapshot, which can be saved as a PNG" {
  tab = open_with_album([snapshot_of([(-71, 71), (71, 61)])])
  tab.click("Despair, 90%")
  expect tab.texts(css("#print text")) == ["Despair, 90%", "It's water all the way up."]
  expect pupils_in(tab, "#print") == pupils_in(tab, ".cards .despair")

  tab.click("Save picture")
  expect becomes_true(10s, () => tab.downloads().size == 1)
  file = tab.downloads()[0]
  expect file.name == "despair.png" and file.body[1..4] == "PNG".bytes
  expect file.body.be32(16) == 1000 and file.body.be32(20) == 1200
}

test "a card that's missing shows the pose to aim for, and has nothing to save" {
  tab = open_tab("/")
  tab.click("Focus, not caught yet")
  expect tab.is_visible("The pupils cross. It takes eyes that are side by side.")
  expect not tab.is_visible("Save picture")
  [left, right] = pupils_in(tab, "dialog") else panic("a pose has two eyes")
  expect left.0 > 0.47 and right.0 < -0.47

  tab.press("escape")
  expect tab.count(css("dialog")) == 0
}

test "a snapshot is framed round its eyes" {
  tab = open_with_album([snapshot_of([(0, 0), (0, 0)])])

  // The eyes reach from -340 to -160, and there's a margin of 50.
  expect numbers_in(tab, ".cards .shock svg", "viewBox") == [-390.0, -124.0, 280.0, 280.0]
}

test "peeling off the weaker eye of a still face catches a better example at once" {
  tab = open_blank_tab()
  design = snapshot_of([(0, 100), (5, 100), (2, 100)])
  tab.store(:local, "design", json.encode(design))
  tab.store(:local, "album", json.encode([design]))
  tab.visit("/")
  expect album_of(tab).get("Boredom") == 95

  tap_at(tab, 160.0, 410.0)
  expect album_of(tab).get("Boredom") == 98
  expect tab.texts(css(".latest span")) == ["Better!", "Boredom 98%"]
}

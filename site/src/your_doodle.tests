// The doodle that was last hung can be picked, as a creature can.
import test_tabs { BrowserTab, css, open_blank_tab, open_tab, wait }
import ./helpers { Silence, cards_in, chosen_in, draw, hang_after, sockets_in, stage_svg }
import ./rules/sketches { box }
import ./speaker { Speaker }

with test_tabs, Speaker = Silence {}

fn has_choice(tab: BrowserTab) -> Bool { tab.texts(css(".shelf button")).has("Your doodle") }

fn path_in(tab: BrowserTab, picture: Str) -> Text? {
  tab.attribute(css("{picture} .drawing path:last-child"), "d")
}

fn hang_a_line(tab: BrowserTab) {
  hang_after(tab, () => {
    tab.click("Clear")
    draw(tab, [(-50, 0), (50, 30)])
  })
}

test "a doodle that Undo brought back can be picked after a reload, whatever the pad holds" {
  set_time_limit(120s)
  first = open_tab("/")
  expect not has_choice(first)
  hang_after(first, () => draw(first, box))
  for _ in 0..4 { first.click("Add an eye") }
  first.click("Huge")
  (eyes, path) = (sockets_in(first, "#stage"), path_in(first, "#stage"))
  hang_a_line(first)
  first.click("Undo")
  first.click("Toast")
  first.reload()

  way = each("mouse", "keyboard", "second tab", "upright phone", "phone on its side")
  tab = if way == "second tab" { open_tab("/") } else { first }
  if way == "upright phone" { tab.resize(320, 568) }
  if way == "phone on its side" { tab.resize(568, 320) }
  if way == "keyboard" { tab.press_in("Your doodle", "enter") } else { tab.click("Your doodle") }
  expect eyes.size == 4 and sockets_in(tab, "#stage") == eyes and chosen_in(tab) == "Huge"
  expect path_in(tab, "#stage") == path and path_in(tab, `.shelf [aria-pressed="true"]`) == path
  expect first.texts(css(`.shelf [aria-pressed="true"]`)) == ["Your doodle"]
  expect not tab.overflows_horizontally(css("html, .shelf .doodle"))

  tab.click("Draw your own")
  expect path_in(tab, "#pad") == "M -50.0 0.0 L 50.0 30.0"
  tab.click("Close")
  tab.click("Undo")
  expect tab.name_of(stage_svg()) == "Toast on a spring, with 0 eyes"
}

test "Your doodle comes with the first one that's hung, and goes if that's undone" {
  tab = open_tab("/")
  tab.click("Draw your own")
  draw(tab, box)
  tab.click("Close")
  expect not has_choice(tab)
  hang_after(tab, () => {})
  expect has_choice(tab)
  tab.click("Undo")
  expect not has_choice(tab)
}

test "Undo goes back through the first doodle's steps, and only the last takes it off the shelf" {
  tab = open_tab("/")
  hang_after(tab, () => draw(tab, box))
  for button in ["Add an eye", "Toast", "Your doodle"] { tab.click(button) }
  for shown in [
    "Toast on a spring, with 0 eyes",
    "Your doodle on a spring, with 1 eye",
    "Your doodle on a spring, with 0 eyes",
    "Barreleye on a spring, with 2 eyes",
  ] {
    expect has_choice(tab)
    tab.click("Undo")
    expect tab.name_of(stage_svg()) == shown
  }

  expect not has_choice(tab)
  tab.reload()
  expect not has_choice(tab)
}

test "a tab that has missed a newer doodle picks that one, and doesn't replace it" {
  (tab, elsewhere) = (open_tab("/"), open_tab("/", browser: "another"))
  for it in [tab, elsewhere] { hang_after(it, () => draw(it, box)) }
  tab.click("Toast")
  hang_a_line(elsewhere)
  elsewhere.click("Add an eye")
  elsewhere.click("Toast")
  tab.store(:local, "design", elsewhere.stored(:local, "design"), is_heard: false)

  tab.click("Your doodle")
  expect tab.name_of(stage_svg()) == "Your doodle on a spring, with 1 eye"
}

// These were saved when a hung doodle's lines had one thickness at any size. The third eye is on
// the very edge of a line that now hangs thinner.
const old_toy: Str = embed "samples/toy_with_thin_lines.json"
const old_album: Str = embed "samples/album_with_thin_lines.json"

test "a doodle that was saved before it could be picked has its eyes and its cards" {
  tab = open_blank_tab()
  tab.store(:local, "design", old_toy)
  tab.store(:local, "album", old_album)
  tab.visit("/")
  wait(1s)
  expect tab.name_of(stage_svg()) == "Toast on a spring, with 0 eyes"
  expect cards_in(tab) == ["Guilt 76", "Exasperation 87", "Delirium 90"]

  tab.click("Your doodle")
  expect sockets_in(tab, "#stage")
    == [[-80.0, -10.0, 30.0], [-10.0, -10.0, 35.0], [147.0, 100.0, 20.0], [110.0, 100.0, 12.0]]
  expect chosen_in(tab) == "Huge" and path_in(tab, ".cards .guilt") == path_in(tab, "#stage")
}

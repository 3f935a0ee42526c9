// Each figure keeps its own eyes.
import random
import test_tabs { BrowserTab, css, open_blank_tab, open_tab, wait }
import ./helpers { Silence, chosen_in, draw, hang_after, put_on_pad, sockets_in, stage_svg, stick }
import ./old_saves { old_design, old_eyes }
import ./rules/sketches { box, triangle }
import ./speaker { Speaker }

with test_tabs, Speaker = Silence {}

const first_eyes: List<List<F64>> = [[-170.0, -50.0, 38.0], [-77.0, -62.0, 47.0]]

fn eyes_in(tab: BrowserTab) -> List<List<F64>> { sockets_in(tab, "#stage") }

fn eyes_on(tab: BrowserTab, creature: Str) -> List<List<F64>> {
  tab.click(creature)
  eyes_in(tab)
}

fn add_eyes(tab: BrowserTab, count: Int) -> List<List<F64>> {
  for _ in 0..count { tab.click("Add an eye") }
  expect eyes_in(tab).size == count
  eyes_in(tab)
}

// These make the box hang half as large.
fn add_dots(tab: BrowserTab) {
  draw(tab, [(-200, -140)])
  draw(tab, [(200, 140)])
}

test "each creature has its own eyes after a reload, and Peel all off bares only one" {
  tab = open_tab("/")
  tab.click("Toast")
  on_toast = add_eyes(tab, 3)
  expect eyes_on(tab, "Teapot") == []
  on_teapot = add_eyes(tab, 1)

  tab.reload()
  expect eyes_in(tab) == on_teapot and eyes_on(tab, "Barreleye") == first_eyes
  expect eyes_on(tab, "Toast") == on_toast

  tab.click("Peel all off")
  expect eyes_on(tab, "Teapot") == on_teapot and eyes_on(tab, "Barreleye") == first_eyes
  expect eyes_on(tab, "Toast") == []
}

test "an eye that was undone doesn't come back with its creature" {
  tab = open_tab("/")
  tab.click("Toast")
  first = add_eyes(tab, 2)[0]
  tab.click("Teapot")
  tab.click("Undo")
  tab.click("Undo")
  expect tab.name_of(stage_svg()) == "Toast on a spring, with 1 eye"
  tab.click("Teapot")
  expect eyes_on(tab, "Toast") == [first]
}

test "a creature has the same eyes in every tab" {
  (one, other) = (open_tab("/"), open_tab("/"))
  one.click("Octopus")
  on_octopus = add_eyes(one, 4)
  one.click("Angler")
  on_angler = add_eyes(other, 1)
  expect eyes_on(other, "Octopus") == on_octopus

  for tab in [one, other, one, other] {
    expect eyes_in(tab) == on_octopus and eyes_on(tab, "Angler") == on_angler
    expect eyes_on(tab, "Octopus") == on_octopus
    tab.reload()
  }
}

test "a toy that was saved with just one figure opens with its eyes, and the others bare" {
  sockets = [(-43, -16), (43, -16), (-85, -86), (1, -86), (-113, 26)]
  toy = old_design("teapot", old_eyes(sockets, 40, List.filled(5, (0.0, 0.4799))))
  tab = open_blank_tab()
  tab.store(:local, "design", toy)
  tab.store(:local, "album", "[{toy}]")
  tab.visit("/")

  five: List<List<F64>> = sockets.map(((x, y)) => [F64(x), F64(y), 40.0])
  expect tab.name_of(stage_svg()) == "Teapot on a spring, with 5 eyes" and eyes_in(tab) == five
  expect eyes_on(tab, "Barreleye") == [] and eyes_on(tab, "Teapot") == five
  expect sockets_in(tab, ".cards .boredom") == five and tab.stored(:local, "album") == "[{toy}]"
}

test "a doodle's eyes shrink with it when it's added to, and grow back" {
  tab = open_tab("/")
  hang_after(tab, () => draw(tab, box))
  stick(tab, -60.0, 0.0, 40)
  stick(tab, 60.0, 0.0, 40)
  tab.click("Toast")
  hang_after(tab, () => add_dots(tab))
  expect eyes_in(tab) == [[-30.0, 0.0, 20.0], [30.0, 0.0, 20.0]]
  expect tab.has_text(css(".hint"), "Drag to shake.")

  hang_after(tab, () => for _ in 0..2 { tab.click(css("dialog button", text: "Undo")) })
  expect eyes_in(tab) == [[-60.0, 0.0, 40.0], [60.0, 0.0, 40.0]]
}

test "a new doodle is bare, and Undo brings back the one that it replaced" {
  tab = open_tab("/")
  hang_after(tab, () => draw(tab, box))
  on_box = add_eyes(tab, 2)
  tab.click("Toast")
  hang_after(tab, () => {
    tab.click("Clear")
    draw(tab, triangle)
  })

  expect tab.name_of(stage_svg()) == "Your doodle on a spring, with 0 eyes"
  expect tab.texts(css(".hint")) == ["Tap the figure to stick on an eye."]
  tab.click("Undo")
  expect tab.name_of(stage_svg()) == "Toast on a spring, with 0 eyes"

  // The box is the doodle again, even while it isn't hanging.
  if each(false, true) {
    tab.click("Undo")
  } else {
    hang_after(tab, () => {
      tab.click("Clear")
      draw(tab, box)
    })
  }

  expect tab.name_of(stage_svg()) == "Your doodle on a spring, with 2 eyes"
    and eyes_in(tab) == on_box
}

test "eyes that no longer fit a doodle are shrunk or come off, until Undo" {
  tab = open_tab("/")
  hang_after(tab, () => draw(tab, box))
  stick(tab, 0.0, 0.0, 10)
  stick(tab, 50.0, 0.0, 40)
  stick(tab, -20.0, 0.0, 10)
  paths = tab.count(css("#stage .drawing path"))
  hang_after(tab, () => add_dots(tab))
  expect eyes_in(tab) == [[0.0, 0.0, 10.0], [25.0, 0.0, 15.0]]
  expect tab.texts(css(".hint")) == ["1 eye came off."]

  if each(false, true) {
    wait(4s)
    expect tab.has_text(css(".hint"), "Drag to shake.")
  }

  tab.click("Undo")
  expect eyes_in(tab) == [[0.0, 0.0, 10.0], [50.0, 0.0, 40.0], [-20.0, 0.0, 10.0]]
  expect tab.count(css("#stage .drawing path")) == paths
  expect tab.has_text(css(".hint"), "Drag to shake.")
}

// What the player expects: the figure that's hanging, and the eyes last seen on each, and the size
// of pupil last chosen for it. `last_sketch` is the doodle that was last hung.
data Memory {
  hanging: Text,
  eyes: Map<Text, List<List<F64>>>,
  sizes: Map<Text, Text> = Map(),
  last_sketch: Sketch? = none,
}

// The name that the hanging figure's eyes are remembered under.
fn Memory.owner(self) -> Text { Sketch.from_name(@hanging)?.doodle else @hanging }

fn Memory.eyes_now(self) -> List<List<F64>> { @eyes.get(@owner()) else [] }

fn Memory.size_now(self) -> Text { @sizes.get(@owner()) else "Usual" }

// The box with a nose is the box changed, at the same size. The flag is another doodle.
table Sketch | doodle: Str | strokes: List<List<(Int, Int)>> {
  plain_box  | "box"       | [box]
  with_nose  | "box"       | [box, [(0, 0), (0, 20)]]
  flag       | "flag"      | [[(0, 0), (200, 60), (0, 120), (0, 10)]]
}

type Step =
  | pick(Text)
  | pick_doodle
  | hang(Sketch)
  | choose(Text)
  | add_eye
  | peel_all
  | undo
  | reload
  | switch_tabs

fn hang_sketch(tab: BrowserTab, sketch: Sketch) {
  put_on_pad(tab, sketch.strokes)
  hang_after(tab, () => {})
}

test "whatever is done, in either of two tabs, a figure comes back with the eyes that it had" {
  set_time_limit(120s)
  steps: List<Step> = [
    :pick("Barreleye"), :pick("Toast"), :pick("Teapot"), :hang(:plain_box), :hang(:with_nose),
    :hang(:flag), :add_eye, :add_eye, :add_eye, :peel_all, :undo, :undo, :undo, :reload,
    :switch_tabs, :choose("Beady"), :choose("Usual"), :choose("Huge"), :pick_doodle, :pick_doodle,
  ]

  tabs = [open_tab("/"), open_tab("/")]
  var memory = Memory { hanging: "Barreleye", eyes: Map() }, earlier = List<Memory>()
  memory.eyes["Barreleye"] = first_eyes
  var dice = random.new(each(1, 2, 3)), at = 0, last_to_change = 0
  for _ in 0..110 {
    (tab, before) = (tabs[at], copy memory)
    match steps[dice.below(steps.size)] {
      :pick(creature) => {
        tab.click(creature)
        memory.hanging = creature
      }
      :pick_doodle => if memory.last_sketch is some(sketch) {
        tab.click("Your doodle")
        memory.hanging = sketch.name
      }
      :hang(sketch) => {
        hang_sketch(tab, sketch)
        memory.hanging = sketch.name
        memory.last_sketch = sketch
        memory.eyes.retain((name, _) => name == sketch.doodle or not (name is "box" | "flag"))
        memory.sizes.retain((name, _) => name == sketch.doodle or not (name is "box" | "flag"))
      }
      :choose(size) => {
        tab.click(size)
        if size != memory.size_now() { memory.sizes[memory.owner()] = size }
      }
      :add_eye => {
        tab.click("Add an eye")
        memory.eyes.get_or_insert(memory.owner(), []).push(eyes_in(tab).last() else [])
      }
      :peel_all => if tab.is_enabled("Peel all off") {
        tab.click("Peel all off")
        memory.eyes[memory.owner()] = []
      }
      :undo => if at == last_to_change and earlier.pop() is some(version) {
        tab.click("Undo")
        memory = version
        expect eyes_in(tab) == memory.eyes_now() and chosen_in(tab) == memory.size_now()
        continue
      }
      :reload => {
        tab.reload()
        if at == last_to_change { earlier.clear() }
      }
      :switch_tabs => at = 1 - at
    }

    if memory != before {
      if at != last_to_change { earlier.clear() }
      earlier.push(before)
      last_to_change = at
    }

    for it in tabs {
      expect eyes_in(it) == memory.eyes_now() and chosen_in(it) == memory.size_now()
      expect it.texts(css(".shelf button")).has("Your doodle") == (memory.last_sketch is not none)
    }
  }
}

test "a tab that has missed another's work leaves the other figures' eyes alone" {
  (tab, elsewhere) = (open_tab("/"), open_tab("/", browser: "another"))
  tab.click("Add an eye")
  elsewhere.click("Octopus")
  elsewhere.click("Huge")
  on_octopus = add_eyes(elsewhere, 4)
  tab.store(:local, "design", elsewhere.stored(:local, "design"), is_heard: false)

  tab.click(each("Add an eye", "Peel all off", "Undo", "Toast", "Octopus", "Beady"))
  tab.reload()
  expect eyes_on(tab, "Octopus") == on_octopus and chosen_in(tab) == "Huge"
}

test "with no room to save, each figure still keeps its eyes for this visit" {
  tab = open_tab("/")
  tab.click("Toast")
  tab.set_storage_full(true)
  on_toast = add_eyes(tab, 2)
  tab.click("Teapot")
  on_teapot = add_eyes(tab, 1)
  expect eyes_on(tab, "Toast") == on_toast and eyes_on(tab, "Teapot") == on_teapot
}

test "the page counts the eyes that came off, even if none is left" {
  tab = open_tab("/")
  hang_sketch(tab, :plain_box)
  hang_after(tab, () => add_dots(tab))
  stick(tab, -250.0, -175.0, 20)
  stick(tab, 250.0, 175.0, 20)
  hang_sketch(tab, :plain_box)
  expect eyes_in(tab) == [] and tab.texts(css(".hint")) == ["2 eyes came off."]
}

test "a doodle's snapshot stays as it was when the doodle is changed, bared or replaced" {
  tab = open_tab("/")
  hang_sketch(tab, :plain_box)
  on_box = add_eyes(tab, 2)
  tab.click("Shake")
  wait(2s)
  before = tab.stored(:local, "album")

  // No time passes from here on, so the pupils strike no better pose.
  hang_after(tab, () => add_dots(tab))
  expect eyes_in(tab).size == 2 and eyes_in(tab) != on_box
  tab.click("Peel all off")
  hang_sketch(tab, :flag)
  for _ in 0..3 { tab.click("Undo") }
  expect before?.contains("doodle") == true and tab.stored(:local, "album") == before
}

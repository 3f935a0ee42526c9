// Where the player draws a figure. The drawing is kept when the pad is closed.
import icons { Icon }
import storage
import extra/undo
import widgets/dialog
import widgets/shortcuts
import ../rules/coloring { stroke_parts }
import ../rules/doodle { Crayon, Doodle, half_height, half_width }
import ../rules/draft { Draft }
import ../rules/plane { Vector, vector }
import ./picture { Drawing }

// A stroke that's still being drawn, and the pointer that's drawing it.
data Pen { pointer_id: Int, draft: Draft }

var crayon = Crayon.yellow

// The drawings that Clear has wiped off. They're kept here so that they outlast the dialog.
var cleared = undo.History<Doodle>.new(max_steps: 100)

fn point_on_pad(event: PointerEvent) -> Vector {
  scale = F64(2 * half_width) / max(event.width, 1.0)
  vector(event.x, event.y) * scale - vector(F64(half_width), F64(half_height))
}

fn save(sketch: storage.slot<Doodle>, doodle: Doodle) { sketch.set(doodle) }

pub view SketchPad(on.hang: Doodle, on.close) {
  var pen: Pen? = none
  live sketch = storage.slot("sketch", Doodle {})
  live doodle = @sketch.value

  fn start_stroke(event: PointerEvent) {
    if event.button != 0 or @pen is not none or @doodle.room_left() <= 0 { return }
    @pen = Pen { pointer_id: event.id, draft: Draft(@crayon, point_on_pad(event)) }
  }

  fn extend_stroke(event: PointerEvent) {
    room = @doodle.room_left()
    if edit @pen is some(pen) and pen.pointer_id == event.id {
      pen.draft.extend_to(point_on_pad(event), room)
    }
  }

  fn end_stroke(event: PointerEvent) {
    if @pen?.pointer_id != event.id { return }
    finished = @pen.take() else return
    save(@sketch, Doodle { strokes: @doodle.strokes + [finished.draft.stroke] })
  }

  fn clear() {
    @cleared.record(@doodle)
    save(@sketch, Doodle {})
  }

  // A cleared drawing comes back only to an empty pad, so it never replaces another tab's.
  fn undo_change() {
    var earlier = copy @doodle
    if earlier.strokes.pop() is not none or @cleared.undo(edit earlier) { save(@sketch, earlier) }
  }

  <dialog.Dialog
    class="sketch-pad"
    aria-label="Draw your own"
    on.close={on.close()}
    on.keydown={if shortcuts.keys_of(event) == "mod+z" { undo_change() }}
  >
    <h2>"Draw anything"</h2>
    <p role="status">
      if @doodle.room_left() <= 0 {
        "The crayons have run out. Undo a stroke, or hang it up as it is."
      } else {
        "Close a loop to fill it in. Leave the eyes for later."
      }
    </p>
    <svg
      id="pad"
      viewBox="{-half_width} {-half_height} {2 * half_width} {2 * half_height}"
      role="img"
      aria-label="The sketch pad, with {@doodle.strokes.size.with_noun("stroke", "strokes")}"
      on.pointerdown={start_stroke(event)}
      on.pointermove={extend_stroke(event)}
      on.pointerup={end_stroke(event)}
      on.pointercancel={end_stroke(event)}
    >
      for i, stroke in @doodle.strokes key i { <Drawing parts={stroke_parts(stroke)}/> }
      if @pen is some(pen) { <Drawing parts={pen.draft.parts()}/> }
    </svg>
    <Crayons/>
    <footer>
      <button
        disabled={@doodle.strokes.is_empty() and not @cleared.can_undo()}
        on.click={undo_change()}
      >
        <Icon name={icons.undo_2}/>"Undo"
      </button>
      <button disabled={@doodle.strokes.is_empty()} on.click={clear()}>"Clear"</button>
      <button class="ghost end" on.click={on.close()}>"Close"</button>
      <button class="primary" disabled={@doodle.strokes.is_empty()} on.click={on.hang(@doodle)}>
        "Hang it up"
      </button>
    </footer>
  </dialog.Dialog>
}

view Crayons() {
  <div class="crayons" role="group" aria-label="Crayons">
    for choice in Crayon.all {
      <button
        class="plain"
        aria-label={choice.title}
        aria-pressed={@crayon == choice}
        style.background-color={choice.color}
        on.click={@crayon = choice}
      ></button>
    }
  </div>
}

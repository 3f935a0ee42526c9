// The figures to choose from.
import icons { Icon }
import ../rules/figure { Figure }
import ../stage
import ../workshop
import ./picture { Drawing }
import ./sketch_pad { SketchPad }

pub view Shelf() {
  var is_drawing = false

  <section class="panel">
    <h2>"Pick something"</h2>
    <div class="shelf">
      for i, figure in stage.choices key i { <Choice figure={figure}/> }
    </div>
    <button on.click={@is_drawing = true}><Icon name={icons.pencil}/>"Draw your own"</button>
    if @is_drawing {
      <SketchPad
        on.hang={
          workshop.hang_from_pad(value)
          @is_drawing = false
        }
        on.close={@is_drawing = false}
      />
    }
  </section>
}

view Choice(figure: Figure) {
  <button
    class="plain"
    class.doodle={figure is :doodle(_)}
    aria-pressed={stage.figure == figure}
    on.click={workshop.pick_from_shelf(figure)}
  >
    <svg viewBox="-290 -220 580 420" aria-hidden="true"><Drawing parts={figure.parts()}/></svg>
    {figure.title()}
  </button>
}

// The water that the figure hangs in, and the buttons that set it moving.
import icons { Icon }
import ../rules/body { stage_size }
import ../rules/drawing { ink }
import ../rules/plane { Vector, vector }
import ../stage
import ./picture { Drawing, Eyes }
import ./spring { Spring }

// The event gives pixels on the screen, and the stage may be drawn at any size.
pub fn point_of(event: PointerEvent) -> Vector {
  vector(event.x, event.y) * (stage_size / max(event.width, 1.0))
}

pub view Scene() {
  live parts = stage.figure.parts()
  live body = stage.toy.body
  live eye_count = stage.toy.face.eyes.size

  <svg
    id="stage"
    class="stage"
    class.dragging={stage.is_dragging}
    viewBox="0 0 {stage_size} {stage_size}"
    role="img"
    aria-label="{stage.figure.title()} on a spring, with {@eye_count.with_noun("eye", "eyes")}"
    on.pointerdown={if event.button == 0 { stage.press_at(event.id, point_of(event)) }}
    on.pointermove={stage.move_to(event.id, point_of(event))}
    on.pointerup={stage.let_go(event.id)}
    on.pointercancel={stage.let_go(event.id)}
  >
    <Spring end={@body.point_at(stage.toy.hook)}/>
    <g
      class="figure"
      transform="translate({@body.position.x} {@body.position.y}) rotate({@body.angle.to_degrees()})"
    >
      <Drawing parts={@parts}/>
      <circle cy={stage.toy.hook.y} r="8" fill="#ffd45e" stroke={ink} stroke-width="4"/>
      <Eyes eyes={stage.toy.face.eyes}/>
    </g>
  </svg>
}

pub view MotionButtons() {
  <div class="controls">
    <button class="primary" on.click={stage.shake()}><Icon name={icons.vibrate}/>"Shake"</button>
    <button on.click={stage.twirl()}><Icon name={icons.rotate_cw}/>"Twirl"</button>
    <button aria-pressed={stage.is_slow} on.click={stage.toggle_slow()}>
      <Icon name={icons.snail}/>"Slow-mo"
    </button>
  </div>
}

// The water that the figure hangs in, and the buttons that set it moving.
import icons { Icon }
import ../rattle
import ../rules/body { stage_size }
import ../rules/crowd { Face }
import ../rules/drawing { ink }
import ../rules/plane { Vector, vector }
import ../rules/sighting { sightings_of }
import ../rules/sticking { Refusal }
import ../stage
import ../workshop
import ./face_color { hue_of }
import ./picture { Drawing, Eyes }
import ./spring { Spring }

// The event gives pixels on the screen, and the stage may be drawn at any size.
fn point_on_stage(event: PointerEvent) -> Vector {
  vector(event.x, event.y) * (stage_size / max(event.width, 1.0))
}

pub view Scene() {
  var mouse: Vector? = none

  live parts = stage.figure.parts()
  live body = stage.toy.body
  live eye_count = stage.toy.crowd.eyes.size

  <svg
    id="stage"
    class="stage"
    class.dragging={stage.is_dragging}
    viewBox="0 0 {stage_size} {stage_size}"
    role="img"
    aria-label="{stage.figure.title()} on a spring, with {@eye_count.with_noun("eye", "eyes")}"
    on.pointerdown={if event.button == 0 { stage.press_at(event.id, point_on_stage(event)) }}
    on.pointermove={
      stage.move_to(event.id, point_on_stage(event))
      @mouse = if event.touch { none } else { point_on_stage(event) }
    }
    on.pointerup={if stage.let_go(event.id) is some(spot) { workshop.tap(spot) }}
    on.pointercancel={_ = stage.let_go(event.id)}
    on.pointerleave={@mouse = none}
  >
    <Spring end={@body.point_at(stage.toy.hook)}/>
    <g
      class="figure"
      transform="translate({@body.position.x} {@body.position.y}) rotate({@body.angle.to_degrees()})"
    >
      <Drawing parts={@parts}/>
      <circle cy={stage.toy.hook.y} r="8" fill="#ffd45e" stroke={ink} stroke-width="4"/>
      if stage.faces.size > 1 {
        for number, face in stage.faces key number { <Tie face={face} number={number}/> }
      }
      <Eyes eyes={stage.toy.crowd.eyes} pupil_size={stage.pupil_size}/>
      if stage.is_free and @mouse is some(point) { <TapPreview spot={@body.spot_at(point)}/> }
    </g>
  </svg>
}

// Shows that a face's eyes go together. It lies under all the eyes, so it can't hide a pupil.
view Tie(face: Face, number: Int) {
  live middles = face.eyes.map(eye => "{eye.socket.x},{eye.socket.y}").join(" ")

  <g class="tie" style.color="hsl({hue_of(number)} 70% 55%)">
    <polyline points={@middles}/>
    for i, eye in face.eyes key i {
      <circle cx={eye.socket.x} cy={eye.socket.y} r={F64(eye.socket.radius) * 1.05 + 4.0}/>
    }
  </g>
}

// A ring round the eye that a click would stick on or peel off.
view TapPreview(spot: Vector) {
  match workshop.plan_at(spot) {
    :stick(socket) => <circle class="preview" cx={socket.x} cy={socket.y} r={socket.radius}/>
    :peel(index) => {
      socket = stage.toy.crowd.eyes[index].socket
      <circle class="preview peeling" cx={socket.x} cy={socket.y} r={socket.radius + 7}/>
    }
    :refuse(_) => {}
  }
}

// The strongest expression that's being pulled right now.
pub view Mood() {
  <p class="mood">
    if sightings_of(stage.faces).first()?.reading is some(reading) {
      <strong>{reading.expression.title}</strong>
      " {reading.strength}%"
    } else if stage.faces.is_empty() {
      "No eyes, no feelings"
    } else {
      "Inscrutable"
    }
  </p>
}

table explanation(refusal: Refusal) -> Str {
  :missed      => "Eyes don't stick to water. Tap the figure itself."
  :crowded     => "There's no room there for another eye."
  :out_of_eyes => "The packet is empty. Peel an eye off first."
}

pub view Hint() {
  <p class="hint" class.notice={workshop.notice is not none} role="status">
    if workshop.notice is :refused(refusal) {
      {explanation(refusal)}
    } else if workshop.notice is :came_off(count) {
      "{count.with_noun("eye", "eyes")} came off."
    } else if stage.toy.crowd.eyes.is_empty() {
      "Tap the figure to stick on an eye."
    } else {
      "Drag to shake. Tap to stick on an eye, or to peel one off."
    }
  </p>
}

pub view MotionButtons() {
  <div class="controls">
    <button class="primary" on.click={stage.shake()}><Icon name={icons.vibrate}/>"Shake"</button>
    <button on.click={stage.twirl()}><Icon name={icons.rotate_cw}/>"Twirl"</button>
    <button aria-pressed={stage.is_slow} on.click={stage.toggle_slow()}>
      <Icon name={icons.snail}/>"Slow-mo"
    </button>
  </div>
}

pub view SoundButton() {
  <button
    class="icon sound"
    aria-label="Sound"
    aria-pressed={rattle.is_on}
    on.click={rattle.toggle()}
  >
    <Icon name={if rattle.is_on { icons.volume_2 } else { icons.volume_x }}/>
  </button>
}

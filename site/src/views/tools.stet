// The packet of eyes.
import icons { Icon }
import ../rules/eye { Eye, Pupil, Socket, largest_radius, smallest_radius }
import ../rules/crowd { most_eyes }
import ../rules/place { Place, PupilSize }
import ../stage
import ../workshop
import ./picture { Eyes }

pub view EyeTools() {
  live used = stage.toy.crowd.eyes.size
  live sample = Eye {
    socket: Socket { x: 0, y: 0, radius: workshop.eye_radius },
    pupil: Pupil { place: Place.nearest(0.4, 1.0) },
  }

  <section class="panel">
    <h2>
      "Stick on eyes"
      <small class="eye-count">
        "{@used} of {most_eyes}"
        if stage.faces.size > 1 { ", {stage.faces.size} faces" }
      </small>
    </h2>
    <div class="sizer">
      <svg viewBox="-135 -135 270 270" aria-hidden="true">
        <Eyes eyes={[@sample]} pupil_size={stage.pupil_size}/>
      </svg>
      <label>
        "Size of the next eye"
        <input
          type="range"
          min={smallest_radius}
          max={largest_radius}
          value={workshop.eye_radius}
          on.input={workshop.set_eye_radius(value)}
        />
      </label>
    </div>
    <PupilChoice/>
    <div class="eye-buttons">
      <button on.click={workshop.add_eye()}><Icon name={icons.plus}/>"Add an eye"</button>
      <button disabled={@used == 0} on.click={workshop.peel_all()}>"Peel all off"</button>
      <button disabled={not workshop.can_undo} on.click={workshop.undo_change()}>
        <Icon name={icons.undo_2}/>"Undo"
      </button>
    </div>
  </section>
}

view PupilChoice() {
  <div class="pupil-choice" role="group" aria-labelledby="pupils">
    <span id="pupils">"Pupils"</span>
    for size in PupilSize.all {
      <button aria-pressed={stage.pupil_size == size} on.click={workshop.choose_pupils(size)}>
        {size.title}
      </button>
    }
  </div>
}

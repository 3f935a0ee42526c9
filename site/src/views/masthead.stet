// The title, whose two o's are googly eyes that copy the toy's.
import ../rules/eye { Eye, Socket }
import ../stage
import ./picture { Eyes }

pub view Masthead() {
  <header class="masthead">
    <h1 aria-label="Googly Eyes on Everything">
      <span class="googly">
        "G"
        <svg viewBox="-110 -54 220 112" aria-hidden="true">
          <Eyes eyes={title_eyes(stage.toy.crowd.eyes)} pupil_size={stage.pupil_size}/>
        </svg>
        "gly"
      </span>
      " "
      <span class="rest">"Eyes on Everything"</span>
    </h1>
  </header>
}

fn title_eyes(eyes: [Eye]) -> List<Eye> { [copying(eyes.first(), -54), copying(eyes.last(), 54)] }

fn copying(model: Eye?, x: i8) -> Eye {
  socket = Socket { x, y: 0, radius: 50 }
  Eye { socket, pupil: model?.pupil else return Eye { socket } }
}

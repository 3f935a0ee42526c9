// Pictures of an expression: one that has been caught, and the pose to aim for.
import ../rules/crowd { Face }
import ../rules/expression { Expression }
import ../rules/eye { Eye, Pupil, Socket }
import ../rules/gaze { Gaze }
import ../rules/place { Place, play }
import ../rules/snapshot { Snapshot }
import ./picture { Drawing, Eyes }

// The camera turns with the figure, so every snapshot is upright. `margin` is how much is shown
// round the face's eyes.
pub view Portrait(snapshot: Snapshot, margin: Int = 50, ...svg) {
  live frame = frame_round(snapshot.face.eyes, margin)

  // A doodle's parts take a while, so they're kept when a better snapshot has the same figure.
  live figure = snapshot.figure
  live parts = @figure.parts()

  <svg class="snapshot" viewBox="{@frame.x} {@frame.y} {@frame.size} {@frame.size}" ...>
    <rect x={@frame.x} y={@frame.y} width={@frame.size} height={@frame.size} fill="#12587c"/>
    <Drawing parts={@parts}/>
    <Eyes
      eyes={snapshot.eyes()}
      pupil_size={snapshot.face.pupil_size}
      faded={snapshot.bystanders()}
    />
  </svg>
}

// Just a face's eyes, upright. The box has room for their rims.
pub view Still(face: Face) {
  Edges { left, right, top, bottom } = edges_of(face.eyes)
  rim = (face.eyes.map(eye => eye.socket.radius).max() else 0) / 6 + 1

  <svg
    class="still"
    viewBox="{left - rim} {top - rim} {right - left + 2 * rim} {bottom - top + 2 * rim}"
    aria-hidden="true"
  >
    <Eyes eyes={face.eyes} pupil_size={face.pupil_size}/>
  </svg>
}

data Edges { left: Int, right: Int, top: Int, bottom: Int }
data Square { x: Int, y: Int, size: Int }

fn edges_of(eyes: [Eye]) -> Edges {
  Edges {
    left: eyes.map(eye => eye.socket.x - eye.socket.radius).min() else 0,
    right: eyes.map(eye => eye.socket.x + eye.socket.radius).max() else 0,
    top: eyes.map(eye => eye.socket.y - eye.socket.radius).min() else 0,
    bottom: eyes.map(eye => eye.socket.y + eye.socket.radius).max() else 0,
  }
}

// The eyes sit a little above the middle, which leaves room for a mouth.
fn frame_round(eyes: [Eye], margin: Int) -> Square {
  Edges { left, right, top, bottom } = edges_of(eyes)
  size = max(right - left, bottom - top) + 2 * margin
  Square { x: (left + right - size) / 2, y: (top + bottom - size) / 2 + margin / 3, size }
}

pub view Pose(expression: Expression) {
  <svg class="pose" viewBox="-130 -130 260 260" aria-hidden="true">
    <Eyes
      eyes={[posed(-50, expression.left_gaze), posed(50, expression.right_gaze)]}
      pupil_size={:usual}
    />
  </svg>
}

fn posed(x: i8, gaze: Gaze) -> Eye {
  place = Place.nearest(F64(gaze.x) / 100.0 * play, F64(gaze.y) / 100.0 * play)
  Eye { socket: Socket { x, y: 0, radius: 44 }, pupil: Pupil { place } }
}

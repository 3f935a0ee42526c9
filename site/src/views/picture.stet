// A figure and its eyes, as SVG. Colors are attributes, so a picture needs no style sheet.
import ../rules/drawing { Part, ink }
import ../rules/eye { Eye, Socket }
import ../rules/place { PupilSize }

pub view Drawing(parts: [Part]) {
  <g class="drawing" stroke-linecap="round" stroke-linejoin="round">
    for i, part in parts key i {
      <path
        d={part.path}
        fill={part.fill}
        stroke={part.stroke}
        stroke-width={part.width}
        opacity={part.opacity}
      />
    }
  </g>
}

pub view Eyes(eyes: [Eye], pupil_size: PupilSize, faded: [Socket] = []) {
  // The rims go down first, so that a large eye's never covers a small one that touches it.
  for i, eye in eyes key i {
    <Rim socket={eye.socket} opacity={opacity_of(eye, faded)}/>
  }
  for i, eye in eyes key i {
    <GooglyEye eye={eye} pupil_size={pupil_size} opacity={opacity_of(eye, faded)}/>
  }
}

fn opacity_of(eye: Eye, faded: [Socket]) -> F64? {
  if faded.has(eye.socket) { 0.25 } else { none }
}

fn placement(socket: Socket) -> Text { "translate({socket.x} {socket.y}) scale({socket.radius})" }

view Rim(socket: Socket, opacity: F64?) {
  <g transform={placement(socket)} opacity={opacity}>
    <circle cy="0.08" r="1.08" fill={ink} opacity="0.35"/>
    <circle r="1.05" fill="#aab6c8"/>
  </g>
}

// An eye is drawn with a radius of 1 and then scaled, so its pupil's point is used just as it is.
view GooglyEye(eye: Eye, pupil_size: PupilSize, opacity: F64?) {
  live point = eye.pupil.place.point(pupil_size)
  live scuff_scale = pupil_size.radius / PupilSize.usual.radius

  <g class="eye" transform={placement(eye.socket)} opacity={opacity}>
    <circle class="white" r="1" fill="#e3e9f2"/>
    <circle cy="0.06" r="0.92" fill="#ffffff"/>
    <circle class="pupil" cx={@point.x} cy={@point.y} r={pupil_size.radius} fill="#0b0d16"/>
    // This scuff turns with the pupil, which shows that it's rolling.
    <path
      class="scuff"
      d="M -0.2 -0.3 Q 0 -0.42 0.2 -0.3"
      transform="translate({@point.x} {@point.y}) rotate({eye.pupil.roll.to_degrees()}) scale({@scuff_scale})"
      fill="none"
      stroke="#59627d"
      stroke-width="0.07"
      stroke-linecap="round"
    />
    // The shine on the plastic dome.
    <path
      d="M -0.74 -0.24 Q -0.62 -0.66 -0.2 -0.76"
      fill="none"
      stroke="#ffffff"
      stroke-width="0.12"
      stroke-linecap="round"
      opacity="0.75"
    />
  </g>
}

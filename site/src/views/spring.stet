import math { tau }
import ../rules/body { anchor }
import ../rules/plane { Vector }

const coils = 11
const points_a_coil = 14
const coil_radius = 19.0

// The wire is straight for this far at the figure's end.
const stem = 26.0

pub view Spring(end: Vector) {
  live wire = wire_to(end)

  <g fill="none" stroke-linecap="round" stroke-linejoin="round">
    <polyline points={@wire} stroke="#0a2038" stroke-width="8"/>
    <polyline class="wire" points={@wire} stroke="#cfe0ee" stroke-width="4"/>
  </g>
}

// A helix that's seen a little from one end, so that its coils look like loops.
fn wire_to(end: Vector) -> Text {
  along = (end - anchor).normalize_or_zero()
  length = (end - anchor).length() - stem
  var points = ""
  for i in 0..=coils * points_a_coil {
    share = F64(i) / F64(coils * points_a_coil)
    phase = share * F64(coils) * tau
    down = share * length + (phase.cos() - 1.0) * coil_radius * 0.4
    point = anchor + along * down + along.perpendicular() * (phase.sin() * coil_radius)
    points.add("{point.x.to_fixed(1)},{point.y.to_fixed(1)} ")
  }

  points + "{end.x.to_fixed(1)},{end.y.to_fixed(1)}"
}

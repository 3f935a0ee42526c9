// A finger or a mouse button that's down on the stage. It holds the figure from the start, and
// turns out to have been a tap if it lifts without having gone anywhere.
import ./body { Body, Grip }
import ./plane { Vector, limited }

// A press that's further than this from the figure's middle takes hold at this distance. So a press
// in open water still catches a figure that's swinging about.
const longest_lever = 170.0

// A tap may slip this far.
const slack = 12.0

pub type Press {
  pub readonly pointer_id: Int,
  pub readonly spot: Vector,
  pub readonly is_drag: Bool = false,
  start: Vector,
  first_grip: Grip,
  travel: Vector = Vector.zero(),
}

pub fn Press.new(pointer_id: Int, point: Vector, body: Body) -> Press {
  spot = body.spot_at(point)
  held = limited(spot, longest_lever)
  Press {
    pointer_id,
    spot,
    start: point,
    first_grip: Grip { spot: held, target: body.point_at(held) },
  }
}

pub fn Press.move_to(edit self, point: Vector) {
  @travel = point - @start
  if @travel.length() > slack { @is_drag = true }
}

pub fn Press.grip(self) -> Grip { Grip { ..@first_grip, target: @first_grip.target + @travel } }

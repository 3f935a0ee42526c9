// What hangs on the spring, and how it's moving.
import ./rules/body { Grip }
import ./rules/eye { Socket }
import ./rules/face { Face }
import ./rules/figure { Figure }
import ./rules/plane { Vector }
import ./rules/press { Press }
import ./rules/shake { Shake }
import ./rules/toy { Toy }

const first_eyes = [Socket { x: -170, y: -50, radius: 38 }, Socket { x: -77, y: -62, radius: 47 }]

// Who has hold of the figure.
type Hand = nobody | pointer(Press) | shaker(Shake)

pub var figure = Figure.creature(:barreleye)
pub var toy = Toy { face: Face(first_eyes), hook: @figure.hook() }
pub var is_slow = false
var hand = Hand.nobody

pub live is_dragging = @hand is :pointer(press) and press.is_drag

// The frames stop once everything is still, to spare the battery.
task animate {
  run while not (@hand is :nobody and @toy.is_at_rest())

  var last_frame = await Window.next_frame()
  loop {
    now = await Window.next_frame()
    advance((now - last_frame) / 1000.0 * (if @is_slow { 0.25 } else { 1.0 }))
    last_frame = now
  }
}

fn advance(seconds: F64) {
  grip = next_grip(seconds)
  if grip is none { @hand = :nobody }
  @toy.advance(seconds, grip)
}

fn next_grip(seconds: F64) -> Grip? {
  match edit @hand {
    :nobody => none
    :pointer(press) => press.grip()
    :shaker(shake) => shake.advance(seconds)
  }
}

// The first finger keeps its hold, whatever a second one does.
pub fn press_at(pointer_id: Int, point: Vector) {
  if @hand is :pointer(press) and press.pointer_id != pointer_id { return }
  @hand = :pointer(Press(pointer_id, point, @toy.body))
}

pub fn move_to(pointer_id: Int, point: Vector) {
  if edit @hand is :pointer(press) and press.pointer_id == pointer_id { press.move_to(point) }
}

pub fn let_go(pointer_id: Int) {
  if @hand is :pointer(press) and press.pointer_id == pointer_id { @hand = :nobody }
}

pub fn shake() { @hand = :shaker(Shake(Random.below(1_000_000))) }

pub fn twirl() {
  @hand = :nobody
  @toy.body.twirl()
}

pub fn toggle_slow() { @is_slow = not @is_slow }

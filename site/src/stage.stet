// What hangs on the spring, and how it's moving.
import storage
import ./camera
import ./rattle
import ./rules/body { Body, Grip, home }
import ./rules/design { Design }
import ./rules/figure { Figure }
import ./rules/plane { Vector, vector }
import ./rules/press { Press }
import ./rules/shake { Shake }
import ./rules/toy { Toy }
import ./rules/wardrobe { Checkpoint, Wardrobe, first_wardrobe }
import ./speech
import ./workshop

// Who has hold of the figure.
type Hand = nobody | pointer(Press) | shaker(Shake)

live saved = storage.slot("design", first_wardrobe, on.outside_change: follow_other_tab())

pub var figure = @saved.value.hanging().figure
pub var toy = Toy { crowd: @saved.value.hanging().crowd, hook: @figure.hook() }
pub var is_slow = false
var hand = Hand.nobody

pub live choices = @saved.value.choices()
pub live faces = @toy.crowd.faces()
pub live pupil_size = @toy.crowd.pupil_size

pub live is_dragging = @hand is :pointer(press) and press.is_drag

pub live is_free = @hand is :nobody

pub fn design() -> Design { Design { figure: @figure, crowd: @toy.crowd } }

// The answer gets hung and saved, so it has to be the newest, even in a tab that has missed a save.
pub fn kept_for(figure: Figure) -> Design? {
  @saved.read_again()
  @saved.value.kept_for(figure)
}

pub fn checkpoint_before(next: Figure) -> Checkpoint {
  showing = design()
  @saved.read_again()
  @saved.value.checkpoint(showing, next)
}

pub fn hang(next: Design) {
  claim camera.look_at(next) called

  show(next)
  save(wardrobe => wardrobe.hang(next))
  camera.look_at(next)
}

pub fn go_back(checkpoint: Checkpoint) {
  claim camera.look_at(checkpoint.showing) called

  show(checkpoint.showing)
  save(wardrobe => wardrobe.go_back(checkpoint))
  camera.look_at(checkpoint.showing)
}

// There's one saved toy, so a tab that kept its own would save it over the other's work.
fn follow_other_tab() {
  show(@saved.value.hanging())
  workshop.forget_changes()
}

fn show(next: Design) {
  if next.figure != @figure { drop_in(next.figure) }
  @toy.crowd = next.crowd
  speech.clear()
}

// This starts from what's saved now, so it can't undo another tab's work on another figure.
fn save(make_change: pure fn(edit Wardrobe)) { @saved.change(make_change) }

// A new figure falls onto the spring from above.
fn drop_in(next: Figure) {
  @figure = next
  @hand = :nobody
  @toy.hook = next.hook()
  @toy.body = Body { position: home + vector(14.0, -90.0), angle: 0.1 }
}

// The frames stop once everything is still, to spare the battery.
task animate {
  run while not (@is_free and @toy.is_at_rest())

  var last_frame = await Window.next_frame()
  loop {
    now = await Window.next_frame()
    advance((now - last_frame) / 1000.0 * (if @is_slow { 0.25 } else { 1.0 }))
    last_frame = now
  }
}

fn advance(seconds: F64) {
  // The camera sees the pupils where this frame leaves them, on the figure that's hanging.
  claim any Toy.advance(moved) returned _ {
    any camera.look_at(seen) returned _ {
      identical(seen.crowd, moved.crowd) and identical(seen.figure, old @figure)
    }
  }

  grip = next_grip(seconds)
  if grip is none { @hand = :nobody }
  clacks = @toy.advance(seconds, grip)
  frame = design()
  rattle.play(clacks)
  camera.look_at(frame)
  speech.listen_to(@faces, @toy.body)
}

fn next_grip(seconds: F64) -> Grip? {
  match edit @hand {
    :nobody => none
    :pointer(press) => press.grip()
    :shaker(shake) => shake.advance(seconds)
  }
}

// The first finger keeps its hold, whatever a second one does.
pub fn press_at(pointer_id: Int, point: Vector) {
  if @hand is :pointer(press) and press.pointer_id != pointer_id { return }
  @hand = :pointer(Press(pointer_id, point, @toy.body))
}

pub fn move_to(pointer_id: Int, point: Vector) {
  if edit @hand is :pointer(press) and press.pointer_id == pointer_id { press.move_to(point) }
}

// Returns the spot of the figure that was tapped, if the press was a tap.
pub fn let_go(pointer_id: Int) -> Vector? {
  :pointer(press) = copy @hand else return none
  if press.pointer_id != pointer_id { return none }
  @hand = :nobody
  if press.is_drag { none } else { press.spot }
}

pub fn shake() { @hand = :shaker(Shake(Random.below(1_000_000))) }

pub fn twirl() {
  @hand = :nobody
  @toy.body.twirl()
}

pub fn knock(velocity: Vector) { @toy.body.velocity += velocity }

pub fn toggle_slow() { @is_slow = not @is_slow }

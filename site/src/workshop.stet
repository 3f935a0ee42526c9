// Choosing a figure and its pupils, sticking eyes on it and peeling them off, with Undo.
import extra/undo
import ./rules/design { Design }
import ./rules/doodle { Doodle }
import ./rules/drawing { Silhouette }
import ./rules/eye { Radius }
import ./rules/crowd { Crowd }
import ./rules/figure { Figure }
import ./rules/place { PupilSize }
import ./rules/plane { Vector }
import ./rules/sticking { Plan, Refusal, plan_anywhere, plan_tap }
import ./rules/wardrobe { Checkpoint, outfit_for }
import ./stage

pub type Notice = refused(Refusal) | came_off(count: Int)

pub var eye_radius: Radius = 40

// Why the last tap did nothing, or how many eyes a changed doodle has lost, for a few seconds.
pub var notice: Notice? = none

var history = undo.History<Checkpoint>.new(max_steps: 100)

pub live can_undo = @history.can_undo()
live silhouette = Silhouette.of(stage.figure.parts())

pub fn set_eye_radius(radius: Radius) { @eye_radius = radius }

pub fn plan_at(spot: Vector) -> Plan { plan_tap(stage.toy.crowd, @silhouette, spot, @eye_radius) }

pub fn tap(spot: Vector) { carry_out(plan_at(spot)) }

pub fn add_eye() {
  carry_out(plan_anywhere(stage.toy.crowd, @silhouette, stage.figure.brow(), @eye_radius))
}

fn carry_out(plan: Plan) {
  var crowd = copy stage.toy.crowd
  match plan {
    :stick(socket) => _ = crowd.stick(socket)
    :peel(index) => crowd.peel(index)
    :refuse(reason) => return explain(:refused(reason))
  }

  change_to(Design { figure: stage.figure, crowd })
}

action explain(news: Notice) {
  restart if running

  @notice = news
  await sleep(3s)
  @notice = none
}

pub fn peel_all() {
  if not stage.toy.crowd.eyes.is_empty() {
    change_to(Design { figure: stage.figure, crowd: Crowd(pupil_size: stage.pupil_size) })
  }
}

pub fn choose_pupils(size: PupilSize) {
  if size == stage.pupil_size { return }

  var crowd = copy stage.toy.crowd
  crowd.resize_pupils(size)
  change_to(Design { figure: stage.figure, crowd })
}

// A tab that has missed a save may show an older doodle, which mustn't replace the one that's kept.
pub fn pick_from_shelf(shown: Figure) { switch_to(stage.kept_for(shown)?.figure else shown) }

// This takes the place of the doodle that's kept.
pub fn hang_from_pad(doodle: Doodle) { switch_to(:doodle(doodle)) }

fn switch_to(figure: Figure) {
  if figure == stage.figure { return }

  outfit = outfit_for(figure, stage.kept_for(figure))
  change_to(Design { figure, crowd: outfit.crowd })
  if outfit.came_off > 0 { explain(:came_off(outfit.came_off)) }
}

fn change_to(design: Design) {
  @notice = none
  @history.record(stage.checkpoint_before(design.figure))
  stage.hang(design)
}

pub fn undo_change() {
  var checkpoint = stage.checkpoint_before(stage.figure)
  if not @history.undo(edit checkpoint) { return }

  if @notice is :came_off(_) { @notice = none }
  stage.go_back(checkpoint)
}

pub fn forget_changes() { @history.clear() }

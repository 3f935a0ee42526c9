import site
import widgets/dialog
import widgets/toasts
import ./camera
import ./phone { Accelerometer, DeviceMotion }
import ./rattle
import ./rules/eye { Eye }
import ./speaker { Speaker, WebAudio }
import ./stage
import ./views/album_page { AlbumPage, LatestCatch }
import ./views/bubbles { Bubbles }
import ./views/keys { KeyList }
import ./views/masthead { Masthead }
import ./views/save_button
import ./views/scenery { Scenery }
import ./views/shelf { Shelf }
import ./views/sketch_pad
import ./views/tank { Hint, Mood, MotionButtons, Scene, SoundButton }
import ./views/tools { EyeTools }

const config = site.Config { permissions: [:feature(:accelerometer), :feature(:gyroscope)] }

with Speaker = WebAudio {}, Accelerometer = DeviceMotion {}

// The album is emptied only after a yes to that very question.
claim before camera.empty_album() { dialog.confirm("Empty the album?") returned true }

// The saved album changes only by an offer or by that emptying. The three saves here are short,
// and set slots of their own. The last is an opt-out, which counts as able to do anything.
claim never uses Storage.set except [
  camera.keep,
  camera.empty_album,
  stage.save,
  rattle.save,
  sketch_pad.save,
  save_button.address_of,
]

// Pupils only move in a frame, which claims to show them to the camera.
claim never uses Eye.advance except [stage.advance]

view Page() {
  <main
    class="app dark"
    on.pointerdown={rattle.wake()}
    on.pointerup={rattle.wake()}
    on.keydown={
      rattle.wake()
      keys.press(event)
    }
  >
    <Masthead/>
    <section class="tank" aria-label="The toy">
      <Scenery/>
      <div class="water"><Scene/><Bubbles/></div>
      <SoundButton/>
      <LatestCatch/>
      <Mood/>
      <MotionButtons/>
      <Hint/>
    </section>
    <div class="tools"><Shelf/><EyeTools/><KeyList/></div>
    <AlbumPage/>
    <dialog.ConfirmDialog/>
    <toasts.ToastList/>
  </main>
}

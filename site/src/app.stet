import site
import widgets/dialog
import widgets/toasts
import ./camera
import ./phone { Accelerometer, DeviceMotion }
import ./rattle
import ./speaker { Speaker, WebAudio }
import ./views/album_page { AlbumPage, LatestCatch }
import ./views/keys { KeyList }
import ./views/masthead { Masthead }
import ./views/scenery { Scenery }
import ./views/shelf { Shelf }
import ./views/tank { Hint, Mood, MotionButtons, Scene, SoundButton }
import ./views/tools { EyeTools }

const config = site.Config { permissions: [:feature(:accelerometer), :feature(:gyroscope)] }

with Speaker = WebAudio {}, Accelerometer = DeviceMotion {}

claim before camera.empty_album() { dialog.confirm returned true }

view Page() {
  <main
    class="app dark"
    on.pointerdown={rattle.wake()}
    on.pointerup={rattle.wake()}
    on.keydown={
      rattle.wake()
      keys.press(event)
    }
  >
    <Masthead/>
    <section class="tank" aria-label="The toy">
      <Scenery/>
      <div class="water"><Scene/></div>
      <SoundButton/>
      <LatestCatch/>
      <Mood/>
      <MotionButtons/>
      <Hint/>
    </section>
    <div class="tools"><Shelf/><EyeTools/><KeyList/></div>
    <AlbumPage/>
    <dialog.ConfirmDialog/>
    <toasts.ToastList/>
  </main>
}

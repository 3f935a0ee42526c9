import widgets/dialog
import widgets/toasts
import ./camera
import ./views/album_page { AlbumPage, LatestCatch }
import ./views/shelf { Shelf }
import ./views/tank { Hint, Mood, MotionButtons, Scene }
import ./views/tools { EyeTools }

claim before camera.empty_album() { dialog.confirm returned true }

view Page() {
  <main class="app dark">
    <header class="masthead">
      <h1>"Googly Eyes on Everything"</h1>
    </header>
    <section class="tank" aria-label="The toy">
      <div class="water"><Scene/></div>
      <LatestCatch/>
      <Mood/>
      <MotionButtons/>
      <Hint/>
    </section>
    <div class="tools"><Shelf/><EyeTools/></div>
    <AlbumPage/>
    <dialog.ConfirmDialog/>
    <toasts.ToastList/>
  </main>
}

import ./views/shelf { Shelf }
import ./views/tank { Hint, MotionButtons, Scene }
import ./views/tools { EyeTools }

view Page() {
  <main class="app dark">
    <header class="masthead">
      <h1>"Googly Eyes on Everything"</h1>
    </header>
    <section class="tank" aria-label="The toy">
      <div class="water"><Scene/></div>
      <MotionButtons/>
      <Hint/>
    </section>
    <div class="tools"><Shelf/><EyeTools/></div>
  </main>
}

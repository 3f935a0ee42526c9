import ./views/tank { MotionButtons, Scene }

view Page() {
  <main class="app dark">
    <header class="masthead">
      <h1>"Googly Eyes on Everything"</h1>
    </header>
    <section class="tank" aria-label="The toy">
      <div class="water"><Scene/></div>
      <MotionButtons/>
    </section>
  </main>
}

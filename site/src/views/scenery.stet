// What's behind the figure: shafts of light, drifting specks and the sea floor.

pub view Scenery() {
  <div class="scenery" aria-hidden="true">
    <svg class="shafts" viewBox="0 0 100 100" preserveAspectRatio="none">
      <path d="M 22 0 h 9 L 14 100 H -8 Z M 42 0 h 5 L 46 100 H 32 Z M 60 0 h 11 L 98 100 H 70 Z"/>
    </svg>
    for i in 0..22 {
      // Multiplying by primes scatters the specks, in the same way on every visit.
      <span
        class="speck"
        style.left="{i * 37 % 100}%"
        style.top="{i * 53 % 90}%"
        style.width="{2 + i % 4}px"
        style.animation-delay="{-(i * 7 % 16)}s"
      ></span>
    }
    <svg class="floor" viewBox="0 0 800 260" preserveAspectRatio="xMidYMax slice">
      <path
        class="weed"
        d="M 170 190 q -26 -40 0 -80 t -4 -84 M 202 190 q 22 -30 2 -60 t 6 -56 M 140 190 q -20 -26 -4 -50 t -8 -44 M 640 190 q 26 -36 2 -72 t 8 -76 M 610 190 q -18 -24 -2 -48 t -8 -44"
      />
      <path
        class="rock"
        d="M 0 150 Q 60 120 130 158 T 300 186 T 520 182 T 690 150 T 800 160 V 260 H 0 Z"
      />
    </svg>
  </div>
}

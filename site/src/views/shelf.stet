// The figures to choose from.
import ../rules/figure { Creature, Figure }
import ../stage
import ../workshop
import ./picture { Drawing }

pub view Shelf() {
  <section class="panel">
    <h2>"Pick something"</h2>
    <div class="shelf">
      for creature in Creature.all { <Choice figure={:creature(creature)}/> }
    </div>
  </section>
}

view Choice(figure: Figure) {
  <button class="plain" aria-pressed={stage.figure == figure} on.click={workshop.choose(figure)}>
    <svg viewBox="-290 -220 580 420" aria-hidden="true"><Drawing parts={figure.parts()}/></svg>
    {figure.title()}
  </button>
}

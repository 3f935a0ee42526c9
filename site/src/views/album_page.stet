// The album, with a place for each expression.
import ../camera
import ../rules/expression { Expression }
import ./close_up { CloseUp }
import ./snapshot { Portrait, Pose }

pub view AlbumPage() {
  var opened: Expression? = none
  live caught = camera.album.entries.size

  <section class="album panel">
    <h2>"Album" <small class="album-count">"{@caught} of {Expression.all.size} caught"</small></h2>
    <ul class="cards">
      for expression in Expression.all {
        <li><Card expression={expression} on.open={@opened = expression}/></li>
      }
    </ul>
    <footer>
      <p>
        if @caught == Expression.all.size {
          "That's all of them! Can you get one to 100%?"
        } else {
          "Only the strongest of each is kept."
        }
      </p>
      <button class="ghost small" disabled={@caught == 0} on.click={camera.ask_to_empty()}>
        "Empty album"
      </button>
    </footer>
    if @opened is some(expression) {
      <CloseUp expression={expression} on.close={@opened = none}/>
    }
  </section>
}

view Card(expression: Expression, on.open) {
  live entry = camera.album.entries.get(expression)
  live status = if @entry is some(entry) { "{entry.strength}%" } else { "not caught yet" }

  <button
    class="plain photo {expression.name}"
    aria-label="{expression.title}, {@status}"
    on.click={on.open()}
    class.missing={@entry is none}
    class.fresh={camera.latest?.expression == expression}
  >
    if @entry is some(entry) {
      <Portrait snapshot={entry.snapshot} aria-hidden="true"/>
      <span class="strength">"{entry.strength}%"</span>
    } else {
      <Pose expression={expression}/>
    }
    <span class="name">{expression.title}</span>
  </button>
}

// The newest snapshot, which is shown in the corner of the tank for a moment.
pub view LatestCatch() {
  <div class="latest" role="status">
    if camera.latest is some(caught)
        and camera.album.entries.get(caught.expression) is some(entry) {
      <div class="photo" key={caught.expression}>
        <span class="news" class.first={caught.is_first}>
          if caught.is_first { "New!" } else { "Better!" }
        </span>
        <Portrait snapshot={entry.snapshot} aria-hidden="true"/>
        <span class="name">"{caught.expression.title} {entry.strength}%"</span>
      </div>
    }
  </div>
}

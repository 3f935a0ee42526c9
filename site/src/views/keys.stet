// The keyboard shortcuts, and the list of them.
import widgets/shortcuts { Command }
import ../stage
import ../workshop

type Shortcut = shake | twirl | slow | add_eye | undo

const commands: List<Command<Shortcut>> = [
  Command { id: :shake, label: "Shake", keys: "s" },
  Command { id: :twirl, label: "Twirl", keys: "t" },
  Command { id: :slow, label: "Slow-mo", keys: "m" },
  Command { id: :add_eye, label: "Add an eye", keys: "e" },
  Command { id: :undo, label: "Undo", keys: "mod+z" },
]

var listener = shortcuts.Listener()

pub fn press(event: KeyEvent) {
  shortcut = @listener.press(event, commands) else return
  match shortcut {
    :shake => stage.shake()
    :twirl => stage.twirl()
    :slow => stage.toggle_slow()
    :add_eye => workshop.add_eye()
    :undo => workshop.undo_change()
  }
}

pub view KeyList() {
  <details class="keys wide-only">
    <summary>"Keyboard shortcuts"</summary>
    <shortcuts.Sheet commands={commands}/>
  </details>
}

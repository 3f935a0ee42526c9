// One expression, seen large: its snapshot if it has been caught, and otherwise how to catch it.
import widgets/dialog
import ../camera
import ../rules/album { Entry }
import ../rules/drawing { ink }
import ../rules/expression { Expression }
import ./save_button { SaveButton }
import ./snapshot { Portrait, Pose }

const print_width = 500
const print_height = 600

table quip(expression: Expression) -> Str {
  :boredom      => "This could have been an email."
  :suspicion    => "Somebody has been at the krill."
  :guilt        => "It was like that when I got here."
  :innocence    => "Who, me? I was just hanging around."
  :exasperation => "Oh, good. More shaking."
  :shock        => "I have left the oven on."
  :despair      => "It's water all the way up."
  :scheming     => "Soon the spring will be mine."
  :longing      => "Is that sandwich spoken for?"
  :focus        => "There is something on my nose."
  :vacancy      => "Please leave a message."
  :delirium     => "I can taste the color blue."
}

table pose_in_words(expression: Expression) -> Str {
  :boredom      => "Every pupil sinks straight down."
  :suspicion    => "Every pupil slides to the same side."
  :guilt        => "Every pupil looks down and to the same side."
  :innocence    => "Every pupil looks up and to the same side."
  :exasperation => "Every pupil rolls straight up."
  :shock        => "Every pupil is in mid-air, in the middle of its eye."
  :despair      => "The pupils droop down and apart."
  :scheming     => "The pupils sink down and together."
  :longing      => "The pupils rise up and together."
  :focus        => "The pupils cross."
  :vacancy      => "The pupils drift straight apart."
  :delirium     => "One side's pupils go up, and the other's go down."
}

pub view CloseUp(expression: Expression, on.close) {
  <dialog.Dialog class="close-up" aria-label={expression.title} on.close={on.close()}>
    if camera.album.entries.get(expression) is some(entry) {
      <Print expression={expression} entry={entry}/>
    } else {
      <h2>"{expression.title} hasn't been caught yet"</h2>
      <Pose expression={expression}/>
    }
    <p>
      {pose_in_words(expression)}
      if expression.needs_two_sides() { " It takes eyes that are side by side." }
    </p>
    <footer>
      if camera.album.entries.has(expression) {
        <SaveButton file_name="{expression.name}.png"/>
      }
      <button on.click={on.close()}>"Close"</button>
    </footer>
  </dialog.Dialog>
}

// This is saved just as it's drawn, so its frame and its words are SVG too.
view Print(expression: Expression, entry: Entry) {
  live caption = "{expression.title}, {entry.strength}%"

  <svg
    id="print"
    width={print_width}
    height={print_height}
    viewBox="0 0 {print_width} {print_height}"
    role="img"
    aria-label="{@caption}. {quip(expression)}"
  >
    <rect width={print_width} height={print_height} fill="#fffaf0"/>
    <Portrait snapshot={entry.snapshot} margin={120} x="24" y="24" width="452" height="452"/>
    <g font-family="ui-rounded, system-ui, sans-serif" text-anchor="middle" fill={ink}>
      <text x="250" y="530" font-size="36" font-weight="700">{@caption}</text>
      <text x="250" y="568" font-size="20" font-style="italic" opacity="0.75">
        {quip(expression)}
      </text>
    </g>
  </svg>
}

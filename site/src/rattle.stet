// The sound of the pupils hitting their rims.
import storage
import ./rules/crowd { Clack }
import ./speaker { Speaker }

const loudest = 0.2

// Thirty eyes would be a roar, so only the hardest few hits of each frame are heard.
const most_at_once = 2

live choice = storage.slot("sound", true)
pub live is_on = @choice.value

pub fn toggle() {
  save(not @is_on)
  wake()
}

fn save(is_wanted: Bool) { @choice.set(is_wanted) }

pub fn wake() {
  if @is_on { Speaker.wake() }
}

// A harder hit is louder, and a larger eye is deeper.
pub fn play(clacks: [Clack]) {
  if not @is_on { return }
  for rank, clack in clacks.sorted_by(clack => -clack.speed) {
    if rank == most_at_once { return }
    Speaker.tick(11_000.0 / F64(clack.radius).sqrt(), loudest * min(clack.speed / 1200.0, 1.0))
  }
}

// The browser's sound, behind a port so that a test can listen.
import browser

pub port Speaker {
  // A browser allows sound only after a click or a key press, so call this from one.
  wake()
  tick(frequency: F64, volume: F64)
}

pub data WebAudio {}

var audio: AudioContext? = none

pub WebAudio is Speaker {
  fn wake(self) { start_audio() }
  fn tick(self, frequency: F64, volume: F64) { play(frequency, volume) }
}

fn start_audio() {
  if @audio is none and window.supports("AudioContext") { @audio = AudioContext() }
  if @audio is some(context) and context.state != :running { resume(context) }
}

action resume(context: AudioContext) {
  restart if running

  await context.resume() catch _ {}
}

// A note that drops and dies in a few hundredths of a second sounds like plastic on plastic.
fn play(frequency: F64, volume: F64) {
  context = @audio else return

  // Ticks that were left waiting for a silent context would all sound at once when it woke.
  if context.state != :running { return }

  (start, end) = (context.current_time, context.current_time + 0.035)
  tone = OscillatorNode(context, type: :triangle)
  tone.frequency.set_value_at_time(frequency, start)
  tone.frequency.exponential_ramp_to_value_at_time(frequency * 0.6, end)
  loudness = GainNode(context)
  loudness.gain.set_value_at_time(volume, start)
  loudness.gain.exponential_ramp_to_value_at_time(0.0005, end)
  tone.connect(loudness)
  loudness.connect(context.destination)
  tone.start(start)
  tone.stop(end)
}

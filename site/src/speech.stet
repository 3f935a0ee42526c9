// The speech bubbles, and how long they stay.
import ./rules/body { Body }
import ./rules/chatter { Chatter }
import ./rules/crowd { Face }
import ./rules/sighting { sightings_of }

pub var chatter = Chatter()

pub fn listen_to(faces: [Face], body: Body) {
  for face_number in @chatter.hear(sightings_of(faces), body) { pop_later(face_number) }
}

// This goes by the clock, since frames run slow in Slow-mo and stop when the figure does.
action pop_later(face_number: Int) {
  overlap if running

  await sleep(1500ms)
  @chatter.pop(face_number)
}

pub fn clear() {
  pop_later.stop()
  @chatter = Chatter()
}

// The speech bubbles that are up, and who gets the next.
import ./body { Body }
import ./perch { Perch, perch_near }
import ./sighting { Sighting }

const most_bubbles = 3

pub data Bubble { sighting: Sighting, perch: Perch }

pub type Chatter { pub readonly bubbles: List<Bubble> }

pub fn Chatter.new() -> Chatter { Chatter { bubbles: [] } }

// Gives the free bubbles to the first of these that want one, and returns those faces' numbers.
pub fn Chatter.hear(edit self, sightings: [Sighting], body: Body) -> List<Int> {
  var speakers = List<Int>()
  for sighting in sightings {
    if @bubbles.size == most_bubbles { break }
    if sighting.reading.expression == :boredom or @is_speaking(sighting.number) { continue }

    perch = perch_near(sighting.face, body, @bubbles.map(bubble => bubble.perch.lane))
      else panic("there are more lanes than bubbles")
    @bubbles.push(Bubble { sighting, perch })
    speakers.push(sighting.number)
  }

  speakers
}

fn Chatter.is_speaking(self, face_number: Int) -> Bool {
  @bubbles.any(bubble => bubble.sighting.number == face_number)
}

pub fn Chatter.pop(edit self, face_number: Int) {
  @bubbles.retain(bubble => bubble.sighting.number != face_number)
}

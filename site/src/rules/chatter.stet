// The speech bubbles that are up, and who gets the next.
import ./body { Body }
import ./perch { Perch, perch_near }
import ./sighting { Sighting }

const most_bubbles = 3

pub data Bubble { sighting: Sighting, perch: Perch }

pub type Chatter { pub readonly bubbles: List<Bubble> }
  claim @bubbles.size <= 3
  claim every bubble in @bubbles { bubble.sighting.reading.expression != :boredom }
  // No two share a face or a lane.
  claim every later in 0..@bubbles.size {
    every earlier in 0..later {
      @bubbles[earlier].sighting.number != @bubbles[later].sighting.number
        and @bubbles[earlier].perch.lane != @bubbles[later].perch.lane
    }
  }

pub fn Chatter.new() -> Chatter { Chatter { bubbles: [] } }

// Gives the free bubbles to the first of these that want one, and returns those faces' numbers.
pub fn Chatter.hear(edit self, sightings: [Sighting], body: Body) -> List<Int> {
  // Those that are up stay as they are, and each new one shows a face as it was seen.
  claim @bubbles.size == old @bubbles.size + result.size
  claim every i, bubble in old @bubbles { identical(@bubbles[i], bubble) }
  claim every i, number in result {
    sighting = @bubbles[old @bubbles.size + i].sighting
    sighting.number == number and any seen in sightings { identical(seen, sighting) }
  }

  // A face that wants one goes without only if all three are up, and none went to a later face.
  claim every at, seen in sightings {
    seen.reading.expression == :boredom
      or @is_speaking(seen.number)
      or (@bubbles.size == 3 and every number in result {
        any earlier in sightings[..at] { earlier.number == number }
      })
  }

  var speakers = List<Int>()
  for sighting in sightings {
    if @bubbles.size == most_bubbles { break }
    if sighting.reading.expression == :boredom or @is_speaking(sighting.number) { continue }

    perch = perch_near(sighting.face, body, @bubbles.map(bubble => bubble.perch.lane))
      else panic("there are more lanes than bubbles")
    @bubbles.push(Bubble { sighting, perch })
    speakers.push(sighting.number)
  }

  speakers
}

fn Chatter.is_speaking(self, face_number: Int) -> Bool {
  @bubbles.any(bubble => bubble.sighting.number == face_number)
}

pub fn Chatter.pop(edit self, face_number: Int) {
  claim identical(@bubbles, (old @bubbles).filter(bubble => bubble.sighting.number != face_number))

  @bubbles.retain(bubble => bubble.sighting.number != face_number)
}

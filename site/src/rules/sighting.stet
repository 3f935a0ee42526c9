// What each face of a crowd is feeling.
import ./crowd { Face }
import ./expression { Reading, read_eyes }

// `number` is the face's place among the crowd's faces.
pub type Sighting {
  pub readonly number: Int,
  pub readonly face: Face,
  pub readonly reading: Reading,
}
  claim read_eyes(@face.eyes) == @reading

// The faces that are pulling an expression, strongest first. Those that tie stay in their order.
pub fn sightings_of(faces: [Face]) -> List<Sighting> {
  claim every sighting in result {
    0 <= sighting.number < faces.size and identical(sighting.face, faces[sighting.number])
  }

  claim every number, face in faces {
    read_eyes(face.eyes) is none or any sighting in result { sighting.number == number }
  }

  claim every later in 0..result.size {
    every earlier in 0..later { goes_before(result[earlier], result[later]) }
  }

  var sightings = List<Sighting>()
  for number, face in faces {
    invariant every seen in sightings { seen.number < number }
    invariant every later in 0..sightings.size {
      every earlier in 0..later { sightings[earlier].number < sightings[later].number }
    }

    if read_eyes(face.eyes) is some(reading) { sightings.push(Sighting { number, face, reading }) }
  }

  sightings.sorted_by(sighting => -sighting.reading.strength)
}

pub spec fn goes_before(a: Sighting, b: Sighting) -> Bool {
  a.reading.strength > b.reading.strength
    or (a.reading.strength == b.reading.strength and a.number < b.number)
}

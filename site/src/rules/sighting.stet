// What each face of a crowd is feeling.
import ./crowd { Face }
import ./expression { Reading, read_eyes }

// `number` is the face's place among the crowd's faces.
pub type Sighting {
  pub readonly number: Int,
  pub readonly face: Face,
  pub readonly reading: Reading,
}
  claim read_eyes(@face.eyes) == @reading

// The faces that are pulling an expression, strongest first. Those that tie stay in their order.
pub fn sightings_of(faces: [Face]) -> List<Sighting> {
  var sightings = List<Sighting>()
  for number, face in faces {
    if read_eyes(face.eyes) is some(reading) { sightings.push(Sighting { number, face, reading }) }
  }

  sightings.sorted_by(sighting => -sighting.reading.strength)
}

// A picture of a whole figure, which one of its faces has earned.
import json { Json }
import ./crowd { Crowd, Face, eyeless_face }
import ./design { Design }
import ./eye { Eye, Socket }
import ./figure { Figure }

// The version before crowds saved only `figure` and `face`, so its snapshots are all one face. A
// tab that still runs it reads the same two from these, and gives them the right name.
pub type Snapshot {
  pub readonly figure: Figure,
  pub readonly face: Face = eyeless_face,
  crowd: Crowd? = none,
}
  claim if @crowd is some(crowd) {
    not @face.eyes.is_empty()
      and every eye in @face.eyes { crowd.eyes.any(shown => looks_the_same(shown, eye)) }
  }

pub Snapshot is Json { is_saved = true }

fn looks_the_same(a: Eye, b: Eye) -> Bool {
  a.socket == b.socket and a.pupil.place == b.pupil.place
}

// One for each face, in the faces' order.
pub fn snapshots_of(design: Design) -> List<Snapshot> {
  claim result.size == design.crowd.faces().size
  claim every i, snapshot in result {
    identical(snapshot.face, design.crowd.faces()[i])
      and snapshot.face.pupil_size == design.crowd.pupil_size
      and identical(snapshot.figure, design.figure)
      and identical(snapshot.eyes(), design.crowd.eyes)
  }

  design.crowd.faces().map(face => Snapshot { figure: design.figure, face, crowd: design.crowd })
}

// Every eye in the picture, whether or not it's in the face.
pub fn Snapshot.eyes(self) -> List<Eye> { @crowd?.eyes else @face.eyes }

// Where the eyes are that aren't in the face.
pub fn Snapshot.bystanders(self) -> List<Socket> {
  @eyes().map(eye => eye.socket).filter(socket => @face.eyes.all(eye => eye.socket != socket))
}

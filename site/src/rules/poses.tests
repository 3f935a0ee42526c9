// Eyes that are posed by hand, for the tests of expressions and of the album.
import json
import ./design { Design }
import ./eye { Eye, Pupil, Socket }
import ./crowd { Crowd }
import ./figure { Creature }
import ./place { Place, PupilSize, play }
import ./snapshot { Snapshot }

// A look is in hundredths of the way to the rim.
fn eye_in(socket: Socket, look: (Int, Int)) -> Eye {
  place = Place.nearest(F64(look.0) * play / 100.0, F64(look.1) * play / 100.0)
  Eye { socket, pupil: Pupil { place } }
}

// A row of eyes from left to right.
pub fn row_of(looks: [(Int, Int)]) -> List<Eye> {
  List.filled_by(looks.size, i => eye_in(Socket { x: i * 100 - 300, y: 0, radius: 40 }, looks[i]))
}

// Only physics can move a crowd's pupils, so this goes through the saved form.
pub fn design_of(eyes: List<Eye>, creature: Creature = :toast, size: PupilSize = :usual) -> Design {
  crowd = json.decode<Crowd>(json.fill(`{"eyes":?,"pupil_size":?}`, eyes, size.name))
  Design { figure: :creature(creature), crowd }
}

// The whole row is one face, as in a snapshot that was saved before there were crowds.
pub fn snapshot_of(looks: [(Int, Int)], creature: Creature = :toast) -> Snapshot {
  json.decode<Snapshot>(json.encode(design_of(row_of(looks), creature)))
}

// Spots on Toast, where each two make a face. Tests call the first four eyes A, B, C and D.
pub const spots = [
  (-100, -80), (-30, -80), (30, 40), (100, 40), (45, -80), (115, -80), (-115, 40), (-45, 40),
  (-35, 130), (35, 130),
]

// Toast, on which each two of these looks are a face's.
pub fn toast_of(looks: [(Int, Int)]) -> Design {
  design_of(List.filled_by(looks.size, i => {
    eye_in(Socket { x: spots[i].0, y: spots[i].1, radius: 30 }, looks[i])
  }))
}

// Toast, with two eyes of size 40.
pub fn pair_of(left: (Int, Int), right: (Int, Int), size: PupilSize) -> Design {
  eyes: List<Eye> = [
    eye_in(Socket { x: -50, y: -40, radius: 40 }, left),
    eye_in(Socket { x: 50, y: -40, radius: 40 }, right),
  ]

  design_of(eyes, size: size)
}

// Despair 100% and Suspicion 90%.
pub const two_moods = [(-71, 71), (71, 71), (-100, 0), (-90, 0)]

// Focus 85%, Suspicion 90%, Boredom 98%, Despair 100% and Shock 95%.
pub const five_moods = [
  (100, 0), (-85, 0), (-100, 0), (-90, 0), (0, 100), (0, 98), (-71, 71), (71, 71), (0, 0), (0, 5),
]

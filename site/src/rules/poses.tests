// Eyes that are posed by hand, for the tests of expressions and of the album.
import json
import ./design { Design }
import ./eye { Eye, Pupil, Socket }
import ./crowd { Crowd }
import ./figure { Creature }
import ./place { Place, play }

// A row of eyes from left to right. Each look is in hundredths of the way to the rim.
pub fn row_of(looks: [(Int, Int)]) -> List<Eye> {
  List.filled_by(looks.size, i => {
    place = Place.nearest(F64(looks[i].0) * play / 100.0, F64(looks[i].1) * play / 100.0)
    Eye { socket: Socket { x: i * 100 - 300, y: 0, radius: 40 }, pupil: Pupil { place } }
  })
}

// Only physics can move a crowd's pupils, so this goes through the saved form.
pub fn snapshot_of(looks: [(Int, Int)], creature: Creature = :toast) -> Design {
  crowd = json.decode<Crowd>("\{\"eyes\":{json.encode(row_of(looks))}}")
  Design { figure: :creature(creature), crowd }
}

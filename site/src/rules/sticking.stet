// Where a new eye goes.
import ./drawing { Silhouette }
import ./eye { Coordinate, Radius, Socket, reach }
import ./face { Face }
import ./plane { Vector, vector }

pub type Refusal = missed | crowded | out_of_eyes

// What a tap would do. The page shows this under the mouse, and then does it.
pub type Plan = stick(Socket) | peel(index: Int) | refuse(Refusal)

pub fn plan_tap(face: Face, silhouette: Silhouette, spot: Vector, wanted: Radius) -> Plan {
  if face.eye_at(spot) is some(index) { return :peel(index) }
  if not silhouette.covers(spot) { return :refuse(:missed) }
  if face.is_full() { return :refuse(:out_of_eyes) }
  :stick(face.fit(rounded(spot.x), rounded(spot.y), wanted) else return :refuse(:crowded))
}

fn rounded(number: F64) -> Coordinate { number.round().to_int_clamped(-reach, reach) }

// Chooses a spot for someone who can't point at one. Eyes go to the left and the right of `brow` in
// turn, or else as near there as they fit without shrinking.
pub fn plan_anywhere(face: Face, silhouette: Silhouette, brow: Vector, wanted: Radius) -> Plan {
  if face.is_full() { return :refuse(:out_of_eyes) }

  side = if face.eyes.size % 2 == 0 { -1 } else { 1 }
  var best: Socket? = none
  for spot in spots_round(brow + vector(F64(side * (wanted + 3)), 0.0)) {
    if plan_tap(face, silhouette, spot, wanted) is :stick(socket) {
      if socket.radius == wanted { return :stick(socket) }
      if socket.radius > (best?.radius else 0) { best = socket }
    }
  }

  :stick(best else return :refuse(:crowded))
}

// A grid that covers any figure, nearest first. It's fine enough to land on the thinnest line.
fn spots_round(middle: Vector) -> List<Vector> {
  var offsets = List<Vector>()
  for row in -28..=28 {
    for column in -36..=36 { offsets.push(vector(F64(column), F64(row)) * 14.0) }
  }

  offsets.sorted_by(offset => offset.length_squared()).map(offset => middle + offset)
}

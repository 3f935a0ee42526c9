// Where a new eye goes.
import ./drawing { Silhouette }
import ./eye { Coordinate, Radius, Socket, reach }
import ./crowd { Crowd }
import ./plane { Vector, vector }

pub type Refusal = missed | crowded | out_of_eyes

// What a tap would do. The page shows this under the mouse, and then does it.
pub type Plan = stick(Socket) | peel(index: Int) | refuse(Refusal)

pub fn plan_tap(crowd: Crowd, silhouette: Silhouette, spot: Vector, wanted: Radius) -> Plan {
  claim if result is :stick(socket) { crowd.fit(socket.x, socket.y, wanted) == socket }

  if crowd.eye_at(spot) is some(index) { return :peel(index) }
  if not silhouette.covers(spot) { return :refuse(:missed) }
  if crowd.is_full() { return :refuse(:out_of_eyes) }
  :stick(crowd.fit(rounded(spot.x), rounded(spot.y), wanted) else return :refuse(:crowded))
}

fn rounded(number: F64) -> Coordinate { number.round().to_int_clamped(-reach, reach) }

// Chooses a spot for someone who can't point at one. Eyes go to the left and the right of `brow` in
// turn, or else as near there as they fit without shrinking.
pub fn plan_anywhere(crowd: Crowd, silhouette: Silhouette, brow: Vector, wanted: Radius) -> Plan {
  if crowd.is_full() { return :refuse(:out_of_eyes) }

  side = if crowd.eyes.size % 2 == 0 { -1 } else { 1 }
  var best: Socket? = none
  for spot in spots_round(brow + vector(F64(side * (wanted + 3)), 0.0)) {
    if plan_tap(crowd, silhouette, spot, wanted) is :stick(socket) {
      if socket.radius == wanted { return :stick(socket) }
      if socket.radius > (best?.radius else 0) { best = socket }
    }
  }

  :stick(best else return :refuse(:crowded))
}

// Spots this near together land on even the thinnest line.
const spacing = 14

// A grid over everywhere that an eye can be, nearest to `start` first. It's shifted to pass through
// `start`, so it has spare rows and columns.
fn spots_round(start: Vector) -> List<Vector> {
  shift = start.map(number => number.floor_mod(F64(spacing)))
  last = reach / spacing + 2
  var spots = List<Vector>()
  for row in -last..=last {
    for column in -last..=last {
      spots.push(shift + vector(F64(column), F64(row)) * F64(spacing))
    }
  }

  spots.sorted_by(spot => (spot - start).length_squared())
}

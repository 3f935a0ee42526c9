// Which eyes go together as a face. This is told only where they're stuck, so motion has no say.
// An eye is known here by its number, which is its place in the list. So the older has the lower.
import ./eye { Socket }

data Pair { older: Int, younger: Int }

// The numbers of each face's eyes, oldest first. The face with the oldest eye comes first.
pub fn group_into_faces(sockets: [Socket]) -> List<List<Int>> {
  pairs = pair_up(sockets)
  gather(sockets.map(socket => pair_to_join(socket, sockets, pairs)))
}

fn pair_up(sockets: [Socket]) -> List<Pair> {
  var pairs = List<Pair>(), is_free = List.filled(sockets.size, true)
  while nearest_pair(sockets, is_free) is some(pair) {
    is_free[pair.older] = false
    is_free[pair.younger] = false
    pairs.push(pair)
  }

  pairs
}

// Older eyes are tried first, so they win a tie.
fn nearest_pair(sockets: [Socket], is_free: [Bool]) -> Pair? {
  var best: Pair? = none, least = 0
  for older in 0..sockets.size {
    if not is_free[older] { continue }
    for younger in older + 1..sockets.size {
      if not is_free[younger] or not are_side_by_side(sockets[older], sockets[younger]) { continue }
      distance = distance_squared(sockets[older], sockets[younger])
      if best is none or distance < least {
        best = Pair { older, younger }
        least = distance
      }
    }
  }

  best
}

// The pair that has the nearest eye, or the older in a tie. A paired eye is nearest to itself.
fn pair_to_join(socket: Socket, sockets: [Socket], pairs: [Pair]) -> Pair? {
  pairs.min_by(pair => {
    older = (distance_squared(socket, sockets[pair.older]), pair.older)
    younger = (distance_squared(socket, sockets[pair.younger]), pair.younger)
    if older < younger { older } else { younger }
  })
}

// Eyes that have joined the same pair are a face. So are eyes that had no pair to join.
fn gather(joined: [Pair?]) -> List<List<Int>> {
  eyes = List.filled_by(joined.size, eye => eye)
  firsts = eyes.filter(eye => not joined[..eye].has(joined[eye]))
  firsts.map(first => eyes.filter(eye => joined[eye] == joined[first]))
}

fn are_side_by_side(a: Socket, b: Socket) -> Bool { (a.x - b.x).abs() >= (a.y - b.y).abs() }

fn distance_squared(a: Socket, b: Socket) -> Int {
  (across, down) = (a.x - b.x, a.y - b.y)
  across * across + down * down
}

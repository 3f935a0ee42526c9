// Which eyes go together as a face. This is told only where they're stuck, so motion has no say.
// An eye is known here by its number, which is its place in the list. So the older has the lower.
import ./eye { Socket }

data Pair { older: Int, younger: Int }

// The numbers of each face's eyes, oldest first. The face with the oldest eye comes first.
pub fn group_into_faces(sockets: [Socket]) -> List<List<Int>> {
  claim is_partition(result, sockets.size)
  claim every face in result {
    every member in face {
      every eye, socket in sockets {
        face.has(eye)
          == (pair_to_join(socket, sockets, pair_up(sockets))
            == pair_to_join(sockets[member], sockets, pair_up(sockets)))
      }
    }
  }

  pairs = pair_up(sockets)
  gather(sockets.map(socket => pair_to_join(socket, sockets, pairs)))
}

fn pair_up(sockets: [Socket]) -> List<Pair> {
  // Each is the best of the eyes that the earlier ones left, and no more could be made.
  claim every at, pair in result {
    is_best_pair(pair, sockets, left_by(result[..at], sockets.size))
  }

  claim has_no_pair(sockets, left_by(result, sockets.size))

  var pairs = List<Pair>(), is_free = List.filled(sockets.size, true)
  while nearest_pair(sockets, is_free) is some(pair) {
    invariant identical(is_free, left_by(pairs, sockets.size))

    is_free[pair.older] = false
    is_free[pair.younger] = false
    pairs.push(pair)
  }

  pairs
}

// Older eyes are tried first, so they win a tie.
fn nearest_pair(sockets: [Socket], is_free: [Bool]) -> Pair? {
  require is_free.size == sockets.size
  claim if result is some(pair) {
    is_best_pair(pair, sockets, is_free)
  } else {
    has_no_pair(sockets, is_free)
  }

  var best: Pair? = none, least = 0
  for older in 0..sockets.size {
    if not is_free[older] { continue }
    for younger in older + 1..sockets.size {
      invariant if best is some(pair) {
        can_pair(pair.older, pair.younger, sockets, is_free)
          and (pair.older, pair.younger) < (older, younger)
          and least == span(sockets[pair.older], sockets[pair.younger])
      }

      invariant every a in 0..=older {
        every b in 0..sockets.size {
          (a == older and b >= younger)
            or not can_pair(a, b, sockets, is_free)
            or (best is some(pair) and is_no_worse(pair, a, b, sockets))
        }
      }

      if not is_free[younger] or not are_side_by_side(sockets[older], sockets[younger]) { continue }
      distance = distance_squared(sockets[older], sockets[younger])
      if best is none or distance < least {
        best = Pair { older, younger }
        least = distance
      }
    }
  }

  best
}

// The pair that has the nearest eye, or the older in a tie. A paired eye is nearest to itself.
fn pair_to_join(socket: Socket, sockets: [Socket], pairs: [Pair]) -> Pair? {
  claim (result is none) == pairs.is_empty()
  claim if result is some(joined) {
    pairs.has(joined)
      and (is_nearest(joined.older, socket, sockets, pairs)
        or is_nearest(joined.younger, socket, sockets, pairs))
  }

  pairs.min_by(pair => {
    older = (distance_squared(socket, sockets[pair.older]), pair.older)
    younger = (distance_squared(socket, sockets[pair.younger]), pair.younger)
    if older < younger { older } else { younger }
  })
}

// Eyes that have joined the same pair are a face. So are eyes that had no pair to join.
fn gather(joined: [Pair?]) -> List<List<Int>> {
  claim is_partition(result, joined.size)
  claim every face in result {
    every member in face {
      every eye in 0..joined.size { face.has(eye) == (joined[eye] == joined[member]) }
    }
  }

  eyes = List.filled_by(joined.size, eye => eye)
  firsts = eyes.filter(eye => not joined[..eye].has(joined[eye]))
  faces = firsts.map(first => eyes.filter(eye => joined[eye] == joined[first]))
  prove every eye in 0..joined.size {
    any face in faces { face.has(eye) }
  } by {
    if joined.find(joined[eye]) is some(first) { prove firsts.has(first) }
  }

  faces
}

fn are_side_by_side(a: Socket, b: Socket) -> Bool { (a.x - b.x).abs() >= (a.y - b.y).abs() }

fn distance_squared(a: Socket, b: Socket) -> Int {
  (across, down) = (a.x - b.x, a.y - b.y)
  across * across + down * down
}

// The rest of this file says what the rule is, for the claims above. It's kept apart from the code
// that follows the rule, so that one slip can't change both.

// Whether each of `count` eyes is in exactly one face, and both eyes and faces are oldest first.
pub spec fn is_partition(faces: [List<Int>], count: Int) -> Bool {
  (every face in faces { is_some_of(face, count) })
    and (every eye in 0..count {
      any face in faces { face.has(eye) }
    })
    and every later in 0..faces.size {
      every earlier in 0..later {
        faces[earlier][0] < faces[later][0]
          and every eye in faces[earlier] { not faces[later].has(eye) }
      }
    }
}

pub spec fn is_some_of(face: [Int], count: Int) -> Bool {
  1 <= face.size <= count
    and (every eye in face { 0 <= eye < count })
    and every later in 0..face.size {
      every earlier in 0..later { face[earlier] < face[later] }
    }
}

// Which eyes are in none of these pairs.
spec fn left_by(pairs: [Pair], count: Int) -> List<Bool> {
  range_list(0, count).map(eye => every pair in pairs { pair.older != eye and pair.younger != eye })
}

spec fn is_best_pair(pair: Pair, sockets: [Socket], is_free: [Bool]) -> Bool {
  can_pair(pair.older, pair.younger, sockets, is_free) and every older in 0..sockets.size {
    every younger in 0..sockets.size {
      not can_pair(older, younger, sockets, is_free) or is_no_worse(pair, older, younger, sockets)
    }
  }
}

spec fn has_no_pair(sockets: [Socket], is_free: [Bool]) -> Bool {
  every older in 0..sockets.size {
    every younger in 0..sockets.size { not can_pair(older, younger, sockets, is_free) }
  }
}

// Whether no paired eye is nearer to `socket` than this one, or as near and older.
spec fn is_nearest(eye: Int, socket: Socket, sockets: [Socket], pairs: [Pair]) -> Bool {
  rank = (span(socket, sockets[eye]), eye)
  every pair in pairs {
    rank <= (span(socket, sockets[pair.older]), pair.older)
      and rank <= (span(socket, sockets[pair.younger]), pair.younger)
  }
}

spec fn can_pair(older: Int, younger: Int, sockets: [Socket], is_free: [Bool]) -> Bool {
  0 <= older < younger < sockets.size
    and is_free[older]
    and is_free[younger]
    and (sockets[older].x - sockets[younger].x).abs()
      >= (sockets[older].y - sockets[younger].y).abs()
}

spec fn is_no_worse(pair: Pair, older: Int, younger: Int, sockets: [Socket]) -> Bool {
  (span(sockets[pair.older], sockets[pair.younger]), pair.older, pair.younger)
    <= (span(sockets[older], sockets[younger]), older, younger)
}

spec fn span(a: Socket, b: Socket) -> Int { (a.x - b.x) * (a.x - b.x) + (a.y - b.y) * (a.y - b.y) }

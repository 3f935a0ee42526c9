import random

// Each face as its eyes' letters, where A is the oldest.
fn faces_at(spots: [(Int, Int)]) -> Text {
  faces = group_into_faces(spots.map(((x, y)) => Socket { x, y, radius: 10 }))
  faces.map(face => face.map(eye => "{Char(u8(65 + eye))}").join("")).join(" ")
}

test "the nearest two that are side by side pair up, and one that's left over joins the nearest" {
  [a, b, c, d, e] = [(-100, -80), (-30, -80), (30, 40), (100, 40), (100, 110)]
  expect faces_at([a, b, c, d]) == "AB CD"
  expect faces_at([a, b, c, d, e]) == "AB CDE"
  expect faces_at([a, c, d, e]) == "AD BC"
}

test "a tie goes to the pair with the oldest eye, and then to the older partner" {
  expect faces_at([(-105, 0), (-35, 0), (35, 0), (105, 0)]) == "AB CD"
  expect faces_at([(-35, 0), (35, 0), (-105, 0), (105, 0)]) == "AB CD"
  expect faces_at([(-35, 0), (105, 0), (-105, 0), (35, 0)]) == "AC BD"
}

test "eyes are side by side up to a diagonal, however near they are one above the other" {
  expect faces_at([(-50, -40), (-50, 40), (50, -40), (50, 40)]) == "AC BD"
  expect faces_at([(0, 0), (30, 30), (0, 300), (30, 330)]) == "AB CD"
  expect faces_at([(0, 0), (30, 31), (0, 300), (30, 330)]) == "ABCD"
}

test "with no pairs, all the eyes are one face, and with no eyes there's none" {
  expect faces_at([(0, -105), (0, -35), (0, 35), (0, 105)]) == "ABCD"
  expect faces_at([(0, 0)]) == "A" and group_into_faces([]) == []
}

test "an eye that's as near to two paired eyes joins the older, even if its pair formed later" {
  expect faces_at([(0, -100), (60, -100), (0, 100), (30, 100), (0, 0)]) == "ABE CD"
  expect faces_at([(60, -100), (0, 100), (0, -100), (30, 100), (0, 0)]) == "AC BDE"
}

test "an eye that's left over goes by the nearest paired eye, and not by another like itself" {
  expect faces_at([(0, 0), (30, 0), (0, 300), (30, 300), (0, 140), (0, 165)]) == "ABE CDF"
}

test "a face's place in the list goes by its oldest eye, even if that was left over" {
  expect faces_at([(0, 140), (0, -100), (30, -100), (0, 100), (30, 100)]) == "ADE BC"
}

// A slow, plain model of README.md's rule 8.
fn model(spots: [(Int, Int)]) -> List<List<Int>> {
  var candidates = List<(Int, Int, Int)>()
  for i, a in spots {
    for j, b in spots {
      if i < j and (a.0 - b.0).pow(2) >= (a.1 - b.1).pow(2) { candidates.push((apart(a, b), i, j)) }
    }
  }

  var faces = List<List<Int>>(), paired = List<Int>()
  for (_, i, j) in candidates.sorted() {
    if paired.has(i) or paired.has(j) { continue }
    faces.push([i, j])
    paired.extend([i, j])
  }

  if faces.is_empty() { return [List.filled_by(spots.size, i => i)] }
  for i, spot in spots {
    if paired.has(i) { continue }
    nearest = paired.sorted_by(j => (apart(spot, spots[j]), j))[0]
    for edit face in faces {
      if face.has(nearest) { face.push(i) }
    }
  }

  faces.map(face => face.sorted()).sorted()
}

fn apart(a: (Int, Int), b: (Int, Int)) -> Int { (a.0 - b.0).pow(2) + (a.1 - b.1).pow(2) }

// A grid is full of ties, and a narrow one leaves many eyes over.
test "any eyes on a grid are grouped as the model groups them" (seed: u32) {
  var dice = random.new(seed)
  columns = 1 + dice.below(6)
  var grid = List.filled_by(36, i => (i % columns * 20, i / columns * 20 - 400))
  dice.shuffle(edit grid)
  spots = grid[..1 + dice.below(30)]
  expect group_into_faces(spots.map(((x, y)) => Socket { x, y, radius: 10 })) == model(spots)
}

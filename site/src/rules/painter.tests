// A slow, plain model of how a browser paints paths, so that a test can ask for the color of a
// spot.
import ./drawing { Part }
import ./plane { Vector, vector }

pub const water = "water"

pub data Coat { runs: List<List<Vector>>, fill: Text, stroke: Text, width: F64 }

pub fn coat_of(path: Str, fill: Str, stroke: Str, width: F64) -> Coat {
  Coat { runs: runs_of(path), fill, stroke, width }
}

pub fn coats_of(parts: [Part]) -> List<Coat> {
  parts.map(part => coat_of(part.path, part.fill, part.stroke, part.width))
}

// Reads the commands that a doodle uses.
fn runs_of(path: Str) -> List<List<Vector>> {
  words = path.words().list()
  numbers = words.map(word => word.to_float() else 0.0)
  var runs = List<List<Vector>>()
  for i, word in words {
    if word == "M" { runs.push([]) }
    edit run = runs[runs.size - 1]
    if word is "M" | "L" { run.push(vector(numbers[i + 1], numbers[i + 2])) }
    if word == "Z" { run.push(copy run[0]) }
    if word == "Q" {
      from = copy run[run.size - 1]
      (handle, to) =
        (vector(numbers[i + 1], numbers[i + 2]), vector(numbers[i + 3], numbers[i + 4]))

      // These pieces are within 0.1 of the curve.
      steps = ((from - handle * 2.0 + to).length() * 2.5).sqrt().to_int_clamped() + 1
      for step in 1..=steps {
        share = F64(step) / F64(steps)
        run.push(from.mix(handle, share).mix(handle.mix(to, share), share))
      }
    }
  }

  runs
}

pub fn color_at(coats: [Coat], spot: Vector) -> Text {
  for coat in reverse coats {
    if coat.stroke != "none" and coat.distance_to(spot) <= coat.width / 2.0 { return coat.stroke }
    if coat.fill != "none" and coat.winding_at(spot) != 0 { return coat.fill }
  }

  water
}

pub fn Coat.distance_to(self, spot: Vector) -> F64 {
  var nearest = 1e9
  for run in @runs {
    for i in 1..run.size {
      edge = run[i] - run[i - 1]
      share = (spot - run[i - 1]).dot(edge) / (edge.length_squared() + 1e-12)
      nearest = min(nearest, (run[i - 1] + edge * share.clamp(0.0, 1.0) - spot).length())
    }
  }

  nearest
}

fn Coat.winding_at(self, spot: Vector) -> Int {
  var winding = 0
  for run in @runs {
    for i, from in run {
      to = run[(i + 1) % run.size]
      if (from.y <= spot.y) == (to.y <= spot.y) { continue }
      crossing = from.mix(to, (spot.y - from.y) / (to.y - from.y))
      if crossing.x > spot.x {
        winding += if to.y > from.y { 1 } else { -1 }
      }
    }
  }

  winding
}

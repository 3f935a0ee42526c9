// The smooth curve that a crayon follows along a stroke's points, which are its track. It's needed
// twice: as a path for the browser to draw, and as close samples, to find what it closes off.
import ./drawing { point_text }
import ./enclosure { longest_step, outermost }
import ./framing { Framing }
import ./plane { Bounds, Vector }

// A track is joined up if the gap between its ends is at most this share of its longer side, and
// that side is long enough for it to be more than a dot.
const widest_gap_share = 0.35
const least_joined_span = 14.0

// A piece of a curve. It sets off toward `handle` from where the last one ended.
data Bend { handle: Vector, end: Vector }

// Each point but the first and the last is the handle of a bend that ends halfway to the next.
// A straight piece then goes on to the last point.
fn bend_at(track: [Vector], i: Int) -> Bend {
  Bend { handle: track[i], end: track[i].mix(track[i + 1], 0.5) }
}

// Only this file can make or change one, so the samples are always those of the track. They go as
// far as its last bend, since the straight piece is replaced when another point comes.
pub type Curve { track: List<Vector>, pub readonly samples: List<Vector> }

pub fn Curve.along(track: [Vector]) -> Curve {
  var curve = Curve { track: [track[0]], samples: [track[0]] }
  for point in track[1..] { curve.extend_to(point) }
  curve
}

pub fn Curve.extend_to(edit self, point: Vector) {
  @track.push(point)
  if @track.size > 2 { sample(edit @samples, @last_bend()) }
}

fn Curve.last_bend(self) -> Bend { bend_at(@track, @track.size - 2) }

// Drops the samples that can't be on an outline at this width or a greater one. The last is put
// back, for the next bend to start from.
pub fn Curve.forget_buried(edit self, width: F64) {
  require @track.size > 2

  @samples = outermost(@samples, width) + [@last_bend().end]
}

fn Curve.is_joined(self) -> Bool {
  span = Bounds.of(@track).size().max_abs_component()
  gap = (@track[@track.size - 1] - @track[0]).length()
  span >= least_joined_span and gap <= span * widest_gap_share
}

pub fn Curve.path(self, framing: Framing) -> Text {
  smooth_path(framing.show(@track)) + (if @is_joined() { " Z" } else { "" })
}

// The path from a track's first point to its last.
pub fn smooth_path(track: [Vector]) -> Text {
  var path = "M {point_text(track[0])}"
  for i in 1..track.size - 1 {
    bend = bend_at(track, i)
    path.add(" Q {point_text(bend.handle)} {point_text(bend.end)}")
  }

  path + " L {point_text(track[track.size - 1])}"
}

// Samples of all that `path` draws, on the pad.
pub fn Curve.samples_to_end(self) -> List<Vector> {
  var samples = copy @samples
  sample_straight(edit samples, @track[@track.size - 1])
  if @is_joined() { sample_straight(edit samples, @track[0]) }
  samples
}

fn sample(edit samples: List<Vector>, bend: Bend) {
  (from, handle, to) = (copy samples[samples.size - 1], bend.handle, bend.end)
  top_speed = 2.0 * max((handle - from).length(), (to - handle).length())
  sharpness = (from.mix(to, 0.5) - handle).length()

  // A sharp bend takes more steps, so that its tip isn't cut off.
  steps = max(top_speed / longest_step, sharpness.sqrt()).ceil().to_int_clamped()
  for step in 1..=steps {
    share = F64(step) / F64(steps)
    samples.push(from.mix(handle, share).mix(handle.mix(to, share), share))
  }
}

fn sample_straight(edit samples: List<Vector>, end: Vector) {
  sample(edit samples, Bend { handle: samples[samples.size - 1].mix(end, 0.5), end })
}

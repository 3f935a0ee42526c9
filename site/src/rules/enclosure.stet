// What a thick line closes off, by touching or crossing itself.
//
// The line is given as samples, which are close points along its middle. A ball that's as wide as
// the line fits between two parts of it only where they don't touch. So it's rolled round the
// outside of the points, and those that it meets make the outline of all that water can't reach.
import ./plane { Bounds, Vector, vector }

// The points may be this far apart.
pub const longest_step = 9.0

// The ball is wider by this much, so that it can't slip between the points of parts that just
// touch.
const slack = 1.3

// Each outline goes along the middle of the line, and straight across wherever the line touches.
pub fn outlines_of(samples: [Vector], width: F64) -> List<List<Vector>> {
  (points, radius) = (samples.map(snapped), ball_radius(width))

  // An outline round any water holds at least half the ball, so smaller ones are just in corners.
  loops_in(rolled_round(points, radius), points.size)
    .map(numbers => numbers.map(number => points[number]))
    .filter(outline => area_of(outline) > radius * radius)
}

// The points that the ball can reach. The rest have no part in an outline at this width or a
// greater one, however the line goes on.
pub fn outermost(samples: [Vector], width: F64) -> List<Vector> {
  points = samples.map(snapped)
  var kept = List<Vector>()
  for number in Set.of(rolled_round(points, ball_radius(width))) { kept.push(points[number]) }
  kept
}

fn ball_radius(width: F64) -> F64 { (width + slack) / 2.0 }

// At these places, no two points are exactly a ball's width apart, or too near to tell apart.
fn snapped(point: Vector) -> Vector { point.map(number => (number * 8.0).round() / 8.0) }

// The numbers of the points that the ball meets, from the leftmost until it's back there.
fn rolled_round(points: [Vector], radius: F64) -> List<Int> {
  grid = Grid.of(points, 2.0 * radius)
  leftmost = points.min_by(point => (point.x, point.y)) else return []
  start = points.find(leftmost) else panic("it's one of the points")
  first = roll_on(Contact { number: start, to_ball: vector(-radius, 0.0) }, points, grid)
    else return [start]

  // Its steps never cross, and a map with no crossings has under three edges for each point.
  var met: List<Int> = [start], contact = first
  for _ in 0..6 * points.size {
    met.push(contact.number)
    next = roll_on(contact, points, grid) else panic("the last point is still in reach")
    if contact.number == start and next.number == first.number { return met }
    contact = next
  }

  panic("the ball comes back to where it began")
}

// The point that the ball rests on, and the way from there to the ball's middle.
data Contact { number: Int, to_ball: Vector }

// Swings the ball clockwise about its point, until it meets another.
fn roll_on(contact: Contact, points: [Vector], grid: Grid) -> Contact? {
  pivot = points[contact.number]
  radius_squared = grid.side * grid.side / 4.0
  home = grid.cell_at(pivot)
  var next: Contact? = none, least_turn = 5.0
  for row in -1..=1 {
    for column in -1..=1 {
      for number in grid.cells[home + row * grid.columns + column] {
        way = points[number] - pivot
        length_squared = way.length_squared()
        if not (0.0 < length_squared < 4.0 * radius_squared) { continue }

        ball = way * 0.5 - way.perpendicular() * (radius_squared / length_squared - 0.25).sqrt()
        turn = quarter_turns(contact.to_ball, ball)
        if turn < least_turn {
          least_turn = turn
          next = Contact { number, to_ball: ball - way }
        }
      }
    }
  }

  next
}

// It goes from 0 to 4 with the clockwise angle, though not evenly, and is quicker to work out.
fn quarter_turns(from: Vector, to: Vector) -> F64 {
  (along, across) = (from.dot(to), from.cross(to))
  slope = across / (along.abs() + across.abs())
  if along < 0.0 { return 2.0 - slope }

  // Rounding mustn't put a point that the ball is touching a whole turn away.
  if slope > -1e-9 { slope } else { 4.0 + slope }
}

// The points' numbers, by the square that they're in. There's an empty square on every side.
data Grid { corner: Vector, side: F64, columns: Int, cells: List<List<Int>> }

fn Grid.of(points: [Vector], side: F64) -> Grid {
  bounds = Bounds.of(points)
  size = bounds.size() / side
  (columns, rows) = (size.x.to_int_clamped() + 3, size.y.to_int_clamped() + 3)
  var grid = Grid { corner: bounds.low, side, columns, cells: List.filled(columns * rows, []) }
  for number, point in points { grid.cells[grid.cell_at(point)].push(number) }
  grid
}

fn Grid.cell_at(self, point: Vector) -> Int {
  place = (point - @corner) / @side
  (place.y.to_int_clamped() + 1) * @columns + place.x.to_int_clamped() + 1
}

// Cuts off a loop each time that the ball comes back to a point. Where it has only gone out along
// the line and back, there's nothing to keep.
fn loops_in(met: [Int], point_count: Int) -> List<List<Int>> {
  var loops = List<List<Int>>(), trail = List<Int>(), places = List<Int?>.filled(point_count, none)
  for number in met {
    if places[number] is some(place) {
      if trail.size - place > 2 { loops.push(trail[place..]) }
      for passed in trail[place..] { places[passed] = none }
      trail.truncate(place)
    }

    places[number] = trail.size
    trail.push(number)
  }

  loops
}

fn area_of(outline: [Vector]) -> F64 {
  var doubled = 0.0
  for i, corner in outline { doubled += corner.cross(outline[(i + 1) % outline.size]) }
  doubled.abs() / 2.0
}

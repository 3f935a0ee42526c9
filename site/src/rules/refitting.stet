// How eyes follow a doodle that has been changed.
import ./doodle { Doodle, Zoom }
import ./drawing { Silhouette }
import ./eye { Coordinate, Socket, largest_radius, smallest_radius }
import ./face { Face }

// The eyes that were on `before`, for `after`. Any that don't fit are left off.
pub fn refitted(face: Face, before: Doodle, after: Doodle) -> Face {
  zoom = before.zoom_to(after)
  moved = face.eyes.filter_map(eye => zoomed(eye.socket, zoom))
  put_back(moved, Silhouette.of(after.hung_parts()))
}

// It's none for a spot that's out of any figure's reach.
fn zoomed(socket: Socket, zoom: Zoom) -> Socket? {
  spot = socket.middle() * zoom.scale + zoom.shift
  Socket {
    x: try Coordinate.of(try spot.x.round().to_int()),
    y: try Coordinate.of(try spot.y.round().to_int()),
    radius: (F64(socket.radius) * zoom.scale).round()
      .to_int_clamped(smallest_radius, largest_radius),
  }
}

// Each eye in turn gets the room that the earlier ones have left.
fn put_back(sockets: [Socket], silhouette: Silhouette) -> Face {
  var face = Face()
  for wanted in sockets {
    if not silhouette.covers(wanted.middle()) { continue }
    if face.fit(wanted.x, wanted.y, wanted.radius) is some(socket) { _ = face.stick(socket) }
  }

  face
}

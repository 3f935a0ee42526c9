// How eyes follow a doodle that has been changed.
import ./doodle { Doodle }
import ./drawing { Silhouette }
import ./eye { Coordinate, Eye, Socket, largest_radius, smallest_radius }
import ./crowd { Crowd }
import ./hanging { Zoom, hung_parts, zoom_between }
import ./place { PupilSize }

// The eyes that were on `before`, for `after`. Any that don't fit are left off.
pub fn refitted(crowd: Crowd, before: Doodle, after: Doodle) -> Crowd {
  zoom = zoom_between(before, after)
  moved = crowd.eyes.filter_map(eye => zoomed(eye.socket, zoom))
  put_back(moved, Silhouette.of(hung_parts(after)), crowd.pupil_size)
}

// It's none for a spot that's out of any figure's reach.
fn zoomed(socket: Socket, zoom: Zoom) -> Socket? {
  spot = socket.middle() * zoom.scale + zoom.shift
  Socket {
    x: try Coordinate.of(try spot.x.round().to_int()),
    y: try Coordinate.of(try spot.y.round().to_int()),
    radius: (F64(socket.radius) * zoom.scale).round()
      .to_int_clamped(smallest_radius, largest_radius),
  }
}

// Each eye in turn gets the room that the earlier ones have left.
fn put_back(sockets: [Socket], silhouette: Silhouette, pupil_size: PupilSize) -> Crowd {
  // No eye is made up, moved, enlarged or left in the water, and only an earlier one shrinks it.
  claim every i, eye in result.eyes {
    any wanted in sockets {
      is_shrunk_from(eye.socket, wanted)
        and silhouette.covers(wanted.middle())
        and (eye.socket.radius == wanted.radius or is_hemmed_in(eye.socket, result.eyes[..i]))
    }
  }

  // No eye's spot on the figure is left empty if even the smallest would go there.
  claim every wanted in sockets {
    not silhouette.covers(wanted.middle()) or is_taken(wanted, result)
  }

  claim result.pupil_size == pupil_size

  var crowd = Crowd(pupil_size: pupil_size)
  for at, wanted in sockets {
    invariant every done in sockets[..at] {
      not silhouette.covers(done.middle()) or is_taken(done, crowd)
    }

    if not silhouette.covers(wanted.middle()) { continue }
    if crowd.fit(wanted.x, wanted.y, wanted.radius) is some(socket) { _ = crowd.stick(socket) }
  }

  crowd
}

spec fn is_shrunk_from(socket: Socket, wanted: Socket) -> Bool {
  socket.x == wanted.x and socket.y == wanted.y and socket.radius <= wanted.radius
}

// Whether the next size up would overlap one of these.
spec fn is_hemmed_in(socket: Socket, others: [Eye]) -> Bool {
  any other in others {
    (across, down) = (other.socket.x - socket.x, other.socket.y - socket.y)
    radii = other.socket.radius + socket.radius + 1
    across * across + down * down < radii * radii
  }
}

spec fn is_taken(spot: Socket, crowd: Crowd) -> Bool {
  crowd.is_full() or crowd.fit(spot.x, spot.y, smallest_radius) is none
}

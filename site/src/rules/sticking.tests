import ./drawing { line, oval, patch }

fn ball(radius: Int) -> Silhouette { Silhouette.of([patch(oval(0, 0, radius, radius), "red")]) }

test "a tap sticks an eye on the figure, peels one that's there, and misses in the water" {
  crowd = Crowd([Socket { x: 90, y: 0, radius: 40 }])
  expect plan_tap(crowd, ball(100), vector(-20.4, 9.6), 30)
    == :stick(Socket { x: -20, y: 10, radius: 30 })
  expect plan_tap(crowd, ball(100), vector(45.0, 0.0), 30) == :refuse(:crowded)
  expect plan_tap(crowd, ball(100), vector(0.0, 150.0), 30) == :refuse(:missed)

  // This part of the eye hangs over the figure's edge.
  expect plan_tap(crowd, ball(100), vector(125.0, 0.0), 30) == :peel(0)
}

// Adds eyes until there's a refusal.
fn fill(edit crowd: Crowd, silhouette: Silhouette, wanted: Radius) -> Plan {
  loop {
    plan = plan_anywhere(crowd, silhouette, vector(0.0, -10.0), wanted)
    :stick(socket) = plan else return plan
    expect silhouette.covers(socket.middle()) and crowd.stick(socket)
  }
}

test "the first two eyes that are added make a pair, and the rest use up the packet" {
  var crowd = Crowd()
  expect fill(edit crowd, ball(200), 20) == :refuse(:out_of_eyes)
  expect crowd.eyes[0].socket == Socket { x: -23, y: -10, radius: 20 }
  expect crowd.eyes[1].socket == Socket { x: 23, y: -10, radius: 20 }
  expect crowd.eyes.size == 30 and crowd.eyes.all(eye => eye.socket.radius == 20)
}

test "a small figure runs out of room" {
  var crowd = Crowd()
  expect fill(edit crowd, ball(30), 60) == :refuse(:crowded)
  expect 1 <= crowd.eyes.size <= 3
}

test "an eye can be added to a line that's far from the brow" {
  thread = Silhouette.of([line("M 200 150 L 260 150", "red", 4.0)])
  expect plan_anywhere(Crowd(), thread, vector(0.0, 0.0), 40) is :stick(_)
}

// Spots are tried 14 apart, so the nearest of them to a tap may have up to 11 less room.
test "wherever a tap could stick an eye, Add an eye sticks one that's about as large" (
  dot: (Coordinate, Coordinate),
  brow: (Coordinate, Coordinate),
  wanted: Radius,
  sockets: List<Socket>,
) {
  silhouette = Silhouette.of([patch(oval(dot.0, dot.1, 30, 30), "red")])
  crowd = Crowd(sockets)
  :stick(largest) = plan_tap(crowd, silhouette, vector(F64(dot.0), F64(dot.1)), 120) else return
  sure_to_fit = min(wanted, largest.radius - 11)
  if sure_to_fit < 10 { return }

  added = plan_anywhere(crowd, silhouette, vector(F64(brow.0), F64(brow.1)), wanted)
  expect added is :stick(socket) and socket.radius >= sure_to_fit
}

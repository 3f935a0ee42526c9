import json
import ./poses { snapshot_of }

fn listed(album: Album) -> List<Text> {
  album.entries.map((expression, entry) => {
    "{expression.title} {entry.strength} {entry.snapshot.figure.title()}"
  })
}

test "a stronger example replaces a weaker one, and a weaker or an equal one doesn't" {
  album = Album.of([
    snapshot_of([(80, 0)]),
    snapshot_of([(0, 85)]),
    snapshot_of([(-95, 0)], creature: :teapot),
    snapshot_of([(90, 0)]),
    snapshot_of([(95, 0)]),
  ])

  expect listed(album) == ["Suspicion 95 Teapot", "Boredom 85 Toast"]
}

test "a face with no expression isn't kept" {
  expect Album.of([snapshot_of([]), snapshot_of([(50, 0)])]).entries.size == 0
}

test "an album comes back from its saved snapshots as it was" (looks: List<(i8, i8)>) {
  album = Album.of(looks.map(((x, y)) => snapshot_of([(Int(x), Int(y))])))
  saved = json.decode<List<Design>>(json.encode(album.snapshots()))
  expect Album.of(saved).entries == album.entries
}

import json
import ./poses { snapshot_of }

fn listed(album: Album) -> List<Text> {
  album.entries.map((expression, entry) => {
    "{expression.title} {entry.strength} {entry.snapshot.figure.title()}"
  })
}

test "a stronger example replaces a weaker one, and a weaker or an equal one doesn't" {
  album = Album.of([
    snapshot_of([(80, 0)]),
    snapshot_of([(0, 85)]),
    snapshot_of([(-95, 0)], creature: :teapot),
    snapshot_of([(90, 0)]),
    snapshot_of([(95, 0)]),
  ])

  expect listed(album) == ["Suspicion 95 Teapot", "Boredom 85 Toast"]
}

test "an offer to a saved album leaves the older snapshot in a tie, and tidies a duplicate" {
  saved = [snapshot_of([(80, 0)]), snapshot_of([(95, 0)], creature: :teapot)]
  expect with_offer(saved, snapshot_of([(-95, 0)])) == [saved[1]]
  better = snapshot_of([(-96, 0)])
  expect with_offer(saved, better) == [better]
}

test "a face with no expression isn't kept" {
  expect Album.of([snapshot_of([]), snapshot_of([(50, 0)])]).entries.size == 0
}

test "an album comes back from its saved snapshots as it was" (looks: List<(i8, i8)>) {
  album = Album.of(looks.map(((x, y)) => snapshot_of([(Int(x), Int(y))])))
  saved = read_snapshots(json.encode(album.snapshots())) else panic("it's a list")
  expect Album.of(saved).entries == album.entries
}

type Damage = unknown_creature | pupil_outside | eyes_overlap | no_figure | null | number

fn spoiled(damage: Damage) -> Text {
  sound = json.encode(snapshot_of([(0, 0), (0, 0)]))
  match damage {
    :unknown_creature => sound.replace(`"toast"`, `"kraken"`)
    :pupil_outside => sound.replace(`"place":{"x":0`, `"place":{"x":0.5`)
    :eyes_overlap => sound.replace(`"x":-200`, `"x":-299`)
    :no_figure => sound.replace(`"figure"`, `"fugire"`)
    :null => "null"
    :number => "7"
  }
}

type Item = good(i8, i8) | bad(Damage)

test "every good snapshot is read, in order, wherever the bad ones are" (items: List<Item>) {
  var texts = List<Text>(), good = List<Design>()
  for item in items {
    match item {
      :good(x, y) => {
        snapshot = snapshot_of([(Int(x), Int(y))])
        texts.push(json.encode(snapshot))
        good.push(snapshot)
      }
      :bad(damage) => texts.push(spoiled(damage))
    }
  }

  expect read_snapshots("[{texts.join(",")}]") == good
}

test "text that isn't a list isn't taken for an empty album" {
  expect read_snapshots(each("", "[", "null", `{"figure":{"creature":"toast"}}`)) is none
}

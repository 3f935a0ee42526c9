import json
import ./design { Design }
import ./eye { Eye }
import ./place { PupilSize }
import ./poses { five_moods, pair_of, snapshot_of, toast_of, two_moods }
import ./snapshot { snapshots_of }

fn listed(album: Album) -> List<Text> {
  album.entries.map((expression, entry) => {
    "{expression.title} {entry.strength} {entry.snapshot.figure.title()}"
  })
}

test "a stronger example replaces a weaker one, and a weaker or an equal one doesn't" {
  album = Album.of([
    snapshot_of([(80, 0)]),
    snapshot_of([(0, 85)]),
    snapshot_of([(-95, 0)], creature: :teapot),
    snapshot_of([(90, 0)]),
    snapshot_of([(95, 0)]),
  ])

  expect listed(album) == ["Suspicion 95 Teapot", "Boredom 85 Toast"]
}

test "an offer to a saved album leaves the older snapshot in a tie, and tidies a duplicate" {
  saved = [snapshot_of([(80, 0)]), snapshot_of([(95, 0)], creature: :teapot)]
  expect with_offer(saved, [snapshot_of([(-95, 0)])]) == [saved[1]]
  better = snapshot_of([(-96, 0)])
  expect with_offer(saved, [better]) == [better]
}

test "one frame may fill several cards, each with the whole crowd and its own face" {
  design = toast_of(five_moods)
  album = Album.of(with_offer([], snapshots_of(design)))
  expect listed(album) == [
    "Focus 85 Toast", "Suspicion 90 Toast", "Boredom 98 Toast", "Despair 100 Toast",
    "Shock 95 Toast",
  ]

  for i, snapshot in album.snapshots() {
    expect snapshot.eyes() == design.crowd.eyes
    expect snapshot.face.eyes == design.crowd.eyes[2 * i..2 * i + 2]
  }
}

test "of two faces with one expression, the stronger gets the card, or else the older" {
  (look, winner) = each((-91, 1), (-90, 0), (-89, 0))
  offered = snapshots_of(toast_of([(90, 0), (90, 0), (look, 0), (look, 0)]))
  expect with_offer([], offered) == [offered[winner]]
}

test "the version before crowds reads a new snapshot as its face alone" {
  snapshot = snapshots_of(toast_of(two_moods))[1]
  crowd = json.decode<Design>(json.encode(snapshot)).crowd
  expect crowd.eyes == snapshot.face.eyes and crowd.pupil_size == snapshot.face.pupil_size
}

test "every size competes for the one card, which has the size of its winner" {
  (older, newer) = (each(PupilSize.all), each(PupilSize.all))
  look = each(89, 90, 91)
  saved = snapshots_of(pair_of((90, 0), (90, 0), older))
  [kept] = with_offer(saved, snapshots_of(pair_of((look, 0), (look, 0), newer)))
    else panic("there's one Suspicion")
  expect kept.face.pupil_size == (if look > 90 { newer } else { older })
}

test "a version that drops the size still gives a snapshot its name and strength" {
  size = each(PupilSize.beady, PupilSize.huge)
  text = json.encode(snapshots_of(pair_of((-71, 71), (71, 61), size)))
  without = json.decode<List<Snapshot>>(text.replace(`"pupil_size"`, `"unknown"`))
  expect without[0].face.pupil_size == :usual
  expect listed(Album.of(without)) == ["Despair 90 Toast"]
}

test "a face with no expression isn't kept" {
  expect Album.of([snapshot_of([]), snapshot_of([(50, 0)])]).entries.size == 0
}

test "an album comes back from its saved snapshots as it was" (looks: List<(i8, i8)>) {
  album = Album.of(looks.map(((x, y)) => snapshot_of([(Int(x), Int(y))])))
  saved = read_snapshots(json.encode(album.snapshots())) else panic("it's a list")
  expect Album.of(saved).entries == album.entries
}

type Damage =
  | unknown_creature
  | pupil_outside
  | eyes_overlap
  | unknown_size
  | no_figure
  | null
  | number
  | empty_face
  | stray_eye
  | stray_pupil

fn spoiled(damage: Damage) -> Text {
  sound = json.encode(snapshot_of([(0, 0), (0, 0)]))
  match damage {
    :unknown_creature => sound.replace(`"toast"`, `"kraken"`)
    :pupil_outside => sound.replace(`"place":{"x":0`, `"place":{"x":0.5`)
    :eyes_overlap => sound.replace(`"x":-200`, `"x":-299`)
    :unknown_size => sound.replace(`"usual"`, `"vast"`)
    :no_figure => sound.replace(`"figure"`, `"fugire"`)
    :null => "null"
    :number => "7"
    :empty_face => with_face([])
    :stray_eye => with_face(toast_of(five_moods).crowd.eyes[2..5])
    :stray_pupil => with_face(toast_of([(0, 0), (0, 0)]).crowd.eyes)
  }
}

// A saved snapshot of two faces, which says that these eyes earned it.
fn with_face(eyes: List<Eye>) -> Text {
  crowd = toast_of(two_moods).crowd
  json.fill(`{"figure":{"creature":"toast"},"face":{"eyes":?},"crowd":?}`, eyes, crowd)
}

test "a snapshot is read if its face is in its picture" {
  design = toast_of(two_moods)
  expect read_snapshots("[{with_face(design.crowd.eyes[2..])}]") == [snapshots_of(design)[1]]
}

type Item = good(i8, i8) | bad(Damage)

test "every good snapshot is read, in order, wherever the bad ones are" (items: List<Item>) {
  var texts = List<Text>(), good = List<Snapshot>()
  for item in items {
    match item {
      :good(x, y) => {
        snapshot = snapshot_of([(Int(x), Int(y))])
        texts.push(json.encode(snapshot))
        good.push(snapshot)
      }
      :bad(damage) => texts.push(spoiled(damage))
    }
  }

  expect read_snapshots("[{texts.join(",")}]") == good
}

test "text that isn't a list isn't taken for an empty album" {
  expect read_snapshots(each("", "[", "null", `{"figure":{"creature":"toast"}}`)) is none
}

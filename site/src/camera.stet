// Watches every face in every frame, and keeps the album.
import storage
import widgets/dialog
import ./rules/album { Album, read_snapshots, with_offer }
import ./rules/design { Design }
import ./rules/expression { Expression, read_eyes }
import ./rules/sighting { sightings_of }
import ./rules/snapshot { Snapshot, snapshots_of }

// A snapshot that has just gone into the album, as the first of its kind or as a better one.
pub data Catch { expression: Expression, is_first: Bool }

live saved = storage.slot("album", List<Snapshot>(), from_text: read_snapshots)
pub live album = Album.of(@saved.value)
pub var latest: Catch? = none

pub fn look_at(design: Design) {
  claim every face in design.crowd.faces() {
    if read_eyes(face.eyes) is some(reading) and (old @album).wants(reading) { keep(design) called }
  }

  readings = sightings_of(design.crowd.faces()).map(sighting => sighting.reading)
  wanted = readings.filter(reading => @album.wants(reading))
  strongest = wanted.first() else return
  first_catch = wanted.first_where(reading => not @album.entries.has(reading.expression))
  keep(design)

  // A first catch is bigger news than a better one, so it goes before it and isn't pushed aside.
  if first_catch is some(reading) {
    show_off(Catch { expression: reading.expression, is_first: true })
  } else if @latest?.is_first != true {
    show_off(Catch { expression: strongest.expression, is_first: false })
  }
}

// This starts from what's saved now, since another tab may have caught something better.
fn keep(design: Design) {
  claim any with_offer(_, offered) returned _ { identical(offered, snapshots_of(design)) }

  taken = snapshots_of(design)
  @saved.change(snapshots => snapshots = with_offer(snapshots, taken))
}

action show_off(caught: Catch) {
  restart if running

  @latest = caught
  await sleep(2500ms)
  @latest = none
}

pub action ask_to_empty() {
  skip if running

  is_sure = await dialog.confirm(
    "Empty the album?",
    detail: "All of its snapshots will be gone for good.",
    accept: "Empty it",
    is_destructive: true,
  )

  if is_sure { empty_album() }
}

pub fn empty_album() {
  @saved.set([])
  @latest = none
}

// Watches the face in every frame, and keeps the album.
import storage
import widgets/dialog
import ./rules/album { Album, read_snapshots, with_offer }
import ./rules/design { Design }
import ./rules/expression { Expression, read_eyes }

// A snapshot that has just gone into the album, as the first of its kind or as a better one.
pub data Catch { expression: Expression, is_first: Bool }

live saved = storage.slot("album", List<Design>(), from_text: read_snapshots)
pub live album = Album.of(@saved.value)
pub var latest: Catch? = none

pub fn look_at(design: Design) {
  claim if read_eyes(design.crowd.eyes) is some(reading) and (old @album).wants(reading) {
    keep(design) called
  }

  reading = read_eyes(design.crowd.eyes) else return
  if not @album.wants(reading) { return }

  is_first = not @album.entries.has(reading.expression)
  keep(design)

  // A first catch is bigger news than a better one, so it isn't pushed aside.
  if is_first or @latest?.is_first != true {
    show_off(Catch { expression: reading.expression, is_first })
  }
}

// This starts from what's saved now, since another tab may have caught something better.
fn keep(snapshot: Design) {
  claim with_offer(offered: snapshot) called

  @saved.change(snapshots => snapshots = with_offer(snapshots, snapshot))
}

action show_off(caught: Catch) {
  restart if running

  @latest = caught
  await sleep(2500ms)
  @latest = none
}

pub action ask_to_empty() {
  skip if running

  is_sure = await dialog.confirm(
    "Empty the album?",
    detail: "All of its snapshots will be gone for good.",
    accept: "Empty it",
    is_destructive: true,
  )

  if is_sure { empty_album() }
}

pub fn empty_album() {
  @saved.set([])
  @latest = none
}
